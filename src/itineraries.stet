// Checks the two itineraries, and finds what's left to fly of each journey.
part proofs/itineraries

import json { Json }
import ./money { Shortfall, is_just }
import ./names { Code, Id }
import ./problems { Problem }

pub type Minutes = Int where it > 0

pub data Flight {
  id: Id,
  carrier: Code,  // The airline that operates it, whoever sold it.
  from: Code,
  to: Code,
  minutes: Minutes,                     // The scheduled flying time.
  after_ground_transfer: Bool = false,  // The flight before it lands at another airport.
}

// Flights that are taken one after another, such as the way out, or one day of it if it has an
// overnight stop. A canceled journey has none.
pub data Journey { id: Id, flights: List<Flight> }

pub Journey is Json

// A journey before and after the rerouting.
pub data Change {
  journey: Id,
  flown: List<Flight>,
  before: List<Flight>,  // The old flights that weren't flown.
  after: List<Flight>,   // The flights that are now to be flown.
}

// Whether the old itinerary had no flights for this journey.
pub fn Change.is_added(self) -> Bool { @flown.is_empty() and @before.is_empty() }

// Whether it had no flight left to fly, and now has.
pub fn Change.is_filled(self) -> Bool { @before.is_empty() and not @after.is_empty() }

pub fn Change.is_finished(self) -> Bool {
  not @flown.is_empty() and @before.is_empty() and @after.is_empty()
}

// Where the old itinerary ended this journey.
pub fn Change.destination(self) -> Code? { @before.last()?.to else @flown.last()?.to }

// Where this journey ends now.
pub fn Change.end(self) -> Code? { @after.last()?.to else @flown.last()?.to }

// Whether one of the other's old flights is now to be flown on this journey.
pub fn Change.has_flight_of(self, other: Change) -> Bool {
  @after.any(flight => other.before.any(each => each.is_same_leg(flight)))
}

// What this journey loses if it ends where an earlier old flight lands, and nothing continues it.
pub fn Change.shortfall(self, changes: [Change]) -> Shortfall? {
  claim is_shortfall_of(result, self, changes)

  listed = @flown + @before
  stop = try listed.find_last_where(flight => flight.to == @end())
  dropped = listed[max(stop + 1, @flown.size)..].filter(flight => {
    not changes.any(change => change.after.any(each => each.is_same_leg(flight)))
  })

  if dropped.is_empty() { return none }
  Shortfall { dropped: flying_time(dropped), listed: flying_time(listed) }
}

fn flying_time(flights: [Flight]) -> i128 { flights.sum(flight => i128(flight.minutes)) }

pub fn Flight.is_same_leg(self, other: Flight) -> Bool {
  @id == other.id and @from == other.from and @to == other.to
}

// Whether `flight` is on this journey of the itinerary, and is still to be flown.
pub spec fn is_to_fly(itinerary: [Journey], flown: [Id], journey: Id, flight: Flight) -> Bool {
  not flown.has(flight.id)
    and any each in itinerary { each.id == journey and each.flights.has(flight) }
}

// Whether each flight before a flown one was flown too.
pub spec fn is_flown_in_order(journey: Journey, flown: [Id]) -> Bool {
  every at, flight in journey.flights {
    if flown.has(flight.id) {
      every earlier in 0..at { flown.has(journey.flights[earlier].id) }
    }
  }
}

// Whether the changes have all that's still to be flown of the new itinerary, and nothing else.
pub spec fn lead_to(changes: [Change], itinerary: [Journey], flown: [Id]) -> Bool {
  every change in changes {
    every flight in change.after { is_to_fly(itinerary, flown, change.journey, flight) }
  }
    and every journey in itinerary {
      any change in changes { change.journey == journey.id } and every change in changes {
        if change.journey == journey.id { has_rest_of(change, journey, flown) }
      }
    }
}

spec fn has_rest_of(change: Change, journey: Journey, flown: [Id]) -> Bool {
  every flight in journey.flights { flown.has(flight.id) or change.after.has(flight) }
}

// Whether the change has an old journey's flights, divided into those flown and the rest.
pub spec fn comes_from(change: Change, itinerary: [Journey], flown: [Id]) -> Bool {
  change.is_added()
    or (every flight in change.flown { flown.has(flight.id) }
      and every flight in change.before { not flown.has(flight.id) }
      and any journey in itinerary {
        journey.id == change.journey and journey.flights == change.flown + change.before
      })
}

// Whether each old flight that wasn't flown is in one of the changes.
pub spec fn start_from(changes: [Change], itinerary: [Journey], flown: [Id]) -> Bool {
  every journey in itinerary {
    any change in changes { has_unflown(change, journey, flown) }
  }
}

spec fn has_unflown(change: Change, journey: Journey, flown: [Id]) -> Bool {
  every flight in journey.flights { flown.has(flight.id) or change.before.has(flight) }
}

// Returns a Change for each old journey, and then one for each journey that was added. The new
// itinerary may repeat the flown flights or leave them out.
pub fn compare(before: [Journey], after: [Journey], flown: [Id]) -> List<Change> {
  claim if succeeds {
    lead_to(result, after, flown) and has_unique_ids(after) and are_listed_once(after)
  }

  claim if succeeds {
    has_unique_ids(before) and every change in result { comes_from(change, before, flown) }
  }

  claim if succeeds { start_from(result, before, flown) }
  claim if succeeds {
    every change in result { ends_rightly(change, before, after, flown) }
  }

  claim if succeeds {
    every journey in after { is_flown_in_order(journey, flown) }
  }

  check_itinerary(before)
  check_itinerary(after)

  flown_ids = Set.of(flown)
  var changes = split_all(before, flown)
  check_flown(changes.values(), flown)

  // A journey that the app merely forgot mustn't be taken as canceled, and refunded.
  listed = Set.of(after.map(journey => journey.id))
  for id, change in changes {
    if not change.before.is_empty() and not listed.has(id) { fail Problem.missing_journey(id) }
  }

  for at, journey in after {
    invariant every id, change in changes {
      change.journey == id and every flight in change.after { is_to_fly(after, flown, id, flight) }
    }

    invariant every _, change in changes { comes_from(change, before, flown) }
    invariant every each in before {
      changes.get(each.id) is some(change) and has_unflown(change, each, flown)
    }

    invariant every done in after[..at] { is_flown_in_order(done, flown) }
    invariant every done in after[..at] {
      changes.get(done.id) is some(change) and has_rest_of(change, done, flown)
    }

    invariant every id, change in changes {
      if after[..at].any(done => done.id == id) {
        ends_rightly(change, before, after, flown)
      } else {
        is_untouched(change, before, flown)
      }
    }

    added = Change { journey: journey.id, flown: [], before: [], after: [] }
    edit change = changes.get_or_insert(journey.id, added)
    prove is_untouched(change, before, flown)
    change.after = left_to_fly(journey, change.flown, flown_ids)
    prove has_rest_of(change, journey, flown)
    proof end_is_right(change, before, after, flown, journey)
  }

  prove every id, change in changes { ends_rightly(change, before, after, flown) } by {
    if not after.any(each => each.id == id) { unlisted_ends_rightly(change, before, after, flown) }
  }

  changes.values()
}

fn split_all(journeys: [Journey], flown: [Id]) -> Map<Id, Change> {
  proved require has_unique_ids(journeys)
  claim if succeeds {
    every each in journeys {
      result.get(each.id) is some(change) and has_unflown(change, each, flown)
    }
  }

  claim if succeeds {
    every id, change in result {
      change.journey == id
        and is_untouched(change, journeys, flown)
        and comes_from(change, journeys, flown)
    }
  }

  flown_ids = Set.of(flown)
  var changes = Map<Id, Change>()
  for journey in journeys { changes[journey.id] = split_at_flown(journey, flown_ids) }
  changes
}

fn check_flown(changes: [Change], flown: [Id]) {
  found = Set.of(changes.flat_map(change => change.flown.map(flight => flight.id)))
  if flown.first_where(id => not found.has(id)) is some(id) {
    fail Problem.unknown_flown_flight(id)
  }
}

// `taken` is the flights of this journey that were flown.
fn left_to_fly(journey: Journey, taken: [Flight], flown: Set<Id>) -> List<Flight> {
  claim if succeeds {
    every flight: Flight {
      result.has(flight) == (journey.flights.has(flight) and not flown.has(flight.id))
    }
  }

  claim if succeeds { is_flown_in_order(journey, flown.keys()) }
  claim if succeeds {
    result == journey.flights[journey.flights.size - result.size..]
  }

  for flight in journey.flights {
    if flown.has(flight.id) and not taken.any(each => each.is_same_leg(flight)) {
      fail Problem.flown_flight_changed(flight.id)
    }
  }

  journey.flights[count_flown(journey.flights, flown)..]
}

// Whether an id names just one flight or one journey.
pub spec fn has_unique_ids(journeys: [Journey]) -> Bool {
  every a in journeys {
    every b in journeys {
      (if a.id == b.id { a == b })
        and every flight in a.flights { is_alone(flight, b.id, b.flights) }
    }
  }
}

spec fn is_alone(flight: Flight, journey: Id, flights: [Flight]) -> Bool {
  flight.id != journey and every other in flights {
    if other.id == flight.id { other == flight }
  }
}

fn check_itinerary(journeys: [Journey]) {
  claim if succeeds { has_unique_ids(journeys) and are_listed_once(journeys) }

  var ids = Set<Id>()
  for done, journey in journeys {
    invariant has_unique_ids(journeys[..done]) and are_listed_once(journeys[..done])
    invariant every each in journeys[..done] {
      ids.has(each.id) and every flight in each.flights { ids.has(flight.id) }
    }

    spec earlier = ids
    if not ids.add(journey.id) { fail Problem.repeated_id(journey.id) }
    for at, flight in journey.flights {
      invariant ids.has(journey.id) and every id in earlier { ids.has(id) }
      invariant every each in journey.flights[..at] {
        ids.has(each.id)
          and not earlier.has(each.id)
          and is_alone(each, journey.id, journey.flights[..at])
      }

      if not ids.add(flight.id) { fail Problem.repeated_id(flight.id) }
      if at > 0 and journey.flights[at - 1].to != flight.from and not flight.after_ground_transfer {
        fail Problem.broken_journey(flight.id)
      }
    }
  }
}

fn split_at_flown(journey: Journey, flown: Set<Id>) -> Change {
  claim if succeeds {
    result.journey == journey.id
      and result.after.is_empty()
      and journey.flights == result.flown + result.before
      and every flight in result.flown { flown.has(flight.id) }
      and every flight in result.before { not flown.has(flight.id) }
  }

  flights = journey.flights
  next = count_flown(flights, flown)
  Change { journey: journey.id, flown: flights[..next], before: flights[next..], after: [] }
}

// Fails unless the flown flights come first.
fn count_flown(flights: [Flight], flown: Set<Id>) -> Size {
  next = flights.find_where(flight => not flown.has(flight.id)) else flights.size
  if flights[next..].first_where(flight => flown.has(flight.id)) is some(flight) {
    fail Problem.flown_out_of_order(flight.id)
  }

  next
}
