// Groups the journeys into trips, each of which is mapped as one route.
part proofs/trips

import ./itineraries { Change, Flight, Journey, are_listed_once, is_on_the_way }
import ./names { Code, Id }
import ./rosters { Roster }

// A journey and those that continue it, if any, whether they were added now or in an earlier
// rerouting. Its flights are as in a Change.
pub data Trip {
  days: List<read Change>,  // Its journeys, in order of travel.
  flown: List<read Flight>,
  before: List<read Flight>,
  after: List<read Flight>,
  is_remembered: Bool,  // An earlier rerouting divided it. If not, only its first day is old.
}

// `was` is the journeys that had its old flights, and `days` those that have its new ones.
pub fn Trip.of(was: [read Change], take days: List<read Change>, is_remembered: Bool) -> Trip {
  claim result.days == old days and result.is_remembered == is_remembered
  claim every flight in result.before {
    any change in was { change.before.has(flight) }
  }

  claim every flight in result.after {
    any day in result.days { day.after.has(flight) }
  }

  var flown = List<read Flight>(), before = List<read Flight>(), after = List<read Flight>()
  for change in was {
    for flight in change.flown { flown.push(flight) }
    for flight in change.before { before.push(flight) }
  }

  for day in days {
    for flight in day.after { after.push(flight) }
  }

  Trip { days, flown, before, after, is_remembered }
}

pub fn Trip.destination(self) -> Code? { @before.last()?.to else @flown.last()?.to }
pub fn Trip.end(self) -> Code? { @after.last()?.to else @flown.last()?.to }

fn Trip.arrives(self) -> Bool { not @after.is_empty() and @end() == @destination() }

// Returns the roster for the next rerouting, and a trip for each old journey that isn't finished. A
// remembered trip counts only if it arrives. Otherwise each of its journeys is taken by itself.
pub fn find_trips(
  take roster: Roster,
  changes: [Change],
  before: [Journey],
  after: [Journey],
) -> (Roster, List<Trip>) {
  from changes
  proved require are_listed_once(after)
  claim every trip in result.1 { is_made_of(trip, changes) }
  claim every trip in result.1 {
    trip.is_remembered or is_continued_rightly(trip, changes, before, after)
  }

  continued = continue_each(changes, before, after)
  var trips = rosters.update(edit roster, continued, changes, before, after)
  trips.retain(trip => trip.arrives())

  taken = Set.of(trips.flat_map(trip => trip.days.map(day => day.journey)))
  for trip in take continued {
    if not taken.has(trip.days[0].journey) { trips.push(trip) }
  }

  (roster, trips)
}

// Makes a trip of each old journey that isn't finished, and the new ones that continue it.
fn continue_each(changes: [Change], before: [Journey], after: [Journey]) -> List<Trip> {
  from changes
  proved require are_listed_once(after)
  claim every trip in result {
    is_made_of(trip, changes) and is_continued_rightly(trip, changes, before, after)
  }

  old_ids = Set.of(before.map(journey => journey.id))
  var trips = List<Trip>()
  for change in changes {
    invariant every trip in trips {
      is_made_of(trip, changes) and is_continued_rightly(trip, changes, before, after)
    }

    if change.is_added() or change.is_finished() { continue }

    at = after.find_where(journey => journey.id == change.journey)
      else panic("compare refuses to leave out an unfinished journey")
    ids = continuing(change.destination(), change.end(), after[at + 1..], old_ids)
    first: List<read Change> = [change]
    trip = Trip.of(first, first + changes_of(ids, changes), is_remembered: false)
    proof continuing_is_right(trip, ids, changes, before, after, at, old_ids.keys())
    trips.push(trip)
  }

  trips
}

// The journeys that take a passenger on from `end` to their `destination`. `later` is those that
// the new itinerary lists after theirs, and only the new ones at its top count.
pub fn continuing(destination: Code?, end: Code?, later: [Journey], old_ids: Set<Id>) -> List<Id> {
  claim are_continuing(result, destination, end, later, old_ids.keys())

  if destination is none or end == destination { return [] }

  for at, journey in later {
    if old_ids.has(journey.id) { break }
    if journey.flights.last()?.to == destination { return later[..at + 1].map(each => each.id) }
  }

  []
}

pub fn changes_of(ids: [Id], changes: [Change]) -> List<read Change> {
  from changes
  claim result.size == ids.size
  claim every i, change in result { change.journey == ids[i] and changes.has(change) }

  var found = List<read Change>()
  for id in ids {
    found.push(
      changes.first_where(each => each.journey == id) else panic("each journey has a Change")
    )
  }

  found
}
