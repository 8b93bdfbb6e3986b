// Works out which new flights take the place of each old one.
import diff
import ./itineraries { Change, Flight }
import ./names { Code, Id }
import ./trips { Trip, is_made_of }
import ./visits { Surroundings, departures_for, new_connections }

// An old flight that wasn't flown, and what takes its place.
pub data Pairing {
  flight: read Flight,
  replacements: List<read Flight>,
  departures: List<read Flight>,  // Those that an airport extra can go to, best first.
}

type Route = List<read Flight>

// The new flights that the old itinerary had too, by id.
type Kept = Map<Id, read Flight>

type Booking = (Id, Code, Code)  // A flight's id and route.

// Old and new flights that cover the same part of a trip, and aren't kept. A side may be empty.
data Stretch { before: Route, after: Route }

// An airport on a route, and the position of the flight that comes after it.
data Stop { airport: Code, next: Size }

pub spec fn are_upcoming(flights: [read Flight], changes: [Change]) -> Bool {
  every flight in flights {
    any change in changes { change.after.has(flight) }
  }
}

pub spec fn has_known_flights(pairing: Pairing, changes: [Change]) -> Bool {
  any change in changes { change.before.has(pairing.flight) }
    and are_upcoming(pairing.replacements, changes)
    and are_upcoming(pairing.departures, changes)
}

// Whether a flight with this id is still to be flown in both itineraries, on the same route.
pub spec fn is_kept(id: Id, changes: [Change]) -> Bool {
  any change in changes {
    any flight in change.after {
      flight.id == id and was_booked((id, flight.from, flight.to), changes)
    }
  }
}

spec fn was_booked(booking: Booking, changes: [Change]) -> Bool {
  any change in changes {
    any flight in change.before { (flight.id, flight.from, flight.to) == booking }
  }
}

pub spec fn are_just(flights: [read Flight], id: Id) -> Bool {
  flights.size == 1 and flights[0].id == id
}

pub spec fn is_sound(pairing: Pairing, changes: [Change]) -> Bool {
  has_known_flights(pairing, changes)
    and if is_kept(pairing.flight.id, changes) {
      are_just(pairing.replacements, pairing.flight.id)
        and are_just(pairing.departures, pairing.flight.id)
    } else {
      every flight in pairing.replacements { not is_kept(flight.id, changes) }
    }
}

spec fn are_new(flights: [read Flight], route: [read Flight], kept: Kept) -> Bool {
  every flight in flights { route.has(flight) and not kept.has(flight.id) }
}

spec fn is_part_of(
  stretch: Stretch,
  before: [read Flight],
  route: [read Flight],
  kept: Kept,
) -> Bool {
  are_among(stretch.before, before) and are_new(stretch.after, route, kept)
}

spec fn are_paired(
  pairings: [Pairing],
  before: [read Flight],
  route: [read Flight],
  kept: Kept,
) -> Bool {
  every pairing in pairings {
    before.has(pairing.flight)
      and are_new(pairing.replacements, route, kept)
      and every flight in pairing.departures { route.has(flight) }
  }
}

spec fn are_ready(pairings: Map<Id, Pairing>, changes: [Change], kept: Kept) -> Bool {
  every id, pairing in pairings {
    pairing.flight.id == id
      and has_known_flights(pairing, changes)
      and every flight in pairing.replacements { not kept.has(flight.id) }
  }
}

spec fn are_among(flights: [read Flight], all: [read Flight]) -> Bool {
  every flight in flights { all.has(flight) }
}

// Returns a Pairing for each old flight that wasn't flown, in order. Each of `trips` is one route.
// The trips are taken, since the pairings couldn't outlive them if they were only lent.
pub fn pair_flights(changes: [Change], take trips: List<Trip>) -> List<Pairing> {
  proved require every trip in trips { is_made_of(trip, changes) }
  claim every pairing in result { is_sound(pairing, changes) }

  kept = kept_flights(changes)
  var paired = Map<Id, Pairing>()
  for trip in take trips {
    for pairing in take pair_up(trip, kept) { paired[pairing.flight.id] = pairing }
  }

  var found = List<Pairing>()
  for change in changes {
    invariant are_ready(paired, changes, kept)

    for flight in change.before {
      invariant are_ready(paired, changes, kept)
        and every pairing in found { is_sound(pairing, changes) }

      // A flight that's kept replaces itself, even out of order or in another journey.
      same: read Flight? = kept.get(flight.id)
      if same is some(itself) {
        found.push(Pairing { flight, replacements: [itself], departures: [itself] })
      } else {
        found.push(paired.swap_remove(flight.id) else panic("compare refuses a repeated id"))
      }
    }
  }

  found
}

fn kept_flights(changes: [Change]) -> Kept {
  claim every id: Id { result.has(id) == is_kept(id, changes) }
  claim every id, flight in result {
    flight.id == id and any change in changes { change.after.has(flight) }
  }

  booked = old_bookings(changes)
  var kept = Kept()
  for done, change in changes {
    invariant every id, _ in kept { is_kept(id, changes) }
    invariant every each in changes[..done] {
      every flight in each.after {
        if booked.has((flight.id, flight.from, flight.to)) { kept.has(flight.id) }
      }
    }

    for flight in change.after {
      if booked.has((flight.id, flight.from, flight.to)) { kept[flight.id] = flight }
    }
  }

  kept
}

fn old_bookings(changes: [Change]) -> Set<Booking> {
  claim every booking: Booking { result.has(booking) == was_booked(booking, changes) }

  var booked = Set<Booking>()
  for change in changes {
    for flight in change.before { booked.add((flight.id, flight.from, flight.to)) }
  }

  booked
}

// Returns a Pairing for each of a trip's old flights that isn't kept.
fn pair_up(take trip: Trip, kept: Kept) -> List<Pairing> {
  from trip
  claim are_paired(result, trip.before, trip.after, kept)

  (flown, before, after) = (trip.flown[..], trip.before[..], trip.after[..])
  old_route = flown + before
  connections = new_connections(old_route, flown + after)
  surroundings = Surroundings { old_route, to_fly: after, new_connections: connections }
  var found = List<Pairing>()
  for run in take runs(before, after, kept) {
    invariant are_paired(found, before, after, kept)

    for stretch in take run.cut_at_airports() { found.append(stretch.pairings(surroundings)) }
  }

  found
}

// What lies between the flights that are kept in their places.
fn runs(before: [read Flight], route: [read Flight], kept: Kept) -> List<Stretch> {
  from before, route
  claim every run in result { is_part_of(run, before, route, kept) }

  var found = List<Stretch>(), old_start = 0, new_start = 0
  for old_at, flight in before {
    skipped = route[new_start..].find_where(each => each.is_same_leg(flight)) else continue
    new_at = new_start + skipped
    found.push(not_kept(before[old_start..old_at], route[new_start..new_at], kept))
    old_start = old_at + 1
    new_start = new_at + 1
  }

  found.push(not_kept(before[old_start..], route[new_start..], kept))
  found
}

fn not_kept(before: [read Flight], after: [read Flight], kept: Kept) -> Stretch {
  from before, after
  claim are_among(result.before, before)
  claim every flight in result.after { after.has(flight) and not kept.has(flight.id) }

  Stretch {
    before: before.filter(flight => not kept.has(flight.id)),
    after: after.filter(flight => not kept.has(flight.id)),
  }
}

// Cuts at as many airports as both sides pass through in the same order.
fn Stretch.cut_at_airports(take self) -> List<Stretch> {
  claim every stretch in result {
    every flight in stretch.before { @before.has(flight) }
      and every flight in stretch.after { @after.has(flight) }
  }

  var found = List<Stretch>(), old_start = 0, new_start = 0
  old_stops = stops(@before)
  new_stops = stops(@after)
  for step in diff.items(old_stops.map(stop => stop.airport), new_stops.map(stop => stop.airport)) {
    :same(old_at, new_at) = step else continue
    (old_end, new_end) = (old_stops[old_at].next, new_stops[new_at].next)
    found.push(Stretch { before: @before[old_start..old_end], after: @after[new_start..new_end] })
    old_start = old_end
    new_start = new_end
  }

  found.push(Stretch { before: @before[old_start..], after: @after[new_start..] })
  found
}

// A ground transfer, or a gap between two journeys, has two airports between the same two flights.
fn stops(flights: [read Flight]) -> List<Stop> {
  var found = List<Stop>()
  for at, flight in flights {
    if found.last()?.airport != flight.from { found.push(Stop { airport: flight.from, next: at }) }
    found.push(Stop { airport: flight.to, next: at + 1 })
  }

  found
}

// Pairs the flights by length, so that an extra for the long haul stays on the long haul. On the
// side with fewer flights, the shortest is paired with all that are left over.
fn Stretch.pairings(take self, trip: Surroundings) -> List<Pairing> {
  claim every pairing in result {
    @before.has(pairing.flight)
      and every flight in pairing.replacements { @after.has(flight) }
      and every flight in pairing.departures {
        @after.has(flight) or trip.to_fly.has(flight) or trip.new_connections.has(flight)
      }
  }

  old_ranks = ranks_by_length(@before)
  new_ranks = ranks_by_length(@after)
  last_rank = min(@before.size, @after.size) - 1

  List.filled_by(@before.size, at => {
    var replacements = Route()
    for new_at, flight in @after {
      is_paired = min(old_ranks[at], last_rank) == min(new_ranks[new_at], last_rank)
      if is_paired { replacements.push(flight) }
    }

    departures = departures_for(@before[at], @before, @after, trip)
    Pairing { flight: @before[at], replacements, departures }
  })
}

// The longest flight has rank 0. Of two that are as long, the earlier comes first.
fn ranks_by_length(flights: [read Flight]) -> List<Int> {
  longest_first = List.filled_by(flights.size, at => at).sorted_by(at => -flights[at].minutes)
  var ranks = List.filled(flights.size, 0)
  for rank, at in longest_first { ranks[at] = rank }
  ranks
}
