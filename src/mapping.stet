// Works out which new flights take the place of each old one.
import diff
import ./itineraries { Change, Flight }
import ./names { Code, Id }

// An old flight that wasn't flown, and what takes its place.
pub type Leg {
  pub readonly flight: read Flight,
  pub readonly replacements: List<read Flight>,
  pub readonly departures: List<read Flight>,  // Those that an airport extra can go to, best first.
}

// Positions in a list of flights, from `start` up to but not including `end`.
data Span { start: Size, end: Size }

// Old and new flights that cover the same part of a journey. One side may be empty.
data Stretch { before: Span, after: Span }

// An airport on a route, and the position of the flight that comes after it.
data Stop { airport: Code, next: Size }

pub spec fn are_upcoming(flights: [read Flight], changes: [Change]) -> Bool {
  every flight in flights {
    any change in changes { change.after.has(flight) }
  }
}

pub spec fn is_within(leg: Leg, changes: [Change]) -> Bool {
  any change in changes { change.before.has(leg.flight) }
    and are_upcoming(leg.replacements, changes)
    and are_upcoming(leg.departures, changes)
}

// Whether the new itinerary has this flight's id, and only on the same route.
pub spec fn is_kept(flight: Flight, changes: [Change]) -> Bool {
  any change in changes { change.after.any(each => each.id == flight.id) }
    and every change in changes {
      every each in change.after {
        if each.id == flight.id { each.from == flight.from and each.to == flight.to }
      }
    }
}

pub spec fn are_just(flights: [read Flight], id: Id) -> Bool {
  flights.size == 1 and flights[0].id == id
}

pub spec fn is_sound(leg: Leg, changes: [Change]) -> Bool {
  is_within(leg, changes)
    and if is_kept(leg.flight, changes) {
      are_just(leg.replacements, leg.flight.id) and are_just(leg.departures, leg.flight.id)
    }
}

spec fn is_part_of(leg: Leg, change: Change) -> Bool {
  change.before.has(leg.flight)
    and are_among(leg.replacements, change.after)
    and are_among(leg.departures, change.after)
}

spec fn are_among(flights: [read Flight], all: [Flight]) -> Bool {
  every flight in flights { all.has(flight) }
}

// Returns a Leg for each old flight that wasn't flown, in order.
pub fn legs(changes: [Change]) -> List<Leg> {
  claim every leg in result { is_sound(leg, changes) }

  upcoming = upcoming_flights(changes)
  var found = List<Leg>()
  for change in changes {
    invariant every leg in found { is_sound(leg, changes) }

    for leg in take legs_within(change) {
      // A flight that's kept replaces itself, even out of order or in another journey.
      same: read Flight? = upcoming.get(leg.flight.id)
      if same is some(kept) and kept.is_same_leg(leg.flight) {
        found.push(Leg { flight: leg.flight, replacements: [kept], departures: [kept] })
      } else {
        found.push(leg)
      }
    }
  }

  found
}

fn upcoming_flights(changes: [Change]) -> Map<Id, read Flight> {
  claim every id, flight in result {
    flight.id == id and any change in changes { change.after.has(flight) }
  }

  claim every change in changes {
    every flight in change.after { result.has(flight.id) }
  }

  var upcoming = Map<Id, read Flight>()
  for change in changes {
    for flight in change.after { upcoming[flight.id] = flight }
  }

  upcoming
}

fn legs_within(change: Change) -> List<Leg> {
  claim every leg in result { is_part_of(leg, change) }

  var found = List<Leg>()
  for stretch in stretches(change) { found.append(stretch.legs(change)) }
  found
}

// An airport extra stays at its airport if the passenger still leaves from there. Otherwise it goes
// to `stand_ins`, the new flights whose airports play the part that its own did.
fn departures_for(airport: Code, stand_ins: [Flight], journey: [Flight]) -> List<read Flight> {
  from stand_ins, journey
  claim every flight in result { stand_ins.has(flight) or journey.has(flight) }

  nearby = leaving(airport, stand_ins)
  if not nearby.is_empty() { return nearby }

  var found = leaving(airport, journey)
  if found.is_empty() {
    for flight in stand_ins { found.push(flight) }
  }

  found
}

fn leaving(airport: Code, flights: [Flight]) -> List<read Flight> {
  from flights
  claim are_among(result, flights)

  var found = List<read Flight>()
  for flight in flights {
    if flight.from == airport { found.push(flight) }
  }

  found
}

fn Span.of(self, flights: [Flight]) -> [Flight] {
  from flights

  flights[@start..@end]
}

// Each flight that was kept is a stretch by itself. The runs between them are cut at shared
// airports.
fn stretches(change: Change) -> List<Stretch> {
  var found = List<Stretch>(), old_start = 0, new_start = 0
  for old_at, flight in change.before {
    skipped = change.after[new_start..].find_where(each => each.is_same_leg(flight)) else continue
    new_at = new_start + skipped
    found.append(stretch(old_start, old_at, new_start, new_at).cut_at_airports(change))
    found.push(stretch(old_at, old_at + 1, new_at, new_at + 1))
    old_start = old_at + 1
    new_start = new_at + 1
  }

  found
    + stretch(old_start, change.before.size, new_start, change.after.size).cut_at_airports(change)
}

fn stretch(old_start: Size, old_end: Size, new_start: Size, new_end: Size) -> Stretch {
  Stretch {
    before: Span { start: old_start, end: old_end },
    after: Span { start: new_start, end: new_end },
  }
}

// Cuts at as many airports as both sides pass through in the same order.
fn Stretch.cut_at_airports(self, change: Change) -> List<Stretch> {
  var found = List<Stretch>(), old_start = @before.start, new_start = @after.start
  old_stops = stops(@before, change.before)
  new_stops = stops(@after, change.after)
  for step in diff.items(old_stops.map(stop => stop.airport), new_stops.map(stop => stop.airport)) {
    :same(old_at, new_at) = step else continue
    found.push(stretch(old_start, old_stops[old_at].next, new_start, new_stops[new_at].next))
    old_start = old_stops[old_at].next
    new_start = new_stops[new_at].next
  }

  found.push(stretch(old_start, @before.end, new_start, @after.end))
  found
}

// A ground transfer passes through two airports between the same two flights.
fn stops(span: Span, flights: [Flight]) -> List<Stop> {
  var found = List<Stop>()
  for at in span.start..span.end {
    flight = flights[at]
    if found.last()?.airport != flight.from { found.push(Stop { airport: flight.from, next: at }) }
    found.push(Stop { airport: flight.to, next: at + 1 })
  }

  found
}

// Pairs the flights by length, so that an extra for the long haul stays on the long haul. On the
// side with fewer flights, the shortest is paired with all that are left over.
fn Stretch.legs(self, change: Change) -> List<Leg> {
  from change
  claim every leg in result { is_part_of(leg, change) }

  before = @before.of(change.before)
  after = @after.of(change.after)
  old_ranks = ranks_by_length(before)
  new_ranks = ranks_by_length(after)
  last_rank = min(before.size, after.size) - 1
  first_connection = min(@after.start + 1, @after.end)

  List.filled_by(before.size, at => {
    var replacements = List<read Flight>()
    for new_at, flight in after {
      is_paired = min(old_ranks[at], last_rank) == min(new_ranks[new_at], last_rank)
      if is_paired { replacements.push(flight) }
    }

    stand_ins = if at == 0 {
      Span { start: @after.start, end: first_connection }
    } else {
      Span { start: first_connection, end: @after.end }
    }

    departures = departures_for(before[at].from, stand_ins.of(change.after), change.after)
    Leg { flight: before[at], replacements, departures }
  })
}

// The longest flight has rank 0. Of two that are as long, the earlier comes first.
fn ranks_by_length(flights: [Flight]) -> List<Int> {
  longest_first = List.filled_by(flights.size, at => at).sorted_by(at => -flights[at].minutes)
  var ranks = List.filled(flights.size, 0)
  for rank, at in longest_first { ranks[at] = rank }
  ranks
}
