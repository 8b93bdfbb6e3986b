// A slow model of which flights replace which, written from NOTES.md. It calls none of the library.
import ./histories { flights_of }
import ./itineraries { Flight, Journey }
import ./names { Code, Id }
import ./rerouting { Request }

pub data Pairing { flight: Flight, replaced_by: List<Flight>, visit_before: List<Flight> }

// A Pairing for each old flight that wasn't flown.
pub type Layout = List<Pairing>

// Two routes can share airports in several ways that are equally good, and NOTES.md doesn't choose
// among them. So this returns every layout that it allows.
pub fn layouts(request: Request) -> List<Layout> {
  var found: List<Layout> = [[]]
  var routes = List<(List<Flight>, List<Id>)>()
  for journey in request.old_itinerary {
    routes.push_unique(
      if arriving_trip(request, journey.id) is some(name) {
        (old_route(request, name), days_of(request, name))
      } else {
        (journey.flights, [journey.id] + continuing(request, journey))
      }
    )
  }

  for (before, journeys) in routes {
    after = journeys.flat_map(id => upcoming(request, id))
    paired = around_kept(request, before, after, after)
    found =
      joined(found, paired.map(layout => layout.map(each => widened(request, each, before, after))))
  }

  olds = flights_of(request.old_itinerary).filter(flight => not request.flown.has(flight.id))
  found.map(layout => olds.map(flight => {
    kept = flights_of(request.new_itinerary).filter(each => is_kept(flight, each))
    layout.first_where(pairing => pairing.flight == flight)
      else Pairing { flight, replaced_by: kept, visit_before: kept }
  }))
}

// Adds the other departures that a visit tries, if the new route doesn't leave from its airport.
fn widened(request: Request, take pairing: Pairing, before: [Flight], after: [Flight]) -> Pairing {
  if after.any(each => each.from == pairing.flight.from) { return pairing }

  for at, flight in after {
    is_origin = at == 0 and not request.flown.has(before[0].id)
    is_new_connection = not is_origin and before.all(each => each.from != flight.from)
    is_tried = if pairing.flight == before[0] { is_origin } else { is_new_connection }
    if is_tried { pairing.visit_before.push_unique(flight) }
  }

  pairing
}

// The flights of a journey that are now to be flown.
pub fn upcoming(request: Request, journey: Str) -> List<Flight> {
  request.new_itinerary
    .filter(each => each.id == journey)
    .flat_map(each => each.flights.filter(flight => not request.flown.has(flight.id)))
}

// Where an old journey now ends.
fn end_of(request: Request, journey: Journey) -> Code? {
  taken = journey.flights.filter(flight => request.flown.has(flight.id))
  (taken + upcoming(request, journey.id)).last()?.to
}

// The new journeys that continue an old one.
pub fn continuing(request: Request, journey: Journey) -> List<Id> {
  destination = journey.flights.last()?.to else return []
  if end_of(request, journey) == destination { return [] }

  var passed = List<Id>(), is_behind = false
  for each in request.new_itinerary {
    if is_behind {
      if request.old_itinerary.any(other => other.id == each.id) { break }
      passed.push(each.id)
      if each.flights.last()?.to == destination { return passed }
    }

    if each.id == journey.id { is_behind = true }
  }

  []
}

// The trip that the accounts put a journey in.
pub fn remembered(request: Request, id: Str) -> Id? {
  if request.old_itinerary.any(journey => continuing(request, journey).has(id)) { return none }
  request.accounts.filter_map(account => account.trips.get(id).map(name => copy name)).first()
}

fn is_new(request: Request, id: Str) -> Bool {
  remembered(request, id) is none and request.old_itinerary.all(journey => journey.id != id)
}

// A trip's old flights, beginning with those that were flown.
pub fn old_route(request: Request, name: Str) -> List<Flight> {
  flights_of(request.old_itinerary.filter(journey => remembered(request, journey.id) == name))
    .sorted_by(flight => not request.flown.has(flight.id))
}

// The trip that a journey is in once this rerouting is done.
pub fn trip_of(request: Request, id: Str) -> Id? {
  if remembered(request, id) is some(name) { return name }
  if request.old_itinerary.first_where(journey => journey.id == id) is some(was) {
    return if continuing(request, was).is_empty() { none } else { was.id }
  }

  founder = request.old_itinerary.first_where(was => continuing(request, was).has(id))
  if founder is some(was) and remembered(request, was.id) is none { return was.id }

  // Of the trips that could take it in, the one whose own journeys end first does.
  listed = request.new_itinerary
  for at, journey in listed {
    name = remembered(request, journey.id) else continue
    if listed[at + 1..].any(each => remembered(request, each.id) == name) { continue }
    if is_among(request, id, name, at) or continues_trip(request, id, name, at) { return name }
  }

  none
}

// `last` is the position of the trip's last journey in the new itinerary.
fn is_among(request: Request, id: Str, name: Str, last: Int) -> Bool {
  ids = request.new_itinerary.map(journey => journey.id)
  at = ids[..last].find_where(each => each == id) else return false
  if ids[..at].any(each => remembered(request, each) == name) { return true }

  top = ids.first_where(each => not is_new(request, each)) else return false
  ids.all(each => each != name) and remembered(request, top) == name
}

fn continues_trip(request: Request, id: Str, name: Str, last: Int) -> Bool {
  later = request.new_itinerary[last + 1..]
  route = old_route(request, name)
  destination = route.last()?.to else return false
  arrival = later.find_where(each => each.flights.last()?.to == destination) else return false
  way = later[..arrival + 1]
  if way.any(each => not is_new(request, each.id)) or way.all(each => each.id != id) {
    return false
  }

  own = request.new_itinerary[..last + 1].filter(journey => trip_of(request, journey.id) == name)
  taken = route.filter(flight => request.flown.has(flight.id))
  (taken + own.flat_map(journey => upcoming(request, journey.id))).last()?.to != destination
}

// A trip's journeys in the new itinerary.
pub fn days_of(request: Request, name: Str) -> List<Id> {
  request.new_itinerary.map(journey => journey.id).filter(id => trip_of(request, id) == name)
}

// The trip that an earlier rerouting put this journey in, if it still goes to its destination.
pub fn arriving_trip(request: Request, id: Str) -> Id? {
  name = try remembered(request, id)
  last = try days_of(request, name).flat_map(day => upcoming(request, day)).last()
  if old_route(request, name).last()?.to == last.to { name } else { none }
}

// The old flights of a journey that weren't flown.
pub fn unflown(request: Request, id: Str) -> List<Flight> {
  flights_of(request.old_itinerary.filter(journey => journey.id == id))
    .filter(flight => not request.flown.has(flight.id))
}

// The neighbor of one of a trip's days, among the `choices`.
pub fn neighbor(request: Request, days: [Id], day: Str, choices: [Id]) -> Id? {
  at = days.find_where(each => each == day) else panic("it's one of the days")
  earlier = days[..at].filter(id => choices.has(id)).last_items(1).map(id => copy id)
  later = days[at + 1..].filter(id => choices.has(id))
  still_ends_there = request.old_itinerary.any(was => {
    earlier.has(was.id) and was.flights.last()?.to == end_of(request, was)
  })

  (if still_ends_there { later + earlier } else { earlier + later }).first().map(id => copy id)
}

// The flights that a journey loses by stopping short.
pub fn dropped(request: Request, journey: Journey) -> List<Flight> {
  if not continuing(request, journey).is_empty() { return [] }
  if arriving_trip(request, journey.id) is not none { return [] }

  var beyond = List<Flight>()
  for flight in reverse journey.flights {
    if end_of(request, journey) == flight.to { return beyond }
    is_still_listed = flights_of(request.new_itinerary).any(each => is_kept(flight, each))
    if not request.flown.has(flight.id) and not is_still_listed { beyond.push(flight) }
  }

  []
}

pub fn is_kept(a: Flight, b: Flight) -> Bool { (a.id, a.from, a.to) == (b.id, b.from, b.to) }

fn joined(firsts: [Layout], seconds: [Layout]) -> List<Layout> {
  var found = List<Layout>()
  for first in firsts {
    for second in seconds { found.push_unique(first + second) }
  }

  found
}

// Pairs only the flights that aren't kept anywhere.
fn around_kept(
  request: Request,
  before: [Flight],
  after: [Flight],
  whole: [Flight],
) -> List<Layout> {
  for i, flight in before {
    j = after.find_where(each => is_kept(flight, each)) else continue
    earlier = around_kept(request, before[..i], after[..j], whole)
    return joined(earlier, around_kept(request, before[i + 1..], after[j + 1..], whole))
  }

  (olds, news) = (flights_of(request.old_itinerary), flights_of(request.new_itinerary))
  dropped = before.filter(flight => {
    not request.flown.has(flight.id) and not news.any(each => is_kept(flight, each))
  })

  by_airports(dropped, after.filter(flight => not olds.any(each => is_kept(flight, each))), whole)
}

fn by_airports(before: [Flight], after: [Flight], whole: [Flight]) -> List<Layout> {
  ways = shared_stops(stops(before), stops(after))
  most = ways.map(cuts => cuts.size).max() else 0
  ways.filter(cuts => cuts.size == most).map(cuts => {
    var layout = Layout(), i = 0, j = 0
    for (next_i, next_j) in cuts + [(before.size, after.size)] {
      layout += pair(before[i..next_i], after[j..next_j], whole)
      (i, j) = (next_i, next_j)
    }

    layout
  })
}

// Each airport on a route, with the number of flights before it.
fn stops(flights: [Flight]) -> List<(Code, Int)> {
  var found = List<(Code, Int)>()
  for at, flight in flights {
    found.push_unique((flight.from, at))
    found.push((flight.to, at + 1))
  }

  found
}

// Every way to pick airports that both routes pass through in order.
fn shared_stops(before: [(Code, Int)], after: [(Code, Int)]) -> List<List<(Int, Int)>> {
  var ways: List<List<(Int, Int)>> = [[]]
  for i, (old_airport, old_at) in before {
    for j, (new_airport, new_at) in after {
      if old_airport != new_airport { continue }
      for rest in take shared_stops(before[i + 1..], after[j + 1..]) {
        ways.push([(old_at, new_at)] + rest)
      }
    }
  }

  ways
}

// Pairs off the longest of each side, until one side is down to its shortest.
fn pair(before: [Flight], after: [Flight], whole: [Flight]) -> Layout {
  var olds = before.sorted_by(flight => -flight.minutes)
  var news = after.sorted_by(flight => -flight.minutes)
  var partners = Map<Text, Flight>()
  while olds.size > 1 and news.size > 1 { partners[olds.remove(0).id] = news.remove(0) }

  List.filled_by(before.size, at => {
    flight = before[at]
    replaced_by: List<Flight> = if partners.get(flight.id) is some(partner) {
      [partner]
    } else {
      after.filter(each => news.has(each))
    }

    stand_ins = after.filter(each => (each == after[0]) == (at == 0))
    choices = [
      stand_ins.filter(each => each.from == flight.from),
      whole.filter(each => each.from == flight.from),
      stand_ins,
    ]

    Pairing {
      flight,
      replaced_by,
      visit_before: choices.first_where(each => each.size > 0) else [],
    }
  })
}
