// Where an extra can go, from each flight and journey of the old itinerary.
import ./itineraries { Change, Flight }
import ./mapping { Pairing, are_upcoming, has_known_flights }
import ./money { Shortfall }
import ./names { Id }
import ./onward { Onward }
import ./rules { Rule, Scope, allows }

pub type Prospect =
  // Its flight or its whole journey was flown.
  | delivered
  // It's divided among these flights.
  | each_of(flights: List<read Flight>)
  // It's one visit, before the first that has room. They may all leave from other airports.
  | one_of(flights: List<read Flight>, is_elsewhere: Bool)
  // It's divided among these journeys, and each share goes the whole way or not at all. If its own
  // stops short, that's only the rest, which is used if there are none. The share of each that's
  // `free` is 0.
  | all_of(journeys: List<read Change>, shortfall: Shortfall?, free: Set<Id>)

// By what an extra is sold for, and the old flight or journey that it's on.
pub type Prospects = Map<(Scope, Id), Prospect>

pub spec fn leads_to(prospect: Prospect, place: Id) -> Bool {
  match prospect {
    :delivered => false
    :each_of(flights) | :one_of(flights, _) => any flight in flights { flight.id == place }
    :all_of(journeys, _, _) => any change in journeys { change.journey == place }
  }
}

// Whether the prospect leads to `place`, and each flight there honors `count` of the extra.
pub spec fn takes(prospect: Prospect, rule: Rule, place: Id, count: Int) -> Bool {
  match prospect {
    :delivered => false
    :each_of(flights) | :one_of(flights, _) => any flight in flights {
      flight.id == place and allows(rule, flight, count)
    }
    :all_of(journeys, _, _) => any change in journeys {
      change.journey == place and every flight in change.after { allows(rule, flight, count) }
    }
  }
}

// Whether it's the right kind of prospect for `scope`, and has only flights that are to be flown.
pub spec fn fits(prospect: Prospect, scope: Scope, changes: [Change]) -> Bool {
  match prospect {
    :delivered => true
    :each_of(flights) => scope == :flight and are_upcoming(flights, changes)
    :one_of(flights, _) => scope == :airport and are_upcoming(flights, changes)
    :all_of(journeys, _, _) => scope == :journey
      and every change in journeys { changes.has(change) and not change.after.is_empty() }
  }
}

pub spec fn is_drawn_from(
  prospect: Prospect,
  scope: Scope,
  on: Id,
  changes: [Change],
  pairings: [Pairing],
  onward: Map<Id, Onward>,
) -> Bool {
  match prospect {
    :delivered => any change in changes {
      if scope == :journey {
        change.journey == on and change.is_finished()
      } else {
        change.flown.any(flight => flight.id == on)
      }
    }
    :each_of(flights) => any pairing in pairings {
      pairing.flight.id == on and pairing.replacements == flights
    }
    :one_of(flights, _) => any pairing in pairings {
      pairing.flight.id == on and pairing.departures == flights
    }
    :all_of(journeys, shortfall, free) => any change in changes {
      change.journey == on
        and not change.is_finished()
        and not change.is_added()
        and onward.get(on) is some(its)
        and are_successors(journeys, change, its, changes)
        and shortfall == its.shortfall
        and identical(free, its.free)
    }
  }
}

pub spec fn are_successors(
  journeys: [read Change],
  from: Change,
  onward: Onward,
  changes: [Change],
) -> Bool {
  every each in journeys { changes.has(each) and carries_on(each, from, onward) }
    and every each in changes {
      if carries_on(each, from, onward) { journeys.has(each) }
    }
}

pub fn find_prospects(
  changes: [Change],
  take pairings: List<Pairing>,
  onward: Map<Id, Onward>,
) -> Prospects {
  from changes, pairings
  proved require every pairing in pairings { has_known_flights(pairing, changes) }
  claim every key, prospect in result { fits(prospect, key.0, changes) }
  claim every key, prospect in result {
    is_drawn_from(prospect, key.0, key.1, changes, old pairings, onward)
  }

  var prospects = Prospects()
  for change in changes {
    if change.is_added() { continue }
    if change.is_finished() {
      prospects[(:journey, change.journey)] = :delivered
    } else {
      its = onward.get(change.journey) else panic("each unfinished journey is on a trip")
      journeys = successors(change, its, changes)
      prospects[(:journey, change.journey)] = :all_of(journeys, its.shortfall, its.free)
    }

    for flight in change.flown {
      prospects[(:flight, flight.id)] = :delivered
      prospects[(:airport, flight.id)] = :delivered
    }
  }

  for Pairing { flight, replacements, departures } in take pairings {
    is_elsewhere = departures.all(each => each.from != flight.from)
    prospects[(:flight, flight.id)] = :each_of(replacements)
    prospects[(:airport, flight.id)] = :one_of(departures, is_elsewhere)
  }

  prospects
}

fn successors(change: Change, onward: Onward, changes: [Change]) -> List<read Change> {
  from changes
  claim are_successors(result, change, onward, changes)

  var found = List<read Change>()
  for each in changes {
    if carries_on(each, change, onward) { found.push(each) }
  }

  found
}

// Whether a journey's new flights carry on an old one's: it's the same one, their trip goes on to
// it, or it has a flight of it.
pub fn carries_on(change: Change, from: Change, onward: Onward) -> Bool {
  not change.after.is_empty()
    and (change.journey == from.journey
      or onward.journeys.has(change.journey)
      or change.has_flight_of(from))
}

pub fn Prospect.shortfall(self) -> Shortfall? {
  if self is :all_of(_, shortfall, _) { shortfall } else { none }
}

// Whether the passenger has flown as far as the extra will go.
pub fn Prospect.is_spent(self) -> Bool {
  self is :delivered or (self is :all_of(journeys, some(_), _) and journeys.is_empty())
}

// The new flights or journeys that the extra could be booked under.
pub fn Prospect.places(self) -> List<Id> {
  claim every place: Id { result.has(place) == leads_to(self, place) }

  match self {
    :delivered => []
    :each_of(flights) | :one_of(flights, _) => flights.map(flight => flight.id)
    :all_of(journeys, _, _) => journeys.map(change => change.journey)
  }
}
