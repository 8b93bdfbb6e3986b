// Where an extra can go, from each flight and journey of the old itinerary.
import ./itineraries { Change, Flight }
import ./mapping { Leg }
import ./names { Id }
import ./rules { Scope }

pub type Prospect =
  // Its flight or its whole journey was flown.
  | delivered
  // It's divided among these flights.
  | each_of(flights: [read Flight])
  // It's one visit, before the first that has room. They may all leave from other airports.
  | one_of(flights: [read Flight], is_elsewhere: Bool)
  // It goes the whole way, or not at all.
  | all_of(journey: Id, flights: [Flight])

// By what an extra is sold for, and the old flight or journey that it's on.
pub type Prospects = Map<(Scope, Id), Prospect>

pub fn find(changes: [Change], legs: [Leg]) -> Prospects {
  var found = Prospects()
  for change in changes {
    if change.is_finished() {
      found[(:journey, change.journey)] = :delivered
    } else if not change.is_added() {
      found[(:journey, change.journey)] = :all_of(change.journey, change.after)
    }

    for flight in change.flown {
      found[(:flight, flight.id)] = :delivered
      found[(:airport, flight.id)] = :delivered
    }
  }

  for leg in legs {
    found[(:flight, leg.flight.id)] = :each_of(leg.replacements)
    is_elsewhere = leg.departures.all(flight => flight.from != leg.flight.from)
    found[(:airport, leg.flight.id)] = :one_of(leg.departures, is_elsewhere)
  }

  found
}

// The new flights, or the journey, that the extra could be booked under.
pub fn Prospect.places(self) -> List<Id> {
  match self {
    :delivered => []
    :each_of(flights) | :one_of(flights, _) => flights.map(flight => flight.id)
    :all_of(journey, _) => [journey]
  }
}
