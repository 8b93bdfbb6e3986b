// Decides which departures are open to a visit whose own flight isn't kept.
import ./itineraries { Flight }

// The part that a departure plays on a trip, or on one stretch of it.
type Role = start | connection

// What a visit can turn to on the rest of its trip.
pub data Surroundings {
  old_route: [read Flight],  // It begins with any flights that were flown.
  to_fly: [read Flight],
  new_connections: [read Flight],
}

// Returns the departures that a visit before `flight` may take, best first. `before` and `after`
// are the old and the new flights of its stretch.
pub fn departures_for(
  flight: Flight,
  before: [read Flight],
  after: [read Flight],
  trip: Surroundings,
) -> List<read Flight> {
  from after, trip
  claim every each in result {
    after.has(each) or trip.to_fly.has(each) or trip.new_connections.has(each)
  }

  counterparts = playing(role_of(flight, before), after)

  // It stays at its airport if it can, with the departure that takes the place of its own if any
  // does.
  nearby = counterparts.filter(each => each.from == flight.from)
  if not nearby.is_empty() { return nearby }

  elsewhere = trip.to_fly.filter(each => each.from == flight.from)
  if not elsewhere.is_empty() { return elsewhere }

  // Otherwise it tries those that play its part on its stretch, and then on the whole trip.
  others = match role_of(flight, trip.old_route) {
    :start => playing(:start, trip.to_fly)
    :connection => trip.new_connections
  }

  tried = Set.of(counterparts.map(each => each.id[..]))
  counterparts + others.filter(each => not tried.has(each.id))
}

// The new route's connections at airports that the old route didn't leave from. Both routes begin
// with any flights that were flown.
pub fn new_connections(old_route: [read Flight], new_route: [read Flight]) -> List<read Flight> {
  from new_route
  claim every flight in result { new_route.has(flight) and not old_route.has(flight) }

  left_from = Set.of(old_route.map(flight => flight.from[..]))
  playing(:connection, new_route).filter(flight => not left_from.has(flight.from))
}

fn role_of(flight: Flight, way: [read Flight]) -> Role {
  if playing(:start, way).any(first => first.id == flight.id) { :start } else { :connection }
}

// The first departure is the start, and the others are connections.
fn playing(role: Role, way: [read Flight]) -> [read Flight] {
  first_connection = min(1, way.size)
  match role {
    :start => way[..first_connection]
    :connection => way[first_connection..]
  }
}
