// Keeps a journey and those that continued it together as one trip, from one rerouting to the next.
import ./itineraries { Change, Journey, continuing }
import ./names { Id }

// For each journey of a divided trip, the trip's name. That's the id of the journey that was
// booked.
pub type Roster = Map<Id, Id>

// A trip that an earlier rerouting divided, and that still goes to its destination.
pub data Trip {
  whole: Change,            // All of its flights, as if they were one journey's.
  days: List<read Change>,  // Its journeys in the new itinerary, in order.
}

// Returns the roster for the next rerouting, and the trips that are settled as one in this one.
pub fn follow(
  take roster: Roster,
  changes: [Change],
  before: [Journey],
  after: [Journey],
) -> (Roster, List<Trip>) {
  from changes

  // An id that the app dropped from one trip may come back to continue another.
  reused = Set.of(changes.flat_map(change => change.continued_by))
  roster.retain((id, _) => not reused.has(id))

  known = Set.of(before.map(journey => journey.id) + roster.keys())
  var trips = List<Trip>()
  for name in Set.of(roster.values()) {
    last = after.find_last_where(journey => roster.get(journey.id) == name) else continue
    var ids = listed_with(name, roster, after[..last + 1], known)
    ids += continuing(Trip.of(name, roster, ids, changes).whole, after[last + 1..], known)
    for id in ids { roster[id] = name }

    trip = Trip.of(name, roster, ids, changes)
    if trip.arrives() { trips.push(trip) }
  }

  for change in changes {
    if change.continued_by.is_empty() or roster.has(change.journey) { continue }
    for id in [change.journey] + change.continued_by { roster[id] = change.journey }
  }

  (roster, trips)
}

// A trip's own journeys, and the new ones that come straight after one of them. `listed` ends with
// its last. If its first was left out, as a finished one may be, that counts as listed at the top.
fn listed_with(name: Id, roster: Roster, listed: [Journey], known: Set<Id>) -> List<Id> {
  var ids = List<Id>(), is_inside = false
  if listed.all(journey => journey.id != name) {
    is_inside =
      roster.get(listed.first_where(journey => known.has(journey.id))?.id else name) == name
  }

  for journey in listed {
    if known.has(journey.id) { is_inside = roster.get(journey.id) == name }
    if is_inside { ids.push(journey.id) }
  }

  ids
}

// `ids` is its journeys in the new itinerary.
fn Trip.of(name: Id, roster: Roster, ids: [Id], changes: [Change]) -> Trip {
  from changes

  var whole = Change { journey: name, flown: [], before: [], after: [] }
  for change in changes {
    if roster.get(change.journey) != name { continue }
    whole.flown.extend(change.flown)
    whole.before.extend(change.before)
  }

  var days = List<read Change>()
  for id in ids {
    day = changes.first_where(change => change.journey == id)
      else panic("each journey has a Change")
    whole.after.extend(day.after)
    days.push(day)
  }

  Trip { whole, days }
}

fn Trip.arrives(self) -> Bool {
  not @whole.after.is_empty() and @whole.end() == @whole.destination()
}
