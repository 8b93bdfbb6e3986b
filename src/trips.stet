// Keeps a journey and those that continued it together as one trip, from one rerouting to the next.
import ./itineraries { Change, Journey, continuing }
import ./names { Id }

// For each journey of a divided trip, the trip's name, which is the id of its first journey.
pub type Roster = Map<Id, Id>

// A trip that an earlier rerouting divided, and that still goes to its destination.
pub data Trip {
  whole: Change,            // All of its flights, as if they were one journey's.
  days: List<read Change>,  // Its journeys in the new itinerary, in order.
}

// Whether the trip's flights are those of the changes.
pub spec fn is_made_of(trip: Trip, changes: [Change]) -> Bool {
  trip.whole.continued_by.is_empty()
    and every flight in trip.whole.before {
      any change in changes { change.before.has(flight) }
    }
    and every flight in trip.whole.after {
      any change in changes { change.after.has(flight) }
    }
}

// Returns the roster for the next rerouting, and the trips that are settled as one in this one.
pub fn follow(
  take roster: Roster,
  changes: [Change],
  before: [Journey],
  after: [Journey],
) -> (Roster, List<Trip>) {
  from changes
  claim every trip in result.1 { is_made_of(trip, changes) }

  // An id that the app dropped from one trip may come back to continue another.
  reused = Set.of(changes.flat_map(change => change.continued_by))
  roster.retain((id, _) => not reused.has(id))

  known = Set.of(before.map(journey => journey.id) + roster.keys())
  var lasts = Map<Id, Size>()
  for at, journey in after {
    if roster.get(journey.id) is some(name) { lasts[name] = at }
  }

  for change in changes {
    if change.continued_by.is_empty() or roster.has(change.journey) { continue }
    for id in [change.journey] + change.continued_by { roster[id] = change.journey }
  }

  // If one trip is listed inside another, it takes in its new journeys first.
  var trips = List<Trip>()
  for MapEntry { key: name, value: last } in lasts.entry_list().sorted_by(each => each.value) {
    var ids = listed_among(name, roster, after[..last + 1], known)
    ids += continuing(Trip.of(name, roster, ids, changes).whole, after[last + 1..], known)
    for id in ids { roster[id] = name }

    trip = Trip.of(name, roster, ids, changes)
    if trip.arrives() { trips.push(trip) }
  }

  (roster, trips)
}

// A trip's own journeys, and the new ones among them that are in no trip. `listed` ends with its
// last. If its first was left out, as a finished one may be, any new ones at the top count too.
fn listed_among(name: Id, roster: Roster, listed: [Journey], known: Set<Id>) -> List<Id> {
  ids = listed.map(journey => journey.id)
  first = ids.find_where(id => roster.get(id) == name) else panic("the last is its own")
  start = if ids.has(name) or ids[..first].any(id => known.has(id)) { first } else { 0 }
  ids[start..].filter(id => if roster.get(id) is some(its) {
    its == name
  } else {
    not known.has(id)
  })
}

// `ids` is its journeys in the new itinerary.
fn Trip.of(name: Id, roster: Roster, ids: [Id], changes: [Change]) -> Trip {
  from changes
  claim is_made_of(result, changes)

  var whole = Change { journey: name, flown: [], before: [], after: [] }
  for change in changes {
    if roster.get(change.journey) != name { continue }
    whole.flown.extend(change.flown)
    whole.before.extend(change.before)
  }

  var days = List<read Change>()
  for id in ids {
    day = changes.first_where(change => change.journey == id)
      else panic("each journey has a Change")
    whole.after.extend(day.after)
    days.push(day)
  }

  Trip { whole, days }
}

fn Trip.arrives(self) -> Bool {
  not @whole.after.is_empty() and @whole.end() == @whole.destination()
}

// The other journeys of its trip that a journey's extras go on.
pub data Onward {
  journeys: Set<Id>,
  free: Set<Id>,  // Those of them that take none of this share's price.
}

// Every share goes on each day that's added or refilled, but only its neighbor's pays for it. An
// emptied day's share moves to its neighbor, so joining two days undoes dividing them.
pub fn onward(trips: [Trip]) -> Map<Id, Onward> {
  var found = Map<Id, Onward>()
  for trip in trips {
    var added = List<(read Change, Id?)>()
    for at, day in trip.days {
      if day.is_filled() {
        added.push((day, trip.neighbor(at, each => not each.before.is_empty())))
      }
    }

    for at, day in trip.days {
      if day.is_added() { continue }

      var journeys = Set<Id>(), free = Set<Id>()
      for (other, payer) in added {
        journeys.add(other.journey)
        pays = other.journey == day.journey or payer == day.journey or other.has_flight_of(day)
        if not pays { free.add(other.journey) }
      }

      if day.after.is_empty() {
        heir = trip.neighbor(at, each => not each.after.is_empty()) else panic("the trip arrives")
        journeys.add(heir)
        _ = free.swap_remove(heir)
      }

      found[day.journey] = Onward { journeys, free }
    }
  }

  found
}

// The day that gives up part of its way when the one at `at` is added, or takes that one's over
// when it's emptied. It's the nearest earlier one, unless that still ends where it did.
fn Trip.neighbor(self, at: Size, is_fit: pure fn(Change) -> Bool) -> Id? {
  earlier = @days[..at].last_where(day => is_fit(day))
  if earlier is some(day) and day.end() != day.destination() { return day.journey }
  @days[at + 1..].first_where(day => is_fit(day))?.journey else earlier?.journey
}
