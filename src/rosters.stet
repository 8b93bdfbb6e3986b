// Remembers which journeys are one trip, from one rerouting to the next.
import ./itineraries { Change, Journey }
import ./names { Id }
import ./trips { Trip, changes_of, continuing, is_made_of }

// For each journey of a divided trip, the trip's name, which is the id of its first journey.
pub type Roster = Map<Id, Id>

// Adds the trips that are divided now, which are among `continued`. Returns those that the roster
// already had, each with the new journeys that it takes in.
pub fn update(
  edit roster: Roster,
  continued: [Trip],
  changes: [Change],
  before: [Journey],
  after: [Journey],
) -> List<Trip> {
  from changes
  claim every trip in result { trip.is_remembered and is_made_of(trip, changes) }

  release_reused(edit roster, continued)
  known = Set.of(before.map(journey => journey.id) + roster.keys())
  lasts = last_days(roster, after)
  enroll(edit roster, continued)

  var trips = List<Trip>()
  for MapEntry { key: name, value: last } in lasts {
    trip = recall(name, last, roster, known, changes, after)
    for day in trip.days { roster[day.journey] = name }
    trips.push(trip)
  }

  trips
}

// An id that the app dropped from one trip may come back to continue another.
fn release_reused(edit roster: Roster, continued: [Trip]) {
  reused = Set.of(continued.flat_map(trip => trip.days[1..].map(day => day.journey)))
  roster.retain((id, _) => not reused.has(id))
}

// Each trip's name, and the position of its last journey in the new itinerary. They're in that
// order, so that if one trip is listed inside another, it takes in its new journeys first.
fn last_days(roster: Roster, after: [Journey]) -> List<MapEntry<Id, Size>> {
  var lasts = Map<Id, Size>()
  for at, journey in after {
    if roster.get(journey.id) is some(name) { lasts[name] = at }
  }

  lasts.entry_list().sorted_by(each => each.value)
}

// If a journey is already on a trip, it's left to that trip to take in those that continue it.
fn enroll(edit roster: Roster, continued: [Trip]) {
  for trip in continued {
    name = trip.days[0].journey
    if trip.days.size == 1 or roster.has(name) { continue }
    for day in trip.days { roster[day.journey] = name }
  }
}

// The trip of this name, with the new journeys that are among its own or continue it. `known` is
// the ids that aren't new.
fn recall(
  name: Id,
  last: Size,
  roster: Roster,
  known: Set<Id>,
  changes: [Change],
  after: [Journey],
) -> Trip {
  from changes
  claim result.is_remembered and is_made_of(result, changes)

  was = members(name, roster, changes)
  listed = changes_of(listed_among(name, roster, after[..last + 1], known), changes)
  so_far = Trip.of(was, listed, is_remembered: true)
  later = continuing(so_far.destination(), so_far.end(), after[last + 1..], known)
  Trip.of(was, so_far.days + changes_of(later, changes), is_remembered: true)
}

fn members(name: Id, roster: Roster, changes: [Change]) -> List<read Change> {
  from changes
  claim every change in result { changes.has(change) }

  var found = List<read Change>()
  for change in changes {
    if roster.get(change.journey) == name { found.push(change) }
  }

  found
}

// A trip's own journeys, and the new ones among them that are in no trip. `listed` ends with its
// last. If its first was left out, as a finished one may be, any new ones at the top count too.
fn listed_among(name: Id, roster: Roster, listed: [Journey], known: Set<Id>) -> List<Id> {
  ids = listed.map(journey => journey.id)
  first = ids.find_where(id => roster.get(id) == name) else panic("the last is its own")
  start = if ids.has(name) or ids[..first].any(id => known.has(id)) { first } else { 0 }
  ids[start..].filter(id => if roster.get(id) is some(its) {
    its == name
  } else {
    not known.has(id)
  })
}
