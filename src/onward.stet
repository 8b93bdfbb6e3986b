// Says what a trip does with the extras that are on each of its old journeys.
import ./itineraries { Change, is_shortfall_of }
import ./money { Shortfall }
import ./names { Id }
import ./trips { Trip, is_later_day }

pub data Onward {
  journeys: Set<Id>,      // The other journeys of the trip that they go on.
  free: Set<Id> = Set(),  // Those of them that take none of this share's price.
  shortfall: Shortfall? = none,
  is_remembered: Bool,  // As in its Trip. If so, the claims take `journeys` and `free` as given.
}

// Returns an Onward for each old journey of the trips, by its id.
pub fn find_onward(trips: [Trip], changes: [Change]) -> Map<Id, Onward> {
  claim every id, each in result { is_onward_of(each, id, trips, changes) }

  var found = Map<Id, Onward>()
  for trip in trips {
    if trip.is_remembered {
      for (id, each) in take from_each_day(trip) { found[id] = each }
    } else {
      found[trip.days[0].journey] = from_first_day(trip, changes)
    }
  }

  found
}

// The days of a new trip all pay their part. A journey can stop short only if nothing continues it.
fn from_first_day(trip: Trip, changes: [Change]) -> Onward {
  claim is_from_first_day(result, trip, changes)

  Onward {
    journeys: Set.of(trip.days[1..].map(day => day.journey)),
    shortfall: if trip.days.size == 1 { trip.days[0].shortfall(changes) } else { none },
    is_remembered: false,
  }
}

// Every share goes on each day that's added or refilled, but only its neighbor's pays for it. An
// emptied day's share moves to its neighbor, so joining two days undoes dividing them.
fn from_each_day(trip: Trip) -> List<(Id, Onward)> {
  claim every (_, each) in result { each.is_remembered and each.shortfall is none }

  var added = List<(read Change, Id?)>()
  for at, day in trip.days {
    if day.is_filled() {
      added.push((day, neighbor(trip, at, each => not each.before.is_empty())))
    }
  }

  var found = List<(Id, Onward)>()
  for at, day in trip.days {
    if day.is_added() { continue }

    var journeys = Set<Id>(), free = Set<Id>()
    for (other, payer) in added {
      journeys.add(other.journey)
      pays = other.journey == day.journey or payer == day.journey or other.has_flight_of(day)
      if not pays { free.add(other.journey) }
    }

    if day.after.is_empty() {
      heir = neighbor(trip, at, each => not each.after.is_empty()) else panic("the trip arrives")
      journeys.add(heir)
      _ = free.swap_remove(heir)
    }

    found.push((day.journey, Onward { journeys, free, is_remembered: true }))
  }

  found
}

// The day that gives up part of its way when the one at `at` is added, or takes that one's over
// when it's emptied. It's the nearest earlier one, unless that still ends where it did.
fn neighbor(trip: Trip, at: Size, is_fit: pure fn(Change) -> Bool) -> Id? {
  earlier = trip.days[..at].last_where(day => is_fit(day))
  if earlier is some(day) and day.end() != day.destination() { return day.journey }
  trip.days[at + 1..].first_where(day => is_fit(day))?.journey else earlier?.journey
}

pub spec fn is_onward_of(onward: Onward, id: Id, trips: [Trip], changes: [Change]) -> Bool {
  if onward.is_remembered { return onward.shortfall is none }
  any trip in trips {
    not trip.is_remembered
      and is_from_first_day(onward, trip, changes)
      and trip.days[0].journey == id
  }
}

pub spec fn is_from_first_day(onward: Onward, trip: Trip, changes: [Change]) -> Bool {
  trip.days.size > 0
    and not onward.is_remembered
    and onward.free.is_empty()
    and every id: Id { onward.journeys.has(id) == is_later_day(trip, id) }
    and if trip.days.size == 1 {
      is_shortfall_of(onward.shortfall, trip.days[0], changes)
    } else {
      onward.shortfall is none
    }
}
