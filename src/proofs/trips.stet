// The terms in which trips.stet's claims are stated.
part of trips

// Whether the trip's flights are those of the changes.
pub spec fn is_made_of(trip: Trip, changes: [Change]) -> Bool {
  every flight in trip.before {
    any change in changes { change.before.has(flight) }
  }
    and every flight in trip.after {
      any change in changes { change.after.has(flight) }
    }
}

// Whether the trip is an old journey, and then just those that continue it.
pub spec fn is_continued_rightly(
  trip: Trip,
  changes: [Change],
  before: [Journey],
  after: [Journey],
) -> Bool {
  trip.days.size > 0
    and changes.has(trip.days[0])
    and not trip.days[0].is_added()
    and every id: Id {
      is_later_day(trip, id) == carries_further(id, trip.days[0], before, after)
    }
}

pub spec fn is_later_day(trip: Trip, id: Id) -> Bool {
  any at in 1..trip.days.size { trip.days[at].journey == id }
}

// The same as itineraries.continues, in terms of the old journey's Change.
pub spec fn carries_further(id: Id, change: Change, before: [Journey], after: [Journey]) -> Bool {
  change.destination() is some(destination)
    and change.end() != destination
    and any at, each in after {
      each.id == change.journey
        and is_on_the_way(id, after[at + 1..], before.map(other => other.id), destination)
    }
}

spec fn are_continuing(
  ids: [Id],
  destination: Code?,
  end: Code?,
  later: [Journey],
  old_ids: [Id],
) -> Bool {
  every id: Id {
    ids.has(id)
      == (destination is some(airport)
        and end != airport
        and is_on_the_way(id, later, old_ids, airport))
  }
}

proof fn continuing_is_right(
  trip: Trip,
  ids: [Id],
  changes: [Change],
  before: [Journey],
  after: [Journey],
  at: Int,
  old_ids: [Id],
) {
  require trip.days.size == ids.size + 1, every i, id in ids { trip.days[i + 1].journey == id }
  require changes.has(trip.days[0]), not trip.days[0].is_added()
  require are_listed_once(after), 0 <= at < after.size, after[at].id == trip.days[0].journey
  require every id: Id { old_ids.has(id) == before.any(journey => journey.id == id) }
  require are_continuing(
    ids,
    trip.days[0].destination(),
    trip.days[0].end(),
    after[at + 1..],
    old_ids,
  )
  claim is_continued_rightly(trip, changes, before, after)

  prove every i in 1..trip.days.size { trip.days[i].journey == ids[i - 1] }

  if trip.days[0].destination() is some(destination) {
    prove every id: Id {
      is_on_the_way(id, after[at + 1..], old_ids, destination)
        == is_on_the_way(id, after[at + 1..], before.map(other => other.id), destination)
    }
  }
}
