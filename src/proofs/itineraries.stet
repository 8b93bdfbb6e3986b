// Where a journey ends, and what continues it, in terms of the two itineraries.
part of itineraries

pub spec fn flights_in(itinerary: [Journey], id: Id) -> [Flight] {
  journey = itinerary.first_where(each => each.id == id) else return []
  journey.flights
}

// Where an old journey now ends: with its last new flight, or else its last flown one.
pub spec fn end_of(before: [Journey], after: [Journey], flown: [Id], id: Id) -> Code? {
  opaque
  if flights_in(after, id).last() is some(last) and not flown.has(last.id) { return last.to }
  flights_in(before, id).last_where(flight => flown.has(flight.id))?.to
}

// Whether `journey` continues the old journey `on`, which no longer ends at its destination.
pub spec fn continues(
  before: [Journey],
  after: [Journey],
  flown: [Id],
  journey: Id,
  on: Id,
) -> Bool {
  opaque
  flights_in(before, on).last() is some(last)
    and end_of(before, after, flown, on) != last.to
    and any at, each in after {
      each.id == on
        and is_on_the_way(journey, after[at + 1..], before.map(other => other.id), last.to)
    }
}

// Whether `later` begins with new journeys up to the first that arrives, and this is one of those.
pub spec fn is_on_the_way(journey: Id, later: [Journey], old_ids: [Id], destination: Code) -> Bool {
  any arrival in 0..later.size {
    any at in 0..=arrival { later[at].id == journey } and every at in 0..=arrival {
      not old_ids.has(later[at].id)
        and (later[at].flights.last()?.to == destination) == (at == arrival)
    }
  }
}

// Whether the change has its journey's old flights, and where it ends now.
pub spec fn ends_rightly(change: Change, before: [Journey], after: [Journey], flown: [Id]) -> Bool {
  change.flown + change.before == flights_in(before, change.journey)
    and change.end() == end_of(before, after, flown, change.journey)
}

pub spec fn are_listed_once(journeys: [Journey]) -> Bool {
  every i in 0..journeys.size {
    every j in 0..i { journeys[i].id != journeys[j].id }
  }
}

// Whether the change has just what the old itinerary says of its journey.
spec fn is_untouched(change: Change, before: [Journey], flown: [Id]) -> Bool {
  is_divided(change, before, flown) and change.after.is_empty()
}

spec fn is_divided(change: Change, before: [Journey], flown: [Id]) -> Bool {
  change.flown + change.before == flights_in(before, change.journey)
    and every flight in change.flown { flown.has(flight.id) }
    and every flight in change.before { not flown.has(flight.id) }
}

proof fn end_is_right(
  change: Change,
  before: [Journey],
  after: [Journey],
  flown: [Id],
  journey: Journey,
) {
  require has_unique_ids(after), after.has(journey), journey.id == change.journey
  require is_divided(change, before, flown), is_flown_in_order(journey, flown)
  require change.after.size <= journey.flights.size,
    change.after == journey.flights[journey.flights.size - change.after.size..]
  require has_rest_of(change, journey, flown),
    every flight in change.after { not flown.has(flight.id) }
  claim change.end() == end_of(before, after, flown, change.journey)
}

proof fn unlisted_ends_rightly(change: Change, before: [Journey], after: [Journey], flown: [Id]) {
  require is_untouched(change, before, flown)
  require every journey in after { journey.id != change.journey }
  claim ends_rightly(change, before, after, flown)
}

// Whether it's for the flights beyond where the journey stops short that aren't flown or kept.
pub spec fn is_shortfall_of(shortfall: Shortfall?, change: Change, changes: [Change]) -> Bool {
  opaque
  listed = change.flown + change.before
  stop = listed.find_last_where(flight => flight.to == change.end()) else return shortfall is none
  dropped = listed[max(stop + 1, change.flown.size)..].sum(
    flight => if is_booked_again(flight, changes) { 0 } else { flight.minutes }
  )
  is_just(shortfall, dropped, listed.sum(flight => flight.minutes))
}

pub spec fn is_booked_again(flight: Flight, changes: [Change]) -> Bool {
  any change in changes {
    any each in change.after { each.is_same_leg(flight) }
  }
}
