// Lemmas that carry what's known of the changes, the trips and the pairings over to the request.
part of surveys

pub spec fn are_compared(request: Request, changes: [Change]) -> Bool {
  has_unique_ids(request.old_itinerary)
    and has_unique_ids(request.new_itinerary)
    and start_from(changes, request.old_itinerary, request.flown)
    and lead_to(changes, request.new_itinerary, request.flown)
    and every change in changes { comes_from(change, request.old_itinerary, request.flown) }
}

spec fn all_end_rightly(request: Request, changes: [Change]) -> Bool {
  every change in changes {
    ends_rightly(change, request.old_itinerary, request.new_itinerary, request.flown)
  }
}

spec fn is_mapping_of(pairings: [Pairing], mapping: [Replacement]) -> Bool {
  mapping.size == pairings.size and every i, pairing in pairings {
    mapping[i].flight == pairing.flight.id
      and mapping[i].replaced_by == pairing.replacements.map(flight => flight.id)
  }
}

spec fn are_followed(
  request: Request,
  changes: [Change],
  trips: [Trip],
  onward: Map<Id, Onward>,
) -> Bool {
  every id, each in onward { is_onward_of(each, id, trips, changes) } and every trip in trips {
    trip.is_remembered
      or is_continued_rightly(trip, changes, request.old_itinerary, request.new_itinerary)
  }
}

// Unless its trip is remembered, the request says what continues a journey and what it loses.
spec fn is_true_onward(onward: Onward, request: Request, on: Id) -> Bool {
  if onward.is_remembered { return onward.shortfall is none }
  onward.free.is_empty() and is_true_shortfall(onward.shortfall, request, on) and every id: Id {
    onward.journeys.has(id)
      == continues(request.old_itinerary, request.new_itinerary, request.flown, id, on)
  }
}

proof fn onward_is_true(
  request: Request,
  changes: [Change],
  trips: [Trip],
  onward: Map<Id, Onward>,
) {
  require are_compared(request, changes), all_end_rightly(request, changes)
  require are_followed(request, changes, trips, onward)
  claim every id, each in onward { is_true_onward(each, request, id) }

  prove every _, each in onward {
    every trip in trips {
      if not trip.is_remembered and is_from_first_day(each, trip, changes) {
        is_true_onward(each, request, trip.days[0].journey)
      }
    }
  } by {
    first_day_is_true(request, changes, trip, each)
  }
}

proof fn first_day_is_true(request: Request, changes: [Change], trip: Trip, onward: Onward) {
  require are_compared(request, changes), all_end_rightly(request, changes)
  require is_continued_rightly(trip, changes, request.old_itinerary, request.new_itinerary)
  require is_from_first_day(onward, trip, changes)
  claim is_true_onward(onward, request, trip.days[0].journey)

  change = trip.days[0]
  if trip.days.get(1) is some(day) {
    prove is_later_day(trip, day.journey)
  } else {
    shortfall_is_true(request, changes, change, onward.shortfall)
  }
}

proof fn successors_are_true(
  request: Request,
  changes: [Change],
  onward: Map<Id, Onward>,
  from: Change,
  journeys: [read Change],
) {
  require are_compared(request, changes), changes.has(from), not from.is_added()
  require onward.has(from.journey), is_true_onward(onward[from.journey], request, from.journey)
  require are_successors(journeys, from, onward[from.journey], changes)
  claim are_all_successors(journeys, from.journey, request, onward)

  prove every flight: Flight {
    from.before.has(flight) == is_to_fly(request.old_itinerary, request.flown, from.journey, flight)
  }

  prove every change in changes {
    every flight: Flight {
      change.after.has(flight)
        == is_to_fly(request.new_itinerary, request.flown, change.journey, flight)
    }
  }

  prove every change in changes {
    carries_on(change, from, onward[from.journey])
      == is_successor(request, onward, change.journey, from.journey)
  } by {
    if change.after.first() is some(flight) {
      prove is_to_fly(request.new_itinerary, request.flown, change.journey, flight)
    }
  }
}

proof fn shortfall_is_true(
  request: Request,
  changes: [Change],
  change: Change,
  shortfall: Shortfall?,
) {
  require are_compared(request, changes), changes.has(change), not change.is_added()
  require ends_rightly(change, request.old_itinerary, request.new_itinerary, request.flown)
  require is_shortfall_of(shortfall, change, changes)
  require every id: Id {
    not continues(request.old_itinerary, request.new_itinerary, request.flown, id, change.journey)
  }

  claim is_true_shortfall(shortfall, request, change.journey)

  prove every flight in change.flown { minutes_dropped(request, flight) == 0 }
  prove every flight in change.before {
    minutes_dropped(request, flight)
      == if is_booked_again(flight, changes) { 0 } else { flight.minutes }
  }

  listed = change.flown + change.before
  if listed.find_last_where(flight => flight.to == change.end()) is some(stop) {
    start = max(stop + 1, change.flown.size)
    prove every flight in listed[stop + 1..start] { minutes_dropped(request, flight) == 0 }
    prove listed[stop + 1..start].sum(flight => minutes_dropped(request, flight)) == 0
    prove listed[stop + 1..] == listed[stop + 1..start] + listed[start..]
    prove every flight in listed[start..] { change.before.has(flight) }
    prove listed[stop + 1..].sum(flight => minutes_dropped(request, flight))
      == listed[start..].sum(flight => minutes_dropped(request, flight))
    prove listed[start..].sum(flight => minutes_dropped(request, flight))
      == listed[start..].sum(flight => if is_booked_again(flight, changes) {
        0
      } else {
        flight.minutes
      })
  }
}

proof fn prospects_are_true(
  request: Request,
  changes: [Change],
  pairings: [Pairing],
  mapping: [Replacement],
  onward: Map<Id, Onward>,
  prospects: Prospects,
) {
  require are_compared(request, changes), every pairing in pairings { is_sound(pairing, changes) }
  require is_mapping_of(pairings, mapping), all_end_rightly(request, changes)
  require every id, each in onward { is_true_onward(each, request, id) }
  require every key, prospect in prospects {
    fits(prospect, key.0, changes)
      and is_drawn_from(prospect, key.0, key.1, changes, pairings, onward)
  }

  claim are_true(prospects, request, mapping, onward)

  prove every key, prospect in prospects {
    is_true_prospect(prospect, key.0, key.1, request, mapping, onward)
  } by {
    prospect_is_true(request, changes, pairings, mapping, onward, prospect, key.0, key.1)
  }
}

proof fn prospect_is_true(
  request: Request,
  changes: [Change],
  pairings: [Pairing],
  mapping: [Replacement],
  onward: Map<Id, Onward>,
  prospect: Prospect,
  scope: Scope,
  on: Id,
) {
  require are_compared(request, changes), every pairing in pairings { is_sound(pairing, changes) }
  require is_mapping_of(pairings, mapping), all_end_rightly(request, changes)
  require every id, each in onward { is_true_onward(each, request, id) }
  require fits(prospect, scope, changes),
    is_drawn_from(prospect, scope, on, changes, pairings, onward)
  claim is_true_prospect(prospect, scope, on, request, mapping, onward)

  prove every pairing in pairings { not request.flown.has(pairing.flight.id) }

  kept_is_still_flown(request, changes, on)
  if prospect is :all_of(journeys, _, _) and onward.get(on) is some(its) {
    prove every change in changes {
      if change.journey == on
          and not change.is_added()
          and are_successors(journeys, change, its, changes) {
        are_all_successors(journeys, on, request, onward)
      }
    } by {
      successors_are_true(request, changes, onward, change, journeys)
    }
  }
}

proof fn kept_is_still_flown(request: Request, changes: [Change], id: Id) {
  require are_compared(request, changes)
  claim is_kept(id, changes) == (is_still_flown(request, id) and not request.flown.has(id))
}

proof fn kept_are_left_alone(
  request: Request,
  changes: [Change],
  pairings: [Pairing],
  mapping: [Replacement],
) {
  require are_compared(request, changes), every pairing in pairings { is_sound(pairing, changes) }
  require is_mapping_of(pairings, mapping)
  claim every each in mapping { leaves_kept_alone(each, request) }

  prove every id: Id {
    is_kept(id, changes) == (is_still_flown(request, id) and not request.flown.has(id))
  } by {
    kept_is_still_flown(request, changes, id)
  }

  prove every pairing in pairings {
    not request.flown.has(pairing.flight.id)
      and every flight in pairing.replacements { not request.flown.has(flight.id) }
  }
}
