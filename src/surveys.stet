// Works out where extras can go from the two itineraries, before looking at what was bought.
part proofs/surveys

import ./itineraries {
  Change, Flight, Journey, are_listed_once, comes_from, continues, ends_rightly, has_unique_ids,
  is_booked_again, is_shortfall_of, is_to_fly, lead_to, start_from,
}
import ./mapping { Pairing, is_kept, is_sound, pair_flights }
import ./money { Shortfall }
import ./names { Id }
import ./onward { Onward, find_onward, is_from_first_day, is_onward_of }
import ./promises {
  are_all_successors, are_true, is_still_flown, is_successor, is_true_prospect, is_true_shortfall,
  leaves_kept_alone, minutes_dropped,
}
import ./prospects {
  Prospect, Prospects, are_successors, carries_on, find_prospects, fits, is_drawn_from,
}
import ./rerouting { Replacement, Request }
import ./rosters { Roster }
import ./rules { Scope }
import ./trips { Trip, carries_further, find_trips, is_continued_rightly, is_later_day }

pub data Survey {
  roster: Roster,  // For the next rerouting.
  onward: Map<Id, Onward>,
  mapping: List<Replacement>,
  prospects: Prospects,
}

pub fn Survey.of(request: Request, changes: [Change]) -> Survey {
  from changes
  proved require are_compared(request, changes), all_end_rightly(request, changes)
  proved require are_listed_once(request.new_itinerary)
  claim are_true(result.prospects, request, result.mapping, result.onward)
  claim every each in result.mapping { leaves_kept_alone(each, request) }
  claim every key, prospect in result.prospects { fits(prospect, key.0, changes) }

  (roster, trips) =
    find_trips(request.roster(), changes, request.old_itinerary, request.new_itinerary)
  onward = find_onward(trips, changes)
  proof onward_is_true(request, changes, trips, onward)

  pairings = pair_flights(changes, trips)
  mapping = pairings.map(replacement_in)
  proof kept_are_left_alone(request, changes, pairings, mapping)
  spec paired = pairings

  prospects = find_prospects(changes, pairings, onward)
  proof prospects_are_true(request, changes, paired, mapping, onward, prospects)
  Survey { roster, onward, mapping, prospects }
}

fn replacement_in(pairing: Pairing) -> Replacement {
  Replacement {
    flight: pairing.flight.id,
    replaced_by: pairing.replacements.map(flight => flight.id),
  }
}
