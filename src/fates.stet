// What can become of a portion that's still to be delivered.
import ./money { Shortfall }
import ./names { Id }
import ./rules { Substitute }

// Why a part isn't delivered as it was bought.
pub table Reason | words: Str {
  not_offered    | "the carrier doesn't offer it"
  over_limit     | "the carrier's limit is reached"
  combined       | "flights were combined, and it's already on the new one"
  no_replacement | "nothing in the new itinerary takes its place"
  substituted    | "is given instead"
  declined       | "the passenger declined it"
}

// `flight` is the new flight that can't deliver it, if there is one.
pub data Obstacle { reason: Reason, flight: Id? = none }

// A substitute on a new flight or journey, and why the extra itself has no room.
pub data StandIn { to: Id, substitute: Substitute, why: Obstacle }

// A transfer names the new flight or journey, which may be the same as the old one.
pub type Fate = used | transferred(to: Id) | substituted(StandIn) | refunded(Obstacle) | declined

pub type Weight = Int where it >= 0

// A part of what was held on one flight or journey. Its cents are in proportion to its weight.
pub data Part { weight: Weight, fate: Fate }

pub type Parts = List<Part> where it.any(part => part.weight > 0)

type ShortfallReason = Reason where it is :no_replacement | :declined

// A shortfall's share is refunded first, and the parts divide what's left.
pub data Division {
  shortfall: Shortfall? = none,
  shortfall_reason: ShortfallReason = :no_replacement,
  parts: Parts,
}

const dropped: Fate = :refunded(Obstacle { reason: :no_replacement })
const given_up: Fate = :declined

pub fn Division.shortfall_fate(self) -> read Fate {
  if @shortfall_reason == :declined { given_up } else { dropped }
}

// For one portion, the division of each thing that it holds, by the old flight or journey.
pub type Plan = Map<Id, Division>

pub fn whole(take fate: Fate) -> Parts { [Part { weight: 1, fate }] }

pub spec fn go_to(parts: [Part], place: Id) -> Bool {
  any part in parts { part.fate is :transferred(to) and to == place }
}

pub spec fn stand_in(parts: [Part], place: Id, substitute: Substitute) -> Bool {
  any part in parts {
    part.fate is :substituted(given) and given.to == place and given.substitute == substitute
  }
}

pub spec fn are_plain(parts: [Part]) -> Bool {
  every part in parts { part.fate is not :substituted(_) }
}

// Whether the plan has no substitutes.
pub spec fn is_plain(plan: Plan) -> Bool {
  every _, division in plan { are_plain(division.parts) }
}

pub spec fn are_used(parts: [Part]) -> Bool {
  every part in parts { part.fate is :used }
}

pub spec fn are_unused(parts: [Part]) -> Bool {
  every part in parts { part.fate is not :used }
}

// Whether the plan marks all that's held on an old flight or journey as used, but for any
// shortfall.
pub spec fn uses_up(plan: Plan, on: Id) -> Bool {
  plan.get(on) is some(division) and are_used(division.parts)
}

// Whether the plan uses each thing whole, or not at all.
pub spec fn uses_whole(plan: Plan) -> Bool {
  every _, division in plan { are_used(division.parts) or are_unused(division.parts) }
}

pub spec fn are_declined(parts: [Part]) -> Bool {
  parts.size == 1 and parts[0].weight == 1 and parts[0].fate is :declined
}

// Whether the parts look for no room.
pub spec fn are_closed(parts: [Part]) -> Bool { are_used(parts) or are_declined(parts) }

pub spec fn closes(plan: Plan, on: Id) -> Bool {
  plan.get(on) is some(division) and are_closed(division.parts)
}

pub spec fn is_closed(plan: Plan) -> Bool {
  every _, division in plan { are_closed(division.parts) }
}
