// Gives out the room that the new itinerary has for each extra.
part proofs/room

import ./accounts { Portion, sends_to }
import ./fates {
  Fate, Obstacle, Part, Parts, Plan, Reason, StandIn, are_declined, are_plain, are_unused, are_used,
  go_to, whole,
}
import ./itineraries { Change, Flight }
import ./names { Id }
import ./promises { is_full, is_so }
import ./prospects { Prospect, takes }
import ./rules { Rule, allows }

// How many portions there are of each extra on each flight or journey.
pub type Counts = Map<(Id, Id), Int>

pub type Room {
  // The most that the passenger had on one of the old flights that lead there.
  pub readonly most: Counts,
  pub readonly booked: Counts,
}

// The extra that a portion is looking for room for.
pub data Seeker { extra: read Id, rule: read Rule }

const no_replacement = Obstacle { reason: :no_replacement }

pub fn Room.new(take most: Counts) -> Room { Room { most, booked: Counts() } }

// Decides what becomes of one thing that a portion holds, apart from any shortfall.
pub fn Room.parts(self, prospect: Prospect, seeker: Seeker) -> Parts {
  claim are_fair(result, prospect, self, seeker.extra, seeker.rule)
  claim if prospect.is_spent() { are_used(result) } else { are_unused(result) }
  claim are_plain(result) and not are_declined(result)
  claim every place: Id {
    if go_to(result, place) {
      takes(prospect, seeker.rule, place, booked(self, seeker.extra, place) + 1)
    }
  }

  match prospect {
    :delivered => whole(:used)
    :each_of(flights) => @spread_over(flights, seeker)
    :one_of(flights, _) => whole(@visit(flights, seeker))
    :all_of(_, _, _) if prospect.is_spent() => whole(:used)
    :all_of(journeys, _, free) => @spread_over_journeys(journeys, free, seeker)
  }
}

// The parts of a portion that an earlier rerouting split count as one when they meet again.
pub fn Room.book(edit self, portion: Portion, plan: Plan) {
  claim fills(old self, self)
  claim every extra: Id {
    every place: Id {
      booked(self, extra, place)
        == booked(old self, extra, place)
          + Int(extra == portion.extra and sends_to(portion, plan, place))
    }
  }

  places = destinations(portion, plan)
  for place in places {
    invariant every extra: Id {
      every other: Id {
        booked(self, extra, other)
          == booked(old self, extra, other)
            + Int(extra == portion.extra and places.has(other) and not _rest.has(other))
      }
    }

    @booked.get_or_insert((portion.extra, place), 0) += 1
  }
}

pub fn destinations(portion: Portion, plan: Plan) -> Set<Id> {
  claim every place: Id { result.has(place) == sends_to(portion, plan, place) }

  var places = Set<Id>()
  for on, _ in portion.held {
    invariant every place: Id {
      places.has(place) == any done, _ in portion.held {
        not _rest.has(done) and plan.get(done) is some(division) and go_to(division.parts, place)
      }
    }

    spec earlier = places
    for at, part in plan[on].parts {
      invariant every place: Id {
        places.has(place) == (earlier.has(place) or go_to(plan[on].parts[..at], place))
      }

      if part.fate is :transferred(to) { places.add(to) }
    }
  }

  places
}

// A flight's extra goes on every flight that replaces it, and its price is divided by flying time.
fn Room.spread_over(self, flights: [read Flight], seeker: Seeker) -> Parts {
  if flights.is_empty() { return whole(:refunded(no_replacement)) }

  flights.map(flight => {
    fate: Fate = if @obstacle(flight, flight.id, seeker) is some(obstacle) {
      :refunded(obstacle)
    } else {
      :transferred(flight.id)
    }

    Part { weight: flight.minutes, fate }
  })
}

// An airport's extra is one visit, before the first of these flights that has room for it.
fn Room.visit(self, departures: [read Flight], seeker: Seeker) -> Fate {
  var first_obstacle: Obstacle? = none
  for at, flight in departures {
    invariant (first_obstacle is none) == (at == 0)
    invariant if first_obstacle is some(why) {
      blocks(why, departures[0], departures[0].id, self, seeker.extra, seeker.rule)
    }

    obstacle = @obstacle(flight, flight.id, seeker) else return :transferred(flight.id)
    if first_obstacle is none { first_obstacle = obstacle }
  }

  :refunded(first_obstacle else no_replacement)
}

// A journey's extra goes on every successor of its own, and those that aren't free divide its price
// equally.
fn Room.spread_over_journeys(
  self,
  journeys: [read Change],
  free: Set<Id>,
  seeker: Seeker,
) -> Parts {
  if journeys.is_empty() { return whole(:refunded(no_replacement)) }

  journeys.map(change => Part {
    weight: Int(not free.has(change.journey)),
    fate: @carry_through(change, seeker),
  })
}

// On one journey it's all or nothing, since a bag has to go the whole way.
fn Room.carry_through(self, change: Change, seeker: Seeker) -> Fate {
  claim is_carried(result, change, self, seeker.extra, seeker.rule)
    and result is not :substituted(_)
  claim if result is :transferred(_) {
    every flight in change.after {
      allows(seeker.rule, flight, booked(self, seeker.extra, change.journey) + 1)
    }
  }

  for flight in change.after {
    if @obstacle(flight, change.journey, seeker) is some(obstacle) { return :refunded(obstacle) }
  }

  :transferred(change.journey)
}

// Says why `flight` can't deliver one more of the extra that's booked under `place`.
fn Room.obstacle(self, flight: Flight, place: Id, seeker: Seeker) -> Obstacle? {
  claim if result is some(why) { blocks(why, flight, place, self, seeker.extra, seeker.rule) }
  claim if result is none {
    allows(seeker.rule, flight, booked(self, seeker.extra, place) + 1)
  }

  key = (copy seeker.extra, copy place)
  count = (@booked.get(key) else 0) + 1
  reason: Reason = if not seeker.rule.honors(flight, 1) {
    :not_offered
  } else if count > @most[key] {
    :combined
  } else if not seeker.rule.honors(flight, count) {
    :over_limit
  } else {
    return none
  }

  Obstacle { reason, flight: flight.id }
}
