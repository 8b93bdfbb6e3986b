// The terms in which room.stet's claims are stated.
part of room

pub spec fn count_in(counts: Counts, extra: Id, place: Id) -> Int {
  counts.get((extra, place)) else 0
}

pub spec fn booked(room: Room, extra: Id, place: Id) -> Int { count_in(room.booked, extra, place) }
pub spec fn most(room: Room, extra: Id, place: Id) -> Int { count_in(room.most, extra, place) }

pub spec fn is_unbooked(room: Room) -> Bool { room.booked.is_empty() }

// Whether `later` is the same room, with more of it booked.
pub spec fn fills(room: Room, later: Room) -> Bool {
  every extra: Id {
    every place: Id {
      booked(room, extra, place) <= booked(later, extra, place)
        and most(room, extra, place) == most(later, extra, place)
    }
  }
}

// Whether the parts go wherever the prospect has room, and each refund has a true reason.
pub spec fn are_fair(parts: [Part], prospect: Prospect, room: Room, extra: Id, rule: Rule) -> Bool {
  match prospect {
    :delivered => true
    :each_of(flights) => are_spread(parts, flights, room, extra, rule)
    :one_of(flights, _) => is_whole(parts) and is_visit(parts[0].fate, flights, room, extra, rule)
    :all_of(journeys, _, free) =>
      prospect.is_spent() or are_carried(parts, journeys, free, room, extra, rule)
  }
}

spec fn is_whole(parts: [Part]) -> Bool { parts.size == 1 and parts[0].weight == 1 }

spec fn is_dropped(fate: Fate) -> Bool {
  fate is :refunded(why) and why.reason == :no_replacement and why.flight is none
}

spec fn are_spread(
  parts: [Part],
  flights: [read Flight],
  room: Room,
  extra: Id,
  rule: Rule,
) -> Bool {
  if flights.size == 0 { return is_whole(parts) and is_dropped(parts[0].fate) }
  parts.size == flights.size and every i, flight in flights {
    parts[i].weight == flight.minutes and match parts[i].fate {
      :used | :declined => false
      :transferred(to) => to == flight.id
      :refunded(why) | :substituted(StandIn { why, .. }) =>
        blocks(why, flight, flight.id, room, extra, rule)
    }
  }
}

spec fn is_visit(fate: Fate, flights: [read Flight], room: Room, extra: Id, rule: Rule) -> Bool {
  if flights.size == 0 { return is_dropped(fate) }
  match fate {
    :used | :declined => false
    :transferred(to) => any flight in flights { flight.id == to }
    :refunded(why) | :substituted(StandIn { why, .. }) => blocks(
      why,
      flights[0],
      flights[0].id,
      room,
      extra,
      rule,
    ) and every flight in flights { lacks_room(flight, room, extra, rule) }
  }
}

spec fn are_carried(
  parts: [Part],
  journeys: [read Change],
  free: Set<Id>,
  room: Room,
  extra: Id,
  rule: Rule,
) -> Bool {
  if journeys.size == 0 { return is_whole(parts) and is_dropped(parts[0].fate) }
  parts.size == journeys.size and every i, change in journeys {
    parts[i].weight == Int(not free.has(change.journey))
      and is_carried(parts[i].fate, change, room, extra, rule)
  }
}

spec fn is_carried(fate: Fate, change: Change, room: Room, extra: Id, rule: Rule) -> Bool {
  match fate {
    :used | :declined => false
    :transferred(to) => to == change.journey
    :refunded(why) | :substituted(StandIn { why, .. }) => any flight in change.after {
      blocks(why, flight, change.journey, room, extra, rule)
    }
  }
}

spec fn blocks(
  why: Obstacle,
  flight: Flight,
  place: Id,
  room: Room,
  extra: Id,
  rule: Rule,
) -> Bool {
  why.flight == flight.id
    and why.reason != :substituted
    and is_so(why.reason, rule, flight, booked(room, extra, place), most(room, extra, place))
}

spec fn lacks_room(flight: Flight, room: Room, extra: Id, rule: Rule) -> Bool {
  not allows(rule, flight, 1)
    or is_full(rule, flight, booked(room, extra, flight.id), most(room, extra, flight.id))
}
