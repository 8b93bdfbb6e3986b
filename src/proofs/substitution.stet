// The terms in which substitution.stet's claims are stated.
part of substitution

// How many of an extra are delivered on a new flight or journey, counting those given instead of
// another.
pub spec fn given(spare: Spare, extra: Id, place: Id) -> Int {
  booked(spare.room, extra, place) + count_in(spare.given, extra, place)
}

// How many items that were bought as an extra are delivered there, whatever stands in for them.
pub spec fn items(spare: Spare, extra: Id, place: Id) -> Int {
  booked(spare.room, extra, place) + count_in(spare.replaced, extra, place)
}

// Whether `later` is the same room, with more substitutes in it.
pub spec fn fills(spare: Spare, later: Spare) -> Bool {
  identical(spare.room, later.room) and every extra: Id {
    every place: Id {
      given(spare, extra, place) <= given(later, extra, place)
        and items(spare, extra, place) <= items(later, extra, place)
    }
  }
}

pub spec fn is_all_honored(spare: Spare, prospects: Prospects, rules: Rules) -> Bool {
  every extra: Id {
    every place: Id {
      is_honored(prospects, rules, extra, place, given(spare, extra, place))
    }
  }
}

// Whether `later` is the same plan, but for substitutes in place of some refunds.
pub spec fn refines(plan: Plan, later: Plan) -> Bool {
  every on, _ in later { plan.has(on) } and every on, division in plan {
    later.get(on) is some(refined)
      and refined.shortfall == division.shortfall
      and refined.shortfall_reason == division.shortfall_reason
      and are_refined(division.parts, refined.parts)
  }
}

pub spec fn are_refined(parts: [Part], later: [Part]) -> Bool {
  later.size == parts.size and every i in 0..parts.size {
    later[i].weight == parts[i].weight and is_refined(parts[i].fate, later[i].fate)
  }
}

spec fn is_refined(fate: Fate, later: Fate) -> Bool {
  later == fate
    or (fate is :refunded(why)
      and why.reason != :no_replacement
      and later is :substituted(instead)
      and instead.why == why)
}

// Whether each substitute is one that the rule lists, in a place where its share could go.
pub spec fn are_all_allowed(
  plan: Plan,
  portion: Portion,
  prospects: Prospects,
  rules: Rules,
) -> Bool {
  every on, _ in portion.held {
    plan.get(on) is some(division)
      and rules.get(portion.extra) is some(rule)
      and prospects.get((rule.per, on)) is some(prospect)
      and are_allowed(division.parts, prospect, rule)
  }
}

pub spec fn are_allowed(parts: [Part], prospect: Prospect, rule: Rule) -> Bool {
  every part in parts {
    if part.fate is :substituted(instead) {
      rule.substitutes.has(instead.substitute) and leads_to(prospect, instead.to)
    }
  }
}

// Whether all that isn't used or declined is delivered in some form, or no substitute has room.
pub spec fn has_tried(
  plan: Plan,
  portion: Portion,
  spare: Spare,
  prospects: Prospects,
  rules: Rules,
) -> Bool {
  every on, _ in portion.held {
    closes(plan, on)
      or (rules.get(portion.extra) is some(rule)
        and prospects.get((rule.per, on)) is some(prospect)
        and is_exhausted(
          prospect,
          spare,
          portion.extra,
          rules,
          place => sends_as(portion, plan, :bought(portion.extra), place),
        ))
  }
}

pub spec fn is_exhausted(
  prospect: Prospect,
  spare: Spare,
  bought: Id,
  rules: Rules,
  is_there: fn(Id) -> Bool,
) -> Bool {
  match prospect {
    :delivered => true
    :each_of(flights) => every at in 0..flights.size {
      is_stuck(prospect, at, spare, bought, rules, is_there)
    }
    :one_of(_, _) => is_stuck(prospect, 0, spare, bought, rules, is_there)
    :all_of(journeys, _, _) => every at in 0..journeys.size {
      is_stuck(prospect, at, spare, bought, rules, is_there)
    }
  }
}

// Whether the item is already where this share could go, or no substitute has room there.
spec fn is_stuck(
  prospect: Prospect,
  at: Int,
  spare: Spare,
  bought: Id,
  rules: Rules,
  is_there: fn(Id) -> Bool,
) -> Bool {
  every substitute in rules.get(bought)?.substitutes else [] {
    is_barred(prospect, at, spare, bought, substitute.extra, rules, is_there)
  }
}

spec fn is_barred(
  prospect: Prospect,
  at: Int,
  spare: Spare,
  bought: Id,
  substitute: Id,
  rules: Rules,
  is_there: fn(Id) -> Bool,
) -> Bool {
  match prospect {
    :delivered => true
    :each_of(flights) => if flights.get(at) is some(flight) {
      is_there(flight.id) or refuses(spare, flight, flight.id, bought, substitute, rules)
    }
    :one_of(flights, _) => any flight in flights { is_there(flight.id) }
      or every flight in flights { refuses(spare, flight, flight.id, bought, substitute, rules) }
    :all_of(journeys, _, _) => if journeys.get(at) is some(change) {
      is_there(change.journey) or any flight in change.after {
        refuses(spare, flight, change.journey, bought, substitute, rules)
      }
    }
  }
}

spec fn refuses(
  spare: Spare,
  flight: Flight,
  place: Id,
  bought: Id,
  substitute: Id,
  rules: Rules,
) -> Bool {
  items(spare, bought, place) >= most(spare.room, bought, place)
    or (rules.get(substitute) is some(rule)
      and not allows(rule, flight, given(spare, substitute, place) + 1))
}

// Whether the share at position `at` could go to `place`, and has a flight there.
spec fn is_open(prospect: Prospect, at: Int, place: Id) -> Bool {
  match prospect {
    :delivered => false
    :each_of(flights) => flights.get(at)?.id == place
    :one_of(flights, _) => any flight in flights { flight.id == place }
    :all_of(journeys, _, _) => journeys.get(at)?.journey == place
  }
}

spec fn has_flights(prospect: Prospect, at: Int) -> Bool {
  if prospect is :all_of(journeys, _, _) and journeys.get(at) is some(change) {
    change.after.size > 0
  }
}

// Whether the item already has this substitute at `place`, or has nothing and there's room for it.
spec fn may_have(
  spare: Spare,
  choices: Choices,
  prospect: Prospect,
  place: Id,
  substitute: Substitute,
  rules: Rules,
) -> Bool {
  is_chosen(choices, place, substitute)
    or (not choices.has(place) and has_room(spare, prospect, place, substitute.extra, rules))
}

spec fn has_room(spare: Spare, prospect: Prospect, place: Id, extra: Id, rules: Rules) -> Bool {
  rules.get(extra) is some(rule) and takes(prospect, rule, place, given(spare, extra, place) + 1)
}

spec fn is_own(choices: Choices, place: Id) -> Bool {
  choices.get(place) is some(choice) and choice is none
}

spec fn is_chosen(choices: Choices, place: Id, substitute: Substitute) -> Bool {
  choices.get(place) is some(choice) and choice == substitute
}

// Whether `later` is `choices` with the substitutes of these parts, which all have room.
spec fn are_added(
  choices: Choices,
  later: Choices,
  parts: [Part],
  spare: Spare,
  prospect: Prospect,
  rules: Rules,
) -> Bool {
  every place: Id {
    is_own(later, place) == is_own(choices, place) and every each: Substitute {
      is_chosen(later, place, each)
          == (is_chosen(choices, place, each) or stand_in(parts, place, each))
        and if is_chosen(later, place, each) {
          is_chosen(choices, place, each) or has_room(spare, prospect, place, each.extra, rules)
        }
    }
  } and every place, _ in choices { later.has(place) }
}

pub proof fn stays_tried(
  plan: Plan,
  portion: Portion,
  spare: Spare,
  later: Spare,
  prospects: Prospects,
  rules: Rules,
) {
  require fills(spare, later), has_tried(plan, portion, spare, prospects, rules)
  claim has_tried(plan, portion, later, prospects, rules)
}

// Substitutes change nothing of what's used or declined, or of what's delivered as it was bought.
pub proof fn refining_keeps(plan: Plan, later: Plan, portion: Portion) {
  require refines(plan, later)
  claim every place: Id {
    sends_to(portion, later, place) == sends_to(portion, plan, place)
  }

  claim every on: Id { uses_up(later, on) == uses_up(plan, on) }
  claim every on: Id { closes(later, on) == closes(plan, on) }
  claim if uses_whole(plan) { uses_whole(later) }
}

pub proof fn refining_is_fair(
  parts: [Part],
  later: [Part],
  prospect: Prospect,
  room: Room,
  extra: Id,
  rule: Rule,
) {
  require are_refined(parts, later), are_fair(parts, prospect, room, extra, rule)
  claim are_fair(later, prospect, room, extra, rule)
}

proof fn exhausted_widens(
  prospect: Prospect,
  spare: Spare,
  portion: Portion,
  plan: Plan,
  choices: Choices,
  rules: Rules,
) {
  require every place: Id {
    if choices.has(place) { sends_as(portion, plan, :bought(portion.extra), place) }
  }

  claim if is_exhausted(prospect, spare, portion.extra, rules, place => choices.has(place)) {
    is_exhausted(
      prospect,
      spare,
      portion.extra,
      rules,
      place => sends_as(portion, plan, :bought(portion.extra), place),
    )
  }
}

// Whether `later` has the room of the substitutes that the plan gives, and no more.
pub spec fn books(spare: Spare, later: Spare, portion: Portion, plan: Plan) -> Bool {
  every extra: Id {
    every place: Id {
      given(later, extra, place) - given(spare, extra, place)
          == Int(any each: Substitute { gives(portion, plan, place, each) and each.extra == extra })
        and items(later, extra, place) - items(spare, extra, place) == Int(
          extra == portion.extra and any each: Substitute { gives(portion, plan, place, each) }
        )
    }
  }
}

pub proof fn books_the_change(
  spare: Spare,
  later: Spare,
  portion: Portion,
  plan: Plan,
  refined: Plan,
) {
  require books(spare, later, portion, refined),
    is_plain(plan),
    refines(plan, refined),
    is_unmixed(portion, refined)
  claim every extra: Id {
    every place: Id {
      given(later, extra, place) - given(spare, extra, place)
        == Int(sends_as(portion, refined, :given(extra), place))
          - Int(sends_as(portion, plan, :given(extra), place))
    }
  }

  claim every extra: Id {
    every place: Id {
      items(later, extra, place) - items(spare, extra, place)
        == Int(sends_as(portion, refined, :bought(extra), place))
          - Int(sends_as(portion, plan, :bought(extra), place))
    }
  }

  refining_keeps(plan, refined, portion)
  prove every place: Id {
    every each: Substitute { not gives(portion, plan, place, each) }
  }
}

// Whether the substitutes among the choices are just those that the plan gives.
spec fn are_given(choices: Choices, portion: Portion, plan: Plan) -> Bool {
  every place: Id {
    every each: Substitute {
      is_chosen(choices, place, each) == gives(portion, plan, place, each)
    }
  }
}

spec fn have_room(choices: Choices, spare: Spare, prospects: Prospects, rules: Rules) -> Bool {
  every place: Id {
    every each: Substitute {
      if is_chosen(choices, place, each) {
        is_honored(prospects, rules, each.extra, place, given(spare, each.extra, place) + 1)
      }
    }
  }
}

spec fn are_booked(choices: Choices, bought: Id, spare: Spare, later: Spare) -> Bool {
  identical(later.room, spare.room) and every extra: Id {
    every place: Id {
      given(later, extra, place)
          == given(spare, extra, place)
            + Int(choices.get(place) is some(some(each)) and each.extra == extra)
        and items(later, extra, place)
          == items(spare, extra, place)
            + Int(extra == bought and choices.get(place) is some(some(_)))
    }
  }
}

proof fn choices_are_unmixed(choices: Choices, portion: Portion, plan: Plan) {
  require are_given(choices, portion, plan),
    every place: Id { is_own(choices, place) == sends_to(portion, plan, place) }
  claim is_unmixed(portion, plan)
  claim every place: Id {
    if choices.has(place) { sends_as(portion, plan, :bought(portion.extra), place) }
  }
}

proof fn choices_are_booked(
  choices: Choices,
  portion: Portion,
  plan: Plan,
  spare: Spare,
  later: Spare,
  prospects: Prospects,
  rules: Rules,
) {
  require are_given(choices, portion, plan), have_room(choices, spare, prospects, rules)
  require are_booked(choices, portion.extra, spare, later)
  claim fills(spare, later) and books(spare, later, portion, plan)
  claim if is_all_honored(spare, prospects, rules) { is_all_honored(later, prospects, rules) }

  prove every place: Id {
    if choices.get(place) is some(some(each)) {
      gives(portion, plan, place, each)
        and is_honored(prospects, rules, each.extra, place, given(spare, each.extra, place) + 1)
    }
  }
}
