// What it means for an account to be settled as its plans say.
part of accounts

// Whether the plan puts some of the portion on this new flight or journey.
pub spec fn sends_to(portion: Portion, plan: Plan, place: Id) -> Bool {
  any on, _ in portion.held {
    plan.get(on) is some(division) and go_to(division.parts, place)
  }
}

pub spec fn is_carried_out(before: Account, plans: [Plan], after: Account) -> Bool {
  plans.size == before.portions.size
    and after.portions.size == before.portions.size
    and every i, portion in before.portions {
      holds_as_planned(portion, plans[i], after.portions[i])
        and uses_as_planned(portion, plans[i], after.portions[i])
        and repays_as_planned(portion, plans[i], after.portions[i])
    }
}

pub spec fn holds_as_planned(before: Portion, plan: Plan, after: Portion) -> Bool {
  after.extra == before.extra
    and every place: Id { after.held.has(place) == sends_to(before, plan, place) }
}

pub spec fn uses_as_planned(before: Portion, plan: Plan, after: Portion) -> Bool {
  if uses_whole(plan) {
    after.used_cents == before.used_cents + used_by(plan, before.held.entry_list())
  }
}

pub spec fn used_by(plan: Plan, held: [MapEntry<Id, Cents>]) -> Int {
  held.sum(each => if uses_up(plan, each.key) {
    each.value - dropped_cents(each.value, plan.get(each.key)?.shortfall)
  } else {
    0
  })
}

pub spec fn repays_as_planned(before: Portion, plan: Plan, after: Portion) -> Bool {
  after.refunded_cents >= before.refunded_cents + dropped_by(plan, before.held.entry_list())
}

spec fn dropped_by(plan: Plan, held: [MapEntry<Id, Cents>]) -> Int {
  held.sum(each => dropped_cents(each.value, plan.get(each.key)?.shortfall))
}

pub spec fn are_refunded_by(lines: [RefundLine], account: Account, plans: [Plan]) -> Bool {
  plans.size == account.portions.size and every line in lines {
    any p, portion in account.portions { is_refunded_by(line, portion, plans[p]) }
  }
}

// Whether the line is a shortfall or a part that the plan refunds, at its share of the price.
pub spec fn is_refunded_by(line: RefundLine, portion: Portion, plan: Plan) -> Bool {
  line.extra == portion.extra
    and portion.held.get(line.was_on) is some(cents)
    and plan.get(line.was_on) is some(division)
    and (is_for_shortfall(line, cents, division.shortfall)
      or is_one_of(line, cents - dropped_cents(cents, division.shortfall), division.parts))
}

// Whether the line refunds the dropped flights' share of the `cents` that were held.
pub spec fn is_for_shortfall(line: RefundLine, cents: Cents, shortfall: money.Shortfall?) -> Bool {
  shortfall is not none
    and line.reason == :no_replacement
    and line.flight is none
    and line.cents == dropped_cents(cents, shortfall)
}

pub spec fn is_one_of(line: RefundLine, cents: Int, parts: [Part]) -> Bool {
  any part in parts {
    part.fate is :refunded(why)
      and why.reason == line.reason
      and why.flight == line.flight
      and is_share(line.cents, cents, part.weight, parts.sum(each => each.weight))
  }
}
