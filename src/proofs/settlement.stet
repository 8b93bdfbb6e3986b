// What it means for an account to be settled as its plans say.
part of accounts

// Whether `after` is the same purchase at the same prices, and `refund` is what it newly refunds.
pub spec fn is_settlement(before: Account, after: Account, refund: Refund) -> Bool {
  after.purchase == before.purchase
    and after.paid_cents == before.paid_cents
    and after.portions.size == before.portions.size
    and every i in 0..before.portions.size { follows(before.portions[i], after.portions[i]) }
    and refund.purchase == before.purchase
    and refund.cents == refund.lines.sum(line => line.cents)
    and refunded_so_far(after) == refunded_so_far(before) + refund.cents
}

// The same as is_settlement, for a purchase that hadn't been rerouted before.
pub spec fn is_first_settlement(purchase: Purchase, after: Account, refund: Refund) -> Bool {
  is_priced_as_sold(purchase, after)
    and refund.purchase == purchase.id
    and refund.cents == refund.lines.sum(line => line.cents)
    and refunded_so_far(after) == refund.cents
}

// The price never changes, and what was used or refunded stays that way.
pub spec fn follows(before: Portion, after: Portion) -> Bool {
  after.extra == before.extra
    and after.cents == before.cents
    and after.used_cents >= before.used_cents
    and after.refunded_cents >= before.refunded_cents
}

// Whether the lines go through the items in order, and each item's lines are its own.
pub spec fn is_itemized(before: Account, after: Account, refund: Refund) -> Bool {
  any index: Index {
    are_listed_from(index.starts, before.portions, after.portions, refund.lines)
  }
}

spec data Index { starts: List<Int> }

// The lines of item `i` are those from `starts[i]` up to `starts[i + 1]`.
spec fn are_listed_from(
  starts: [Int],
  before: [Portion],
  after: [Portion],
  lines: [RefundLine],
) -> Bool {
  after.size <= before.size
    and starts.size == after.size + 1
    and starts[0] == 0
    and starts[after.size] == lines.size
    and every i in 0..after.size {
      0 <= starts[i] <= starts[i + 1] <= lines.size
        and are_lines_of(before[i], after[i], lines[starts[i]..starts[i + 1]])
    }
}

// They name its extra and where it was held, and come to just what it's newly refunded.
spec fn are_lines_of(before: Portion, after: Portion, lines: [RefundLine]) -> Bool {
  after.refunded_cents == before.refunded_cents + lines.sum(line => line.cents)
    and every line in lines { is_line_of(line, before) }
}

spec fn is_line_of(line: RefundLine, portion: Portion) -> Bool {
  line.extra == portion.extra
    and portion.held.get(line.was_on) is some(cents)
    and line.cents <= cents
}

// Whether the plan puts some of the portion, as itself, on this new flight or journey.
pub spec fn sends_to(portion: Portion, plan: Plan, place: Id) -> Bool {
  any on, _ in portion.held {
    plan.get(on) is some(division) and go_to(division.parts, place)
  }
}

// The same for a substitute.
pub spec fn gives(portion: Portion, plan: Plan, place: Id, substitute: Substitute) -> Bool {
  any on, _ in portion.held {
    plan.get(on) is some(division) and stand_in(division.parts, place, substitute)
  }
}

pub spec fn sends_as(portion: Portion, plan: Plan, kind: Kind, place: Id) -> Bool {
  (is_of(kind, portion.extra, none) and sends_to(portion, plan, place))
    or any substitute: Substitute {
      gives(portion, plan, place, substitute) and is_of(kind, portion.extra, substitute.extra)
    }
}

// Whether the parts that meet on a new flight or journey all get the same thing.
pub spec fn is_unmixed(portion: Portion, plan: Plan) -> Bool {
  every place: Id {
    every substitute: Substitute {
      if gives(portion, plan, place, substitute) {
        not sends_to(portion, plan, place) and every other: Substitute {
          if gives(portion, plan, place, other) { other == substitute }
        }
      }
    }
  }
}

pub spec fn is_carried_out(before: Account, plans: [Plan], after: Account) -> Bool {
  plans.size == before.portions.size
    and after.portions.size == before.portions.size
    and every i, portion in before.portions {
      holds_as_planned(portion, plans[i], after.portions[i])
        and uses_as_planned(portion, plans[i], after.portions[i])
        and repays_as_planned(portion, plans[i], after.portions[i])
    }
}

pub spec fn holds_as_planned(before: Portion, plan: Plan, after: Portion) -> Bool {
  after.extra == before.extra
    and after.cents == before.cents
    and are_called_for(after.held, after.substitutes, before, plan)
    and every on, _ in before.held {
      plan.get(on) is some(division) and are_placed(division.parts, after.held, after.substitutes)
    }
    and if is_unmixed(before, plan) { are_priced(after.held, after.substitutes, after.differences) }
}

// Whether the plan calls for all that's held.
spec fn are_called_for(
  held: Map<Id, Cents>,
  substitutes: Map<Id, Substitute>,
  portion: Portion,
  plan: Plan,
) -> Bool {
  every place, _ in held { substitutes.has(place) or sends_to(portion, plan, place) }
    and every place, substitute in substitutes {
      held.has(place) and gives(portion, plan, place, substitute)
    }
}

// Whether all that the parts call for is held.
spec fn are_placed(parts: [Part], held: Map<Id, Cents>, substitutes: Map<Id, Substitute>) -> Bool {
  every part in parts {
    match part.fate {
      :transferred(to) => held.has(to)
      :substituted(given) => substitutes.has(given.to)
      :used | :refunded(_) | :declined => true
    }
  }
}

pub spec fn uses_as_planned(before: Portion, plan: Plan, after: Portion) -> Bool {
  if uses_whole(plan) {
    after.used_cents == before.used_cents + used_by(plan, before.held.entry_list())
  }
}

pub spec fn used_by(plan: Plan, held: [MapEntry<Id, Cents>]) -> Int {
  held.sum(each => if uses_up(plan, each.key) {
    each.value - dropped_cents(each.value, plan.get(each.key)?.shortfall)
  } else {
    0
  })
}

pub spec fn repays_as_planned(before: Portion, plan: Plan, after: Portion) -> Bool {
  after.refunded_cents >= before.refunded_cents + dropped_by(plan, before.held.entry_list())
}

pub spec fn dropped_by(plan: Plan, held: [MapEntry<Id, Cents>]) -> Int {
  held.sum(each => dropped_cents(each.value, plan.get(each.key)?.shortfall))
}

pub spec fn are_refunded_by(lines: [RefundLine], account: Account, plans: [Plan]) -> Bool {
  plans.size == account.portions.size and every line in lines {
    any p, portion in account.portions { is_refunded_by(line, portion, plans[p]) }
  }
}

// Whether the line is a shortfall or a part that the plan refunds, at its share of the price.
pub spec fn is_refunded_by(line: RefundLine, portion: Portion, plan: Plan) -> Bool {
  line.extra == portion.extra
    and portion.held.get(line.was_on) is some(cents)
    and plan.get(line.was_on) is some(division)
    and (is_for_shortfall(line, cents, division.shortfall, division.shortfall_reason)
      or is_one_of(
        line,
        left_of(cents, division.shortfall),
        left_of(difference_on(portion, line.was_on), division.shortfall),
        division.parts,
        portion.is_pooled,
      ))
}

// What's left after any dropped flights' share.
pub spec fn left_of(cents: Cents, shortfall: money.Shortfall?) -> Int {
  cents - dropped_cents(cents, shortfall)
}

// Whether the line refunds the dropped flights' share of the `cents` that were held.
pub spec fn is_for_shortfall(
  line: RefundLine,
  cents: Cents,
  shortfall: money.Shortfall?,
  reason: Reason,
) -> Bool {
  shortfall is not none
    and line.reason == reason
    and line.flight is none
    and line.substitute is none
    and line.cents == dropped_cents(cents, shortfall)
}

pub spec fn is_one_of(
  line: RefundLine,
  cents: Int,
  difference: Int,
  parts: [Part],
  is_pooled: Bool,
) -> Bool {
  whole = parts.sum(each => each.weight)
  any part in parts {
    match part.fate {
      :used | :transferred(_) => false
      :declined => line.reason == :declined
        and line.flight is none
        and line.substitute is none
        and is_rest(line.cents, cents, difference, part.weight, whole)
      :refunded(why) => why.reason == line.reason
        and why.flight == line.flight
        and line.substitute is none
        and is_rest(line.cents, cents, difference, part.weight, whole)
      :substituted(StandIn { substitute, why, .. }) => line.reason == :substituted
        and why.flight == line.flight
        and line.substitute == substitute.extra
        and is_difference(
          line.cents, cents, difference, part.weight, whole, substitute.percent, is_pooled,
        )
    }
  }
}

proof fn pieces_are_held(pieces: [Piece], portion: Portion, plan: Plan, holdings: Holdings) {
  require are_cut_as_planned(pieces, portion, plan), hold_just(holdings, pieces)
  claim are_called_for(holdings.held, holdings.substitutes, portion, plan)
  claim every on, _ in portion.held {
    plan.get(on) is some(division)
      and are_placed(division.parts, holdings.held, holdings.substitutes)
  }

  claim if is_unmixed(portion, plan) { are_unmixed(pieces) }

  prove every place: Id {
    if is_sent_to(pieces, place) { sends_to(portion, plan, place) }
  }

  prove every place: Id {
    every substitute: Substitute {
      if is_given_at(pieces, place, substitute) { gives(portion, plan, place, substitute) }
    }
  }
}

proof fn lines_are_planned(
  lines: [RefundLine],
  pieces: [Piece],
  portion: Portion,
  plan: Plan,
  is_covered: Bool,
) {
  require every piece in pieces { is_piece_of(piece, portion, plan) }
  require portion.is_pooled or not is_covered
  require every line in lines {
    line.extra == portion.extra and any piece in pieces { is_line_for(line, piece, is_covered) }
  }

  claim every line in lines {
    is_refunded_by(line, portion, plan) and is_line_of(line, portion)
  }
}

// Each cent of a piece is used, kept or refunded.
proof fn pieces_add_up(pieces: [Piece]) {
  require every piece in pieces { is_priced(piece) }
  claim all_cents(pieces)
    == all_used(pieces) + all_kept(pieces) + all_outright(pieces) + all_excess(pieces)
}
