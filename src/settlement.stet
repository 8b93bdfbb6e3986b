// Carries out the plans. It's a part of accounts.stet, since nothing else may build an Account.
part of accounts

// Carries out a plan for each portion. Whatever the plans say, no cent is made, lost or paid twice.
internal fn Account.settle(self, plans: [Plan], trips: Roster) -> (Account, Refund) {
  require plans.size == @portions.size
  claim is_settlement(self, result.0, result.1)
  claim is_itemized(self, result.0, result.1)
  claim is_carried_out(self, plans, result.0)
  claim are_refunded_by(result.1.lines, self, plans)

  var portions = List<Portion>(), lines = List<RefundLine>()
  spec var index = Index { starts: [0] }
  for at, portion in @portions {
    invariant portions.sum(each => each.refunded_cents)
      == @portions[..at].sum(each => each.refunded_cents) + lines.sum(line => line.cents)
    invariant portions.size == at and are_refunded_by(lines, self, plans)
    invariant every i in 0..at { holds_as_planned(@portions[i], plans[i], portions[i]) }
    invariant every i in 0..at { uses_as_planned(@portions[i], plans[i], portions[i]) }
    invariant every i in 0..at { repays_as_planned(@portions[i], plans[i], portions[i]) }
    invariant are_listed_from(index.starts, @portions, portions, lines)

    (settled, refunded) = portion.settle(plans[at])
    portions.push(settled)
    lines.append(refunded)
    spec index = Index { starts: index.starts + [lines.size] }
  }

  refund = Refund { purchase: @purchase, cents: lines.sum(line => line.cents), lines }
  (Account { purchase: @purchase, paid_cents: @paid_cents, portions, trips }, refund)
}

fn Portion.settle(self, plan: Plan) -> (Portion, List<RefundLine>) {
  claim every line in result.1 { is_refunded_by(line, self, plan) }
  claim holds_as_planned(self, plan, result.0)
  claim uses_as_planned(self, plan, result.0)
  claim repays_as_planned(self, plan, result.0)
  claim follows(self, result.0)
  claim are_lines_of(self, result.0, result.1)

  var used_cents = @used_cents, holdings = Holdings {}, lines = List<RefundLine>()
  spec var waiting = @differences  // Those of the holdings that aren't settled yet.
  totals = @held.values()
  for position in 0..totals.size {
    invariant every line in lines { is_refunded_by(line, self, plan) and is_line_of(line, self) }
    invariant used_cents + holdings.held.values().sum() + lines.sum(line => line.cents)
      == @used_cents + totals[..position].sum()
    invariant are_planned(holdings, self, plan)
    invariant every k in 0..position {
      plan.get(@held.key_at(k)) is some(done)
        and are_placed(done.parts, holdings.held, holdings.substitutes)
    }

    invariant every k in position..totals.size {
      waiting.get(@held.key_at(k)) == @differences.get(@held.key_at(k))
    }

    invariant holdings.differences.values().sum() + waiting.values().sum()
      <= @refunded_cents + lines.sum(line => line.cents)
    invariant if uses_whole(plan) {
      used_cents == @used_cents + used_by(plan, @held.entry_list()[..position])
    }

    invariant outright(lines) >= dropped_by(plan, @held.entry_list()[..position])

    was_on = @held.key_at(position)
    (used, refunded) = @divide(was_on, plan, edit holdings)
    used_cents += used
    lines.append(refunded)
    spec waiting = without(waiting, was_on)
  }

  if @is_pooled {
    spec full = lines
    lines = holdings.offset(lines)
    prove every line in lines {
      every each in full {
        if is_offset(line, each) { is_refunded_by(line, self, plan) }
      }
    } by {
      offset_is_refunded(line, each, self, plan)
    }
  }

  Holdings { held, substitutes, differences } = take holdings
  refunded_cents = @refunded_cents + lines.sum(line => line.cents)
  settled = Portion {
    extra: @extra,
    cents: @cents,
    used_cents,
    refunded_cents,
    held,
    substitutes,
    differences,
    is_pooled: @is_pooled
      or @differences.any((on, _) => plan[on].parts.count(part => part.weight > 0) > 1),
  }

  (settled, lines)
}

// Carries out the plan for what was held on one old flight or journey. Returns the cents that are
// used, and the lines that are refunded. The rest is added to `holdings`.
fn Portion.divide(
  self,
  was_on: Id,
  plan: Plan,
  edit holdings: Holdings,
) -> (Cents, List<RefundLine>) {
  proved require @held.has(was_on), are_planned(holdings, self, plan)
  claim every line in result.1 { is_refunded_by(line, self, plan) and is_line_of(line, self) }
  claim result.0 + holdings.held.values().sum() + result.1.sum(line => line.cents)
    == (old holdings).held.values().sum() + @held[was_on]
  claim holdings.differences.values().sum()
    <= (old holdings).differences.values().sum()
      + difference_on(self, was_on)
      + result.1.sum(line => line.cents)
  claim are_planned(holdings, self, plan) and grows(old holdings, holdings)
  claim plan.get(was_on) is some(done)
    and are_placed(done.parts, holdings.held, holdings.substitutes)
    and outright(result.1) >= dropped_cents(@held[was_on], done.shortfall)
    and (if are_used(done.parts) { result.0 == left_of(@held[was_on], done.shortfall) })
    and if are_unused(done.parts) { result.0 == 0 }

  division = plan.get(was_on) else panic("a plan covers all that its portion holds")
  var used_cents = 0, lines = List<RefundLine>()
  var rest = @held[was_on], difference = @differences.get(was_on) else 0
  if division.shortfall is some(shortfall) {
    cents = shortfall.share_of(rest)
    reason = division.shortfall_reason
    lines.push(RefundLine { extra: @extra, was_on, cents, reason, flight: none })
    rest -= cents
    difference -= shortfall.share_of(difference)
  }

  parts = division.parts
  (shares, repaid) = apportion(rest, difference, parts)
  spec dropped = lines.sum(line => line.cents)
  for at, cents in shares {
    invariant every line in lines { is_refunded_by(line, self, plan) and is_line_of(line, self) }
    invariant outright(lines) >= dropped
    invariant if are_used(parts) { used_cents == shares[..at].sum() }
    invariant if are_unused(parts) { used_cents == 0 }
    invariant are_planned(holdings, self, plan) and grows(old holdings, holdings)
    invariant are_placed(parts[..at], holdings.held, holdings.substitutes)
    invariant used_cents + holdings.held.values().sum() + lines.sum(line => line.cents)
      == (old holdings).held.values().sum() + dropped + shares[..at].sum()
    invariant holdings.differences.values().sum()
      <= (old holdings).differences.values().sum()
        + repaid[..at].sum()
        + lines.sum(line => line.cents)

    prove cents <= rest
    match parts[at].fate {
      :used => used_cents += cents
      :transferred(to) => {
        prove sends_to(self, plan, to)
        holdings.add(to, cents, repaid[at], none)
      }
      :substituted(StandIn { to, substitute, why }) => {
        prove gives(self, plan, to, substitute)
        excess = money.excess(cents, repaid[at], substitute.percent)
        holdings.add(to, cents - excess, repaid[at] + excess, substitute)
        if excess > 0 {
          prove is_difference(
            excess,
            rest,
            difference,
            parts[at].weight,
            parts.sum(each => each.weight),
            substitute.percent,
            @is_pooled,
          )
          lines.push(RefundLine {
            extra: @extra,
            was_on,
            cents: excess,
            reason: :substituted,
            flight: why.flight,
            substitute: substitute.extra,
          })
        }
      }
      :refunded(_) if parts[at].weight == 0 => {}  // It took none of the price, so it has no line.
      :refunded(why) => {
        lines.push(RefundLine {
          extra: @extra,
          was_on,
          cents,
          reason: why.reason,
          flight: why.flight,
        })
      }
      :declined =>
        lines.push(RefundLine { extra: @extra, was_on, cents, reason: :declined, flight: none })
    }
  }

  (used_cents, lines)
}

// Divides a share's full price. Returns the cents that each part holds, and the part of the share's
// `difference` that makes up the rest of its price. That goes first to the parts with a substitute.
fn apportion(cents: Cents, difference: Cents, parts: Parts) -> (List<Cents>, List<Cents>) {
  claim result.0.size == parts.size and result.0.sum() == cents
  claim result.1.size == parts.size and result.1.sum() == difference
  claim every i, part in parts {
    is_part(
      result.0[i],
      result.1[i],
      cents,
      difference,
      part.weight,
      parts.sum(each => each.weight),
    )
  }

  prices = money.split(cents + difference, parts.map(part => part.weight))
  if difference == 0 { return (prices, List.filled(parts.size, 0)) }

  dues = List.filled_by(parts.size, at => {
    :substituted(given) = parts[at].fate else return 0
    money.excess(prices[at], 0, given.substitute.percent)
  })

  repaid = money.cover(money.split(difference, prices), dues)
  (List.filled_by(parts.size, at => prices[at] - repaid[at]), repaid)
}

// What a portion will hold once it's settled.
type Holdings {
  held: Map<Id, Cents> = Map(),
  substitutes: Map<Id, Substitute> = Map(),
  differences: Map<Id, Cents> = Map(),
}
  claim every on, _ in @substitutes { @held.has(on) }
  claim every on, _ in @differences { @held.has(on) }

// Shares that go to the same place are joined, and so are their differences.
fn Holdings.add(edit self, to: Id, cents: Cents, difference: Cents, substitute: Substitute?) {
  claim @held.values().sum() == (old @held).values().sum() + cents
  claim @differences.values().sum() == (old @differences).values().sum() + difference
  claim every on: Id { @held.has(on) == (on == to or (old @held).has(on)) }
  claim every on: Id {
    @substitutes.get(on)
      == if on == to and substitute is not none { substitute } else { (old @substitutes).get(on) }
  }

  claim if are_priced(old @held, old @substitutes, old @differences)
      and (if (old @held).has(to) { (old @substitutes).get(to) == substitute })
      and (if substitute is some(given) { costs_at_most(cents, difference, given.percent) }) {
    are_priced(@held, @substitutes, @differences)
  }

  if substitute is some(given) {
    proof costs_add(
      @held.get(to) else 0,
      @differences.get(to) else 0,
      cents,
      difference,
      given.percent,
    )
  }

  @held.get_or_insert(to, 0) += cents
  if difference > 0 { @differences.get_or_insert(to, 0) += difference }
  if substitute is some(given) { @substitutes[to] = given }
}

// Counts the differences that no substitute needs toward those that the lines would refund, from
// the first line on. Returns the lines that are left.
fn Holdings.offset(edit self, lines: [RefundLine]) -> List<RefundLine> {
  claim are_offset(result, lines)
  claim is_released(old self, self, lines.sum(line => line.cents) - result.sum(line => line.cents))

  wanted: Cents = lines.sum(line => line.difference())
  var released: Cents = 0
  for on in @held.keys() { released += @release(on, wanted - released) }

  reduced(lines, released)
}

// Holds up to `most` cents again of a difference that's more than its substitute needs, if there is
// one. Returns how many.
fn Holdings.release(edit self, on: Id, most: Cents) -> Cents {
  claim result <= most and is_released(old self, self, result)

  difference = @differences.get(on) else return 0
  price = @held[on] + difference
  percent = @substitutes.get(on)?.percent else 100
  cents = min(difference - money.excess(price, 0, percent), most)
  if cents <= 0 { return 0 }

  prove costs_at_most(@held[on] + cents, difference - cents, percent)
  @held[on] += cents
  if cents < difference { @differences[on] -= cents } else { _ = @differences.swap_remove(on) }
  cents
}

// Takes `cents` off the lines for differences, and leaves out any that come to nothing.
fn reduced(lines: [RefundLine], cents: Cents) -> List<RefundLine> {
  proved require cents <= lines.sum(line => line.difference())
  claim are_offset(result, lines)
  claim result.sum(line => line.cents) == lines.sum(line => line.cents) - cents

  var found = List<RefundLine>(), left = cents
  for at, line in lines {
    invariant outright(found) == outright(lines[..at])
    invariant found.sum(each => each.cents) + cents - left == lines[..at].sum(each => each.cents)
    invariant left <= lines[at..].sum(each => each.difference())

    counted = min(left, line.difference())
    left -= counted
    if counted > 0 and counted == line.cents { continue }

    rest = RefundLine { ..line, cents: line.cents - counted }
    prove is_offset(rest, line)
    found.push(rest)
  }

  found
}
