// Carries out the plans. It's a part of accounts.stet, since nothing else may build an Account.
part of accounts

// Carries out a plan for each portion. Whatever the plans say, no cent is made, lost or paid twice.
internal fn Account.settle(self, plans: [Plan], trips: Roster) -> (Account, Refund) {
  require plans.size == @portions.size
  claim is_settlement(self, result.0, result.1)
  claim is_itemized(self, result.0, result.1)
  claim is_carried_out(self, plans, result.0)
  claim are_refunded_by(result.1.lines, self, plans)

  var portions = List<Portion>(), lines = List<RefundLine>()
  spec var index = Index { starts: [0] }
  for at, portion in @portions {
    invariant portions.sum(each => each.refunded_cents)
      == @portions[..at].sum(each => each.refunded_cents) + lines.sum(line => line.cents)
    invariant portions.size == at and are_refunded_by(lines, self, plans)
    invariant every i in 0..at { holds_as_planned(@portions[i], plans[i], portions[i]) }
    invariant every i in 0..at { uses_as_planned(@portions[i], plans[i], portions[i]) }
    invariant every i in 0..at { repays_as_planned(@portions[i], plans[i], portions[i]) }
    invariant are_listed_from(index.starts, @portions, portions, lines)

    (settled, refunded) = portion.settle(plans[at])
    portions.push(settled)
    lines.append(refunded)
    spec index = Index { starts: index.starts + [lines.size] }
  }

  refund = Refund { purchase: @purchase, cents: lines.sum(line => line.cents), lines }
  (Account { purchase: @purchase, paid_cents: @paid_cents, portions, trips }, refund)
}

fn Portion.settle(self, plan: Plan) -> (Portion, List<RefundLine>) {
  claim every line in result.1 { is_refunded_by(line, self, plan) }
  claim holds_as_planned(self, plan, result.0)
  claim uses_as_planned(self, plan, result.0)
  claim repays_as_planned(self, plan, result.0)
  claim follows(self, result.0)
  claim are_lines_of(self, result.0, result.1)

  pieces = cut(self, plan)
  var holdings = Holdings.of(pieces)
  proof pieces_are_held(pieces, self, plan, holdings)

  covered = if @is_pooled { holdings.draw_on_pool(pieces.sum(piece => piece.excess)) } else { 0 }
  lines = write_lines(@extra, pieces, covered)
  proof lines_are_planned(lines, pieces, self, plan, covered > 0)
  proof pieces_add_up(pieces)

  Holdings { held, substitutes, differences } = take holdings
  settled = Portion {
    extra: @extra,
    cents: @cents,
    used_cents: @used_cents + pieces.sum(piece => piece.used_cents()),
    refunded_cents: @refunded_cents + lines.sum(line => line.cents),
    held,
    substitutes,
    differences,
    is_pooled: @is_pooled or divides_a_difference(self, plan),
  }

  (settled, lines)
}
