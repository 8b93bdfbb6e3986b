// Counts the differences that were already refunded toward new substitutes, so that none is
// refunded twice. They count within their own share by `apportion`, and if their item is pooled,
// then across all of its shares by `Holdings.draw_on_pool`. Both are done before any line is
// written.
import ./accounts { Portion }
import ./fates { Parts, Plan, StandIn }
import ./money { Cents, costs_at_most, is_part }
import ./names { Id }
import ./pieces {
  Piece, all_differences, all_excess, all_kept, are_unmixed, is_given_at, is_priced, is_sent_to,
}
import ./rules { Substitute }

// Divides a share's full price. Returns the cents that each part holds, and the part of the share's
// `difference` that makes up the rest of its price. That goes first to the parts with a substitute.
pub fn apportion(cents: Cents, difference: Cents, parts: Parts) -> (List<Cents>, List<Cents>) {
  claim result.0.size == parts.size and result.0.sum() == cents
  claim result.1.size == parts.size and result.1.sum() == difference
  claim every i, part in parts {
    is_part(
      result.0[i],
      result.1[i],
      cents,
      difference,
      part.weight,
      parts.sum(each => each.weight),
    )
  }

  prices = money.split(cents + difference, parts.map(part => part.weight))
  if difference == 0 { return (prices, List.filled(parts.size, 0)) }

  dues = List.filled_by(parts.size, at => {
    :substituted(given) = parts[at].fate else return 0
    money.excess(prices[at], 0, given.substitute.percent)
  })

  repaid = money.cover(money.split(difference, prices), dues)
  (List.filled_by(parts.size, at => prices[at] - repaid[at]), repaid)
}

// Whether the plan divides a share that has a difference, which pools the item's differences. The
// accounts don't say which stretch of the share that was refunded for, so it may land on the wrong
// part. If it counted only there, it would be refunded again when its substitute came back.
pub fn divides_a_difference(portion: Portion, plan: Plan) -> Bool {
  portion.differences.any((on, _) => plan[on].parts.count(part => part.weight > 0) > 1)
}

// What an item will hold once it's settled, and the differences that it's then been refunded.
pub data Holdings {
  held: Map<Id, Cents> = Map(),
  substitutes: Map<Id, Substitute> = Map(),
  differences: Map<Id, Cents> = Map(),
}

// A piece with a substitute holds just what that's worth, and its excess is a new difference.
pub fn Holdings.of(pieces: [Piece]) -> Holdings {
  proved require every piece in pieces { is_priced(piece) }
  claim hold_just(result, pieces)
  claim result.held.values().sum() == all_kept(pieces)
  claim result.differences.values().sum() <= all_differences(pieces) + all_excess(pieces)
  claim if are_unmixed(pieces) {
    are_priced(result.held, result.substitutes, result.differences)
  }

  var holdings = Holdings {}
  for at, piece in pieces {
    invariant hold_just(holdings, pieces[..at])
    invariant holdings.held.values().sum() == all_kept(pieces[..at])
    invariant holdings.differences.values().sum()
      <= all_differences(pieces[..at]) + all_excess(pieces[..at])
    invariant if are_unmixed(pieces) {
      are_priced(holdings.held, holdings.substitutes, holdings.differences)
    }

    match piece.fate {
      :transferred(to) => {
        prove is_sent_to(pieces, to)
        holdings.add(to, piece.cents, piece.difference, none)
      }
      :substituted(StandIn { to, substitute, .. }) => {
        prove is_given_at(pieces, to, substitute)
        holdings.add(to, piece.cents - piece.excess, piece.difference + piece.excess, substitute)
      }
      :used | :refunded(_) | :declined => {}
    }
  }

  holdings
}

// Shares that go to the same place are joined, and so are their differences.
fn Holdings.add(edit self, to: Id, cents: Cents, difference: Cents, substitute: Substitute?) {
  proved require has_no_strays(self)
  claim has_no_strays(self)
  claim @held.values().sum() == (old @held).values().sum() + cents
  claim @differences.values().sum() == (old @differences).values().sum() + difference
  claim every on: Id { @held.has(on) == (on == to or (old @held).has(on)) }
  claim every on: Id {
    @substitutes.get(on)
      == if on == to and substitute is not none { substitute } else { (old @substitutes).get(on) }
  }

  claim if are_priced(old @held, old @substitutes, old @differences)
      and (if (old @held).has(to) { (old @substitutes).get(to) == substitute })
      and (if substitute is some(given) { costs_at_most(cents, difference, given.percent) }) {
    are_priced(@held, @substitutes, @differences)
  }

  if substitute is some(given) {
    proof costs_add(
      @held.get(to) else 0,
      @differences.get(to) else 0,
      cents,
      difference,
      given.percent,
    )
  }

  @held.get_or_insert(to, 0) += cents
  if difference > 0 { @differences.get_or_insert(to, 0) += difference }
  if substitute is some(given) { @substitutes[to] = given }
}

// Counts the differences that no substitute needs toward the `wanted` cents of new ones, from the
// first share on. Returns how many that covers, which are held again and needn't be refunded.
pub fn Holdings.draw_on_pool(edit self, wanted: Cents) -> Cents {
  proved require has_no_strays(self)
  claim result <= wanted and is_released(old self, self, result)

  if wanted == 0 { return 0 }

  var covered: Cents = 0
  for on in @held.keys() { covered += @release(on, wanted - covered) }
  covered
}

// Holds up to `most` cents again of a difference that's more than its substitute needs, if there is
// one. Returns how many.
fn Holdings.release(edit self, on: Id, most: Cents) -> Cents {
  proved require has_no_strays(self)
  claim result <= most and is_released(old self, self, result)

  difference = @differences.get(on) else return 0
  price = @held[on] + difference
  percent = @substitutes.get(on)?.percent else 100
  cents = min(difference - money.excess(price, 0, percent), most)
  if cents <= 0 { return 0 }

  prove costs_at_most(@held[on] + cents, difference - cents, percent)
  @held[on] += cents
  if cents < difference { @differences[on] -= cents } else { _ = @differences.swap_remove(on) }
  cents
}

// Whether there are substitutes and differences only where something is held.
spec fn has_no_strays(holdings: Holdings) -> Bool {
  every on, _ in holdings.substitutes { holdings.held.has(on) }
    and every on, _ in holdings.differences { holdings.held.has(on) }
}

// Whether the holdings are where the pieces go, and nowhere else.
pub spec fn hold_just(holdings: Holdings, pieces: [Piece]) -> Bool {
  has_no_strays(holdings)
    and every place, _ in holdings.held {
      holdings.substitutes.has(place) or is_sent_to(pieces, place)
    }
    and every place, substitute in holdings.substitutes { is_given_at(pieces, place, substitute) }
    and every piece in pieces {
      match piece.fate {
        :transferred(to) => holdings.held.has(to)
        :substituted(given) => holdings.substitutes.has(given.to)
        :used | :refunded(_) | :declined => true
      }
    }
}

// Whether each substitute holds at most its percent of the full price.
pub spec fn are_priced(
  held: Map<Id, Cents>,
  substitutes: Map<Id, Substitute>,
  differences: Map<Id, Cents>,
) -> Bool {
  opaque
  every place, substitute in substitutes {
    costs_at_most(held.get(place) else 0, differences.get(place) else 0, substitute.percent)
  }
}

// Whether `cents` of the differences are held again, and that's all that changed.
pub spec fn is_released(holdings: Holdings, later: Holdings, cents: Int) -> Bool {
  has_no_strays(later)
    and later.held.values().sum() == holdings.held.values().sum() + cents
    and later.differences.values().sum() == holdings.differences.values().sum() - cents
    and every on: Id { later.held.has(on) == holdings.held.has(on) }
    and identical(later.substitutes, holdings.substitutes)
    and if are_priced(holdings.held, holdings.substitutes, holdings.differences) {
      are_priced(later.held, later.substitutes, later.differences)
    }
}

proof fn costs_add(held: Int, difference: Int, more_held: Int, more_difference: Int, percent: Int) {
  claim if costs_at_most(held, difference, percent)
      and costs_at_most(more_held, more_difference, percent) {
    costs_at_most(held + more_held, difference + more_difference, percent)
  }
}
