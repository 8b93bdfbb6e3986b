pub type Cents = Int where 0 <= it
pub type Percent = Int where 0 <= it <= 100

type Amount = Decimal(2)

// Divides `total` in proportion to `weights`. The cents that rounding leaves over go to the shares
// that lost the most by it, so none is made or lost.
pub fn split(total: Cents, weights: [Int]) -> List<Cents> {
  proved require weights.all(weight => weight >= 0) and weights.sum() > 0
  claim result.size == weights.size and result.sum() == total
  claim every i in 0..weights.size { is_share(result[i], total, weights[i], weights.sum()) }

  if total == 0 { return List.filled(weights.size, 0) }
  if weights.size == 1 { return [total] }

  shares = Amount.units(total).split_by_weights(weights) else panic("a weight is positive")
  shares.map(share => share.units)
}

// Whether `share` is less than a cent away from `total * weight / whole`.
pub spec fn is_share(share: Int, total: Int, weight: Int, whole: Int) -> Bool {
  (share - 1) * whole < total * weight < (share + 1) * whole
}

expect split(100, [1, 1, 1]) == [34, 33, 33]
expect split(1, [0, 1, 2]) == [0, 0, 1]
expect split(Int.max_value(), [Int.max_value(), Int.max_value()]) == [1 << 62, (1 << 62) - 1]

// What's refunded of the `cents` that a share holds, when it gets a substitute that's worth
// `percent` of its full price. That price includes the `difference` that was already refunded.
pub fn excess(cents: Cents, difference: Cents, percent: Percent) -> Cents {
  claim result <= cents and is_excess(result, cents, difference, percent)
  claim costs_at_most(cents - result, difference + result, percent)

  worth = (i128(cents) + difference) * percent / 100
  if worth < cents { cents - Int(worth) } else { 0 }
}

// Whether what's held is at most `percent` of the full price.
pub spec fn costs_at_most(held: Int, difference: Int, percent: Int) -> Bool {
  100 * held <= percent * (held + difference)
}

// Whether `refund` is the least that brings what's held down to `percent` of the full price.
pub spec fn is_excess(refund: Int, held: Int, difference: Int, percent: Int) -> Bool {
  costs_at_most(held - refund, difference + refund, percent)
    and (refund == 0 or not costs_at_most(held - refund + 1, difference + refund - 1, percent))
}

// Whether a part has some of the cents that were `held` and some of their `difference`, which
// together are within a cent of its part of the full price.
pub spec fn is_part(
  cents: Int,
  repaid: Int,
  held: Int,
  difference: Int,
  weight: Int,
  whole: Int,
) -> Bool {
  0 <= cents <= held
    and 0 <= repaid <= difference
    and is_share(cents + repaid, held + difference, weight, whole)
}

// Whether `refund` is all that such a part holds.
pub spec fn is_rest(refund: Int, held: Int, difference: Int, weight: Int, whole: Int) -> Bool {
  any repaid: Int { is_part(refund, repaid, held, difference, weight, whole) }
}

// Whether `refund` is the excess of such a part. It may be less if the item's other differences
// count too.
pub spec fn is_difference(
  refund: Int,
  held: Int,
  difference: Int,
  weight: Int,
  whole: Int,
  percent: Int,
  is_pooled: Bool,
) -> Bool {
  opaque
  refund > 0 and any share: Int {
    any repaid: Int {
      any most: Int {
        is_part(share, repaid, held, difference, weight, whole)
          and is_excess(most, share, repaid, percent)
          and (refund == most or (is_pooled and refund < most))
      }
    }
  }
}

expect excess(3000, 0, 60) == 1200 and excess(1800, 1200, 60) == 0
expect excess(1800, 1200, 25) == 1050 and excess(750, 2250, 60) == 0
expect excess(5999, 0, 25) == 4500 and excess(Int.max_value(), 0, 100) == 0

// Moves cents from the amounts that are over their `dues` to those that are under, in proportion to
// how far each is over or under.
pub fn cover(amounts: [Cents], dues: [Cents]) -> List<Cents> {
  proved require amounts.size == dues.size
  claim result.size == amounts.size and result.sum() == amounts.sum()
  claim every i, amount in amounts { min(amount, dues[i]) <= result[i] <= max(amount, dues[i]) }

  // None is left short while another has a cent to spare.
  claim every i, due in dues { result[i] >= due } or every i, due in dues { result[i] <= due }

  over = List.filled_by(dues.size, at => max(amounts[at] - dues[at], 0))
  under = List.filled_by(dues.size, at => max(dues[at] - amounts[at], 0))
  moved = min(over.sum(), under.sum())
  if moved == 0 { return copy amounts }

  (given, taken) = (split(moved, over), split(moved, under))
  List.filled_by(dues.size, at => amounts[at] - given[at] + taken[at])
}

expect cover([900, 300], [0, 1200]) == [0, 1200] and cover([900, 300], [3600, 0]) == [1200, 0]
expect cover([600, 300, 100], [0, 0, 400]) == [400, 200, 400]

// The flying time that a journey loses by stopping short, out of that of all its old flights.
pub data Shortfall { dropped: i128, listed: i128 } where 0 < dropped < listed

// What's refunded of `total`. The odd cent goes as in `split`, and on a tie isn't refunded.
pub fn Shortfall.share_of(self, total: Cents) -> Cents {
  claim result == dropped_cents(total, self)

  Int(i128(total).mul_div(@dropped, @listed, :half_down) else panic("it's at most the total"))
}

// The dropped flights' share of `total`, to the nearest cent and down on a tie.
pub spec fn dropped_cents(total: Cents, shortfall: Shortfall?) -> Int {
  opaque

  claim 0 <= result <= total and if shortfall is none { result == 0 }

  short = shortfall else return 0
  (2 * total * short.dropped + short.listed - 1) / (2 * short.listed)
}

// Whether the shortfall is of these flying times. There's none if nothing is dropped.
pub spec fn is_just(shortfall: Shortfall?, dropped: Int, listed: Int) -> Bool {
  if shortfall is some(short) {
    short.dropped == dropped and short.listed == listed
  } else {
    dropped == 0
  }
}
