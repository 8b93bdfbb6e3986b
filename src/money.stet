pub type Cents = Int where 0 <= it

type Amount = Decimal(2)

// Divides `total` in proportion to `weights`. The cents that rounding leaves over go to the shares
// that lost the most by it, so none is made or lost.
pub fn split(total: Cents, weights: [Int]) -> List<Cents> {
  proved require weights.all(weight => weight >= 0) and weights.sum() > 0
  claim result.size == weights.size and result.sum() == total
  claim every i in 0..weights.size { is_share(result[i], total, weights[i], weights.sum()) }

  shares = Amount.units(total).split_by_weights(weights) else panic("a weight is positive")
  shares.map(share => share.units)
}

// Whether `share` is less than a cent away from `total * weight / whole`.
pub spec fn is_share(share: Int, total: Int, weight: Int, whole: Int) -> Bool {
  (share - 1) * whole < total * weight < (share + 1) * whole
}

expect split(100, [1, 1, 1]) == [34, 33, 33]
expect split(1, [0, 1, 2]) == [0, 0, 1]
expect split(Int.max_value(), [Int.max_value(), Int.max_value()]) == [1 << 62, (1 << 62) - 1]
