// The order in which items take their turns, when there may not be room for them all.
import ./accounts { Account, Portion }
import ./prospects { Prospects }
import ./rules { Rules }

pub type Position = (Size, Size)  // Of an account, and of a portion in it.

// If there's room for only some, the cheapest stay and the dearest are refunded. Otherwise a
// passenger who is left with one bag could be paying a second bag's price for it.
pub fn cheapest_first(accounts: [Account]) -> List<Position> {
  claim is_order_of(result, accounts) and covers(result, accounts)

  var positions = List<Position>()
  for account_at, account in accounts {
    for portion_at in 0..account.portions.size {
      invariant is_order_of(positions, accounts) and covers(positions, accounts[..account_at])
      invariant every p in 0..portion_at { has_position(positions, account_at, p) }
      invariant every each in positions {
        each.0 < account_at or (each.0 == account_at and each.1 < portion_at)
      }

      positions.push((account_at, portion_at))
    }
  }

  positions.sort_by_int(
    ((account_at, portion_at)) => accounts[account_at].portions[portion_at].cents
  )
  positions
}

// A visit that has to move only gets the room that's left by those which were bought there.
pub fn movers_last(
  take order: List<Position>,
  accounts: [Account],
  prospects: Prospects,
  rules: Rules,
) -> List<Position> {
  claim if is_order_of(old order, accounts) { is_order_of(result, accounts) }
  claim if covers(old order, accounts) { covers(result, accounts) }

  order.sort_by_int(((account_at, portion_at)) => {
    Int(changes_airport(accounts[account_at].portions[portion_at], prospects, rules))
  })

  order
}

fn changes_airport(portion: Portion, prospects: Prospects, rules: Rules) -> Bool {
  rules.get(portion.extra)?.per == :airport
    and portion.held.any((on, _) => prospects[(:airport, on)] is :one_of(_, true))
}

// Whether `order` has no position twice, and none that's out of range.
pub spec fn is_order_of(order: [Position], accounts: [Account]) -> Bool {
  every position in order {
    position.0 < accounts.size and position.1 < accounts[position.0].portions.size
  }
    and every i in 0..order.size {
      every j in 0..i { order[i] != order[j] }
    }
}

// Whether each portion's position is in `order`.
pub spec fn covers(order: [Position], accounts: [Account]) -> Bool {
  every a, account in accounts {
    every p in 0..account.portions.size { has_position(order, a, p) }
  }
}

spec fn has_position(order: [Position], a: Int, p: Int) -> Bool {
  any each in order { each.0 == a and each.1 == p }
}
