// What the passenger paid for, and what has become of each cent.
part settlement, proofs/settlement

import json { Json }
import ./differences { Holdings, are_priced, divides_a_difference, hold_just }
import ./fates { Part, Plan, Reason, StandIn, go_to, stand_in, uses_up, uses_whole }
import ./money { Cents, dropped_cents, is_difference, is_rest }
import ./names { Id }
import ./pieces {
  Piece, all_cents, all_excess, all_kept, all_outright, all_used, are_cut_as_planned, are_unmixed,
  cut, is_given_at, is_piece_of, is_priced, is_sent_to,
}
import ./purchases { Item, Purchase, is_discounted }
import ./refunds { Refund, RefundLine, is_line_for, write_lines }
import ./rosters { Roster }
import ./rules { Substitute }
import ./tallies { Kind, is_of }

// One item of a purchase, with its share of the payment.
pub type Portion {
  pub readonly extra: Id,
  pub readonly cents: Cents,
  pub readonly used_cents: Cents,
  pub readonly refunded_cents: Cents,
  pub readonly held: Map<Id, Cents>,  // What's still to be delivered, by its flight or journey.

  // Where something else stands in for the extra.
  pub readonly substitutes: Map<Id, Substitute> = Map(),

  // What has been refunded on each thing that's held, for this substitute or for earlier ones.
  pub readonly differences: Map<Id, Cents> = Map(),

  // Whether a share with a difference was ever divided. From then on it isn't known which stretch
  // a difference was refunded for, so each counts toward any of the item's substitutes.
  pub readonly is_pooled: Bool = false,
}
  // Each cent is in exactly one state.
  claim @cents == @used_cents + @refunded_cents + @held.values().sum()

  // So the full prices of what's held never come to more than the item cost.
  claim @differences.values().sum() <= @refunded_cents
  claim every on, _ in @substitutes { @held.has(on) }
  claim every on, _ in @differences { @held.has(on) }

pub Portion is Json { omits_defaults = true }

// The record of a purchase, which the app keeps from one rerouting to the next.
pub type Account {
  pub readonly purchase: Id,
  pub readonly paid_cents: Cents,
  pub readonly portions: List<Portion>,

  // The passenger's divided trips. Each account has them all, whatever it holds.
  pub readonly trips: Roster = Map(),
}
  claim @paid_cents == @portions.sum(portion => portion.cents)

pub Account is Json { omits_defaults = true }

internal fn Account.open(purchase: Purchase) -> Account {
  claim is_opening(purchase, result)

  prices = purchase.discounted_prices()
  portions = List.filled_by(prices.size, i => Portion.new(purchase.items[i], prices[i]))
  Account { purchase: purchase.id, paid_cents: purchase.paid_cents, portions }
}

// Whether `account` is the purchase, with all of it still to be delivered, just where it was
// bought.
pub spec fn is_opening(purchase: Purchase, account: Account) -> Bool {
  is_priced_as_sold(purchase, account)
    and every i, item in purchase.items {
      account.portions[i].held.get(item.on) == account.portions[i].cents
    }
    and every portion in account.portions {
      portion.used_cents == 0 and portion.refunded_cents == 0 and portion.held.size == 1
    }
}

// Whether `account` has a portion for each item, within a cent of its discounted price.
pub spec fn is_priced_as_sold(purchase: Purchase, account: Account) -> Bool {
  account.purchase == purchase.id
    and account.paid_cents == purchase.paid_cents
    and account.portions.size == purchase.items.size
    and every i, item in purchase.items {
      account.portions[i].extra == item.extra
        and is_discounted(account.portions[i].cents, item, purchase)
    }
}

fn Portion.new(item: Item, cents: Cents) -> Portion {
  var held = Map<Id, Cents>()
  held[item.on] = cents
  Portion { extra: item.extra, cents, used_cents: 0, refunded_cents: 0, held }
}

pub spec fn difference_on(portion: Portion, on: Id) -> Cents { portion.differences.get(on) else 0 }

// All that has been refunded of this purchase, over every rerouting.
pub spec fn refunded_so_far(account: Account) -> Int {
  claim 0 <= result <= account.paid_cents

  prove every portion in account.portions { portion.refunded_cents <= portion.cents }

  account.portions.sum(portion => portion.refunded_cents)
}
