// What the passenger paid for, and what has become of each cent.
part proofs/accounts

import json { Json }
import ./fates { Part, Plan, Reason, StandIn, are_unused, are_used, go_to, uses_up, uses_whole }
import ./money { Cents, dropped_cents, is_share }
import ./names { Id }
import ./rules { Substitute }

// One extra as it was sold. Two bags are two items. `on` is a journey for an extra that applies per
// journey, and otherwise a flight. `list_cents` is its price outside any package.
pub data Item { extra: Id, on: Id, list_cents: Cents }

pub type Items = List<Item> where not it.is_empty(), "needs at least one item"

// One payment, for a single extra or for a package.
pub data Purchase { id: Id, paid_cents: Cents, items: Items }

pub Purchase is Json

// One item of a purchase, with its share of the payment.
pub type Portion {
  pub readonly extra: Id,
  pub readonly cents: Cents,
  pub readonly used_cents: Cents,
  pub readonly refunded_cents: Cents,
  pub readonly held: Map<Id, Cents>,  // What's still to be delivered, by its flight or journey.

  // Where something else stands in for the extra.
  pub readonly substitutes: Map<Id, Substitute> = Map(),

  // What has been refunded on each thing that's held, for this substitute or for earlier ones.
  pub readonly differences: Map<Id, Cents> = Map(),
}
  // Each cent is in exactly one state.
  claim @cents == @used_cents + @refunded_cents + @held.values().sum()

  // So the full prices of what's held never come to more than the item cost.
  claim @differences.values().sum() <= @refunded_cents
  claim every on, _ in @substitutes { @held.has(on) }
  claim every on, _ in @differences { @held.has(on) }

pub Portion is Json { omits_defaults = true }

// The record of a purchase, which the app keeps from one rerouting to the next.
pub type Account {
  pub readonly purchase: Id,
  pub readonly paid_cents: Cents,
  pub readonly portions: List<Portion>,
}
  claim @paid_cents == @portions.sum(portion => portion.cents)

pub Account is Json

// Shares the payment among the items by their list prices, so each gets the same discount.
internal fn Account.open(purchase: Purchase) -> Account {
  claim is_opening(purchase, result)

  prices = purchase.discounted_prices()
  portions = List.filled_by(prices.size, i => Portion.new(purchase.items[i], prices[i]))
  Account { purchase: purchase.id, paid_cents: purchase.paid_cents, portions }
}

// Whether `account` is the purchase, with all of it still to be delivered, just where it was
// bought.
pub spec fn is_opening(purchase: Purchase, account: Account) -> Bool {
  is_priced_as_sold(purchase, account)
    and every i, item in purchase.items {
      account.portions[i].held.get(item.on) == account.portions[i].cents
    }
    and every portion in account.portions {
      portion.used_cents == 0 and portion.refunded_cents == 0 and portion.held.size == 1
    }
}

// Whether `account` has a portion for each item, within a cent of its discounted price.
pub spec fn is_priced_as_sold(purchase: Purchase, account: Account) -> Bool {
  account.purchase == purchase.id
    and account.paid_cents == purchase.paid_cents
    and account.portions.size == purchase.items.size
    and every i, item in purchase.items {
      account.portions[i].extra == item.extra
        and is_discounted(account.portions[i].cents, item, purchase)
    }
}

spec fn is_discounted(cents: Int, item: Item, purchase: Purchase) -> Bool {
  list_total = purchase.items.sum(each => each.list_cents)
  if list_total > 0 {
    is_share(cents, purchase.paid_cents, item.list_cents, list_total)
  } else {
    is_share(cents, purchase.paid_cents, 1, purchase.items.size)
  }
}

fn Purchase.discounted_prices(self) -> List<Cents> {
  claim result.size == @items.size and result.sum() == @paid_cents
  claim every i, item in @items { is_discounted(result[i], item, self) }

  // If nothing has a list price, the items count equally.
  if @items.all(item => item.list_cents == 0) {
    return money.split(@paid_cents, List.filled(@items.size, 1))
  }

  money.split(@paid_cents, @items.map(item => item.list_cents))
}

fn Portion.new(item: Item, cents: Cents) -> Portion {
  var held = Map<Id, Cents>()
  held[item.on] = cents
  Portion { extra: item.extra, cents, used_cents: 0, refunded_cents: 0, held }
}

// How many portions of an extra are still to be delivered on a flight or journey.
pub spec fn holders(accounts: [Account], extra: Id, on: Id) -> Int {
  accounts.sum(account => holders_among(account.portions, extra, on))
}

pub spec fn holders_among(portions: [Portion], extra: Id, on: Id) -> Int {
  portions.count(portion => portion.extra == extra and portion.held.has(on))
}

// By flight or journey, and then by extra.
pub type Tally = Map<Id, Map<Id, Int>>

pub spec fn tallied(tally: Tally, extra: Id, on: Id) -> Int {
  if tally.get(on) is some(counts) { counts.get(extra) else 0 } else { 0 }
}

pub spec fn is_positive(tally: Tally) -> Bool {
  every _, counts in tally {
    every _, count in counts { count > 0 }
  }
}

pub fn count_held(accounts: [Account]) -> Tally {
  claim is_positive(result)
  claim every extra: Id {
    every on: Id { tallied(result, extra, on) == holders(accounts, extra, on) }
  }

  var tally = Tally()
  for at, account in accounts {
    for done, portion in account.portions {
      invariant every extra: Id {
        every on: Id {
          tallied(tally, extra, on)
            == holders(accounts[..at], extra, on)
              + holders_among(account.portions[..done], extra, on)
        }
      }

      portion.add_to(edit tally)
    }
  }

  tally
}

fn Portion.add_to(self, edit tally: Tally) {
  claim if is_positive(old tally) { is_positive(tally) }
  claim every extra: Id {
    every on: Id {
      tallied(tally, extra, on)
        == tallied(old tally, extra, on) + Int(extra == @extra and @held.has(on))
    }
  }

  for on, _ in @held {
    invariant every extra: Id {
      every place: Id {
        tallied(tally, extra, place)
          == tallied(old tally, extra, place)
            + Int(extra == @extra and @held.has(place) and not _rest.has(place))
      }
    }

    tally.get_or_insert(on, Map()).get_or_insert(@extra, 0) += 1
  }
}

// One part that can't be delivered. `was_on` is its old flight or journey, and `flight` is the new
// flight that can't deliver it, if there is one.
pub data RefundLine {
  extra: Id,
  was_on: Id,
  cents: Cents,
  reason: Reason,
  flight: Id?,
  substitute: Id? = none,  // If this is given instead, the line is just for the difference.
}

// What one rerouting refunds of one purchase.
pub data Refund { purchase: Id, cents: Cents, lines: List<RefundLine> }

pub Refund is Json

// Carries out a plan for each portion. Whatever the plans say, no cent is made, lost or paid twice.
internal fn Account.settle(self, plans: [Plan]) -> (Account, Refund) {
  require plans.size == @portions.size
  claim is_settlement(self, result.0, result.1)
  claim is_itemized(self, result.0, result.1)
  claim is_carried_out(self, plans, result.0)
  claim are_refunded_by(result.1.lines, self, plans)

  var portions = List<Portion>(), lines = List<RefundLine>()
  spec var index = Index { starts: [0] }
  for at, portion in @portions {
    invariant portions.sum(each => each.refunded_cents)
      == @portions[..at].sum(each => each.refunded_cents) + lines.sum(line => line.cents)
    invariant portions.size == at and are_refunded_by(lines, self, plans)
    invariant every i in 0..at { holds_as_planned(@portions[i], plans[i], portions[i]) }
    invariant every i in 0..at { uses_as_planned(@portions[i], plans[i], portions[i]) }
    invariant every i in 0..at { repays_as_planned(@portions[i], plans[i], portions[i]) }
    invariant are_listed_from(index.starts, @portions, portions, lines)

    (settled, refunded) = portion.settle(plans[at])
    portions.push(settled)
    lines.append(refunded)
    spec index = Index { starts: index.starts + [lines.size] }
  }

  refund = Refund { purchase: @purchase, cents: lines.sum(line => line.cents), lines }
  (Account { purchase: @purchase, paid_cents: @paid_cents, portions }, refund)
}

// All that has been refunded of this purchase, over every rerouting.
pub spec fn refunded_so_far(account: Account) -> Int {
  claim 0 <= result <= account.paid_cents

  prove every portion in account.portions { portion.refunded_cents <= portion.cents }

  account.portions.sum(portion => portion.refunded_cents)
}

// Whether `after` is the same purchase at the same prices, and `refund` is what it newly refunds.
pub spec fn is_settlement(before: Account, after: Account, refund: Refund) -> Bool {
  after.purchase == before.purchase
    and after.paid_cents == before.paid_cents
    and after.portions.size == before.portions.size
    and every i in 0..before.portions.size { follows(before.portions[i], after.portions[i]) }
    and refund.purchase == before.purchase
    and refund.cents == refund.lines.sum(line => line.cents)
    and refunded_so_far(after) == refunded_so_far(before) + refund.cents
}

// Whether the lines go through the items in order, and each item's lines are its own.
pub spec fn is_itemized(before: Account, after: Account, refund: Refund) -> Bool {
  any index: Index {
    are_listed_from(index.starts, before.portions, after.portions, refund.lines)
  }
}

spec data Index { starts: List<Int> }

// The lines of item `i` are those from `starts[i]` up to `starts[i + 1]`.
spec fn are_listed_from(
  starts: [Int],
  before: [Portion],
  after: [Portion],
  lines: [RefundLine],
) -> Bool {
  after.size <= before.size
    and starts.size == after.size + 1
    and starts[0] == 0
    and starts[after.size] == lines.size
    and every i in 0..after.size {
      0 <= starts[i] <= starts[i + 1] <= lines.size
        and are_lines_of(before[i], after[i], lines[starts[i]..starts[i + 1]])
    }
}

// They name its extra and where it was held, and come to just what it's newly refunded.
spec fn are_lines_of(before: Portion, after: Portion, lines: [RefundLine]) -> Bool {
  after.refunded_cents == before.refunded_cents + lines.sum(line => line.cents)
    and every line in lines {
      line.extra == before.extra
        and before.held.get(line.was_on) is some(cents)
        and line.cents <= cents
    }
}

// The same as is_settlement, for a purchase that hadn't been rerouted before.
pub spec fn is_first_settlement(purchase: Purchase, after: Account, refund: Refund) -> Bool {
  is_priced_as_sold(purchase, after)
    and refund.purchase == purchase.id
    and refund.cents == refund.lines.sum(line => line.cents)
    and refunded_so_far(after) == refund.cents
}

// The price never changes, and what was used or refunded stays that way.
pub spec fn follows(before: Portion, after: Portion) -> Bool {
  after.extra == before.extra
    and after.cents == before.cents
    and after.used_cents >= before.used_cents
    and after.refunded_cents >= before.refunded_cents
}

fn Portion.settle(self, plan: Plan) -> (Portion, List<RefundLine>) {
  claim every line in result.1 { is_refunded_by(line, self, plan) }
  claim holds_as_planned(self, plan, result.0)
  claim uses_as_planned(self, plan, result.0)
  claim repays_as_planned(self, plan, result.0)
  claim follows(self, result.0)
  claim are_lines_of(self, result.0, result.1)

  var used_cents = @used_cents, held = Map<Id, Cents>(), lines = List<RefundLine>()
  var substitutes = Map<Id, Substitute>(), differences = Map<Id, Cents>()
  totals = @held.values()
  for position, total in totals {
    invariant every line in lines { is_refunded_by(line, self, plan) }
    invariant used_cents + held.values().sum() + lines.sum(line => line.cents)
      == @used_cents + totals[..position].sum()
    invariant every place: Id {
      held.has(place) == any k in 0..position {
        plan.get(@held.key_at(k)) is some(done) and go_to(done.parts, place)
      }
    }

    invariant if uses_whole(plan) {
      used_cents == @used_cents + used_by(plan, @held.entry_list()[..position])
    }

    invariant lines.sum(line => line.cents) >= dropped_by(plan, @held.entry_list()[..position])

    was_on = @held.key_at(position)
    division = plan.get(was_on) else panic("a plan covers all that its portion holds")
    var rest = total, rest_difference = @differences.get(was_on) else 0
    if division.shortfall is some(shortfall) {
      cents = shortfall.share_of(total)
      lines.push(RefundLine { extra: @extra, was_on, cents, reason: :no_replacement, flight: none })
      rest -= cents
      rest_difference -= shortfall.share_of(rest_difference)
    }

    parts = division.parts
    weights = parts.map(part => part.weight)
    shares = money.split(rest, weights)
    repaid = money.split(rest_difference, weights)
    spec earlier = held
    spec used_earlier = used_cents
    spec refunded_earlier = lines.sum(line => line.cents)
    for at, cents in shares {
      invariant every line in lines { is_refunded_by(line, self, plan) }
      invariant lines.sum(line => line.cents) >= refunded_earlier
      invariant if are_used(parts) { used_cents == used_earlier + shares[..at].sum() }
      invariant if are_unused(parts) { used_cents == used_earlier }
      invariant every place: Id {
        held.has(place) == (earlier.has(place) or go_to(parts[..at], place))
      }

      invariant used_cents + held.values().sum() + lines.sum(line => line.cents)
        == @used_cents + totals[..position].sum() + total - rest + shares[..at].sum()

      match parts[at].fate {
        :used => used_cents += cents
        :transferred(to) => {
          held.get_or_insert(to, 0) += cents
          if repaid[at] > 0 { differences.get_or_insert(to, 0) += repaid[at] }
        }
        :substituted(StandIn { to, substitute, why }) => {
          excess = money.excess(cents, repaid[at], substitute.percent)
          substitutes[to] = substitute
          held.get_or_insert(to, 0) += cents - excess
          if repaid[at] + excess > 0 { differences.get_or_insert(to, 0) += repaid[at] + excess }
          if excess > 0 {
            lines.push(RefundLine {
              extra: @extra,
              was_on,
              cents: excess,
              reason: :substituted,
              flight: why.flight,
              substitute: substitute.extra,
            })
          }
        }
        :refunded(why) => {
          lines.push(RefundLine {
            extra: @extra,
            was_on,
            cents,
            reason: why.reason,
            flight: why.flight,
          })
        }
      }
    }
  }

  refunded_cents = @refunded_cents + lines.sum(line => line.cents)
  (
    Portion {
      extra: @extra,
      cents: @cents,
      used_cents,
      refunded_cents,
      held,
      substitutes,
      differences,
    },
    lines,
  )
}
