// The library's entry point: carries prepaid extras onto a changed itinerary.

pub module

import json { Json }
import ./accounts { is_first_settlement, is_itemized, is_opening, is_settlement, refunded_so_far }
import ./checks { are_distinct, check_plannable }
import ./declining { Decline, are_named }
import ./fates { Plan }
import ./itineraries { Change, is_flown_in_order }
import ./money
import ./names
import ./passes
import ./planning { line_up }
import ./problems
import ./promises {
  are_all_given_back, are_all_owed, are_all_repaid, are_all_worth_it, are_true, are_used_rightly,
  can_all_be_delivered, gain_nothing, is_true_pass, keep_all_they_can, leaves_kept_alone,
}
import ./proofs/outcome { are_carried_out, are_refunded, promises_are_kept }
import ./purchases
import ./refunds
import ./reports
import ./rosters { Roster }
import ./rules
import ./surveys { Survey }

// What a Request is made of.
pub type Id = names.Id
pub type Code = names.Code
pub type Cents = money.Cents
pub type Journey = itineraries.Journey
pub type Flight = itineraries.Flight
pub type Minutes = itineraries.Minutes
pub type Rules = rules.Rules
pub type Rule = rules.Rule
pub type Scope = rules.Scope
pub type Offer = rules.Offer
pub type Substitute = rules.Substitute
pub type Percent = money.Percent
pub type Purchase = purchases.Purchase
pub type Items = purchases.Items
pub type Item = purchases.Item
pub type Use = reports.Use

// What comes back.
pub type BoardingPass = passes.BoardingPass
pub type Entitlement = passes.Entitlement
pub type Refund = refunds.Refund
pub type RefundLine = refunds.RefundLine
pub type Reason = fates.Reason
pub type Account = accounts.Account
pub type Portion = accounts.Portion
pub type Problem = problems.Problem

// One rerouting of one passenger.
pub data Request {
  old_itinerary: List<Journey>,
  new_itinerary: List<Journey>,
  flown: List<Id> = [],      // The old flights that the passenger has already taken.
  used: List<Use> = [],      // Since the last rerouting. A flown flight's extras needn't be listed.
  declined: List<Use> = [],  // Each takes one item off all of its flights and journeys.
  rules: Rules,
  accounts: List<Account> = [],    // From the last Outcome, if there was an earlier rerouting.
  purchases: List<Purchase> = [],  // Those that have no account yet.
}

// An old flight that wasn't flown, and the new ones that take its place.
pub data Replacement { flight: Id, replaced_by: List<Id> }

pub data Outcome {
  mapping: List<Replacement>,
  boarding_passes: List<BoardingPass>,
  refund_cents: Cents,
  refunds: List<Refund>,    // One for each account, in the same order.
  accounts: List<Account>,  // The request's accounts, and then one for each of its purchases.
}

pub Request is Json
pub Outcome is Json

// Fails with a Problem if the request contradicts itself.
pub fn reroute(request: Request) -> Outcome fails Problem {
  // Each account and each purchase is settled once, at the prices that it was bought for.
  claim if succeeds {
    is_settled(request, result) and are_distinct(result.accounts)
  }

  claim if succeeds {
    result.refund_cents == result.refunds.sum(refund => refund.cents)
  }

  // Each line of a refund names the item that its cents came from.
  claim if succeeds {
    every i, account in request.all_accounts() {
      is_itemized(account, result.accounts[i], result.refunds[i])
    }
  }

  // Counting the earlier reroutings too, no purchase's refunds come to more than was paid for it.
  claim if succeeds {
    every i, account in request.accounts {
      0 <= result.refunds[i].cents <= account.paid_cents - refunded_so_far(account)
    }
  }

  claim if succeeds {
    every i, purchase in request.purchases {
      0 <= result.refunds[request.accounts.size + i].cents <= purchase.paid_cents
    }
  }

  // What was flown comes first in each journey, so no flight that lies ahead is taken as flown.
  claim if succeeds {
    every journey in request.new_itinerary { is_flown_in_order(journey, request.flown) }
  }

  // Each flight that's still to be flown has a pass.
  claim if succeeds {
    every journey in request.new_itinerary {
      every flight in journey.flights {
        request.flown.has(flight.id) or result.boarding_passes.any(pass => pass.flight == flight.id)
      }
    }
  }

  // A pass shows just what's still held for its flight, which its carrier honors.
  claim if succeeds {
    every pass in result.boarding_passes { is_true_pass(pass, request, result.accounts) }
  }

  // All that's still held is on a flight or journey that's still to be flown, and is honored there.
  claim if succeeds { can_all_be_delivered(request, result.accounts) }

  // A substitute is one that the rule lists, and holds at most its percent of the full price.
  claim if succeeds { are_all_worth_it(request.rules, result.accounts) }

  // Cents are marked as used for what was flown or a use that was reported, and only so. A journey
  // that stops short is refunded its dropped flights' share. `are_true`, below, says which do.
  claim if succeeds {
    prospects = Survey.of(request, request.changes()).prospects
    are_used_rightly(request, prospects, request.all_accounts(), result.accounts)
      and are_all_repaid(request, prospects, request.all_accounts(), result.accounts)
  }

  // A flight that's in both itineraries replaces itself, and no other.
  claim if succeeds {
    every each in result.mapping { leaves_kept_alone(each, request) }
  }

  // Each entry of `declined` takes one item off everything, and refunds all of it that isn't used.
  // All else that can still be delivered is kept, whatever is declined or given as a substitute.
  // The rest gets one if there's room, and only what's left is refunded. Where an extra can go is
  // taken from the mapping and the remembered trips, of which only `are_true` and the claim above
  // are proved.
  claim if succeeds {
    Survey { prospects, onward, .. } = Survey.of(request, request.changes())
    before = request.all_accounts()
    are_true(prospects, request, result.mapping, onward)
      and gain_nothing(request, prospects, before, result.accounts)
      and any declines: List<Decline> {
        are_named(declines, request.declined, before)
          and are_all_given_back(request, prospects, declines, before, result.accounts)
          and keep_all_they_can(request, prospects, declines, before, result.accounts)
          and are_all_owed(result.refunds, request, prospects, declines, before, result.accounts)
      }
  }

  changes = request.changes()
  Survey { roster, mapping, prospects, .. } = Survey.of(request, changes)
  opened = request.all_accounts()
  check_plannable(opened, prospects, request.rules)
  plans = planning.plan(opened, prospects, request.rules, request.used, request.declined)
  (accounts, refunds) = settle_all(opened, plans, roster)
  rerouted = Outcome {
    mapping,
    boarding_passes: passes.issue(changes, accounts, request.rules),
    refund_cents: total(refunds),
    refunds,
    accounts,
  }

  proof promises_are_kept(request, changes, prospects, opened, plans, rerouted)
  rerouted
}

spec fn is_settled(request: Request, outcome: Outcome) -> Bool {
  earlier = request.accounts.size
  outcome.accounts.size == earlier + request.purchases.size
    and outcome.refunds.size == outcome.accounts.size
    and every i, account in request.accounts {
      is_settlement(account, outcome.accounts[i], outcome.refunds[i])
    }
    and every i, purchase in request.purchases {
      is_first_settlement(purchase, outcome.accounts[earlier + i], outcome.refunds[earlier + i])
    }
}

fn Request.changes(self) -> List<Change> {
  itineraries.compare(@old_itinerary, @new_itinerary, @flown)
}

fn Request.all_accounts(self) -> List<Account> {
  claim result.size == @accounts.size + @purchases.size
  claim every i, account in @accounts { identical(result[i], account) }
  claim every i, purchase in @purchases { is_opening(purchase, result[@accounts.size + i]) }

  @accounts + @purchases.map(purchase => Account.open(purchase))
}

// If two accounts put a journey in different trips, the earlier one counts.
internal fn Request.roster(self) -> Roster {
  var roster = Roster()
  for account in @accounts {
    for id, name in account.trips {
      if not roster.has(id) { roster[id] = name }
    }
  }

  roster
}

fn settle_all(
  opened: [Account],
  plans: [List<Plan>],
  roster: Roster,
) -> (List<Account>, List<Refund>) {
  proved require line_up(opened, plans)
  claim are_carried_out(opened, plans, result.0) and are_refunded(opened, plans, result.1)
  claim every i, account in opened { is_settlement(account, result.0[i], result.1[i]) }
  claim every i, account in opened { is_itemized(account, result.0[i], result.1[i]) }

  var accounts = List<Account>(), refunds = List<Refund>()
  for at, account in opened {
    (settled, refund) = account.settle(plans[at], roster)
    accounts.push(settled)
    refunds.push(refund)
  }

  (accounts, refunds)
}

fn total(refunds: [Refund]) -> Cents {
  claim if succeeds { result == refunds.sum(refund => refund.cents) }

  var cents: Cents = 0
  for refund in refunds {
    cents = cents.checked_add(refund.cents) else fail Problem.refund_too_large
  }

  cents
}
