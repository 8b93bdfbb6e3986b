// The library's entry point: carries prepaid extras onto a changed itinerary.
import json { Json }
import ./accounts { Account, Purchase, Refund }
import ./itineraries { Journey }
import ./mapping
import ./money { Cents }
import ./names { Id }
import ./passes { BoardingPass }
import ./planning { Use }
import ./problems { Problem }
import ./rules { Rules }

// One rerouting of one passenger.
pub data Request {
  old_itinerary: List<Journey>,
  new_itinerary: List<Journey>,
  flown: List<Id> = [],  // The old flights that the passenger has already taken.
  used: List<Use> = [],  // Since the last rerouting. A flown flight's extras needn't be listed.
  rules: Rules,
  accounts: List<Account> = [],    // From the last Outcome, if there was an earlier rerouting.
  purchases: List<Purchase> = [],  // Those that have no account yet.
}

// An old flight that wasn't flown, and the new ones that take its place.
pub data Replacement { flight: Id, replaced_by: List<Id> }

pub data Outcome {
  mapping: List<Replacement>,
  boarding_passes: List<BoardingPass>,
  refund_cents: Cents,
  refunds: List<Refund>,    // One for each account, in the same order.
  accounts: List<Account>,  // The request's accounts, and then one for each of its purchases.
}

pub Request is Json
pub Outcome is Json

// Fails with a Problem if the request contradicts itself.
pub fn reroute(request: Request) -> Outcome {
  changes = itineraries.compare(request.old_itinerary, request.new_itinerary, request.flown)
  opened = request.accounts + request.purchases.map(purchase => Account.open(purchase))
  check_each_once(opened)
  plans = planning.plan(opened, changes, request.rules, request.used)

  var accounts = List<Account>(), refunds = List<Refund>(), refund_cents: Cents = 0
  for at, account in opened {
    (settled, refund) = account.settle(plans[at])
    refund_cents = refund_cents.checked_add(refund.cents) else fail Problem.refund_too_large
    accounts.push(settled)
    refunds.push(refund)
  }

  Outcome {
    mapping: changes.flat_map(change => replacements(change)),
    boarding_passes: passes.issue(changes, accounts, request.rules),
    refund_cents,
    refunds,
    accounts,
  }
}

// A purchase that came again beside its account would be refunded twice.
fn check_each_once(accounts: [Account]) {
  var seen = Set<Id>()
  for account in accounts {
    if not seen.add(account.purchase) { fail Problem.repeated_purchase(account.purchase) }
  }
}

fn replacements(change: itineraries.Change) -> List<Replacement> {
  mapping.legs(change).map(leg => Replacement {
    flight: leg.flight.id,
    replaced_by: leg.replacements.map(flight => flight.id),
  })
}
