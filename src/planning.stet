// Decides where each portion goes. The money is left to accounts.stet.
import ./accounts { Account, Portion, count_held }
import ./fates { Plan, whole }
import ./names { Id }
import ./problems { Problem }
import ./prospects { Prospects }
import ./room { Counts, Room, Seeker }
import ./rules { Rules }

// One portion was delivered in full although its flight wasn't flown, such as a lounge visit before
// the flight was canceled. `on` is its flight or journey in the old itinerary.
pub data Use { purchase: Id, extra: Id, on: Id }

// Returns a Plan for each portion of each account.
pub fn plan(
  accounts: [Account],
  prospects: Prospects,
  rules: Rules,
  used: [Use],
) -> List<List<Plan>> {
  check_held(accounts, prospects, rules)
  var order = cheapest_first(accounts)
  var plans = plan_uses(accounts, order, used)

  // A visit that has to move only gets the room that's left by those which were bought there.
  order.sort_by_int(((account_at, portion_at)) => {
    Int(changes_airport(accounts[account_at].portions[portion_at], prospects, rules))
  })

  var room = Room.new(most_at_once(accounts, prospects, rules, used))
  for (account_at, portion_at) in order {
    portion = accounts[account_at].portions[portion_at]
    edit plan = plans[account_at][portion_at]
    for on, _ in portion.held {
      if plan.has(on) { continue }
      rule = rules[portion.extra]
      plan[on] = room.parts(prospects[(rule.per, on)], Seeker { extra: portion.extra, rule })
    }

    room.book(portion.extra, plan)
  }

  plans
}

// All that's held needs a rule and a place in the old itinerary, even if it's reported as used.
fn check_held(accounts: [Account], prospects: Prospects, rules: Rules) {
  for account in accounts {
    for portion in account.portions {
      for on, _ in portion.held {
        rule = rules.get(portion.extra) else fail Problem.missing_rule(portion.extra)
        if prospects.has((rule.per, on)) { continue }
        if rule.per == :journey { fail Problem.unknown_journey(portion.extra, on) }
        fail Problem.unknown_flight(portion.extra, on)
      }
    }
  }
}

// Returns plans that cover only what the app reports as used.
fn plan_uses(accounts: [Account], order: [(Size, Size)], used: [Use]) -> List<List<Plan>> {
  var unmatched = Map<Use, Int>()
  for use in used { unmatched.increment(use) }

  var plans = accounts.map(account => List.filled(account.portions.size, Plan()))
  for (account_at, portion_at) in order {
    account = accounts[account_at]
    portion = account.portions[portion_at]
    for on, _ in portion.held {
      use = Use { purchase: account.purchase, extra: portion.extra, on }
      if edit unmatched.get(use) is some(left) and left > 0 {
        left -= 1
        plans[account_at][portion_at][on] = whole(:used)
      }
    }
  }

  for use, left in unmatched {
    if left > 0 { fail Problem.nothing_to_use(use.purchase, use.extra, use.on) }
  }

  plans
}

// If there's room for only some, the cheapest stay and the dearest are refunded. Otherwise a
// passenger who is left with one bag could be paying a second bag's price for it.
fn cheapest_first(accounts: [Account]) -> List<(Size, Size)> {
  var positions = List<(Size, Size)>()
  for account_at, account in accounts {
    for portion_at in 0..account.portions.size { positions.push((account_at, portion_at)) }
  }

  positions.sort_by_int(
    ((account_at, portion_at)) => accounts[account_at].portions[portion_at].cents
  )
  positions
}

fn changes_airport(portion: Portion, prospects: Prospects, rules: Rules) -> Bool {
  portion.held.any((on, _) => prospects[(rules[portion.extra].per, on)] is :one_of(_, true))
}

// When flights are combined, the new one gets no more of an extra than the most that the passenger
// had left on one of the old.
fn most_at_once(accounts: [Account], prospects: Prospects, rules: Rules, used: [Use]) -> Counts {
  var reported = Counts(), most = Counts()
  for use in used { reported.increment((use.extra, use.on)) }

  for on, counts in count_held(accounts) {
    for extra, count in counts {
      left = count - (reported.get((extra, on)) else 0)
      for place in prospects[(rules[extra].per, on)].places() {
        edit so_far = most.get_or_insert((extra, place), 0)
        so_far = max(so_far, left)
      }
    }
  }

  most
}
