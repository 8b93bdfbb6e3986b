// Finds the items that the app reports as used.
import ./accounts { Account }
import ./fates { Division, Plan, are_used, whole }
import ./names { Id }
import ./planning { line_up }
import ./problems { Problem }
import ./turns { Position }

// Names one portion that's declined, or one that was delivered in full although its flight wasn't
// flown, such as a lounge visit before the flight was canceled. `on` is its flight or journey in
// the old itinerary.
pub data Use { purchase: Id, extra: Id, on: Id }

// Returns plans that cover only what the app reports as used.
pub fn plan_uses(accounts: [Account], order: [Position], used: [Use]) -> List<List<Plan>> {
  claim if succeeds {
    are_only_uses(result) and match_reports(result, accounts, used)
  }

  var unmatched = Map<Use, Int>()
  for use in used { unmatched.increment(use) }

  var plans = accounts.map(account => List.filled(account.portions.size, Plan()))
  for (account_at, portion_at) in order {
    invariant are_only_uses(plans) and are_reported(plans, accounts, used)
    invariant every each, _ in unmatched { used.has(each) }
    invariant every each in used {
      unmatched.get(each) is some(count) and (count > 0 or is_marked(plans, accounts, each))
    }

    account = accounts[account_at]
    portion = account.portions[portion_at]
    for on, _ in portion.held {
      invariant are_only_uses(plans) and are_reported(plans, accounts, used)
      invariant every each, _ in unmatched { used.has(each) }
      invariant every each in used {
        unmatched.get(each) is some(count) and (count > 0 or is_marked(plans, accounts, each))
      }

      use = Use { purchase: account.purchase, extra: portion.extra, on }
      if edit unmatched.get(use) is some(left) and left > 0 {
        left -= 1
        plans[account_at][portion_at][on] = Division { parts: whole(:used) }
      }
    }
  }

  for use, left in unmatched {
    if left > 0 { fail Problem.nothing_to_use(use.purchase, use.extra, use.on) }
  }

  plans
}

pub spec fn are_only_uses(plans: [List<Plan>]) -> Bool {
  every row in plans {
    every plan in row { has_only_uses(plan) }
  }
}

pub spec fn has_only_uses(plan: Plan) -> Bool {
  every _, division in plan { division.shortfall is none and are_used(division.parts) }
}

pub spec fn is_reported(used: [Use], purchase: Id, extra: Id, on: Id) -> Bool {
  any use in used {
    use.purchase == purchase and use.extra == extra and use.on == on
  }
}

// Whether `marks` has only what was reported, and something for each report.
pub spec fn match_reports(marks: [List<Plan>], accounts: [Account], used: [Use]) -> Bool {
  are_reported(marks, accounts, used) and every use in used { is_marked(marks, accounts, use) }
}

spec fn are_reported(marks: [List<Plan>], accounts: [Account], used: [Use]) -> Bool {
  line_up(accounts, marks) and every a, account in accounts {
    every p, portion in account.portions {
      every on, _ in marks[a][p] {
        portion.held.has(on) and is_reported(used, account.purchase, portion.extra, on)
      }
    }
  }
}

spec fn is_marked(marks: [List<Plan>], accounts: [Account], use: Use) -> Bool {
  line_up(accounts, marks) and any a, account in accounts {
    account.purchase == use.purchase and any p, portion in account.portions {
      portion.extra == use.extra and marks[a][p].has(use.on)
    }
  }
}
