// Finds the items that the passenger declines, and takes them off their flights and journeys.
part proofs/declining

import ./accounts { Account, Portion }
import ./checks { are_known, is_known }
import ./fates { Division, Plan, is_closed, whole }
import ./names { Id }
import ./planning { extends, line_up }
import ./problems { Problem }
import ./prospects { Prospect, Prospects }
import ./reports { Use, are_only_uses, has_only_uses }
import ./rules { Rules }
import ./turns { Position }

// A declined item, and the old flights or journeys that it was on and wasn't reported as used.
pub data Decline { position: Position, extra: Id, places: Set<Id> }

// Declines an item for each entry, and finishes its plan. So far, the plans have only the uses.
pub fn decline(
  edit plans: List<List<Plan>>,
  entries: [Use],
  accounts: [Account],
  by_price: [Position],
  prospects: Prospects,
  rules: Rules,
) -> List<Decline> {
  proved require line_up(accounts, plans), are_only_uses(plans)
  proved require are_known(accounts, prospects, rules)
  claim if succeeds {
    are_named(result, entries, accounts)
      and leave_uses(result, old plans, accounts)
      and are_taken_off(result, old plans, plans, accounts, prospects, rules)
  }

  var declines = List<Decline>(), matches = find_matches(entries, accounts, by_price)
  for done, entry in entries {
    invariant are_matches(matches, accounts) and are_named(declines, entries[..done], accounts)
    invariant leave_uses(declines, old plans, accounts)
    invariant are_taken_off(declines, old plans, plans, accounts, prospects, rules)

    loop {
      invariant are_matches(matches, accounts) and are_named(declines, entries[..done], accounts)
      invariant leave_uses(declines, old plans, accounts)

      (account_at, portion_at) = matches[entry].pop()
        else fail Problem.nothing_to_decline(entry.purchase, entry.extra, entry.on)
      portion = accounts[account_at].portions[portion_at]
      if not has_unused(plans[account_at][portion_at], portion, prospects, rules) { continue }

      places = take_off(edit plans[account_at][portion_at], portion, prospects, rules)
      declines.push(Decline { position: (account_at, portion_at), extra: portion.extra, places })
      break
    }
  }

  declines
}

// The items that each entry could mean. The dearest comes last, and on a tie the later.
fn find_matches(
  entries: [Use],
  accounts: [Account],
  by_price: [Position],
) -> Map<Use, List<Position>> {
  claim are_matches(result, accounts)

  var matches = Map.of(entries, entry => (copy entry, List<Position>()))
  if matches.is_empty() { return matches }

  for position in by_price {
    account = accounts[position.0]
    portion = account.portions[position.1]
    for on, _ in portion.held {
      entry = Use { purchase: account.purchase, extra: portion.extra, on }
      if edit matches.get(entry) is some(found) { found.push(position) }
    }
  }

  matches
}

// Whether the item holds anything that isn't flown, reported as used or already declined.
fn has_unused(plan: Plan, portion: Portion, prospects: Prospects, rules: Rules) -> Bool {
  portion.held.any((on, _) => {
    not plan.has(on) and prospects[(rules[portion.extra].per, on)] is not :delivered
  })
}

// Plans all that the item holds and wasn't reported as used, and returns where that was.
fn take_off(edit plan: Plan, portion: Portion, prospects: Prospects, rules: Rules) -> Set<Id> {
  proved require has_only_uses(plan), is_known(portion, prospects, rules)
  claim is_closed(plan) and extends(plan, old plan, true, portion, prospects, rules)
  claim every on: Id {
    result.has(on) == (portion.held.has(on) and not (old plan).has(on))
  }

  var places = Set<Id>()
  for on, _ in portion.held {
    invariant is_closed(plan)
    invariant every each: Id {
      places.has(each)
        == (portion.held.has(each) and not _rest.has(each) and not (old plan).has(each))
    }

    invariant every each, _ in portion.held {
      if _rest.has(each) {
        identical(plan.get(each), (old plan).get(each))
      } else {
        planning.extends_at(plan, old plan, true, portion, each, prospects, rules)
      }
    }

    if plan.has(on) { continue }
    plan[on] = giving_up(prospects[(rules[portion.extra].per, on)])
    places.add(on)
  }

  places
}

// What was flown is used even so, since no cent can be both used and refunded.
fn giving_up(prospect: Prospect) -> Division {
  if not prospect.is_spent() { return Division { parts: whole(:declined) } }
  Division { shortfall: prospect.shortfall(), shortfall_reason: :declined, parts: whole(:used) }
}
