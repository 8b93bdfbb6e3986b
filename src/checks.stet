// Refuses accounts and rules that can't be planned, before anything is.
import ./accounts { Account, Portion }
import ./names { Id }
import ./problems { Problem }
import ./prospects { Prospects }
import ./rules { Rules, are_alike, check_substitutes }

pub fn check_plannable(accounts: [Account], prospects: Prospects, rules: Rules) {
  claim if succeeds {
    are_distinct(accounts)
      and are_alike(rules)
      and are_known(accounts, prospects, rules)
      and are_single_visits(accounts, rules)
  }

  check_each_once(accounts)
  check_substitutes(rules)
  check_held(accounts, prospects, rules)
  check_visits(accounts, rules)
}

// A purchase that came again beside its account would be refunded twice.
fn check_each_once(accounts: [Account]) {
  claim if succeeds { are_distinct(accounts) }

  var seen = Set<Id>()
  for account in accounts {
    if not seen.add(account.purchase) { fail Problem.repeated_purchase(account.purchase) }
  }
}

// All that's held needs a rule and a place in the old itinerary, even if it's reported as used.
fn check_held(accounts: [Account], prospects: Prospects, rules: Rules) {
  claim if succeeds { are_known(accounts, prospects, rules) }

  for account in accounts {
    for portion in account.portions {
      for on, _ in portion.held {
        rule = rules.get(portion.extra) else fail Problem.missing_rule(portion.extra)
        if prospects.has((rule.per, on)) { continue }
        if rule.per == :journey { fail Problem.unknown_journey(portion.extra, on) }
        fail Problem.unknown_flight(portion.extra, on)
      }
    }
  }
}

// An extra that was split while it was per flight would otherwise become a visit for each part.
fn check_visits(accounts: [Account], rules: Rules) {
  claim succeeds == are_single_visits(accounts, rules)

  for account in accounts {
    for portion in account.portions {
      if portion.held.size > 1 and rules.get(portion.extra)?.per == :airport {
        fail Problem.split_visit(account.purchase, portion.extra)
      }
    }
  }
}

pub spec fn are_distinct(accounts: [Account]) -> Bool {
  every i in 0..accounts.size {
    every j in 0..i { accounts[i].purchase != accounts[j].purchase }
  }
}

pub spec fn are_known(accounts: [Account], prospects: Prospects, rules: Rules) -> Bool {
  every account in accounts {
    every portion in account.portions { is_known(portion, prospects, rules) }
  }
}

pub spec fn is_known(portion: Portion, prospects: Prospects, rules: Rules) -> Bool {
  every on, _ in portion.held {
    rules.get(portion.extra) is some(rule) and prospects.has((rule.per, on))
  }
}

pub spec fn are_single_visits(accounts: [Account], rules: Rules) -> Bool {
  every account in accounts {
    every portion in account.portions { is_single_visit(portion, rules) }
  }
}

pub spec fn is_single_visit(portion: Portion, rules: Rules) -> Bool {
  if rules.get(portion.extra) is some(rule) and rule.per == :airport { portion.held.size <= 1 }
}
