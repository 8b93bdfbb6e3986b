// What to print on each boarding pass.
import ./accounts { Account, Portion }
import ./itineraries { Change, Flight }
import ./names { Code, Id }
import ./rules { Rules, Scope }
import ./tallies { Kind, is_held_as, is_of, items_among, items_on }

// An extra that's per airport is for the airport that the flight leaves from.
pub data Entitlement {
  extra: Id,
  count: Int,
  per: Scope,
  instead_of: Id? = none,  // The extra that was bought, if this is a substitute.
}

pub data BoardingPass { flight: Id, carrier: Code, from: Code, to: Code, extras: List<Entitlement> }

// Items with the same label share an entry on a pass.
data Label { extra: Id, instead_of: Id? }

// How many items have each label, by flight or journey.
type Labels = Map<Id, Map<Label, Int>>

// How many items of a kind these entitlements come to.
pub spec fn shown(extras: [Entitlement], kind: Kind) -> Int {
  extras.sum(each => if stands_for(each.extra, each.instead_of, kind) { each.count } else { 0 })
}

spec fn stands_for(extra: Id, instead_of: Id?, kind: Kind) -> Bool {
  if instead_of is some(bought) { is_of(kind, bought, extra) } else { is_of(kind, extra, none) }
}

spec fn counted(counts: [MapEntry<Label, Int>], kind: Kind) -> Int {
  counts.sum(each => if stands_for(each.key.extra, each.key.instead_of, kind) {
    each.value
  } else {
    0
  })
}

spec fn labeled(labels: Labels, kind: Kind, on: Id) -> Int {
  if labels.get(on) is some(counts) { counted(counts.entry_list(), kind) } else { 0 }
}

spec fn is_positive(labels: Labels) -> Bool {
  every _, counts in labels {
    every _, count in counts { count > 0 }
  }
}

// Whether `pass` is this flight's, and shows just what's still held on it or on its journey.
pub spec fn is_pass_for(
  pass: BoardingPass,
  journey: Id,
  flight: Flight,
  accounts: [Account],
  rules: Rules,
) -> Bool {
  (pass.flight, pass.carrier, pass.from, pass.to)
      == (flight.id, flight.carrier, flight.from, flight.to)
    and are_sound(pass.extras, rules)
    and every kind: Kind {
      shown(pass.extras, kind)
        == items_on(accounts, kind, journey) + items_on(accounts, kind, flight.id)
    }
}

spec fn are_sound(extras: [Entitlement], rules: Rules) -> Bool {
  every each in extras {
    each.count > 0 and rules.get(each.extra) is some(rule) and each.per == rule.per
  }
}

pub spec fn are_issued(
  passes: [BoardingPass],
  changes: [Change],
  accounts: [Account],
  rules: Rules,
) -> Bool {
  every pass in passes {
    any change in changes {
      any flight in change.after { is_pass_for(pass, change.journey, flight, accounts, rules) }
    }
  }
}

// Returns a pass for each flight that's still to be flown. The passes are read off the settled
// accounts, so they can't show an extra that was refunded.
pub fn issue(changes: [Change], settled: [Account], rules: Rules) -> List<BoardingPass> {
  claim are_issued(result, changes, settled, rules)
  claim every change in changes {
    every flight in change.after { result.any(pass => pass.flight == flight.id) }
  }

  labels = count_labels(settled)
  var passes = List<BoardingPass>()
  for change in changes {
    for flight in change.after {
      pass = BoardingPass {
        flight: flight.id,
        carrier: flight.carrier,
        from: flight.from,
        to: flight.to,
        extras: entitlements(labels, change.journey, rules)
          + entitlements(labels, flight.id, rules),
      }

      prove is_pass_for(pass, change.journey, flight, settled, rules)
      passes.push(pass)
    }
  }

  passes
}

fn count_labels(accounts: [Account]) -> Labels {
  claim is_positive(result)
  claim every kind: Kind {
    every on: Id { labeled(result, kind, on) == items_on(accounts, kind, on) }
  }

  var labels = Labels()
  for at, account in accounts {
    for done, portion in account.portions {
      invariant every kind: Kind {
        every on: Id {
          labeled(labels, kind, on)
            == items_on(accounts[..at], kind, on) + items_among(account.portions[..done], kind, on)
        }
      }

      add_labels(edit labels, portion)
    }
  }

  labels
}

fn add_labels(edit labels: Labels, portion: Portion) {
  claim if is_positive(old labels) { is_positive(labels) }
  claim every kind: Kind {
    every on: Id {
      labeled(labels, kind, on)
        == labeled(old labels, kind, on) + Int(is_held_as(portion, kind, on))
    }
  }

  for on, _ in portion.held {
    invariant every kind: Kind {
      every place: Id {
        labeled(labels, kind, place)
          == labeled(old labels, kind, place)
            + Int(is_held_as(portion, kind, place) and not _rest.has(place))
      }
    }

    labels.get_or_insert(on, Map()).get_or_insert(Label.of(portion, on), 0) += 1
  }
}

fn Label.of(portion: Portion, on: Id) -> Label {
  if portion.substitutes.get(on) is some(substitute) {
    Label { extra: substitute.extra, instead_of: portion.extra }
  } else {
    Label { extra: portion.extra, instead_of: none }
  }
}

fn entitlements(labels: Labels, place: Id, rules: Rules) -> List<Entitlement> {
  proved require is_positive(labels)
  claim are_sound(result, rules)
  claim every kind: Kind { shown(result, kind) == labeled(labels, kind, place) }

  var extras = List<Entitlement>()
  counts = labels.get(place) else return extras
  for label, count in counts {
    Label { extra, instead_of } = label
    extras.push(Entitlement { extra, count, per: rules[extra].per, instead_of })
  }

  extras
}
