// Counts the items that the accounts hold on each flight and journey.
import ./accounts { Account, Portion }
import ./names { Id }
import ./substitution { given }

// How many portions of an extra are still to be delivered on a flight or journey.
pub spec fn holders(accounts: [Account], extra: Id, on: Id) -> Int {
  accounts.sum(account => holders_among(account.portions, extra, on))
}

spec fn holders_among(portions: [Portion], extra: Id, on: Id) -> Int {
  portions.count(portion => portion.extra == extra and portion.held.has(on))
}

// A way to pick out items.
pub spec type Kind =
  | itself(extra: Id)  // Bought as this extra, and delivered as it.
  | bought(extra: Id)  // Bought as this extra, whatever stands in for it.
  | given(extra: Id)   // Delivered as this extra, whatever was bought.
  | instead(substitute: Id, extra: Id)

pub spec fn is_of(kind: Kind, bought: Id, substitute: Id?) -> Bool {
  match kind {
    :itself(extra) => bought == extra and substitute is none
    :bought(extra) => bought == extra
    :given(extra) => (substitute else bought) == extra
    :instead(given, extra) => bought == extra and substitute == given
  }
}

// How many items of a kind are still to be delivered on a flight or journey.
pub spec fn items_on(accounts: [Account], kind: Kind, on: Id) -> Int {
  accounts.sum(account => items_among(account.portions, kind, on))
}

pub spec fn items_among(portions: [Portion], kind: Kind, on: Id) -> Int {
  portions.count(portion => is_held_as(portion, kind, on))
}

pub spec fn is_held_as(portion: Portion, kind: Kind, on: Id) -> Bool {
  portion.held.has(on) and is_of(kind, portion.extra, portion.substitutes.get(on)?.extra)
}

// By flight or journey, and then by extra.
pub type Tally = Map<Id, Map<Id, Int>>

pub spec fn tallied(tally: Tally, extra: Id, on: Id) -> Int {
  if tally.get(on) is some(counts) { counts.get(extra) else 0 } else { 0 }
}

pub spec fn is_positive(tally: Tally) -> Bool {
  every _, counts in tally {
    every _, count in counts { count > 0 }
  }
}

pub fn count_held(accounts: [Account]) -> Tally {
  claim is_positive(result)
  claim every extra: Id {
    every on: Id { tallied(result, extra, on) == holders(accounts, extra, on) }
  }

  var tally = Tally()
  for at, account in accounts {
    for done, portion in account.portions {
      invariant every extra: Id {
        every on: Id {
          tallied(tally, extra, on)
            == holders(accounts[..at], extra, on)
              + holders_among(account.portions[..done], extra, on)
        }
      }

      add_portion(edit tally, portion)
    }
  }

  tally
}

fn add_portion(edit tally: Tally, portion: Portion) {
  claim if is_positive(old tally) { is_positive(tally) }
  claim every extra: Id {
    every on: Id {
      tallied(tally, extra, on)
        == tallied(old tally, extra, on) + Int(extra == portion.extra and portion.held.has(on))
    }
  }

  for on, _ in portion.held {
    invariant every extra: Id {
      every place: Id {
        tallied(tally, extra, place)
          == tallied(old tally, extra, place)
            + Int(extra == portion.extra and portion.held.has(place) and not _rest.has(place))
      }
    }

    tally.get_or_insert(on, Map()).get_or_insert(portion.extra, 0) += 1
  }
}
