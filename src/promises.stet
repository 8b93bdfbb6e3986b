// The terms in which `reroute` states what a passenger can rely on. None of this runs.
import ./accounts { Account, holders }
import ./itineraries { Flight, Journey }
import ./names { Id }
import ./passes { BoardingPass, is_pass_for, shown }
import ./rerouting { Request }
import ./rules { Rule, allows }

// Whether each extra that's still held is on a flight or a journey that's still to be flown, and
// the carriers there honor that many of it.
pub spec fn can_all_be_delivered(request: Request, accounts: [Account]) -> Bool {
  every extra: Id {
    every place: Id {
      count = holders(accounts, extra, place)
      count == 0
        or (request.rules.get(extra) is some(rule) and any journey in request.new_itinerary {
          delivers(journey, request.flown, rule, place, count)
        })
    }
  }
}

pub spec fn delivers(journey: Journey, flown: [Id], rule: Rule, place: Id, count: Int) -> Bool {
  if rule.per == :journey {
    journey.id == place
      and any flight in journey.flights { not flown.has(flight.id) }
      and every flight in journey.flights { flown.has(flight.id) or allows(rule, flight, count) }
  } else {
    any flight in journey.flights {
      flight.id == place and not flown.has(place) and allows(rule, flight, count)
    }
  }
}

// Whether the pass is for a flight that's still to be flown, and shows just what's held for it.
pub spec fn is_true_pass(pass: BoardingPass, request: Request, accounts: [Account]) -> Bool {
  any journey in request.new_itinerary {
    any flight in journey.flights {
      not request.flown.has(flight.id)
        and is_pass_for(pass, journey.id, flight, accounts, request.rules)
        and shows_only_honored(pass, flight, request)
        and shows_only_bought(pass, accounts)
    }
  }
}

// Whether the flight's carrier honors as many of each extra as the pass shows.
pub spec fn shows_only_honored(pass: BoardingPass, flight: Flight, request: Request) -> Bool {
  every extra: Id {
    count = shown(pass.extras, extra)
    count == 0 or (request.rules.get(extra) is some(rule) and allows(rule, flight, count))
  }
}

// Whether the pass shows no more of any extra than there are items of it in the accounts.
pub spec fn shows_only_bought(pass: BoardingPass, accounts: [Account]) -> Bool {
  every extra: Id {
    shown(pass.extras, extra)
      <= accounts.sum(account => account.portions.count(portion => portion.extra == extra))
  }
}
