// What to print on each boarding pass.
import ./accounts { Account }
import ./itineraries { Change, Flight }
import ./names { Code, Id }
import ./rules { Rules, Scope }

// An extra that's per airport is for the airport that the flight leaves from.
pub data Entitlement { extra: Id, count: Int, per: Scope }

pub data BoardingPass { flight: Id, carrier: Code, from: Code, to: Code, extras: List<Entitlement> }

// Returns a pass for each flight that's still to be flown. The passes are read off the settled
// accounts, so they can't show an extra that was refunded.
pub fn issue(changes: [Change], settled: [Account], rules: Rules) -> List<BoardingPass> {
  var counts_by_place = Map<Id, Map<Id, Int>>()
  for account in settled {
    for portion in account.portions {
      for on, _ in portion.held {
        counts_by_place.get_or_insert(on, Map()).increment(portion.extra)
      }
    }
  }

  changes.flat_map(change => change.after.map(flight => {
    var extras = List<Entitlement>()
    for place in [change.journey, flight.id] {
      counts = counts_by_place.get(place) else continue
      for extra, count in counts {
        extras.push(Entitlement { extra, count, per: rules[extra].per })
      }
    }

    BoardingPass {
      flight: flight.id,
      carrier: flight.carrier,
      from: flight.from,
      to: flight.to,
      extras,
    }
  }))
}
