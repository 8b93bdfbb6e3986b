// What to print on each boarding pass.
import ./accounts { Account, count_held }
import ./itineraries { Change, Flight }
import ./names { Code, Id }
import ./rules { Rules, Scope }

// An extra that's per airport is for the airport that the flight leaves from.
pub data Entitlement { extra: Id, count: Int, per: Scope }

pub data BoardingPass { flight: Id, carrier: Code, from: Code, to: Code, extras: List<Entitlement> }

// Returns a pass for each flight that's still to be flown. The passes are read off the settled
// accounts, so they can't show an extra that was refunded.
pub fn issue(changes: [Change], settled: [Account], rules: Rules) -> List<BoardingPass> {
  counts_by_place = count_held(settled)
  changes.flat_map(change => change.after.map(flight => {
    var extras = List<Entitlement>()
    for place in [change.journey, flight.id] {
      counts = counts_by_place.get(place) else continue
      for extra, count in counts {
        extras.push(Entitlement { extra, count, per: rules[extra].per })
      }
    }

    BoardingPass {
      flight: flight.id,
      carrier: flight.carrier,
      from: flight.from,
      to: flight.to,
      extras,
    }
  }))
}
