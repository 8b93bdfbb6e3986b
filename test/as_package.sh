#!/bin/sh
# Adds the library to a new program, as the airline's app would, and calls it with typed values.
set -eu
library="$(cd "$(dirname "$0")/../src" && pwd)"
stet new app tool empty
cd app
stet add "$library" airline/rerouting
cat > src/main.stet <<'END'
import airline/rerouting {
  Account, BoardingPass, Entitlement, Flight, Item, Journey, Offer, Outcome, Portion, Problem,
  Purchase, Reason, Refund, RefundLine, Request, Rule, Rules, Scope, Substitute, Use, reroute,
}

fn canceled(used: List<Use>) -> Outcome {
  flight = Flight { id: "AA1", carrier: "AA", from: "JFK", to: "FCO", minutes: 500 }
  var rules = Rules()
  rules["bag"] = Rule { per: Scope.journey, offers: [Offer { carrier: "AA" }] }
  rules["trunk"] = Rule { ..rules["bag"], substitutes: [Substitute { extra: "bag", percent: 70 }] }
  bag = Item { extra: "bag", on: "out", list_cents: 6000 }
  reroute(Request {
    old_itinerary: [Journey { id: "out", flights: [flight] }],
    new_itinerary: [Journey { id: "out", flights: [] }],
    used,
    rules,
    purchases: [Purchase { id: "sale", paid_cents: 4000, items: [bag] }],
  })
}

fn main() {
  line: RefundLine = canceled([]).refunds[0].lines[0]
  Console.print("{line.cents} {line.reason == Reason.no_replacement}")
  _ = canceled([Use { purchase: "sale", extra: "meal", on: "AA1" }]) catch Problem(problem) {
    Console.print("{problem}")
    return
  }
}
END
stet run src/main.stet > printed
printf '4000 true\npurchase sale has no unused meal on AA1\n' | diff - printed
