// One journey, with no substitutes, built from a test's own parameters. harms.tests covers far more
// kinds of history, but draws each from a seed. These tests add three things to it:
// - A failure shrinks to a small booking, which a seed can't do.
// - They share no generator with it, so a case that histories.tests never draws can come up here.
// - The world is simple enough to work out exact counts and refunds by a formula, and to check each
//   line's reason against the carriers' limits.
import ./accounts { Account }
import ./itineraries { Flight, Journey }
import ./purchases { Item, Purchase }
import ./rerouting { Outcome, Request, reroute }
import ./rules { Offer, Rule, Rules, Scope }

table Extra | per: Scope {
  meal      | :flight
  lounge    | :airport
  bag       | :journey
}

type Carrier = aa | ba
type Airport = lhr | mad | bos | fco
type Limit = Int where 0 <= it <= 3
type Few = Int where 0 <= it <= 3

// How many of each extra each carrier honors.
data Limits { by_carrier: [[Limit; 3]; 2] }

data Hop { carrier: Carrier, to: Airport, minutes: u8 }
type Route = List<Hop> where it.size <= 4
data Pick { extra: Extra, flight: Few, list_cents: u16 }
data Package { paid_cents: u16, first: Pick, others: List<Pick> } where others.size <= 4
type Packages = List<Package> where it.size <= 4

// The passenger buys some extras and takes some flights, and is then given a new route from there.
data Disruption { packages: Packages, flown: Few, route: Route, limits: Limits }
type Disruptions = List<Disruption> where it.size <= 4

fn Limits.of(self, carrier: Str, extra: Extra) -> Int {
  @by_carrier[if carrier == "AA" { 0 } else { 1 }][Int(extra)]
}

fn Limits.rules(self) -> Rules {
  Map.of(Extra.all, extra => {
    carriers = ["AA", "BA"].filter(carrier => @of(carrier, extra) > 0)
    offers = carriers.map(carrier => Offer { carrier, limit: @of(carrier, extra) })
    (copy extra.name, Rule { per: extra.per, offers })
  })
}

fn fly(prefix: Str, origin: Str, route: [Hop]) -> List<Flight> {
  List.filled_by(route.size, at => Flight {
    id: "{prefix}{at}",
    carrier: route[at].carrier.name.upper_ascii(),
    from: if at == 0 { copy origin } else { route[at - 1].to.name.upper_ascii() },
    to: route[at].to.name.upper_ascii(),
    minutes: Int(route[at].minutes) + 1,
  })
}

fn buy(packages: [Package], flights: [Flight]) -> List<Purchase> {
  if flights.is_empty() { return [] }
  List.filled_by(packages.size, at => {
    items = ([packages[at].first] + packages[at].others).map(pick => Item {
      extra: pick.extra.name,
      on: if pick.extra == :bag { "out" } else { flights[pick.flight % flights.size].id },
      list_cents: pick.list_cents,
    })

    Purchase { id: "{flights[0].id}/{at}", paid_cents: packages[at].paid_cents, items }
  })
}

fn request(before: List<Flight>, after: List<Flight>, limits: Limits) -> Request {
  Request {
    old_itinerary: [Journey { id: "out", flights: before }],
    new_itinerary: [Journey { id: "out", flights: after }],
    rules: limits.rules(),
  }
}

fn shown(outcome: Outcome, flight: Int, extra: Extra) -> Int {
  outcome.boarding_passes[flight].extras
    .filter(each => each.extra == extra.name)
    .sum(each => each.count)
}

fn items_of(purchases: [Purchase], extra: Extra) -> List<Item> {
  purchases.flat_map(purchase => purchase.items).filter(item => item.extra == extra.name)
}

// The model's answer to how many of an extra a flight delivers, when a direct flight was replaced.
fn deliverable(extra: Extra, bought: Int, flights: [Flight], at: Int, limits: Limits) -> Int {
  min(bought, match extra {
    :meal => limits.of(flights[at].carrier, extra)
    :lounge => if at == 0 { limits.of(flights[0].carrier, extra) } else { 0 }
    :bag => flights.map(flight => limits.of(flight.carrier, extra)).min() else 0
  })
}

test "a direct flight's extras move as a plain model says" (
  carriers: [Carrier; 3],
  minutes: [u8; 3],
  stops: Few,
  singles: List<(Extra, u16)>,
  limits: Limits,
) {
  airports: [Airport; 3] = [:bos, :lhr, :fco]
  hops =
    List.filled_by(3, at => Hop { carrier: carriers[at], to: airports[at], minutes: minutes[at] })
  before = fly("old", "JFK", hops.last_items(1))
  after = fly("new", "JFK", hops.last_items(stops))

  // Each price is a multiple of the flying time, so the model needn't round.
  time = max(after.sum(flight => flight.minutes), 1)
  purchases = List.filled_by(singles.size, at => {
    (extra, rate) = singles[at]
    item = Item { extra: extra.name, on: if extra == :bag { "out" } else { "old0" }, list_cents: 1 }
    Purchase { id: "p{at}", paid_cents: Int(rate) * time, items: [item] }
  })

  outcome = reroute(Request { ..request(before, after, limits), purchases })
  var kept_cents = 0
  for extra in Extra.all {
    rates = singles.filter(single => single.0 == extra).map(single => Int(single.1)).sorted()
    for at, flight in after {
      count = deliverable(extra, rates.size, after, at, limits)
      expect shown(outcome, at, extra) == count
      paid_time = if extra == :meal { flight.minutes } else if at == 0 { time } else { 0 }
      kept_cents += rates[..count].sum() * paid_time
    }
  }

  expect outcome.refund_cents == purchases.sum(purchase => purchase.paid_cents) - kept_cents
}

fn most_on_one_flight(purchases: [Purchase], extra: Extra) -> Int {
  items = items_of(purchases, extra)
  items.map(item => items.count(other => other.on == item.on)).max() else 0
}

// `sales` has what was bought before each rerouting so far.
fn check_passes(outcome: Outcome, flights: [Flight], limits: Limits, sales: [List<Purchase>]) {
  expect outcome.boarding_passes.map(pass => pass.flight) == flights.map(flight => flight.id)
  for extra in Extra.all {
    bought = sales.sum(purchases => items_of(purchases, extra).size)
    most_at_once = sales.sum(purchases => most_on_one_flight(purchases, extra))
    counts = List.filled_by(flights.size, at => shown(outcome, at, extra))
    for at, flight in flights {
      expect counts[at] <= min(most_at_once, limits.of(flight.carrier, extra))
    }

    if extra == :lounge { expect counts.sum() <= bought }
    if extra == :bag { expect counts.all(count => count == counts[0]) }
  }
}

// A refund's reason has to be true of the flight that it names.
fn check_reasons(outcome: Outcome, flights: [Flight], limits: Limits) {
  for line in outcome.refunds.flat_map(refund => refund.lines) {
    extra = Extra.from_name(line.extra) else panic("only these extras are sold")
    at = flights.find_where(flight => line.flight == flight.id) else {
      expect line.reason == :no_replacement and line.flight is none
      continue
    }

    limit = limits.of(flights[at].carrier, extra)
    match line.reason {
      :not_offered => expect limit == 0
      :over_limit => expect shown(outcome, at, extra) == limit
      :combined => expect shown(outcome, at, extra) > 0 and extra != :bag
      :no_replacement => expect line.flight is none
      :substituted => panic("these rules have no substitutes")
      :declined => panic("these requests decline nothing")
    }
  }
}

// An extra isn't refunded for a flight on which it's delivered after all.
fn check_not_both(outcome: Outcome) {
  for at, refund in outcome.refunds {
    for line in refund.lines {
      portions = outcome.accounts[at].portions.filter(portion => portion.extra == line.extra)
      if line.flight is some(flight) {
        expect portions.any(portion => not portion.held.has(flight))
      }
    }
  }
}

test "however often a journey is rerouted, nobody is cheated" (
  first: Hop,
  rest: Route,
  disruptions: Disruptions,
) {
  var flights = fly("old", "JFK", [first] + rest), origin: Text = "JFK"
  var sales = List<List<Purchase>>(), accounts = List<Account>()
  var repaid = List<Int>(), has_flown = false
  for round, disruption in disruptions {
    purchases = buy(disruption.packages, flights)
    sales.push(purchases)
    repaid.grow_by(purchases.size, 0)
    flown = flights.first_items(disruption.flown)
    if flown.last() is some(last) {
      origin = last.to
      has_flown = true
    }

    after = fly("new{round}-", origin, disruption.route)
    limits = disruption.limits
    outcome = reroute(Request {
      ..request(flights, after, limits),
      flown: flown.map(flight => flight.id),
      accounts,
      purchases,
    })

    check_passes(outcome, after, limits, sales)
    check_reasons(outcome, after, limits)
    check_not_both(outcome)
    for at, refund in outcome.refunds { repaid[at] += refund.lines.sum(line => line.cents) }

    // If nothing changes, nothing more is refunded and the passes stay as they are.
    again = reroute(Request { ..request(after, after, limits), accounts: outcome.accounts })
    expect again.accounts == outcome.accounts and again.boarding_passes == outcome.boarding_passes
    flights = after
    accounts = outcome.accounts
  }

  // Canceling the rest repays every cent that wasn't used.
  last = reroute(Request { ..request(flights, [], Limits { by_carrier: [[3; 3]; 2] }), accounts })
  for at, purchase in sales.flat_map(purchases => purchases) {
    used = last.accounts[at].portions.sum(portion => portion.used_cents)
    expect repaid[at] + last.refunds[at].cents + used == purchase.paid_cents
    expect has_flown or used == 0
  }
}

test "on the same route, only a carrier's limits cause a refund" (
  first: Hop,
  rest: Route,
  packages: Packages,
  limits: Limits,
) {
  before = fly("old", "JFK", [first] + rest)
  after = fly("new", "JFK", [first] + rest)
  purchases = buy(packages, before)
  outcome = reroute(Request { ..request(before, after, limits), purchases })
  for extra in [Extra.meal, Extra.lounge] {
    for at, flight in before {
      bought = items_of(purchases, extra).count(item => item.on == flight.id)
      expect shown(outcome, at, extra) == min(bought, limits.of(flight.carrier, extra))
    }
  }
}
