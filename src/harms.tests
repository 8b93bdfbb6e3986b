// What must never happen to a passenger, whatever their history. None of it depends on how flights
// are paired, or on which extras get the room.
import json
import ./accounts { Account, Portion }
import ./bookings { booking, buying, refund, then }
import ./histories {
  declining, flights_of, holdings, limit_on, mixed_requests, next, requests, substituting,
  try_declining, whole_and_in_days,
}
import ./itineraries { Flight, Journey }
import ./money { Cents, Percent }
import ./passes { Entitlement }
import ./plain_mapping { arriving_trip, trip_of }
import ./purchases { Item, Purchase }
import ./rerouting { Outcome, Request, reroute }
import ./rules { Offer, Rule, Rules, Substitute }

fn portions_of(accounts: [Account]) -> List<Portion> {
  accounts.flat_map(account => account.portions)
}

fn on_pass(outcome: Outcome, flight: Str, is_counted: fn(Entitlement) -> Bool) -> Int {
  outcome.boarding_passes
    .filter(pass => pass.flight == flight)
    .sum(pass => pass.extras.sum(each => if is_counted(each) { each.count } else { 0 }))
}

// How many of an extra a pass shows as they were bought.
fn shown(outcome: Outcome, flight: Str, extra: Str) -> Int {
  on_pass(outcome, flight, each => each.extra == extra and each.instead_of is none)
}

// How many of an extra were on an old flight or journey, and not reported as used.
fn had(request: Request, extra: Str, on: Str) -> Int {
  portions_of(request.accounts).count(portion => portion.extra == extra and portion.held.has(on))
    + request.purchases.sum(
      purchase => purchase.items.count(item => item.extra == extra and item.on == on)
    )
    - request.used.count(use => use.extra == extra and use.on == on)
}

fn to_fly(request: Request, flights: [Flight]) -> List<Flight> {
  flights.filter(flight => not request.flown.has(flight.id))
}

test "a pass never shows more than its carrier honors, or than I had on any flight" (seed: u64) {
  for request in mixed_requests(seed) {
    outcome = reroute(request)
    flights = to_fly(request, flights_of(request.new_itinerary))
    places = flights_of(request.old_itinerary).map(flight => flight.id)
      + request.old_itinerary.map(journey => journey.id)
    expect outcome.boarding_passes.map(pass => pass.flight).sorted()
      == flights.map(flight => flight.id).sorted()
    for extra, rule in request.rules {
      most = places.map(on => had(request, extra, on)).max() else 0
      for flight in flights {
        expect on_pass(outcome, flight.id, each => each.extra == extra) <= limit_on(flight, rule)
        expect on_pass(outcome, flight.id, each => (each.instead_of else each.extra) == extra)
          <= most
      }
    }
  }
}

test "a flight that I keep delivers all that I had on it, up to its carrier's limit" (seed: u64) {
  for request in mixed_requests(seed) {
    outcome = reroute(request)
    before = flights_of(request.old_itinerary)
    for flight in to_fly(request, flights_of(request.new_itinerary)) {
      if not before.any(
        each => (each.id, each.from, each.to) == (flight.id, flight.from, flight.to)
      ) {
        continue
      }

      for extra, rule in request.rules {
        expect shown(outcome, flight.id, extra)
          >= min(had(request, extra, flight.id), limit_on(flight, rule))
      }
    }
  }
}

test "a flight that I keep has its old journey's extras, up to its new journey's limits" (
  seed: u64,
) {
  for request in requests(seed) {
    outcome = reroute(request)
    for journey in request.new_itinerary {
      flights = to_fly(request, journey.flights)
      for flight in flights {
        was_on = request.old_itinerary.first_where(
          each => each.flights.any(other => other.is_same_leg(flight))
        ) else continue
        for extra, rule in request.rules {
          limit = flights.map(each => limit_on(each, rule)).min() else panic("there's this flight")
          expect shown(outcome, flight.id, extra) >= min(had(request, extra, was_on.id), limit)
        }
      }
    }
  }
}

test "moving a flight that I keep to another journey doesn't change what replaces the rest" (
  seed: u64,
) {
  for request in requests(seed) {
    for at, journey in request.new_itinerary {
      last = to_fly(request, journey.flights).last() else continue
      if not request.old_itinerary.any(
        each => each.id == journey.id and each.flights.last() == last
      ) {
        continue
      }

      var moved = copy request
      _ = moved.new_itinerary[at].flights.pop()
      moved.new_itinerary.insert(at + 1, Journey { id: "later", flights: [last] })
      expect reroute(moved).mapping == reroute(request).mapping

      // With an old id, that journey doesn't continue this one. That would cut a divided trip
      // short, or take a flight out of the middle of its route.
      moved.old_itinerary.push(Journey { id: "later", flights: [] })
      if [request, moved].any(each => arriving_trip(each, journey.id) is not none) { continue }
      expect reroute(moved).mapping == reroute(request).mapping
    }
  }
}

test "an overnight stop on the way to my destination loses me no extra" (seed: u64) {
  for request in requests(seed) {
    nonstop = reroute(request)
    for at, journey in request.new_itinerary {
      was = request.old_itinerary.first_where(each => each.id == journey.id) else continue
      destination = was.flights.last()?.to else continue
      taken = was.flights.filter(flight => request.flown.has(flight.id))
      flights = to_fly(request, journey.flights)
      if flights.last()?.to != destination { continue }

      for cut in 0..flights.size {
        // Nothing continues a journey that's at its destination when it stops.
        if (taken + flights[..cut]).last()?.to == destination { continue }

        var overnight = copy request
        overnight.new_itinerary[at].flights = flights[..cut]
        overnight.new_itinerary.insert(at + 1, Journey { id: "later", flights: flights[cut..] })

        // The same goes for a divided trip that's at its destination when it stops.
        arrives = [request, overnight].any(each => arriving_trip(each, journey.id) is not none)
        if arrives and trip_of(overnight, "later") is none { continue }

        outcome = reroute(overnight)
        expect outcome.mapping == nonstop.mapping
        for extra, rule in request.rules {
          for flight in flights {
            (now, usual) = (shown(outcome, flight.id, extra), shown(nonstop, flight.id, extra))
            if rule.per == :journey {
              expect now >= min(usual, had(request, extra, journey.id))
            } else {
              expect now == usual
            }
          }
        }
      }
    }
  }
}

test "however my trip is cut into days, I get what I would if it were one journey" (seed: u64) {
  for (whole, in_days) in whole_and_in_days(seed) {
    (usual, outcome) = (reroute(whole), reroute(in_days))
    expect outcome.mapping.sorted_by(each => each.flight)
      == usual.mapping.sorted_by(each => each.flight)
    expect outcome.refunds == usual.refunds
    expect Map.of(outcome.boarding_passes, pass => (pass.flight, pass.extras))
      == Map.of(usual.boarding_passes, pass => (pass.flight, pass.extras))
  }
}

// Whether a visit that's bought for an old flight is kept, if just this new flight has a lounge.
fn keeps_visit(take request: Request, was: Flight, now: Flight) -> Bool {
  request.rules["spa"] = Rule {
    per: :airport,
    offers: [Offer { carrier: now.carrier, flights: [now.id] }],
  }

  shown(reroute(buying(request, [("spa", was.id, 4000)])), now.id, "spa") == 1
}

test "if my visit's connection is gone, I keep the visit at any new connection with room" (
  seed: u64,
) {
  for request in whole_and_in_days(seed).flat_map(((whole, in_days)) => [whole, in_days]) {
    (before, after) = (flights_of(request.old_itinerary), flights_of(request.new_itinerary))
    for was in to_fly(request, before[1..]) {
      if to_fly(request, after).any(flight => flight.from == was.from) { continue }
      for now in after[1..] {
        expect before.any(flight => flight.from == now.from) or keeps_visit(request, was, now)
      }
    }
  }
}

test "if my origin is gone, I keep its visit at the new origin" (seed: u64) {
  for request in whole_and_in_days(seed).flat_map(((whole, in_days)) => [whole, in_days]) {
    (was, after) = (flights_of(request.old_itinerary)[0], flights_of(request.new_itinerary))
    if request.flown.is_empty() and after.all(flight => flight.from != was.from) {
      expect keeps_visit(request, was, after[0])
    }
  }
}

test "if the rest of my journey is canceled, I pay for just the way that my bag goes" (
  seed: u64,
  paid_cents: Cents,
) {
  for journey in requests(seed)[0].old_itinerary {
    flights = journey.flights
    var rules = Rules()
    rules["bag"] = Rule {
      per: :journey,
      offers: flights.map(each => Offer { carrier: each.carrier }),
    }

    bag = Item { extra: "bag", on: journey.id, list_cents: 1 }
    time = flights.sum(flight => flight.minutes)
    for cut in 1..flights.size {
      // A route that comes back to the same airport is left to the plain model.
      if flights[cut..].any(flight => flight.to == flights[cut - 1].to) { continue }

      for taken in 0..=cut {
        outcome = reroute(Request {
          old_itinerary: [journey],
          new_itinerary: [Journey { ..journey, flights: flights[taken..cut] }],
          flown: flights[..taken].map(flight => flight.id),
          rules,
          purchases: [Purchase { id: "sale", paid_cents, items: [bag] }],
        })

        cost = paid_cents - outcome.refund_cents
        error = i128(cost) * time - i128(paid_cents) * flights[..cut].sum(flight => flight.minutes)
        expect -time < 2 * error <= time
        expect outcome.accounts[0].portions[0].used_cents == if taken == cut { cost } else { 0 }
        expect flights[taken..cut].all(flight => shown(outcome, flight.id, "bag") == 1)
      }
    }
  }
}

test "if every carrier honors everything, only dropped or combined flights cause a refund" (
  seed: u64,
) {
  for drawn in requests(seed) {
    var request = copy drawn
    for _, edit rule in request.rules {
      rule.offers = flights_of(drawn.new_itinerary).map(flight => Offer { carrier: flight.carrier })
    }

    outcome = reroute(request)
    for line in outcome.refunds.flat_map(refund => refund.lines) {
      expect not request.flown.has(line.was_on)
      if line.flight is some(flight) {
        expect line.reason == :combined
        expect shown(outcome, flight, line.extra) >= had(request, line.extra, line.was_on)
      } else {
        expect line.reason == :no_replacement
      }
    }
  }
}

test "a rerouting that changes nothing refunds nothing, and leaves my passes alone" (seed: u64) {
  for request in requests(seed) {
    (first, again) = (reroute(request), reroute(next(request, request.new_itinerary)))
    expect again.accounts == first.accounts
    expect again.refunds.all(refund => refund.lines.is_empty())
    expect Map.of(again.boarding_passes, pass => (pass.flight, pass.extras))
      == Map.of(first.boarding_passes, pass => (pass.flight, pass.extras))
  }
}

test "once the rest is canceled, I've had back every cent that I didn't use" (seed: u64) {
  var history = requests(seed, has_substitutes: each(false, true), has_declines: each(false, true))
  last = history[history.size - 1]
  history.push(next(last, last.new_itinerary.map(journey => Journey { ..journey, flights: [] })))

  refunds = history.flat_map(request => reroute(request).refunds)
  accounts = reroute(history[history.size - 1]).accounts
  for at, purchase in history.flat_map(request => request.purchases) {
    lines =
      refunds.filter(refund => refund.purchase == purchase.id).flat_map(refund => refund.lines)
    used = accounts[at].portions.sum(portion => portion.used_cents)
    expect lines.sum(line => line.cents) + used == purchase.paid_cents
    expect used == 0 or history.any(request => request.flown.size + request.used.size > 0)
  }
}

test "substitutes take no room from the extras that I bought" (seed: u64) {
  for request in substituting(seed) {
    var plain = copy request
    for _, edit rule in plain.rules { rule.substitutes.clear() }
    as_bought = reroute(request).boarding_passes
      .map(pass => pass.extras.filter(each => each.instead_of is none))
    expect as_bought == reroute(plain).boarding_passes.map(pass => pass.extras)
  }
}

// This doesn't look at the differences or the percents that the accounts record.
test "I never pay more for a substitute than its percent of my discounted price" (seed: u64) {
  for request in substituting(seed) {
    for portion in portions_of(reroute(request).accounts) {
      var least_price = portion.used_cents
      for on, cents in portion.held {
        given = portion.substitutes.get(on)?.extra
        listed = request.rules[portion.extra].substitutes.first_where(each => each.extra == given)
        percent = listed?.percent else 100
        expect (listed is none) == (given is none) and (percent > 0 or cents == 0)
        if percent > 0 { least_price += (cents * 100).ceil_div(percent) }
      }

      expect least_price <= portion.cents
    }
  }
}

// Visits may change places once, since one that moved no longer waits for the others.
test "a rerouting that changes nothing leaves my substitutes alone" (seed: u64) {
  for request in substituting(seed) {
    same = next(request, request.new_itinerary)
    (first, again) = (portions_of(same.accounts), portions_of(reroute(same).accounts))
    for at, portion in first {
      expect again[at] == portion or request.rules[portion.extra].per == :airport
    }

    expect portions_of(reroute(next(same, same.new_itinerary)).accounts) == again
  }
}

test "if I get my extras back and lose them again, no difference is refunded twice" (seed: u64) {
  for request in substituting(seed) {
    itinerary = request.new_itinerary
    settled = next(request, itinerary)
    var generous = next(settled, itinerary)
    for _, edit rule in generous.rules {
      rule.offers = flights_of(itinerary).map(flight => Offer { carrier: flight.carrier })
    }

    restored = reroute(generous)
    expect restored.refund_cents == 0
    expect portions_of(restored.accounts).all(portion => portion.substitutes.is_empty())

    lost_again = reroute(Request { ..next(generous, itinerary), rules: request.rules })
    expect lost_again.refund_cents == 0 and lost_again.accounts == generous.accounts
  }
}

type Carrier = aa | ba | ib

// A direct flight, or one way with two stops. The journey "day2" begins after the first of those.
data Routing { is_direct: Bool, carriers: [Carrier; 3] }
type Routings = List<Routing> where it.size <= 6

fn Routing.itinerary(self, minutes: [u8; 3]) -> Text {
  [a, b, c] = @carriers.map(each => each.name.upper_ascii()) else panic("there are three")
  [x, y, z] = minutes.map(each => Int(each) + 1) else panic("there are three")
  if @is_direct { return "{a}1 JFK-FCO 510; day2:" }
  "{a}2 JFK-BOS {x}; day2: {b}3 BOS-LHR {y}, {c}4 LHR-FCO {z}"
}

test "a route that I've had before refunds nothing, whichever others came between" (
  routings: Routings,
  minutes: [u8; 3],
  percents: [Percent; 2],
  cents: Cents,
) {
  overnight = Routing { is_direct: false, carriers: [:aa; 3] }.itinerary(minutes)
  var request = booking("AA1 JFK-FCO 510", overnight, [
    ("legroom", "AA1", cents / 2),
    ("bag32", "out", cents / 2),
  ])

  // BA and IB each have a substitute for both extras, so no part is refunded whole.
  for (extra, on_ba, on_ib) in [("legroom", "preferred", "seat"), ("bag32", "bag23", "bag15")] {
    per = request.rules[extra].per
    request.rules[on_ba] = Rule { per, offers: [Offer { carrier: "BA" }] }
    request.rules[on_ib] = Rule {
      per,
      offers: ["AA", "BA", "IB"].map(carrier => Offer { carrier }),
    }

    request.rules[extra].offers = [Offer { carrier: "AA" }]
    request.rules[extra].substitutes = [
      Substitute { extra: on_ba, percent: percents[0] },
      Substitute { extra: on_ib, percent: percents[1] },
    ]
  }

  for at, routing in routings + routings.reversed() {
    request = then(request, routing.itinerary(minutes))
    expect refund(request) == 0 or (at < routings.size and not routings[..at].has(routing))
  }
}

// Adds an account for nothing, so that the trips are remembered whichever purchase is taken out.
fn with_record(request: Request) -> Request {
  trips = json.encode(request.roster())
  record =
    json.decode<Account>(`{"purchase":"-","paid_cents":0,"portions":[],"trips":` + trips + "}")
  Request { ..request, accounts: request.accounts + [record] }
}

// The same request, if this purchase had never been made.
fn without(request: Request, purchase: Str) -> Request {
  Request {
    ..request,
    used: request.used.filter(use => use.purchase != purchase),
    declined: request.declined.filter(entry => entry.purchase != purchase),
    accounts: request.accounts.filter(account => account.purchase != purchase),
    purchases: request.purchases.filter(each => each.id != purchase),
  }
}

test "what I decline is on no pass and takes no room, now or after a later rerouting" (
  seed: u64,
  choice: Size,
) {
  history = declining(seed)
  for round, drawn in history {
    entries = holdings(drawn.accounts, drawn.purchases)
    if entries.is_empty() { continue }

    purchase = entries[choice % entries.size].purchase
    var request = with_record(drawn)
    for entry in entries.filter(each => each.purchase == purchase) {
      _ = try_declining(edit request, entry)
    }

    var outcome = reroute(request), never_bought = reroute(without(request, purchase))
    expect outcome.boarding_passes == never_bought.boarding_passes
    expect outcome.accounts.filter(each => each.purchase != purchase) == never_bought.accounts
    expect outcome.refunds.filter(each => each.purchase != purchase) == never_bought.refunds
    for later in history[round + 1..] {
      moved = Request { ..later, used: [], declined: [], purchases: [] }
      outcome = reroute(Request { ..moved, accounts: outcome.accounts })
      never_bought = reroute(Request { ..moved, accounts: never_bought.accounts })
      expect outcome.boarding_passes == never_bought.boarding_passes
      expect outcome.refunds.filter(each => not each.lines.is_empty())
        == never_bought.refunds.filter(each => not each.lines.is_empty())
    }
  }
}

test "declining changes no price, and gets me no refund for what I used" (seed: u64) {
  for request in declining(seed) {
    kept = portions_of(reroute(Request { ..request, declined: [] }).accounts)
    expect portions_of(reroute(request).accounts).map(each => (each.cents, each.used_cents))
      == kept.map(each => (each.cents, each.used_cents))
  }
}
