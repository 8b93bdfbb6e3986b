import ./bookings {
  Extras, booking, buying, buying_package, itinerary, passes, rule, then, usual_rules,
}
import ./samples { route_b, route_d, route_m, to_london }

// The lounge has no substitute here. AA has one at three airports, and BA everywhere.
const lounges: Rules = Map.of_pairs([
  ("meal", usual_rules["meal"]),
  ("bag", usual_rules["bag"]),
  (
    "lounge",
    Rule {
      per: :airport,
      offers: [Offer { carrier: "AA", airports: ["JFK", "EWR", "ORD"] }, Offer { carrier: "BA" }],
    },
  ),
])

// What's still held, and then what's refunded now.
fn fates_of(request: Request) -> List<Text> {
  outcome = reroute(request)
  held = outcome.accounts.flat_map(account => account.portions).flat_map(portion => {
    portion.held.map((on, cents) => "{portion.extra} {cents} on {on}")
  })

  held + outcome.refunds.flat_map(refund => refund.lines).map(line => {
    "{line.extra} {line.cents} back: {line.reason.name} {line.flight else "-"}"
  })
}

test "a meal goes on both new flights for the same price" {
  request = booking(route_d, route_b, [("meal", "AA1", 2000)])
  expect fates_of(request) == ["meal 1500 on AA2", "meal 500 on BA4"]
  expect reroute(request).mapping == [Replacement { flight: "AA1", replaced_by: ["AA2", "BA4"] }]
}

test "only the part that the partner can't deliver is refunded" {
  request = booking(route_d, route_m, [("meal", "AA1", 2000)])
  expect fates_of(request) == ["meal 1500 on AA4", "meal 500 back: not_offered IB5"]
  expect reroute(request).refund_cents == 500
}

test "over a carrier's limit, the dearest is refunded" {
  meals: Extras = [("meal", "AA1", 3000), ("meal", "AA1", 2000)]
  expect fates_of(booking(route_d, "BA7 JFK-FCO 500", meals))
    == ["meal 2000 on BA7", "meal 3000 back: over_limit BA7"]
}

test "two flights' meals don't pile up on one flight" {
  meals: Extras = [("meal", "AA2", 2000), ("meal", "BA4", 900)]
  expect fates_of(booking(route_b, route_d, meals))
    == ["meal 900 on AA1", "meal 2000 back: combined AA1"]
}

test "when flights are combined the cheapest stay, whichever flight they were on" {
  meals: Extras = [("meal", "AA2", 500), ("meal", "BA4", 100), ("meal", "BA4", 900)]
  expect fates_of(booking(route_b, route_d, meals))
    == ["meal 500 on AA1", "meal 100 on AA1", "meal 900 back: combined AA1"]
}

test "a flown flight's meal is used, and a canceled one's is refunded" {
  meals: Extras = [("meal", "AA2", 2000), ("meal", "BA4", 900)]
  request = Request { ..booking(route_b, "", meals), flown: ["AA2"] }
  expect fates_of(request) == ["meal 900 back: no_replacement -"]
  expect reroute(request).accounts[0].portions[0].used_cents == 2000
}

test "a meal that was split is one meal again on a direct flight" {
  first = booking(route_d, route_b, [("meal", "AA1", 2000)])
  expect fates_of(then(first, "BA7 JFK-FCO 500")) == ["meal 2000 on BA7"]
}

test "a split meal is joined whole, even beside one that was bought later" {
  first = booking(route_d, route_b, [("meal", "AA1", 2000)])
  second = buying(then(first, route_d), [("meal", each("AA2", "BA4"), 400)])
  expect fates_of(second) == ["meal 2000 on AA1", "meal 400 on AA1"]
}

test "a second rerouting refunds only what the first one left" {
  first = booking(route_d, route_m, [("meal", "AA1", 2000)])
  expect fates_of(then(first, "")) == ["meal 1500 back: no_replacement -"]
  expect fates_of(then(first, "", flown: ["AA4"])).is_empty()
}

test "a purchase can't come twice, even beside its own account" {
  first = booking(route_d, route_d, [("meal", "AA1", 2000)])
  meal = first.purchases[0]
  twice = Request { ..booking(route_d, ""), purchases: [meal, meal] }
  expect reroute(twice) fails :repeated_purchase("p0")
  expect reroute(Request { ..then(first, ""), purchases: [meal] }) fails :repeated_purchase("p0")
}

test "an extra needs a rule, and a flight of the old itinerary" {
  expect reroute(booking(route_d, "", [("wine", "AA1", 900)])) fails :missing_rule("wine")
  expect reroute(booking(route_d, route_b, [("meal", "AA2", 900)])) fails :unknown_flight(
    "meal",
    "AA2",
  )
}

test "a rule's substitutes are checked even if its extra wasn't bought" {
  var request = booking(route_d, route_d)
  request.rules["meal"].substitutes = [Substitute { extra: "bag", percent: 50 }]
  expect reroute(request) fails :mismatched_substitute("meal", "bag")
}

test "the largest amount is refunded exactly, and a larger total is refused" {
  most: (Id, Id, Cents) = ("meal", "AA1", Int.max_value())
  expect reroute(booking(route_d, "", [most])).refund_cents == Int.max_value()
  expect reroute(booking(route_d, "", [most, ("meal", "AA1", 1)])) fails :refund_too_large
}

test "a bag goes the whole way, or is refunded whole" {
  bag: Extras = [("bag", "out", 4000)]
  expect fates_of(booking(route_d, route_b, bag)) == ["bag 4000 on out"]
  expect fates_of(booking(route_d, route_m, bag)) == ["bag 4000 back: not_offered IB5"]
  expect fates_of(booking(route_d, "", bag)) == ["bag 4000 back: no_replacement -"]
}

test "the strictest carrier limits the bags" {
  bags: Extras = [("bag", "out", 6500), ("bag", "out", 4000)]
  expect fates_of(booking(route_d, route_b, bags))
    == ["bag 4000 on out", "bag 6500 back: over_limit BA4"]
}

test "a bag isn't used until its journey is over" {
  started = Request { ..booking(route_b, "", [("bag", "out", 4000)]), flown: ["AA2"] }
  onward = Request { ..started, new_itinerary: itinerary("BA8 LHR-FCO 140") }
  finished = Request { ..started, flown: ["AA2", "BA4"] }
  expect fates_of(started) == ["bag 1000 back: no_replacement -"]
  expect fates_of(onward) == ["bag 4000 on out"]
  expect fates_of(finished).is_empty()
  expect reroute(finished).accounts[0].portions[0].used_cents == 4000
}

test "a bag is bought for a journey, and a meal for a flight" {
  expect reroute(booking(route_d, "", [("bag", "AA1", 900)])) fails :unknown_journey("bag", "AA1")
  expect reroute(booking(route_d, "", [("meal", "out", 900)])) fails :unknown_flight("meal", "out")
}

test "a lounge pass is still one visit, at its own airport" {
  lounge: Extras = [("lounge", "AA1", 5000)]
  expect fates_of(booking(route_d, route_b, lounge, lounges)) == ["lounge 5000 on AA2"]
  expect fates_of(booking(route_d, "IB6 JFK-LHR 420, BA4 LHR-FCO 140", lounge, lounges))
    == ["lounge 5000 back: not_offered IB6"]
}

test "a visit at a connection moves to the first new connection with a lounge" {
  lounge: Extras = [("lounge", "BA4", 5000)]
  after = "AA6 JFK-BOS 60, AA7 BOS-ORD 150, AA8 ORD-FCO 560"
  expect fates_of(booking(route_b, after, lounge, lounges)) == ["lounge 5000 on AA8"]
  expect fates_of(booking(route_b, route_m, lounge, lounges))
    == ["lounge 5000 back: not_offered IB5"]
  expect fates_of(booking(route_b, route_d, lounge, lounges))
    == ["lounge 5000 back: no_replacement -"]
}

test "a guest's pass moves too, but two connections' passes don't pile up at one" {
  after = "AA6 JFK-ORD 150, AA8 ORD-FCO 560"
  pair: Extras = [("lounge", "BA4", 5000), ("lounge", "BA4", 3000)]
  expect fates_of(booking(route_b, after, pair, lounges))
    == ["lounge 5000 on AA8", "lounge 3000 on AA8"]

  apart: Extras = [("lounge", "BA4", 5000), ("lounge", "BA5", 3000)]
  expect fates_of(
    booking("AA2 JFK-LHR 420, BA4 LHR-MAD 140, BA5 MAD-FCO 150", after, apart, lounges)
  ) == ["lounge 3000 on AA8", "lounge 5000 back: combined AA8"]
}

test "a visit that moves doesn't push out one that was bought for that airport" {
  before = "BA1 JFK-BOS 60, BA2 BOS-YUL 60, BA3 YUL-DUB 300, BA4 DUB-LHR 60, BA5 LHR-FCO 140"
  after = "BA6 JFK-LHR 400, BA7 LHR-KEF 180, BA8 KEF-YUL 300, BA3 YUL-DUB 300, BA9 DUB-FCO 180"
  visits: Extras = [("lounge", "BA2", 3000), ("lounge", "BA5", 5000)]
  expect fates_of(booking(before, after, visits, lounges))
    == ["lounge 3000 on BA8", "lounge 5000 on BA7"]
}

test "a change to the way out leaves the way back alone" {
  back = "back: AA9 FCO-JFK 560"
  extras: Extras = [("bag", "back", 4000), ("meal", "AA9", 2000)]
  request = booking("{route_d}; {back}", "{route_m}; {back}", extras)
  expect fates_of(request) == ["bag 4000 on back", "meal 2000 on AA9"]
}

test "a flight that becomes a journey of its own keeps its extras" {
  extras: Extras = [("meal", "BA4", 900), ("lounge", "BA4", 5000)]
  request = booking(route_b, "{to_london}; next day: BA4 LHR-FCO 140", extras, lounges)
  expect fates_of(request) == ["meal 900 on BA4", "lounge 5000 on BA4"]
}

// The flight to Rome is kept, but on a journey of its own.
fn with_stopover(first: Str, bought: Extras) -> Request {
  booking(route_b, "{first}; next day: BA4 LHR-FCO 140", bought)
}

test "a bag follows a flight that becomes a journey of its own" {
  bag: Extras = [("bag", "out", 4000)]
  expect passes(with_stopover(to_london, bag)) == ["AA2 JFK-LHR: 1 x bag", "BA4 LHR-FCO: 1 x bag"]
  expect fates_of(Request { ..with_stopover("", bag), flown: ["AA2"] }) == ["bag 4000 on next day"]
}

test "a divided journey's bag is refunded in equal shares" {
  first = with_stopover("IB4 JFK-LHR 420", [("bag", "out", 4001)])
  expect fates_of(first) == ["bag 2000 on next day", "bag 2001 back: not_offered IB4"]
}

test "a divided journey's bag is one bag again when the journeys are joined" {
  again = then(with_stopover(to_london, [("bag", "out", 4000)]), "{route_b}; next day:")
  expect fates_of(again) == ["bag 4000 on out"]
  expect passes(again) == ["AA2 JFK-LHR: 1 x bag", "BA4 LHR-FCO: 1 x bag"]
}

test "two journeys' bags don't pile up on one" {
  bags: Extras = [("bag", "out", 4000), ("bag", "onward", 3000)]
  request = booking("{to_london}; onward: BA4 LHR-FCO 140", "{route_b}; onward:", bags)
  expect fates_of(request) == ["bag 3000 on out", "bag 4000 back: combined AA2"]
}

test "a flight that leaves its journey doesn't take another flight's replacement with it" {
  after = "IB4 JFK-BOS 60, AA5 BOS-LGW 340; next day: BA4 LHR-SIN 780"
  request = booking("AA1 JFK-LHR 420, BA4 LHR-SIN 780", after, [("meal", "AA1", 2000)])
  expect fates_of(request) == ["meal 1700 on AA5", "meal 300 back: not_offered IB4"]
}

test "a flight that joins a journey doesn't replace another one there" {
  meals: Extras = [("meal", "AA1", 2000), ("meal", "BA4", 2500)]
  before = "AA1 JFK-LHR 420; onward: BA4 LGW-FCO 140"
  request = booking(before, "AA4 JFK-LGW 420, BA4 LGW-FCO 140; onward:", meals)
  expect fates_of(request) == ["meal 2000 on AA4", "meal 2500 on BA4"]
}

test "each boarding pass shows what its flight delivers" {
  extras: Extras = [
    ("meal", "AA1", 2000),
    ("meal", "AA1", 2500),
    ("lounge", "AA1", 5000),
    ("bag", "out", 4000),
  ]
  expect passes(booking(route_d, route_b, extras, lounges))
    == ["AA2 JFK-LHR: 1 x bag, 2 x meal, 1 x lounge at JFK", "BA4 LHR-FCO: 1 x bag, 1 x meal"]
  expect passes(booking(route_d, route_m, extras, lounges))
    == ["AA4 JFK-MAD: 2 x meal, 1 x lounge at JFK", "IB5 MAD-FCO: no extras"]
}

test "a flown flight gets no boarding pass" {
  request = Request { ..booking(route_b, route_b, [("bag", "out", 4000)]), flown: ["AA2"] }
  expect passes(request) == ["BA4 LHR-FCO: 1 x bag"]
}

test "a free extra is carried over like any other" {
  expect passes(booking(route_d, route_b, [("meal", "AA1", 0)]))
    == ["AA2 JFK-LHR: 1 x meal", "BA4 LHR-FCO: 1 x meal"]
}

const visit = Use { purchase: "p", extra: "lounge", on: "AA1" }

fn two_passes(after: Str, used: List<Use>) -> Request {
  listed: Extras = [("lounge", "AA1", 6000), ("lounge", "AA1", 4000)]
  Request { ..buying_package(booking(route_d, after, [], lounges), 5000, listed), used }
}

test "a visit before the cancellation is neither transferred nor refunded" {
  expect fates_of(two_passes(route_b, [visit])) == ["lounge 3000 on AA2"]
  expect fates_of(two_passes("", [visit])) == ["lounge 3000 back: no_replacement -"]
  expect fates_of(two_passes("", [visit, visit])).is_empty()
}

test "nothing can be used twice, or once it's refunded" {
  expect reroute(two_passes("", [visit, visit, visit])) fails :nothing_to_use("p", "lounge", "AA1")
  expect reroute(Request { ..then(two_passes("", []), ""), used: [visit] }) fails :nothing_to_use(
    "p",
    "lounge",
    "AA1",
  )
}

test "what was used on a flown flight may be listed too" {
  expect fates_of(Request { ..two_passes("", [visit]), flown: ["AA1"] }).is_empty()
}

test "an extra that's reported as used still needs a rule and a flight" {
  wine = Use { purchase: "p0", extra: "wine", on: "AA1" }
  expect reroute(Request {
    ..booking(route_d, "", [("wine", "AA1", 900)]),
    used: [wine],
  }) fails :missing_rule("wine")

  meal = Use { purchase: "p0", extra: "meal", on: "AA7" }
  expect reroute(Request {
    ..booking(route_d, "", [("meal", "AA7", 900)]),
    used: [meal],
  }) fails :unknown_flight("meal", "AA7")
}

// An extra of 28.00 that an earlier rerouting split over the two flights via London.
fn split_over_two(extra: Str) -> Request {
  var first = booking(route_d, route_b, [(extra, "AA1", 2800)], lounges)
  first.rules[extra].per = :flight
  Request { ..then(first, route_b), rules: lounges }
}

fn refusal_of(request: Request) -> Text {
  _ = reroute(request) catch problem { return "{problem}" }
  "accepted"
}

test "an extra that's held on two flights can't become two visits" {
  request = split_over_two("lounge")
  expect request.accounts[0].portions[0].held == Map.of_pairs([("AA2", 2100), ("BA4", 700)])
  flights: List<Id> = ["AA2", "BA4"]
  expect refusal_of(Request { ..request, flown: flights.first_items(each(0..=2)) })
    == `purchase p0 holds one lounge on several flights, but it's per airport`
  expect passes(split_over_two("meal")) == ["AA2 JFK-LHR: 1 x meal", "BA4 LHR-FCO: 1 x meal"]
}

test "an extra that's held on two journeys is on no flight, if it's then called per-airport" {
  var request = then(with_stopover(to_london, [("bag", "out", 4000)]), route_b)
  request.new_itinerary = request.old_itinerary
  request.rules["bag"].per = :airport
  expect reroute(request) fails :unknown_flight("bag", "out")
}

// AA and BA honor every extra, and IB none.
const alliance: Rules = Map.of_pairs([
  ("bag", rule(:journey, "AA BA")),
  ("meal", rule(:flight, "AA BA")),
  ("seat", rule(:flight, "AA BA")),
  ("lounge", rule(:airport, "AA BA")),
])

fn connecting_booking(after: Str) -> Request {
  extras: Extras = [("bag", "out", 7500), ("meal", "BA4", 900), ("lounge", "BA4", 4000)]
  booking(route_b, after, extras, alliance)
}

fn direct_booking(after: Str) -> Request {
  booking(route_d, after, [("bag", "out", 7500), ("seat", "AA1", 12_000)], alliance)
}

fn mapping_of(request: Request) -> List<Text> {
  reroute(request).mapping.map(each => "{each.flight}: {each.replaced_by.join(" ")}")
}

test "extras go on to a new flight after an overnight stop" {
  request = connecting_booking("{to_london}; next-day: BA5 LHR-FCO 150")
  expect mapping_of(request) == ["AA2: AA2", "BA4: BA5"]
  expect passes(request)
    == ["AA2 JFK-LHR: 1 x bag", "BA5 LHR-FCO: 1 x bag, 1 x meal, 1 x lounge at LHR"]
  expect fates_of(request)
    == ["bag 3750 on out", "bag 3750 on next-day", "meal 900 on BA5", "lounge 4000 on BA5"]
}

test "extras go on from an overnight stop that I've already flown to" {
  after = "{each("", to_london)}; next-day: BA5 LHR-FCO 150"
  request = Request { ..connecting_booking(after), flown: ["AA2"] }
  expect passes(request) == ["BA5 LHR-FCO: 1 x bag, 1 x meal, 1 x lounge at LHR"]
  expect fates_of(request) == ["bag 7500 on next-day", "meal 900 on BA5", "lounge 4000 on BA5"]
}

test "what the next day's carrier can't deliver is refunded" {
  request = direct_booking("AA6 JFK-BOS 60; next-day: IB7 BOS-FCO 480")
  expect mapping_of(request) == ["AA1: AA6 IB7"]
  expect passes(request) == ["AA6 JFK-BOS: 1 x bag, 1 x seat", "IB7 BOS-FCO: no extras"]
  expect reroute(request).refund_cents == 14_417
  expect fates_of(request) == [
    "bag 3750 on out",
    "seat 1333 on AA6",
    "bag 3750 back: not_offered IB7",
    "seat 10667 back: not_offered IB7",
  ]
}

test "a trip goes on over several days and a gap, as far as its destination" {
  request =
    direct_booking("out:; day-2: {to_london}; day-3: BA5 LGW-FCO 140; day-9: BA6 FCO-ATH 120")
  expect mapping_of(request) == ["AA1: AA2 BA5"]
  expect passes(request) == [
    "AA2 JFK-LHR: 1 x bag, 1 x seat",
    "BA5 LGW-FCO: 1 x bag, 1 x seat",
    "BA6 FCO-ATH: no extras",
  ]
  expect fates_of(request)
    == ["bag 3750 on day-2", "bag 3750 on day-3", "seat 9000 on AA2", "seat 3000 on BA5"]
}

const lost_beyond_london: List<Text> = [
  "bag 1875 back: no_replacement -",
  "meal 900 back: no_replacement -",
  "lounge 4000 back: no_replacement -",
]

test "a journey that stops short refunds the dropped flight's share of a bag" {
  request = connecting_booking(to_london)
  expect passes(request) == ["AA2 JFK-LHR: 1 x bag"]
  expect fates_of(request) == ["bag 5625 on out"] + lost_beyond_london
  expect reroute(request).refund_cents == 6775
}

test "if I've flown to where it stops, the refund is the same and the rest is used" {
  request = Request { ..connecting_booking(each("", to_london)), flown: ["AA2"] }
  expect fates_of(request) == lost_beyond_london
  expect reroute(request).accounts[0].portions[0].used_cents == 5625
}

test "a new journey to somewhere else doesn't continue one that stops short" {
  request = connecting_booking("{to_london}; next-day: BA9 LHR-CIA 150")
  expect passes(request) == ["AA2 JFK-LHR: 1 x bag", "BA9 LHR-CIA: no extras"]
  expect fates_of(request) == ["bag 5625 on out"] + lost_beyond_london
}

test "the rest of a bag is refunded on a line of its own, if it can't be carried" {
  request = connecting_booking("IB4 JFK-LHR 400")
  expect reroute(request).refund_cents == 12_400
  expect fates_of(request)
    == lost_beyond_london[..1] + ["bag 5625 back: not_offered IB4"] + lost_beyond_london[1..]
}

test "a journey that ends anywhere else is taken to have reached a nearby airport" {
  request = direct_booking("AA8 JFK-CIA 500")
  expect passes(request) == ["AA8 JFK-CIA: 1 x bag, 1 x seat"]
  expect fates_of(request) == ["bag 7500 on out", "seat 12000 on AA8"]
}

fn bag_fates(before: Str, cents: Cents, after: Str, flown: List<Id> = []) -> List<Text> {
  fates_of(Request { ..booking(before, after, [("bag", "out", cents)], alliance), flown })
}

test "an odd cent goes to the share that lost more by rounding, and on a tie isn't refunded" {
  expect bag_fates(route_b, 1, to_london) == ["bag 1 on out", "bag 0 back: no_replacement -"]
  expect bag_fates(route_b, 2, to_london) == ["bag 2 on out", "bag 0 back: no_replacement -"]
  expect bag_fates(route_b, 3, to_london) == ["bag 2 on out", "bag 1 back: no_replacement -"]
}

test "a journey stops short at the last of its old flights to land there" {
  before = "AA1 JFK-LHR 400, BA2 LHR-MAD 100, BA3 MAD-LHR 100, BA4 LHR-FCO 200"
  expect bag_fates(before, 800, "AA1 JFK-LHR 400")
    == ["bag 600 on out", "bag 200 back: no_replacement -"]
}

test "a flight beyond the stop isn't dropped if it's flown or kept" {
  before = "AA1 JFK-LHR 400, BA2 LHR-MAD 100, BA3 MAD-FCO 300"
  expect bag_fates(before, 800, "BA9 MAD-LHR 100", flown: ["AA1", "BA2"])
    == ["bag 500 on out", "bag 300 back: no_replacement -"]
  expect bag_fates(before, 800, "other: BA3 MAD-FCO 300; out:", flown: ["AA1"])
    == ["bag 700 on other", "bag 100 back: no_replacement -"]
  expect bag_fates(route_b, 800, "other: BA4 LHR-FCO 140; out: {to_london}")
    == ["bag 400 on out", "bag 400 on other"]
}

test "the dropped flights' share is rounded before the journeys divide the rest" {
  before = "AA1 JFK-LHR 330, BA2 LHR-MAD 40, BA3 MAD-FCO 330"
  expect bag_fates(before, 7, "other: BA3 MAD-FCO 330; out: AA1 JFK-LHR 330")
    == ["bag 4 on out", "bag 3 on other", "bag 0 back: no_replacement -"]
}

test "the share is exact for the largest price and flying times" {
  most = Int.max_value()
  first = "AA1 JFK-LHR {most}"
  before = "{first}, BA2 LHR-MAD {most}, BA3 MAD-ATH {most}, BA4 ATH-FCO {most}"
  expect bag_fates(before, most, first)
    == ["bag {1 << 61} on out", "bag {most - (1 << 61)} back: no_replacement -"]
}

test "a bag that's reported as used is refunded nothing for stopping short" {
  request = booking(route_b, to_london, [("bag", "out", 7500)], alliance)
  use = Use { purchase: "p0", extra: "bag", on: "out" }
  expect fates_of(Request { ..request, used: [use] }).is_empty()
}
