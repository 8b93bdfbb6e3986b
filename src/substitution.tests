// These tests reroute a whole request.
import ./bookings { Extras, booking, buying_package, held, lines, passes, rule, then }
import ./reports { Use }
import ./rerouting { Request, reroute }
import ./rules { Offer }
import ./samples { route_a, route_b, route_d, route_i, to_london }
import ./summary

// As well as the usual substitutes, IB has one for each extra.
const with_ib: Rules = Map.of_pairs([
  ("legroom", rule(:flight, "AA", [("preferred", 60), ("seat", 25)])),
  ("preferred", rule(:flight, "BA")),
  ("seat", rule(:flight, "BA IB")),
  ("bag32", rule(:journey, "AA BA1", [("bag23", 70)])),
  ("bag23", rule(:journey, "AA BA IB1")),
  ("lounge", rule(:airport, "AA", [("club", 100), ("voucher", 30)])),
  ("club", rule(:airport, "BA")),
  ("voucher", rule(:airport, "IB")),
])

fn legroom_via_london() -> Request {
  booking(route_d, route_b, [("legroom", "AA1", 12_000)], with_ib)
}

test "the partner gives a substitute, and only the difference is refunded" {
  expect held(legroom_via_london()) == ["9000 on AA2", "1800 on BA4"]
  expect summary.of(reroute(legroom_via_london())) == """
    Boarding passes
      AA2 JFK-LHR: 1 x legroom
      BA4 LHR-FCO: 1 x preferred instead of legroom
    Refund: 12.00
      12.00 for legroom on BA4 (p0): preferred is given instead

    """
}

test "no difference is refunded twice, however often I'm rerouted" {
  same = then(legroom_via_london(), route_b)
  expect passes(same) == passes(legroom_via_london()) and lines(same) == []

  worse = then(same, route_i)
  expect passes(worse)[1] == "IB5 LHR-FCO: 1 x seat instead of legroom"
  expect held(worse) == ["9000 on AA2", "750 on IB5"]
  expect lines(worse) == ["1050 substituted BA4 IB5 seat"]

  restored = then(worse, route_d)
  expect passes(restored) == ["AA1 JFK-FCO: 1 x legroom"]
  expect held(restored) == ["9750 on AA1"] and lines(restored) == []

  partner = then(restored, "BA6 JFK-FCO 510")
  expect passes(partner) == ["BA6 JFK-FCO: 1 x preferred instead of legroom"]
  expect held(partner) == ["7200 on BA6"]
    and lines(partner) == ["2550 substituted AA1 BA6 preferred"]
  expect lines(then(partner, "")) == ["7200 no_replacement BA6 -"]
}

test "the dearer bag gets the substitute, or is refunded if there's only room for one" {
  bags: Extras = [("bag32", "out", 6000), ("bag32", "out", 9000)]
  expect passes(booking(route_d, route_b, bags, with_ib)) == [
    "AA2 JFK-LHR: 1 x bag32, 1 x bag23 instead of bag32",
    "BA4 LHR-FCO: 1 x bag32, 1 x bag23 instead of bag32",
  ]
  expect lines(booking(route_d, route_b, bags, with_ib)) == ["2700 substituted out BA4 bag23"]
  expect passes(booking(route_d, route_i, bags, with_ib))
    == ["AA2 JFK-LHR: 1 x bag23 instead of bag32", "IB5 LHR-FCO: 1 x bag23 instead of bag32"]
  expect lines(booking(route_d, route_i, bags, with_ib))
    == ["1800 substituted out IB5 bag23", "9000 not_offered out IB5"]
}

test "a substitute doesn't take the room of an extra that I bought" {
  request = booking(route_d, route_i, [("bag32", "out", 6000), ("bag23", "out", 6500)], with_ib)
  expect passes(request) == ["AA2 JFK-LHR: 1 x bag23", "IB5 LHR-FCO: 1 x bag23"]
  expect lines(request) == ["6000 not_offered out IB5"]
}

test "a journey that stops short drops its share of the difference too" {
  first = booking(route_d, route_i, [("bag32", "out", 6000)], with_ib)
  expect passes(first)
    == ["AA2 JFK-LHR: 1 x bag23 instead of bag32", "IB5 LHR-FCO: 1 x bag23 instead of bag32"]
  expect lines(first) == ["1800 substituted out IB5 bag23"]

  short = then(first, to_london)
  expect passes(short) == ["AA2 JFK-LHR: 1 x bag32"]
  expect held(short) == ["3150 on out"] and lines(short) == ["1050 no_replacement out -"]

  last = then(short, "IB8 JFK-LHR 420")
  expect passes(last) == ["IB8 JFK-LHR: 1 x bag23 instead of bag32"] and lines(last) == []
}

test "two flights' substitutes don't pile up on one flight" {
  request = booking(
    route_a,
    "BA6 JFK-FCO 510",
    [("legroom", "AA2", 4000), ("legroom", "AA3", 1500)],
    with_ib,
  )
  expect passes(request) == ["BA6 JFK-FCO: 1 x preferred instead of legroom"]
  expect held(request) == ["900 on BA6"]
  expect lines(request) == ["4000 not_offered AA2 BA6", "600 substituted AA3 BA6 preferred"]
}

fn lounge_via_dublin(last: Str) -> Request {
  route = "AA7 JFK-MAD 420, IB8 MAD-DUB 150, {last} DUB-FCO 180"
  booking(route_a, route, [("lounge", "AA3", 4000)], with_ib)
}

test "a visit tries each departure before it tries the next substitute" {
  expect passes(lounge_via_dublin("BA9"))[1..]
    == ["IB8 MAD-DUB: no extras", "BA9 DUB-FCO: 1 x club at DUB instead of lounge"]
  expect lines(lounge_via_dublin("BA9")) == []
  expect passes(lounge_via_dublin("AA9"))[1..]
    == ["IB8 MAD-DUB: no extras", "AA9 DUB-FCO: 1 x lounge at DUB"]
  expect passes(lounge_via_dublin("IB9"))[1..]
    == ["IB8 MAD-DUB: 1 x voucher at MAD instead of lounge", "IB9 DUB-FCO: no extras"]
  expect lines(lounge_via_dublin("IB9")) == ["2800 substituted AA3 IB8 voucher"]
}

test "a visit's line names its first departure, wherever the substitute is" {
  var request = lounge_via_dublin("BA9")
  request.rules["lounge"].substitutes[0].percent = 75
  expect lines(request) == ["1000 substituted AA3 IB8 club"]
}

test "a substitute is worth its percent of the package's price, rounded down" {
  listed: Extras = [("legroom", "AA1", 12_000), ("bag32", "out", 8000)]
  request = buying_package(booking(route_d, "IB6 JFK-FCO 510", [], with_ib), 9999, listed)
  expect passes(request) == ["IB6 JFK-FCO: 1 x bag23 instead of bag32, 1 x seat instead of legroom"]
  expect held(request) == ["1499 on IB6", "2800 on out"]
  expect lines(request) == ["4500 substituted AA1 IB6 seat", "1200 substituted out IB6 bag23"]
}

test "shares that meet again take one place, and are reckoned separately" {
  var request = then(legroom_via_london(), "IB6 JFK-FCO 510")
  request.rules["seat"] = rule(:flight, "IB1")
  expect passes(request) == ["IB6 JFK-FCO: 1 x seat instead of legroom"]
  expect lines(request) == ["6750 substituted AA2 IB6 seat", "1050 substituted BA4 IB6 seat"]
}

test "a substitute's own substitutes aren't tried" {
  var request = booking(route_d, "IB6 JFK-FCO 510", [("legroom", "AA1", 4000)], with_ib)
  request.rules["legroom"] = rule(:flight, "AA", [("preferred", 60)])
  request.rules["preferred"] = rule(:flight, "BA", [("seat", 50)])
  expect lines(request) == ["4000 not_offered AA1 IB6"]
}

test "a substitute may be worth nothing, and is exact for the largest price" {
  var request = booking(route_d, "BA6 JFK-FCO 510", [("legroom", "AA1", Int.max_value())], with_ib)
  expect held(request) == ["5534023222112865484 on BA6"]
  request.rules["legroom"].substitutes[0].percent = 0
  expect held(request) == ["0 on BA6"]
  expect passes(then(request, route_d)) == ["AA1 JFK-FCO: 1 x legroom"]
}

test "a use of a substitute names the extra that was bought" {
  var request = then(legroom_via_london(), "")
  request.used = [Use { purchase: "p0", extra: "legroom", on: "BA4" }]
  expect lines(request) == ["9000 no_replacement AA2 -"]
  request.used[0].extra = "preferred"
  expect reroute(request) fails :nothing_to_use("p0", "preferred", "BA4")
}

test "an extra that's all used or refunded no longer needs a rule" {
  request = Request { ..then(then(legroom_via_london(), ""), route_d), rules: Rules() }
  expect lines(request) == []
}

// Each rerouting places every extra afresh, so these two change places.
test "a visit that moved waits for one that stays, but only in that rerouting" {
  before = "AA1 JFK-BOS 60, AA2 BOS-LHR 400, AA3 LHR-MAD 140, AA4 MAD-CDG 120, AA5 CDG-FCO 120"
  after = "IB6 JFK-LHR 420, IB7 LHR-MAD 140, IB8 MAD-BOS 420, IB9 BOS-FCO 500"
  var first = booking(
    before,
    after,
    [("lounge", "AA2", 4000), ("lounge", "AA5", 2000), ("lounge", "AA5", 3000)],
    with_ib,
  )
  first.rules["lounge"].offers = [Offer { carrier: "IB", limit: 1 }]
  expect lines(first) == ["1400 substituted AA5 IB9 voucher", "3000 over_limit AA5 IB9"]

  again = then(first, after)
  expect lines(again) == ["2800 substituted IB9 IB9 voucher"]
  expect lines(then(again, after)) == []
}
