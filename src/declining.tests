// These tests reroute a whole request.
import json
import ./bookings { Extras, booking, buying_package, held, lines, passes, then }
import ./rerouting { Request, reroute }
import ./samples { route_a, route_b, route_d, to_london }
import ./summary

// Reads entries such as "p0 legroom AA1, p1 bag32 out".
fn entries(text: Str) -> List<Use> {
  text.split(',').map(words => {
    [purchase, extra, on] = words.words().list() else panic("an entry has three words")
    Use { purchase, extra, on }
  })
}

fn Request.declining(self, text: Str) -> Request { Request { ..self, declined: entries(text) } }

test "a declined item gets no substitute, and is refunded on one line" {
  request = booking(route_d, route_b, [("legroom", "AA1", 12_000)]).declining("p0 legroom AA1")
  expect lines(request) == ["12000 declined AA1 -"]
  expect summary.of(reroute(request)) == """
    Boarding passes
      AA2 JFK-LHR: no extras
      BA4 LHR-FCO: no extras
    Refund: 120.00
      120.00 for legroom (p0): the passenger declined it

    """
}

test "a split item comes off all of its flights, and doesn't come back" {
  first = booking(route_d, route_a, [("legroom", "AA1", 12_000)])
  expect lines(first) == []

  second = then(first, route_a).declining("p0 legroom AA3")
  expect passes(second) == ["AA2 JFK-LHR: no extras", "AA3 LHR-FCO: no extras"]
  expect lines(second) == ["9000 declined AA2 -", "3000 declined AA3 -"]
  expect reroute(second).refund_cents == 12_000

  third = then(second, route_d)
  expect passes(third) == ["AA1 JFK-FCO: no extras"] and lines(third) == []
}

test "an item of a package is refunded its discounted price, and the others keep theirs" {
  request = buying_package(booking(route_d, route_a), 9999, [
    ("legroom", "AA1", 12_000),
    ("bag32", "out", 8000),
  ]).declining("p bag32 out")
  expect lines(request) == ["4000 declined out -"]
  expect passes(request) == ["AA2 JFK-LHR: 1 x legroom", "AA3 LHR-FCO: 1 x legroom"]
  expect held(request) == ["4499 on AA2", "1500 on AA3"]
}

test "a declined bag leaves its room to a dearer one" {
  request = booking(route_d, route_b, [("bag32", "out", 6000), ("bag32", "out", 9000)])
    .declining("p0 bag32 out")
  expect passes(request) == ["AA2 JFK-LHR: 1 x bag32", "BA4 LHR-FCO: 1 x bag32"]
  expect lines(request) == ["6000 declined out -"]
}

test "each entry declines one item, the dearest, until none is left" {
  bags = buying_package(booking(route_d, route_b), 15_000, [
    ("bag32", "out", 9000),
    ("bag32", "out", 6000),
  ])
  one = bags.declining("p bag32 out")
  expect lines(one) == ["9000 declined out -"]
  expect passes(one) == ["AA2 JFK-LHR: 1 x bag32", "BA4 LHR-FCO: 1 x bag32"]

  two = bags.declining("p bag32 out, p bag32 out")
  expect lines(two) == ["9000 declined out -", "6000 declined out -"]
  expect passes(two) == ["AA2 JFK-LHR: no extras", "BA4 LHR-FCO: no extras"]
  expect reroute(bags.declining("p bag32 out, p bag32 out, p bag32 out")) fails :nothing_to_decline(
    "p",
    "bag32",
    "out",
  )
}

test "a declined item doesn't count toward the limit for combined flights" {
  seats: Extras = [("legroom", "AA2", 4000), ("legroom", "AA3", 1500)]
  two = booking(route_a, route_d, seats).declining("p1 legroom AA3")
  expect passes(two) == ["AA1 JFK-FCO: 1 x legroom"] and held(two) == ["4000 on AA1"]
  expect lines(two) == ["1500 declined AA3 -"]

  three = booking(route_a, route_d, seats + [("legroom", "AA2", 5000)]).declining("p2 legroom AA2")
  expect passes(three) == ["AA1 JFK-FCO: 1 x legroom"] and held(three) == ["1500 on AA1"]
  expect lines(three) == ["4000 combined AA2 AA1", "5000 declined AA2 -"]
}

test "a substitute is declined by the extra that was bought, where it is now" {
  first = booking(route_a, route_b, [("lounge", "AA3", 4000)])
  expect passes(first)[1] == "BA4 LHR-FCO: 1 x club at LHR instead of lounge" and lines(first) == []

  same = then(first, route_b)
  second = same.declining("p0 lounge BA4")
  expect passes(second) == ["AA2 JFK-LHR: no extras", "BA4 LHR-FCO: no extras"]
  expect lines(second) == ["4000 declined BA4 -"]
  expect reroute(same.declining("p0 club BA4")) fails :nothing_to_decline("p0", "club", "BA4")
  expect reroute(same.declining("p0 lounge AA3")) fails :nothing_to_decline("p0", "lounge", "AA3")
  expect reroute(same.declining("p9 lounge BA4")) fails :nothing_to_decline("p9", "lounge", "BA4")
}

fn bag_stopping_short() -> Request {
  booking(route_a, to_london, [("bag32", "out", 6000)]).declining("p0 bag32 out")
}

test "a declined item has no line for the flights that its journey drops" {
  expect passes(bag_stopping_short()) == ["AA2 JFK-LHR: no extras"]
  expect lines(bag_stopping_short()) == ["6000 declined out -"]
}

test "of two items at one price, the later is declined" {
  bags = buying_package(booking(route_d, route_d), 8000, [("bag32", "out", 1), ("bag32", "out", 1)])
  portions = reroute(bags.declining("p bag32 out")).accounts[0].portions
  expect portions.map(portion => portion.refunded_cents) == [0, 4000]
}

// Both items are on AA2, where the dearer one holds less.
const overlapping = """
  \{"purchase": "p", "paid_cents": 7500, "portions": [
    \{"extra": "legroom", "cents": 4000, "used_cents": 0, "refunded_cents": 0,
      "held": \{"AA2": 3000, "AA3": 1000}},
    \{"extra": "legroom", "cents": 3500, "used_cents": 0, "refunded_cents": 0,
      "held": \{"AA2": 3500}}]}
  """

test "entries are taken in order, and an item goes by its whole price" {
  request = Request { ..booking(route_a, route_a), accounts: [json.decode<Account>(overlapping)] }
  expect lines(request.declining("p legroom AA2")) == ["3000 declined AA2 -", "1000 declined AA3 -"]
  expect held(request.declining("p legroom AA3, p legroom AA2")) == []
  expect reroute(request.declining("p legroom AA2, p legroom AA3")) fails :nothing_to_decline(
    "p",
    "legroom",
    "AA3",
  )
}

test "a difference that was refunded isn't refunded again" {
  first = booking(route_d, route_b, [("legroom", "AA1", 12_000)])
  expect lines(first) == ["1200 substituted AA1 BA4 preferred"]
  expect lines(then(first, route_b).declining("p0 legroom BA4"))
    == ["9000 declined AA2 -", "1800 declined BA4 -"]
}

test "a share that was flown or used isn't refunded, whichever flight the entry names" {
  var request = then(booking(route_d, route_a, [("legroom", "AA1", 12_000)]), route_a)
    .declining(each("p0 legroom AA2", "p0 legroom AA3"))
  if each(true, false) { request.flown = ["AA2"] } else { request.used = entries("p0 legroom AA2") }
  expect lines(request) == ["3000 declined AA3 -"] and held(request) == []
  expect reroute(request).accounts[0].portions[0].used_cents == 9000
}

test "an item that's all flown, used or refunded can't be declined" {
  request = booking(route_a, route_a, [("legroom", "AA2", 4000)]).declining("p0 legroom AA2")
  for late in [
    Request { ..request, flown: ["AA2"] },
    Request { ..request, used: request.declined },
    Request { ..then(request, route_a), declined: request.declined },
  ] {
    expect reroute(late) fails :nothing_to_decline("p0", "legroom", "AA2")
  }
}

test "of two items, one may be used and the other declined" {
  visits = buying_package(booking(route_a, route_a), 7000, [
    ("lounge", "AA2", 4000),
    ("lounge", "AA2", 3000),
  ])
  request = Request { ..visits.declining("p lounge AA2"), used: entries("p lounge AA2") }
  expect lines(request) == ["4000 declined AA2 -"] and held(request) == []
}

test "a journey's extra is refunded whole while it has a flight to fly, and otherwise is used" {
  begun = booking(route_a, route_a, [("bag32", "out", 6000)]).declining("p0 bag32 out")
  expect lines(Request { ..begun, flown: ["AA2"] }) == ["6000 declined out -"]
  expect reroute(Request { ..begun, flown: ["AA2", "AA3"] }) fails :nothing_to_decline(
    "p0",
    "bag32",
    "out",
  )

  stranded = Request { ..bag_stopping_short(), flown: ["AA2"] }
  expect lines(stranded) == ["1500 declined out -"]
  expect reroute(stranded).accounts[0].portions[0].used_cents == 4500
}

test "a free item can be declined, and has its line" {
  request = booking(route_d, route_d, [("lounge", "AA1", 0)]).declining("p0 lounge AA1")
  expect passes(request) == ["AA1 JFK-FCO: no extras"] and lines(request) == ["0 declined AA1 -"]
}
