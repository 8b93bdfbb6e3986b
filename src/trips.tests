// These tests find what continues a journey, and reroute a trip that an overnight stop has divided.
import json
import ./accounts { Account }
import ./bookings { booking, buying, buying_package, held, itinerary, passes, refund, then }
import ./itineraries { compare }
import ./rerouting { Request, reroute }
import ./samples { route_d, route_n }

const via_chicago = "AA1 JFK-ORD 120, AA2 ORD-LAX 240"
const arrival = "b: UA4 DEN-LAX 140"

// The journeys that continue "out", which was to go through Chicago.
fn continuing_in(after: Str, flown: List<Id> = []) -> List<Id> {
  (was, now) = (itinerary("{via_chicago}; canceled:"), itinerary(after))
  changes = compare(was, now, flown)
  find_trips(Roster(), changes, was, now).1.flat_map(trip => trip.days[1..].map(day => day.journey))
}

test "a journey is continued up to the first new one that ends at its destination" {
  (short, denver) = ("AA1 JFK-ORD 120", "a: UA3 ORD-DEN 150")
  expect continuing_in("{short}; {denver}; empty:; {arrival}; c: UA5 SFO-LAX 60")
    == ["a", "empty", "b"]
  expect continuing_in("{short}; {denver}; canceled:; {arrival}") == []
  expect continuing_in("{short}; canceled: UA4 DEN-LAX 140") == []
  expect continuing_in("{short}; past: UA6 ORD-LAX 240, UA7 LAX-SFO 60") == []
}

test "nothing continues a journey that still arrives, or that's listed after it" {
  expect continuing_in("{via_chicago}; {arrival}") == []
  expect continuing_in("out:; {arrival}", flown: ["AA1", "AA2"]) == []
  expect continuing_in("{arrival}; out:") == []
}

const three_days = "AA7 JFK-BOS 60; mid: AA8 BOS-MAD 400; day2: AA9 MAD-FCO 140"
const both = "1 x bag32, 1 x legroom"

fn overnight() -> Request {
  booking(route_d, route_n, [("bag32", "out", 6000), ("legroom", "AA1", 12_000)])
}

test "a day that's added to an overnight trip has its extras" {
  request = then(overnight(), three_days)
  expect passes(request) == ["AA7 JFK-BOS: {both}", "AA9 MAD-FCO: {both}", "AA8 BOS-MAD: {both}"]
  expect held(request, "legroom") == ["9000 on AA8", "900 on AA7", "2100 on AA9"]
  expect refund(overnight()) == 0 and refund(request) == 0
}

test "the long haul's share follows it to the other day" {
  request = then(overnight(), "AA7 JFK-BOS 60; day2: BA9 BOS-FCO 480")
  expect passes(request)
    == ["AA7 JFK-BOS: {both}", "BA9 BOS-FCO: 1 x bag32, 1 x preferred instead of legroom"]
  expect refund(request) == 3600
}

test "taking the overnight stop out refunds nothing, and nor does putting it back" {
  (route, day) = each(("{route_d}; day2:", "out"), ("out:; day2: {route_d}", "day2"))
  joined = then(overnight(), route)
  expect passes(joined) == ["AA1 JFK-FCO: {both}"] and refund(joined) == 0
  expect held(joined, "bag32") == ["6000 on {day}"] and held(joined, "legroom") == ["12000 on AA1"]

  divided = then(joined, "AA2 JFK-LHR 420; day2: AA10 LHR-FCO 140")
  expect passes(divided) == ["AA2 JFK-LHR: {both}", "AA10 LHR-FCO: {both}"]
  expect refund(divided) == 0
}

test "the stop may be taken out after I've flown to it" {
  request = then(overnight(), "AA2 JFK-LHR 420, AA10 LHR-FCO 140; day2:", flown: ["AA2"])
  expect passes(request) == ["AA10 LHR-FCO: {both}"] and refund(request) == 0
  expect held(request, "legroom") == ["3000 on AA10"]
  expect reroute(request).accounts[1].portions[0].used_cents == 9000
}

test "a trip that ends elsewhere is settled a journey at a time" {
  request = then(overnight(), "AA2 JFK-LHR 420; day2:", flown: ["AA2"])
  expect reroute(request).refunds.map(each => each.cents) == [3000, 3000]
}

test "journeys that were booked separately aren't one trip" {
  request =
    booking(route_n, "{route_d}; day2:", [("bag32", "day2", 6000), ("legroom", "AA3", 3000)])
  expect passes(request) == ["AA1 JFK-FCO: no extras"] and refund(request) == 9000
}

test "nor are those in accounts that were saved before trips were recorded" {
  var request = then(overnight(), "{route_d}; day2:")
  saved = json.encode(request.accounts).replace(`,"trips":{"out":"out","day2":"out"}`, "")
  request.accounts = json.decode_strict<List<Account>>(saved)
  expect refund(request) == 6000
}

test "a trip that's canceled stays canceled, and one that ends elsewhere stays one trip" {
  rebooked = then(then(overnight(), "AA2 JFK-LHR 420; day2:"), route_n)
  expect passes(rebooked) == ["AA2 JFK-LHR: {both}", "AA3 LHR-FCO: no extras"]

  nearby = then(overnight(), "AA2 JFK-LHR 420; day2: AA4 LHR-CIA 140")
  expect refund(then(nearby, "AA5 JFK-CIA 510; day2:")) == 0
}

test "a trip takes in the journeys that continue it, and no others" {
  days = "AA2 JFK-LHR 420; day2: AA4 LHR-MAD 140; day3: AA9 MAD-FCO 140"
  request = then(overnight(), "early: AA0 BOS-JFK 60; {days}; late: AA6 FCO-ATH 120")
  expect passes(request) == [
    "AA2 JFK-LHR: {both}",
    "AA4 LHR-MAD: {both}",
    "AA0 BOS-JFK: no extras",
    "AA9 MAD-FCO: {both}",
    "AA6 FCO-ATH: no extras",
  ]

  expect passes(then(overnight(), "{route_d}; day2:; late: AA6 ATH-FCO 120"))
    == ["AA1 JFK-FCO: {both}", "AA6 ATH-FCO: no extras"]
}

test "a journey that I booked for the stop isn't part of the trip, but a new one beside it is" {
  var request = then(
    overnight(),
    "AA2 JFK-LHR 420; side: AA5 LHR-DUB 70; mid: AA4 DUB-MAD 140; day2: AA9 MAD-FCO 140",
  )
  request.old_itinerary.insert(1, request.new_itinerary[1])
  expect passes(request) == [
    "AA2 JFK-LHR: {both}",
    "AA5 LHR-DUB: no extras",
    "AA9 MAD-FCO: {both}",
    "AA4 DUB-MAD: {both}",
  ]
}

test "a day may be added after the first is flown, whether or not that's still listed" {
  rest = "mid: AA4 LHR-MAD 140; day2: AA9 MAD-FCO 140"
  request = then(overnight(), each("AA2 JFK-LHR 420; {rest}", copy rest), flown: ["AA2"])
  expect passes(request) == ["AA9 MAD-FCO: {both}", "AA4 LHR-MAD: {both}"] and refund(request) == 0
}

test "an emptied day may be left out, and come back in this trip or another" {
  back = "back: AA5 FCO-JFK 560"
  first = booking("{route_d}; {back}", "{route_n}; {back}", [("bag32", "out", 6000)])
  left_out = then(then(first, "{route_d}; day2:; {back}"), "{route_d}; {back}")
  expect held(then(left_out, "{route_n}; {back}"), "bag32") == ["3000 on out", "3000 on day2"]

  other = then(left_out, "{route_d}; back: AA6 FCO-LHR 140; day2: AA7 LHR-JFK 450")
  expect held(other, "bag32") == ["6000 on out"]
  expect reroute(other).accounts[0].trips
    == Map.of_pairs([("out", "out"), ("back", "back"), ("day2", "back")])
}

test "an added day divides the share of the day whose way it takes, and gives it back" {
  (route, shares) = each(
    ("AA7 JFK-BOS 60; mid: AA8 BOS-LHR 400; day2: AA3 LHR-FCO 140", [1500, 1500, 3000]),
    ("AA2 JFK-LHR 420; mid: AA4 LHR-MAD 140; day2: AA9 MAD-FCO 140", [3000, 1500, 1500]),
  )

  longer = then(overnight(), route)
  expect held(longer, "bag32")
    == ["{shares[0]} on out", "{shares[1]} on mid", "{shares[2]} on day2"]
  expect held(then(longer, "AA2 JFK-LHR 420; mid:; day2: AA3 LHR-FCO 140"), "bag32")
    == ["3000 on out", "3000 on day2"]
}

test "a day that can't carry my bag is refunded once, and isn't given another's share" {
  days = "IB7 JFK-BOS 60; mid: AA8 BOS-MAD 400; day2: AA9 MAD-FCO 140"
  first = booking(route_d, days, [("bag32", "out", 6000)])
  joined = then(first, "IB7 JFK-BOS 60; mid:; day2: AA6 BOS-FCO 480")
  expect refund(first) == 2000 and refund(joined) == 0 and held(joined, "bag32") == ["4000 on day2"]

  added = then(overnight(), "AA7 JFK-BOS 60; mid: IB8 BOS-LHR 400; day2: AA3 LHR-FCO 140")
  expect reroute(added).refunds[0].lines.map(line => line.cents) == [1500]
}

test "a bag that I bought for one day goes on an added day, but not on the others" {
  request = buying(then(overnight(), three_days), [("bag23", "day2", 2000)])
  expect held(request, "bag23") == ["2000 on day2", "0 on mid"] and refund(request) == 0
}

test "the way out and the way back are divided and joined as two trips" {
  booked = "{route_d}; back: AA20 FCO-JFK 560"
  days = "{route_n}; back: AA21 FCO-LHR 140; home: BA22 LHR-JFK 420"
  divided = buying_package(booking(booked, days), 18_000, [
    ("bag32", "out", 6000),
    ("bag32", "back", 6000),
    ("legroom", "AA1", 12_000),
    ("legroom", "AA20", 12_000),
  ])

  expect refund(divided) == 1800
  expect passes(divided) == [
    "AA2 JFK-LHR: {both}",
    "AA21 FCO-LHR: {both}",
    "AA3 LHR-FCO: {both}",
    "BA22 LHR-JFK: 1 x bag32, 1 x preferred instead of legroom",
  ]

  joined = then(divided, "{route_d}; day2:; back: AA20 FCO-JFK 560; home:")
  expect passes(joined) == ["AA1 JFK-FCO: {both}", "AA20 FCO-JFK: {both}"] and refund(joined) == 0
  expect held(joined) == ["3000 on out", "3000 on back", "6000 on AA1", "4200 on AA20"]
}

test "an odd cent goes to a day that I had, before one that's added ahead of it" {
  first = booking(route_d, route_n, [("bag32", "out", 6002)])
  longer = then(first, "AA2 JFK-LHR 420; mid: AA12 LHR-MAD 140; day2: AA6 MAD-FCO 140")
  expect held(longer) == ["3001 on out", "1500 on mid", "1501 on day2"]
  expect refund(first) == 0 and refund(longer) == 0
}
