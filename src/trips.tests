// These tests reroute a trip that an overnight stop has divided.
import ./bookings { booking, held, passes, refund, then }
import ./rerouting { Request, reroute }

const route_d = "AA1 JFK-FCO 510"
const route_n = "AA2 JFK-LHR 420; day2: AA3 LHR-FCO 140"
const three_days = "AA7 JFK-BOS 60; mid: AA8 BOS-MAD 400; day2: AA9 MAD-FCO 140"
const both = "1 x bag32, 1 x legroom"

fn overnight() -> Request {
  booking(route_d, route_n, [("bag32", "out", 6000), ("legroom", "AA1", 12_000)])
}

test "a day that's added to an overnight trip has its extras" {
  request = then(overnight(), three_days)
  expect passes(request) == ["AA7 JFK-BOS: {both}", "AA8 BOS-MAD: {both}", "AA9 MAD-FCO: {both}"]
  expect held(request, "legroom") == ["9000 on AA8", "900 on AA7", "2100 on AA9"]
  expect refund(overnight()) == 0 and refund(request) == 0
}

test "the long haul's share follows it to the other day" {
  request = then(overnight(), "AA7 JFK-BOS 60; day2: BA9 BOS-FCO 480")
  expect passes(request)
    == ["AA7 JFK-BOS: {both}", "BA9 BOS-FCO: 1 x bag32, 1 x preferred instead of legroom"]
  expect refund(request) == 3600
}

test "taking the overnight stop out refunds nothing, and nor does putting it back" {
  (route, day) = each(("{route_d}; day2:", "out"), ("out:; day2: {route_d}", "day2"))
  joined = then(overnight(), route)
  expect passes(joined) == ["AA1 JFK-FCO: {both}"] and refund(joined) == 0
  expect held(joined, "bag32") == ["6000 on {day}"] and held(joined, "legroom") == ["12000 on AA1"]

  divided = then(joined, "AA2 JFK-LHR 420; day2: AA10 LHR-FCO 140")
  expect passes(divided) == ["AA10 LHR-FCO: {both}", "AA2 JFK-LHR: {both}"]
  expect refund(divided) == 0
}

test "the stop may be taken out after I've flown to it" {
  request = then(overnight(), "AA2 JFK-LHR 420, AA10 LHR-FCO 140; day2:", flown: ["AA2"])
  expect passes(request) == ["AA10 LHR-FCO: {both}"] and refund(request) == 0
  expect held(request, "legroom") == ["3000 on AA10"]
  expect reroute(request).accounts[1].portions[0].used_cents == 9000
}

test "a trip that ends elsewhere is settled a journey at a time" {
  request = then(overnight(), "AA2 JFK-LHR 420; day2:", flown: ["AA2"])
  expect reroute(request).refunds.map(each => each.cents) == [3000, 3000]
}

test "journeys that were booked separately aren't one trip" {
  request =
    booking(route_n, "{route_d}; day2:", [("bag32", "day2", 6000), ("legroom", "AA3", 3000)])
  expect passes(request) == ["AA1 JFK-FCO: no extras"] and refund(request) == 9000
}
