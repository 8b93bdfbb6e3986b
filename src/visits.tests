// These tests take away the airport that a lounge visit was bought for.
import ./bookings { booking, held, passes, refund }
import ./rerouting { reroute }
import ./samples { route_a }

const via_boston = "AA7 JFK-BOS 60, AA11 BOS-LHR 400, AA3 LHR-FCO 140"
const via_madrid = "AA2 JFK-LHR 420, AA12 LHR-MAD 140, AA6 MAD-FCO 140"

test "after a ground transfer, a visit goes on to a new connection with a lounge" {
  after = "AA2 JFK-LHR 420, {each("IB5", "BA5")} LGW-MAD 140, AA6 MAD-FCO 140"
  var request = booking(route_a, after, [("lounge", "AA3", 4000)])
  if each(false, true) { request.flown.push("AA2") }
  expect passes(request).has("AA6 MAD-FCO: 1 x lounge at MAD") and refund(request) == 0
}

test "a visit goes to a new connection on another part of the route" {
  alone = booking(via_boston, via_madrid, [("lounge", "AA11", 5000)])
  expect held(alone, "lounge") == ["5000 on AA6"] and refund(alone) == 0

  both = booking(via_boston, via_madrid, [("lounge", "AA11", 5000), ("lounge", "AA3", 4000)])
  expect held(both, "lounge") == ["5000 on AA6", "4000 on AA12"] and refund(both) == 0
}

test "a visit doesn't go to a connection that I already had" {
  expect refund(booking(via_boston, route_a, [("lounge", "AA11", 5000)])) == 5000
}

const from_boston = "AA5 BOS-JFK 60, AA1 JFK-FCO 510"

test "a visit at the origin moves, if the journey now starts at its old connection" {
  flight = each("AA1", "AA13")
  request = booking(from_boston, "{flight} JFK-FCO 510", [("lounge", "AA5", 4000)])
  expect passes(request) == ["{flight} JFK-FCO: 1 x lounge at JFK"] and refund(request) == 0
}

test "it comes after a visit that was bought for that airport" {
  flight = each("AA1", "AA13")
  request =
    booking(from_boston, "{flight} JFK-FCO 510", [("lounge", "AA5", 4000), ("lounge", "AA1", 5000)])
  expect passes(request) == ["{flight} JFK-FCO: 1 x lounge at JFK"]
  expect held(request, "lounge") == ["5000 on {flight}"]
  expect reroute(request).refunds[0].lines.map(line => (line.cents, line.reason))
    == [(4000, :combined)]
}
