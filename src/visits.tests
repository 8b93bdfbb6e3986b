// These tests take away the airport that a lounge visit was bought for.
import ./bookings { booking, held, passes, refund }

const route_a = "AA2 JFK-LHR 420, AA3 LHR-FCO 140"
const via_boston = "AA7 JFK-BOS 60, AA11 BOS-LHR 400, AA3 LHR-FCO 140"
const via_madrid = "AA2 JFK-LHR 420, AA12 LHR-MAD 140, AA6 MAD-FCO 140"

test "after a ground transfer, a visit goes on to a new connection with a lounge" {
  after = "AA2 JFK-LHR 420, {each("IB5", "BA5")} LGW-MAD 140, AA6 MAD-FCO 140"
  var request = booking(route_a, after, [("lounge", "AA3", 4000)])
  if each(false, true) { request.flown.push("AA2") }
  expect passes(request).has("AA6 MAD-FCO: 1 x lounge at MAD") and refund(request) == 0
}

test "a visit goes to a new connection on another part of the route" {
  alone = booking(via_boston, via_madrid, [("lounge", "AA11", 5000)])
  expect held(alone, "lounge") == ["5000 on AA6"] and refund(alone) == 0

  both = booking(via_boston, via_madrid, [("lounge", "AA11", 5000), ("lounge", "AA3", 4000)])
  expect held(both, "lounge") == ["5000 on AA6", "4000 on AA12"] and refund(both) == 0
}

test "a visit doesn't go to a connection that I already had" {
  expect refund(booking(via_boston, route_a, [("lounge", "AA11", 5000)])) == 5000
}
