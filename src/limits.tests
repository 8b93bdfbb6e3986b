// Each of these pins an answer that README.md gives as a limit.
import ./bookings { Extras, booking, held, lines, passes, refund, rule, then }
import ./rerouting { Request }
import ./samples { route_a, route_b, route_d, route_n }

const bag_and_legroom: Extras = [("bag32", "out", 6000), ("legroom", "AA1", 12_000)]

test "a bag is refunded nothing when its journey loses its start or its middle" {
  start = booking(route_a, "AA3 LHR-FCO 140", [("bag32", "out", 6000), ("legroom", "AA2", 9000)])
  expect passes(start) == ["AA3 LHR-FCO: 1 x bag32"] and held(start) == ["6000 on out"]
  expect lines(start) == ["9000 no_replacement AA2 -"]

  before = "AA7 JFK-BOS 60, AA8 BOS-LHR 400, AA3 LHR-FCO 140"
  middle = booking(before, "AA7 JFK-BOS 60, AA3 LHR-FCO 140", [("bag32", "out", 6000)])
  expect held(middle) == ["6000 on out"] and lines(middle) == []
}

test "a bag can come back whole after most of the way is flown" {
  first = Request { ..booking(route_a, route_n, [("bag32", "out", 6000)]), flown: ["AA2"] }
  expect refund(first) == 0
  expect refund(then(first, "AA2 JFK-LHR 420; day2:", flown: ["AA2"])) == 6000
}

test "one passenger can get two seats on a flight, unless the offer has a limit of 1" {
  seats: Extras = [("legroom", "AA2", 4000), ("preferred", "BA4", 1500)]
  var request = booking(route_b, "BA6 JFK-FCO 510", seats)
  expect passes(request) == ["BA6 JFK-FCO: 1 x preferred instead of legroom, 1 x preferred"]
  expect refund(request) == 1600

  request.rules["preferred"] = rule(:flight, "BA1")
  expect passes(request) == ["BA6 JFK-FCO: 1 x preferred"] and refund(request) == 4000
}

test "unrelated journeys can be taken as continuing one" {
  after = "AA6 JFK-CIA 500; a: IB1 CIA-MAD 150; b: IB2 MAD-FCO 150"
  request = booking(route_d, after, bag_and_legroom)
  expect passes(request)[0] == "AA6 JFK-CIA: 1 x bag32, 1 x legroom" and refund(request) == 8500
  expect lines(request) == [
    "2000 not_offered out IB1",
    "2000 not_offered out IB2",
    "2250 not_offered AA1 IB1",
    "2250 not_offered AA1 IB2",
  ]
}

test "an extra follows its flight's id, even to another date" {
  before = "{route_d}; later: AA5 JFK-FCO 510"
  request = booking(before, "AA6 JFK-FCO 510; later: {route_d}", [("legroom", "AA1", 12_000)])
  expect passes(request) == ["AA6 JFK-FCO: no extras", "AA1 JFK-FCO: 1 x legroom"]
  expect refund(request) == 0
}

test "after a move to a nearby airport, the first destination no longer continues a journey" {
  nearby = booking(route_d, "AA6 JFK-CIA 510", bag_and_legroom)
  request = then(nearby, "AA7 JFK-BOS 60; day2: AA8 BOS-FCO 480")
  expect passes(request) == ["AA7 JFK-BOS: 1 x bag32, 1 x legroom", "AA8 BOS-FCO: no extras"]
  expect refund(nearby) == 0 and refund(request) == 0
}
