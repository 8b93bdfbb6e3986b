// These tests take a substitute away and give it again, by changing the route back and forth.
import ./bookings { booking, held, passes, refund, then }
import ./money { Cents }
import ./rerouting { Request, reroute }
import ./samples { route_a, route_b, route_d, route_i }

// Legroom on route D, which becomes each of these routes in turn.
fn legroom_through(routes: [Str]) -> List<Request> {
  var history: List<Request> = [booking(route_d, routes[0], [("legroom", "AA1", 12_000)])]
  for route in routes[1..] { history.push(then(history[history.size - 1], route)) }
  history
}

fn refunds(history: [Request]) -> List<Cents> { history.map(request => refund(request)) }

test "a difference is refunded once, however often the route changes back" {
  history = legroom_through([route_b, route_d, route_b, route_d, route_b])
  expect refunds(history) == [1200, 0, 0, 0, 0]
  expect held(history[each(0, 2, 4)], "legroom") == ["9000 on AA2", "1800 on BA4"]
}

test "a difference counts toward a substitute on another part of its share" {
  history = legroom_through([route_b, route_d, "BA2 JFK-LHR 420, AA3 LHR-FCO 140"])
  expect refunds(history) == [1200, 0, 2400]
  expect held(history[2], "legroom") == ["5400 on BA2", "3000 on AA3"]
  expect passes(history[2])
    == ["BA2 JFK-LHR: 1 x preferred instead of legroom", "AA3 LHR-FCO: 1 x legroom"]
}

test "a part that's refunded whole beside a substitute leaves the difference to that" {
  history = legroom_through([route_b, route_d, "IB2 JFK-LHR 420, BA4 LHR-FCO 140"])
  expect reroute(history[2]).refunds[0].lines.map(line => line.cents) == [9000]
}

test "a bag's difference is refunded once, when an overnight stop is taken out and put back" {
  overnight = "AA2 JFK-LHR 420; day2: BA4 LHR-FCO 140"
  first = booking(route_d, overnight, [("bag32", "out", 6000), ("bag32", "out", 9000)])
  expect passes(first)
    == ["AA2 JFK-LHR: 2 x bag32", "BA4 LHR-FCO: 1 x bag32, 1 x bag23 instead of bag32"]

  joined = then(first, "{route_d}; day2:")
  again = then(joined, overnight)
  expect passes(joined) == ["AA1 JFK-FCO: 2 x bag32"] and passes(again) == passes(first)
  expect refunds([first, joined, again]) == [1350, 0, 0]
}

test "a difference isn't refunded again if its share was divided on the way back" {
  history = legroom_through([route_b, route_d, route_a, route_b])
  expect refunds(history) == [1200, 0, 0, 0]
  expect held(history[3], "legroom") == ["9000 on AA2", "1800 on BA4"]
}

test "a bag's difference is refunded once, when a third day comes and goes" {
  two_days = "BA2 JFK-LHR 420; mid:; day2: AA3 LHR-FCO 140"
  three_days = each(
    "BA7 JFK-BOS 60; mid: AA8 BOS-LHR 400; day2: AA3 LHR-FCO 140",
    "BA2 JFK-LHR 420; mid: AA4 LHR-MAD 140; day2: AA9 MAD-FCO 140",
  )

  var request = booking(route_d, two_days, [("bag32", "out", 6000), ("bag32", "out", 9000)])
  expect refund(request) == 1350
  for route in [three_days, two_days, three_days, two_days] {
    request = then(request, route)
    expect refund(request) == 0
  }
}

test "until its share is divided, a difference counts for just its own flight" {
  expect refunds(legroom_through([route_b, "BA2 JFK-LHR 420, AA3 LHR-FCO 140"])) == [1200, 3600]
}

test "a part that was refunded whole isn't remembered" {
  expect refunds(legroom_through([route_i, route_d, route_i])) == [3000, 0, 2250]
}

test "a difference that goes with a flown flight no longer counts" {
  history = legroom_through([route_b, route_d, route_a])
  expect refund(then(history[2], route_b, flown: ["AA2"])) == 900
}
