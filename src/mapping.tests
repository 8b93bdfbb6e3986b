import ./histories
import ./itineraries
import ./plain_mapping
import ./samples { flights, ids, route_b, route_d }
import ./trips { find_trips }

fn change_of(before: Str, after: Str) -> Change {
  Change { journey: "out", flown: [], before: flights(before), after: flights(after) }
}

fn alone(change: Change) -> Trip {
  days: List<read Change> = [change]
  Trip.of(days, days, is_remembered: false)
}

fn owned(borrowed: [read Flight]) -> List<Flight> { borrowed.map(flight => copy flight) }

// For each old flight, the flights that replace it.
fn replaced(before: Str, after: Str) -> List<Text> {
  changes = [change_of(before, after)]
  pair_flights(changes, [alone(changes[0])]).map(pairing => ids(owned(pairing.replacements)))
}

// For each old flight, the flights that its lounge visit could move to.
fn departures(before: Str, after: Str) -> List<Text> {
  changes = [change_of(before, after)]
  pair_flights(changes, [alone(changes[0])]).map(pairing => ids(owned(pairing.departures)))
}

test "a direct flight becomes connections, and the reverse" {
  expect replaced(route_d, route_b) == ["AA2 BA4"]
  expect replaced(route_b, route_d) == ["AA1", "AA1"]
}

test "a journey is cut at the airports that it still passes through" {
  expect replaced(route_b, "AA4 JFK-BOS 60, AA5 BOS-LHR 390, BA6 LHR-FCO 150") == ["AA4 AA5", "BA6"]
}

test "the long haul is paired with the long haul" {
  expect replaced(route_b, "AA4 JFK-BOS 60, AA5 BOS-FCO 470") == ["AA5", "AA4"]
  expect replaced(route_b, "AA4 JFK-BOS 60, IB5 BOS-MAD 430, IB6 MAD-FCO 140") == ["IB5", "AA4 IB6"]
}

test "a journey may begin or end at another airport" {
  expect replaced(route_d, "UA4 EWR-CIA 510") == ["UA4"]
}

test "a flight that's dropped has no replacement" {
  expect replaced(route_b, "AA4 JFK-LHR 420") == ["AA4", ""]
  expect replaced(route_b, "BA3 LHR-FCO 150") == ["", "BA3"]
  expect replaced(route_b, "") == ["", ""]
}

test "a route also passes through the airport where a ground transfer begins" {
  across_london = "AA2 JFK-LHR 420, BA4 LGW-FCO 150"
  expect replaced(across_london, "AA4 JFK-LHR 420") == ["AA4", ""]
  expect replaced(across_london, "AA4 JFK-BOS 60, AA5 BOS-LHR 390, BA6 LHR-FCO 150")
    == ["AA4 AA5", "BA6"]
  expect replaced("AA4 JFK-LHR 420", across_london) == ["AA2"]
}

test "a journey may pass through an airport twice" {
  expect replaced("AA1 JFK-BOS 60, AA2 BOS-JFK 60", "AA3 BOS-JFK 60") == ["", "AA3"]
  expect replaced("AA1 JFK-BOS 60, AA2 BOS-JFK 60, AA3 JFK-BOS 60", "AA3 JFK-BOS 60")
    == ["", "", "AA3"]
}

test "flights that are kept replace themselves, in any order" {
  expect replaced("AA1 JFK-BOS 60, AA2 BOS-JFK 60", "AA2 BOS-JFK 60, AA1 JFK-BOS 60")
    == ["AA1", "AA2"]
}

test "an airport extra stays at its airport if it can" {
  expect departures(route_d, route_b) == ["AA2"]
  expect departures(
    "AA1 JFK-BOS 60, AA2 BOS-ORD 150, AA3 ORD-LAX 240",
    "AA4 JFK-ORD 140, AA5 ORD-BOS 130, AA6 BOS-LAX 380",
  ) == ["AA4", "AA6", "AA5"]
}

test "otherwise an origin stands in for the origin, and a connection for a connection" {
  expect departures(route_b, "UA4 EWR-BOS 60, IB5 BOS-MAD 430, IB6 MAD-FCO 140")
    == ["UA4", "IB5 IB6"]
  expect departures(route_b, route_d) == ["AA1", ""]
}

// With four airports, generated routes often cross and double back.
type Airport = jfk | lhr | mad | fco
data Hop { to: Airport, minutes: u8 }

fn route(carrier: Str, hops: [Hop]) -> List<Flight> {
  List.filled_by(hops.size, at => Flight {
    id: "{carrier}{at}",
    carrier,
    from: if at == 0 { "JFK" } else { hops[at - 1].to.name.upper_ascii() },
    to: hops[at].to.name.upper_ascii(),
    minutes: Int(hops[at].minutes) + 1,
  })
}

test "every old flight is mapped, and no two are split over the same flight" (
  old_hops: List<Hop>,
  new_hops: List<Hop>,
) {
  before = route("AA", old_hops)
  changes = [Change { journey: "out", flown: [], before, after: route("BA", new_hops) }]
  found = pair_flights(changes, [alone(changes[0])])
  expect found.map(pairing => copy pairing.flight) == before
  for pairing in found.filter(each => each.replacements.size > 1) {
    expect found.count(other => other.replacements.any(flight => pairing.replacements.has(flight)))
      == 1
  }
}

test "on the same route, each flight is replaced by its counterpart" (hops: List<Hop>) {
  after = route(each("AA", "BA"), hops)
  changes = [Change { journey: "out", flown: [], before: route("AA", hops), after }]
  for at, pairing in pair_flights(changes, [alone(changes[0])]) {
    expect owned(pairing.replacements) == [after[at]] and owned(pairing.departures) == [after[at]]
  }
}

test "generated histories are mapped as the plain model allows" (seed: u64) {
  for request in histories.requests(seed) {
    changes = itineraries.compare(request.old_itinerary, request.new_itinerary, request.flown)
    (_, trips) = find_trips(request.roster(), changes, request.old_itinerary, request.new_itinerary)
    found = pair_flights(changes, trips).map(pairing => plain_mapping.Pairing {
      flight: pairing.flight,
      replaced_by: owned(pairing.replacements),
      visit_before: owned(pairing.departures),
    })

    allowed = plain_mapping.layouts(request)
    expect found == (allowed.first_where(layout => layout == found) else allowed[0])
  }
}
