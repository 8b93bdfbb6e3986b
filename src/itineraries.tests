import ./samples { ids, journey }

fn via_chicago() -> Journey { journey("out", "AA1 JFK-ORD 120, AA2 ORD-LAX 240") }

test "the new itinerary may repeat a flown flight or leave it out" {
  after = journey("out", each("AA1 JFK-ORD 120, UA3 ORD-LAX 250", "UA3 ORD-LAX 250"))
  [change] = compare([via_chicago()], [after], ["AA1"]) else panic("there's one journey")
  expect (ids(change.flown), ids(change.before), ids(change.after)) == ("AA1", "AA2", "UA3")
}

test "journeys are matched by id, and one may be added" {
  after = [journey("side", "AA9 LAX-SFO 60"), journey("out", "AA3 JFK-LAX 330")]
  changes = compare([via_chicago()], after, [])
  expect changes.map(change => "{change.journey}: {ids(change.after)}") == ["out: AA3", "side: AA9"]
}

test "only a finished journey may be left out" {
  expect compare([via_chicago()], [], ["AA2", "AA1"]).size == 1
  expect compare([via_chicago()], [], ["AA1"]) fails :missing_journey("out")
}

test "ids are unique within an itinerary" {
  back = journey("back", "AA1 LAX-JFK 300")
  expect compare([via_chicago(), back], [], []) fails :repeated_id("AA1")
  expect compare([], [via_chicago(), journey("out", "")], []) fails :repeated_id("out")
  expect compare([], [via_chicago(), journey("AA2", "")], []) fails :repeated_id("AA2")
}

test "flights have to connect, unless there's a ground transfer" {
  var after = journey("out", "AA3 JFK-MDW 120, AA2 ORD-LAX 240")
  expect compare([via_chicago()], [after], []) fails :broken_journey("AA2")
  after.flights[1].after_ground_transfer = true
  expect ids(compare([via_chicago()], [after], [])[0].after) == "AA3 AA2"
}

test "the flown flights have to fit both itineraries" {
  booked = [via_chicago()]
  expect compare(booked, booked, ["AA7"]) fails :unknown_flown_flight("AA7")
  expect compare(booked, booked, ["AA2"]) fails :flown_out_of_order("AA2")
  expect compare(booked, [journey("out", "AA1 ORD-LAX 240")], ["AA1"]) fails :flown_flight_changed(
    "AA1"
  )
}

test "the new itinerary can't put a flown flight after one that's still to be flown" {
  sent_back = journey("out", "AA3 ORD-JFK 120, AA1 JFK-ORD 120, AA4 ORD-LAX 240")
  expect compare([via_chicago()], [sent_back], ["AA1"]) fails :flown_out_of_order("AA1")
}
