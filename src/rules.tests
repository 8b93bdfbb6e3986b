import ./samples { flights, ids }

// The flights on which these offers honor `count` of an extra.
fn honored(offers: List<Offer>, count: Int = 1) -> Text {
  rule = Rule { per: :flight, offers }
  all = flights("AA1 JFK-BOS 60, AA2 BOS-LHR 390, BA3 LHR-FCO 150")
  ids(all.filter(flight => rule.honors(flight, count)))
}

test "only a carrier with an offer honors an extra" {
  expect honored([]) == ""
  expect honored([Offer { carrier: "AA" }], 50) == "AA1 AA2"
}

test "an offer may be for some airports or some flights" {
  expect honored([Offer { carrier: "AA", airports: ["JFK", "LHR"] }]) == "AA1"
  expect honored([Offer { carrier: "AA", flights: ["AA2", "BA3"] }]) == "AA2"
  expect honored([Offer { carrier: "AA", airports: ["JFK"], flights: ["AA2"] }]) == ""
  expect honored([Offer { carrier: "AA", airports: [] }]) == ""
}

test "the most generous offer sets the limit" {
  offers: List<Offer> = [
    Offer { carrier: "AA", limit: 1 },
    Offer { carrier: "AA", airports: ["BOS"], limit: 2 },
    Offer { carrier: "BA", limit: 0 },
  ]
  expect [1, 2, 3].map(count => honored(offers, count)) == ["AA1 AA2", "AA2", ""]
}
