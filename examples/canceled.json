{
  "old_itinerary": [
    {"id": "outbound", "flights": [
      {"id": "AA236", "carrier": "AA", "from": "JFK", "to": "FCO", "minutes": 510}
    ]}
  ],
  "new_itinerary": [
    {"id": "outbound", "flights": [
      {"id": "AA100", "carrier": "AA", "from": "JFK", "to": "LHR", "minutes": 420},
      {"id": "BA548", "carrier": "BA", "from": "LHR", "to": "FCO", "minutes": 140}
    ]}
  ],
  "rules": {
    "bag": {"per": "journey", "offers": [{"carrier": "AA"}, {"carrier": "BA", "limit": 1}]},
    "meal": {"per": "flight", "offers": [{"carrier": "AA"}]},
    "lounge": {"per": "airport", "offers": [{"carrier": "AA", "airports": ["JFK", "ORD"]}]}
  },
  "purchases": [
    {"id": "comfort-pack", "paid_cents": 12000, "items": [
      {"extra": "bag", "on": "outbound", "list_cents": 6000},
      {"extra": "meal", "on": "AA236", "list_cents": 2500},
      {"extra": "lounge", "on": "AA236", "list_cents": 6500}
    ]},
    {"id": "second-bag", "paid_cents": 9000, "items": [
      {"extra": "bag", "on": "outbound", "list_cents": 9000}
    ]}
  ]
}
