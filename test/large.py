#!/usr/bin/env python3
"""Runs the built program on requests far larger than any real trip, and checks the money."""
import json
import os
import subprocess


def journey(prefix, count):
    stops = ["JFK"] + [f"{prefix}{n}" for n in range(count - 1)] + ["FCO"]
    flights = [
        {"id": f"{prefix}{n}", "carrier": ["AA", "BA"][n % 2], "from": stops[n], "to": stops[n + 1],
         "minutes": 40 + n * 37 % 600}
        for n in range(count)
    ]
    return [{"id": "out", "flights": flights}]


def reroute(substitutes=False, **request):
    request["rules"] = {
        "bag": {"per": "journey", "offers": [{"carrier": "AA"}, {"carrier": "BA", "limit": 2}]},
        "meal": {"per": "flight", "offers": [{"carrier": "AA"}]},
        "lounge": {"per": "airport", "offers": [{"carrier": "BA"}]},
    }
    if substitutes:
        for extra, rule in list(request["rules"].items()):
            rule["substitutes"] = [{"extra": f"rare {extra}", "percent": 90},
                                   {"extra": f"plain {extra}", "percent": 50}]
            request["rules"][f"rare {extra}"] = {"per": rule["per"], "offers": []}
            request["rules"][f"plain {extra}"] = {
                "per": rule["per"], "offers": [{"carrier": "AA"}, {"carrier": "BA"}]}
    run = subprocess.run([os.environ["PROGRAM"]], input=json.dumps(request).encode(),
                         stdout=subprocess.PIPE, check=True, timeout=50)
    return json.loads(run.stdout)


def check(old_flights, new_flights, packages, substitutes=False):
    purchases = [
        {"id": f"p{n}", "paid_cents": 9001 + n, "items": [
            {"extra": "bag", "on": "out", "list_cents": 6000},
            {"extra": "meal", "on": f"O{n % old_flights}", "list_cents": 2500},
            {"extra": "lounge", "on": f"O{n % old_flights}", "list_cents": 6500},
        ]}
        for n in range(packages)
    ]
    rerouted = journey("N", new_flights)
    first = reroute(substitutes, old_itinerary=journey("O", old_flights), new_itinerary=rerouted,
                    purchases=purchases)
    bags = [each["count"] for boarding in first["boarding_passes"] for each in boarding["extras"]
            if each["extra"] == "bag"]
    assert bags == [2] * new_flights
    plain_bags = [each["count"] for boarding in first["boarding_passes"]
                  for each in boarding["extras"] if each.get("instead_of") == "bag"]
    assert plain_bags == ([packages - 2] * new_flights if substitutes else [])

    # Canceling the new flights too repays the rest, to the cent.
    second = reroute(old_itinerary=rerouted, new_itinerary=[{"id": "out", "flights": []}],
                     accounts=first["accounts"])
    repaid = [a["cents"] + b["cents"] for a, b in zip(first["refunds"], second["refunds"])]
    assert repaid == [purchase["paid_cents"] for purchase in purchases]


def bought(bags):
    return [
        {"id": f"p{n}", "paid_cents": 9001 + n,
         "items": [{"extra": "bag", "on": "out", "list_cents": 6000}]}
        for n in range(bags)
    ]


def check_overnight(days, bags):
    """Puts each new flight in a journey of its own."""
    purchases = bought(bags)
    flights = [{**flight, "carrier": "AA"} for flight in journey("N", days)[0]["flights"]]
    daily = [{"id": f"day{n}" if n else "out", "flights": [flight]}
             for n, flight in enumerate(flights)]
    outcome = reroute(old_itinerary=journey("O", 2), new_itinerary=daily, purchases=purchases)
    assert outcome["refund_cents"] == 0
    assert [each["extras"][0]["count"] for each in outcome["boarding_passes"]] == [bags] * days


def check_dividing_again(days, bags):
    """Adds a day after each of a trip's days but the last, and then joins them all."""
    def daily(prefix, ids):
        flights = journey(prefix, len(ids))[0]["flights"]
        return [{"id": id, "flights": [{**flight, "carrier": "AA"}]}
                for id, flight in zip(ids, flights)]

    ids = ["out"] + [f"day{n}" for n in range(1, 2 * days - 1)]
    first, second = daily("A", ids[::2]), daily("B", ids)
    joined = daily("C", ids[:1]) + [{"id": id, "flights": []} for id in ids[1:]]
    outcome = reroute(old_itinerary=journey("O", 2), new_itinerary=first, purchases=bought(bags))
    for old, new, passes in [(first, second, len(ids)), (second, joined, 1)]:
        outcome = reroute(old_itinerary=old, new_itinerary=new, accounts=outcome["accounts"])
        assert outcome["refund_cents"] == 0
        assert [each["extras"][0]["count"] for each in outcome["boarding_passes"]] == [bags] * passes


def check_back_and_forth(flights, meals):
    """Gives substitutes on every other flight, takes them away and gives them again."""
    mixed = journey("N", flights)
    direct = journey("O", 1)
    honored = [{"id": "out", "flights": [{**each, "carrier": "AA"} for each in mixed[0]["flights"]]}]
    purchases = [{"id": f"p{n}", "paid_cents": 900_001 + n,
                  "items": [{"extra": "meal", "on": "O0", "list_cents": 1}]} for n in range(meals)]
    outcome = reroute(True, old_itinerary=direct, new_itinerary=mixed, purchases=purchases)
    assert outcome["refund_cents"] > 0
    routes = [mixed, direct, mixed, direct, honored, mixed]
    for old, new in zip(routes, routes[1:]):
        outcome = reroute(True, old_itinerary=old, new_itinerary=new, accounts=outcome["accounts"])
        assert outcome["refund_cents"] == 0


def check_stopping_short(flights, bags):
    """Cancels the second half of a journey whose flights all take as long."""
    purchases = bought(bags)
    listed = [{**each, "carrier": "AA", "minutes": 60}
              for each in journey("O", flights)[0]["flights"]]
    outcome = reroute(old_itinerary=[{"id": "out", "flights": listed}],
                      new_itinerary=[{"id": "out", "flights": listed[:flights // 2]}],
                      purchases=purchases)
    repaid = [refund["cents"] for refund in outcome["refunds"]]
    assert repaid == [purchase["paid_cents"] // 2 for purchase in purchases]


def check_declining(bags):
    """Declines all but the two cheapest bags of one package, which then have room as they are."""
    prices = [1000 + n * 7919 % bags for n in range(bags)]
    items = [{"extra": "bag", "on": "out", "list_cents": cents} for cents in prices]
    outcome = reroute(True, old_itinerary=journey("O", 2), new_itinerary=journey("N", 3),
                      purchases=[{"id": "p", "paid_cents": sum(prices), "items": items}],
                      declined=[{"purchase": "p", "extra": "bag", "on": "out"}] * (bags - 2))
    lines = [(line["cents"], line["reason"]) for line in outcome["refunds"][0]["lines"]]
    assert lines == [(cents, "declined") for cents in prices if cents > 1001]
    assert [[(each["count"], each["extra"]) for each in boarding["extras"]]
            for boarding in outcome["boarding_passes"]] == [[(2, "bag")]] * 3


check(old_flights=2, new_flights=3, packages=50_000)
check(old_flights=1000, new_flights=1500, packages=2000)
check(old_flights=2, new_flights=3, packages=50_000, substitutes=True)
check(old_flights=1000, new_flights=1500, packages=2000, substitutes=True)
check_overnight(days=2000, bags=100)
check_dividing_again(days=500, bags=10)
check_back_and_forth(flights=1500, meals=100)
check_stopping_short(flights=2000, bags=2000)
check_declining(bags=150_000)
