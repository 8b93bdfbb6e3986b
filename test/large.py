#!/usr/bin/env python3
"""Runs the built program on requests far larger than any real trip, and checks the money."""
import json
import os
import subprocess


def journey(prefix, count):
    stops = ["JFK"] + [f"{prefix}{n}" for n in range(count - 1)] + ["FCO"]
    flights = [
        {"id": f"{prefix}{n}", "carrier": ["AA", "BA"][n % 2], "from": stops[n], "to": stops[n + 1],
         "minutes": 40 + n * 37 % 600}
        for n in range(count)
    ]
    return [{"id": "out", "flights": flights}]


def reroute(**request):
    request["rules"] = {
        "bag": {"per": "journey", "offers": [{"carrier": "AA"}, {"carrier": "BA", "limit": 2}]},
        "meal": {"per": "flight", "offers": [{"carrier": "AA"}]},
        "lounge": {"per": "airport", "offers": [{"carrier": "BA"}]},
    }
    run = subprocess.run([os.environ["PROGRAM"]], input=json.dumps(request).encode(),
                         stdout=subprocess.PIPE, check=True, timeout=50)
    return json.loads(run.stdout)


def check(old_flights, new_flights, packages):
    purchases = [
        {"id": f"p{n}", "paid_cents": 9001 + n, "items": [
            {"extra": "bag", "on": "out", "list_cents": 6000},
            {"extra": "meal", "on": f"O{n % old_flights}", "list_cents": 2500},
            {"extra": "lounge", "on": f"O{n % old_flights}", "list_cents": 6500},
        ]}
        for n in range(packages)
    ]
    rerouted = journey("N", new_flights)
    first = reroute(old_itinerary=journey("O", old_flights), new_itinerary=rerouted,
                    purchases=purchases)
    bags = [each["count"] for boarding in first["boarding_passes"] for each in boarding["extras"]
            if each["extra"] == "bag"]
    assert bags == [2] * new_flights

    # Canceling the new flights too repays the rest, to the cent.
    second = reroute(old_itinerary=rerouted, new_itinerary=[{"id": "out", "flights": []}],
                     accounts=first["accounts"])
    repaid = [a["cents"] + b["cents"] for a, b in zip(first["refunds"], second["refunds"])]
    assert repaid == [purchase["paid_cents"] for purchase in purchases]


check(old_flights=2, new_flights=3, packages=50_000)
check(old_flights=1000, new_flights=1500, packages=2000)
