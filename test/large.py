#!/usr/bin/env python3
# Draws a large, oversubscribed season with the built program, and audits what it prints.
# The number of applications can be given as an argument.
import collections
import hashlib
import random
import sys

from support import Calendar, draw

APPLICATIONS = int(sys.argv[1]) if len(sys.argv) > 1 else 20_000
CAMPS, NIGHTS, SEED = 300, 150, "large"
calendar = Calendar("2027-05-01")
rng = random.Random(1)


def make_trip():
    length = 140 if rng.random() < 0.002 else rng.randint(2, 8)
    at = rng.randrange(CAMPS - 2 * length)
    camps = [f"camp {at + 2 * day}" for day in range(length)]
    return {
        "start": f"gate {at}",
        "first_night": calendar.date(rng.randrange(NIGHTS - length)),
        "camps": camps,
        "finish": f"gate {at + 2 * length}",
        "days_earlier": rng.randint(0, 7),
        "days_later": rng.randint(0, 7),
        "allows_neighbors": rng.random() < 0.7,
    }


# Each day's kilometers, from the walk in to the walk out. They're negative going down the trail.
def walks(trip, route):
    marks = [gates[trip["start"]], *(camps[camp]["km"] for camp in route), gates[trip["finish"]]]
    return [b - a for a, b in zip(marks, marks[1:])]


camps = {
    f"camp {n}": {
        "km": 7 * n + rng.randint(1, 5),
        "capacity": 6,
        "nightly_capacity": {calendar.date(day): rng.randint(4, 10) for day in range(NIGHTS)},
        "closures": [calendar.nights(rng.randrange(NIGHTS), 5)],
    }
    for n in range(CAMPS)
}
gates = {f"gate {n}": 7 * n for n in range(CAMPS)}
crew_days = {camp: rng.randrange(NIGHTS - 7) for camp in camps}
applications = {
    str(n): {
        "id": str(n),
        "people": [f"hiker {rng.randrange(20 * APPLICATIONS)}" for _ in range(2)],
        "party_size": rng.randint(2, 6),
        "earlier_losses": 65535 if n == 0 else rng.randrange(5),
        "max_daily_km": rng.randint(15, 30),
        "trips": [make_trip() for _ in range(3)],
    }
    for n in range(APPLICATIONS)
}
source = {
    "trail": {"season": calendar.nights(0, NIGHTS), "trailheads": gates, "camps": camps},
    "crew_plans": [
        {"crew": "saws", "size": 4, "camp": camp, "nights": calendar.nights(day, 7)}
        for camp, day in crew_days.items()
    ],
    "applications": list(applications.values()),
}
results = draw(source, SEED, file="large.json").results

listed = [each["application"] for each in results["drawn"] + results["set_aside"]]
assert sorted(listed) == sorted(applications), "every application is answered once"

people = collections.Counter()
for camp, first in crew_days.items():
    people.update({(camp, calendar.date(day)): 4 for day in range(first, first + 7)})

entered, tickets, granted = set(), [], 0
for outcome in results["drawn"]:
    party = applications[outcome["application"]]
    assert entered.isdisjoint(party["people"]), "nobody has two chances"
    entered.update(party["people"])
    tickets.append(min(
        hashlib.sha256(f"{SEED}:{party['id']}:{n}".encode()).digest()
        for n in range(party["earlier_losses"] + 1)
    ))
    if "permit" not in outcome:
        assert len(outcome["defeats"]) == len(party["trips"]), "every trip has its defeat"
        continue

    granted += 1
    trip, permit = party["trips"][len(outcome["defeats"])], outcome["permit"]
    route = [stay["camp"] for stay in permit["stays"]]
    assert len(route) == len(trip["camps"]), "a permit has every night"
    people.update({(stay["camp"], stay["night"]): party["party_size"] for stay in permit["stays"]})
    asked, given = walks(trip, trip["camps"]), walks(trip, route)
    shown = [*(stay["km_walked"] for stay in permit["stays"]), permit["km_walked_out"]]
    assert list(map(float, shown)) == list(map(abs, given)), "a permit shows the real distances"
    wanted = [stay.get("in_place_of", stay["camp"]) for stay in permit["stays"]]
    assert wanted == trip["camps"], "a permit shows which camps were changed"
    if route != trip["camps"] or permit["stays"][0]["night"] != trip["first_night"]:
        assert max(map(abs, given)) <= party["max_daily_km"], "an altered trip is within the limit"
        assert all(a * b >= 0 for a, b in zip(asked, given)), "no day is turned around"

assert tickets == sorted(tickets), "parties go in the order of their tickets"
for (camp, night), count in people.items():
    assert count <= camps[camp]["nightly_capacity"][night], "no camp is over its capacity"
assert 0 < granted < len(results["drawn"]), "some parties win, and some lose"
print(f"{granted} of {len(results['drawn'])} parties won")
