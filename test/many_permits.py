#!/usr/bin/env python3
# Times each kind of update with the built program, in a season where all 100,000 parties win. An
# update mustn't pay for the permits that it has nothing to do with.
import datetime
import gc
import json
import os
import subprocess

PARTIES, CAMPS, ON = 100_000, 300, "2026-12-01"
# An update's run is compared with the draw's alone, so that the machine's speed doesn't matter.
MAX_SLOWDOWN = 8
gc.disable()  # Collecting takes much of the time that it takes to read such large results.


def date(day):
    return str(datetime.date(2027, 1, 1) + datetime.timedelta(day))


def make_application(i):
    camps = [f"C{(i + day) % CAMPS}" for day in range(4)]
    trip = {"start": "T", "first_night": date(i // CAMPS % 140), "camps": camps, "finish": "T"}
    return {"id": f"A{i}", "people": [f"p{i}"], "party_size": 2, "max_daily_km": 20, "trips": [trip]}


SEASON = {
    "trail": {
        "season": {"first": "2027-01-01", "last": "2027-05-30"},
        "trailheads": {"T": 0},
        "camps": {f"C{n}": {"km": n, "capacity": 24} for n in range(CAMPS)},
    },
    "applications": [make_application(i) for i in range(PARTIES)],
}


def draw(updates):
    command = [os.environ["PROGRAM"], "--seed", "spring", "--json"]
    source = json.dumps({**SEASON, "updates": updates}).encode()
    start = os.times()
    run = subprocess.run(command, input=source, check=True, stdout=subprocess.PIPE, timeout=300)
    end = os.times()
    seconds = end.children_user + end.children_system - start.children_user - start.children_system
    return json.loads(run.stdout), seconds


before, draw_seconds = draw([])
DRAWN = before["drawn"]
assert all("permit" in outcome for outcome in DRAWN)


def quickly(kind, updates):
    results, seconds = draw(updates)
    print(f"{len(updates)} {kind}: {seconds:.1f} s, and the draw alone {draw_seconds:.1f} s")
    assert seconds <= MAX_SLOWDOWN * draw_seconds, f"{kind} are slow"
    assert results["drawn"] == DRAWN and results["after_draw"]["waiting"] == []
    return results["after_draw"]


fifth = [f"A{i}" for i in range(0, PARTIES, 5)]
chosen = set(fifth)

after = quickly("cancellations", [{"on": ON, "cancel": id} for id in fifth])
assert after["permits"] == [outcome for outcome in DRAWN if outcome["application"] not in chosen]

changes = [{"on": ON, "change": {"id": id, "people": [id], "party_size": 1}} for id in fifth]
assert quickly("changes", changes)["permits"] == [
    {**outcome, "people": [id], "party_size": 1} if (id := outcome["application"]) in chosen else outcome
    for outcome in DRAWN
]

late = [make_application(PARTIES + i) for i in range(len(fifth))]
after = quickly("late applications", [{"on": ON, "application": party} for party in late])
assert after["permits"][:PARTIES] == DRAWN and len(after["permits"]) == PARTIES + len(late)

# No trip reaches the season's last week, so these revoke nothing.
closures = [
    {"camp": f"C{n}", "nights": {"first": date(day), "last": date(day)}}
    for day in range(143, 150)
    for n in range(CAMPS)
]
assert quickly("closures", [{"on": ON, "closure": each} for each in closures])["permits"] == DRAWN
