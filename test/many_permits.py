#!/usr/bin/env python3
# Times each kind of update with the built program, in a season where all 100,000 parties win. An
# update mustn't pay for the permits that it has nothing to do with.
import gc

from support import Calendar, draw

PARTIES, CAMPS, ON = 100_000, 300, "2026-12-01"
# An update's run is compared with the draw's alone, so that the machine's speed doesn't matter.
MAX_SLOWDOWN = 8
TIME_LIMIT = 300  # seconds
calendar = Calendar("2027-01-01")
gc.disable()  # Collecting takes much of the time that it takes to read such large results.


def make_application(i):
    camps = [f"C{(i + day) % CAMPS}" for day in range(4)]
    first_night = calendar.date(i // CAMPS % 140)
    trip = {"start": "T", "first_night": first_night, "camps": camps, "finish": "T"}
    return {"id": f"A{i}", "people": [f"p{i}"], "party_size": 2, "max_daily_km": 20, "trips": [trip]}


SOURCE = {
    "trail": {
        "season": calendar.nights(0, 150),
        "trailheads": {"T": 0},
        "camps": {f"C{n}": {"km": n, "capacity": 24} for n in range(CAMPS)},
    },
    "applications": [make_application(i) for i in range(PARTIES)],
}

before, draw_seconds = draw(SOURCE, "spring", TIME_LIMIT)
DRAWN = before["drawn"]
assert all("permit" in outcome for outcome in DRAWN)


def quickly(kind, updates):
    results, seconds = draw({**SOURCE, "updates": updates}, "spring", TIME_LIMIT)
    print(f"{len(updates)} {kind}: {seconds:.1f} s, and the draw alone {draw_seconds:.1f} s")
    assert seconds <= MAX_SLOWDOWN * draw_seconds, f"{kind} are slow"
    assert results["drawn"] == DRAWN and results["after_draw"]["waiting"] == []
    return results["after_draw"]


fifth = [f"A{i}" for i in range(0, PARTIES, 5)]
chosen = set(fifth)

after = quickly("cancellations", [{"on": ON, "cancel": id} for id in fifth])
assert after["permits"] == [outcome for outcome in DRAWN if outcome["application"] not in chosen]

changes = [{"on": ON, "change": {"id": id, "people": [id], "party_size": 1}} for id in fifth]
assert quickly("changes", changes)["permits"] == [
    {**outcome, "people": [id], "party_size": 1} if (id := outcome["application"]) in chosen else outcome
    for outcome in DRAWN
]

late = [make_application(PARTIES + i) for i in range(len(fifth))]
after = quickly("late applications", [{"on": ON, "application": party} for party in late])
assert after["permits"][:PARTIES] == DRAWN and len(after["permits"]) == PARTIES + len(late)

# No trip reaches the season's last week, so these revoke nothing.
closures = [
    {"camp": f"C{n}", "nights": calendar.nights(day, 1)}
    for day in range(143, 150)
    for n in range(CAMPS)
]
assert quickly("closures", [{"on": ON, "closure": each} for each in closures])["permits"] == DRAWN
