#!/usr/bin/env python3
# Applies 2,000 updates to crowded seasons of 10,000 applications with the built program, and audits
# the state after each one by replaying what it prints.
import collections
import random

from support import Calendar, draw

APPLICATIONS, UPDATES, NIGHTS, CAPACITY = 10_000, 2_000, 100, 12
TIME_LIMIT = 60  # seconds, where giving every party every turn would take many minutes
calendar = Calendar("2027-06-01")
rng = random.Random(1)


def make_trip(camps, days):
    length = rng.randint(2, 6)
    at = rng.randrange(camps - length + 1)
    return {
        "start": f"gate {at}",
        "first_night": calendar.date(rng.randrange(NIGHTS - length + 1)),
        "camps": [f"camp {at + day}" for day in range(length)],
        "finish": f"gate {at + length}",
        "days_earlier": rng.randint(0, days),
        "days_later": rng.randint(0, days),
        "allows_neighbors": rng.random() < 0.7,
    }


def make_application(id, camps, days):
    return {
        "id": id,
        "people": [f"hiker {rng.randrange(10 * APPLICATIONS)}"],
        "party_size": rng.randint(1, 6),
        "max_daily_km": rng.randint(12, 30),
        "trips": [make_trip(camps, days) for _ in range(3)],
    }


def make_updates(drawn, camps, days):
    # The earliest parties in the draw mostly won, and their cancellations are the most work.
    cancels = [outcome["application"] for outcome in drawn[:UPDATES]]
    rng.shuffle(cancels)
    for number in range(UPDATES):
        today = 100 * number // UPDATES - 50
        on, kind = calendar.date(today), rng.random()
        if kind < 0.7:
            yield {"on": on, "cancel": cancels.pop()}
        elif kind < 0.95:
            yield {"on": on, "application": make_application(f"late {number}", camps, days)}
        else:
            first = max(today, 0) + rng.choice([0, rng.randrange(50)])
            nights = calendar.nights(first, 1 + rng.randrange(4))
            yield {"on": on, "closure": {"camp": f"camp {rng.randrange(camps)}", "nights": nights}}


def mix_in_changes(updates, drawn):
    def change(on, outcome, party_size):
        id = outcome["application"]
        return {"on": on, "change": {"id": id, "people": [f"friend of {id}"], "party_size": party_size}}

    def nights(outcome):
        return [(stay["camp"], stay["night"]) for stay in outcome["permit"]["stays"]]

    # Winners grow first, while the room that's left is known from the draw.
    winners, people = [outcome for outcome in drawn if "permit" in outcome], collections.Counter()
    for outcome in winners:
        people.update({night: outcome["party_size"] for night in nights(outcome)})

    growth = []
    for outcome in winners:
        if all(people[night] < CAPACITY for night in nights(outcome)):
            people.update(nights(outcome))
            growth.append(change(updates[0]["on"], outcome, outcome["party_size"] + 1))
    assert growth

    # Then half of the cancellations become changes, to the same size or a smaller one.
    by_id = {outcome["application"]: outcome for outcome in drawn}
    for at, update in enumerate(updates):
        if "cancel" in update and rng.random() < 0.5:
            outcome = by_id[update["cancel"]]
            updates[at] = change(update["on"], outcome, rng.randint(1, outcome["party_size"]))

    return (growth + updates)[:UPDATES]


def audit(source, results):
    permits, waiting, people, closed = {}, [], collections.Counter(), set()
    changes = {}

    def grant(outcome):
        permits[outcome["application"]] = outcome
        if change := changes.get(outcome["application"]):
            assert (outcome["people"], outcome["party_size"]) == (change["people"], change["party_size"])
        for stay in outcome["permit"]["stays"]:
            people[stay["camp"], stay["night"]] += outcome["party_size"]
            assert people[stay["camp"], stay["night"]] <= CAPACITY, "no camp is over its capacity"

    def release(outcome):
        for stay in outcome["permit"]["stays"]:
            people[stay["camp"], stay["night"]] -= outcome["party_size"]

    def withdraw(id):
        release(permits.pop(id))

    for outcome in results["drawn"]:
        grant(outcome) if "permit" in outcome else waiting.append(outcome["application"])

    person_of = {outcome["application"]: outcome["people"][0] for outcome in results["drawn"]}
    entered_on = {person: id for id, person in person_of.items()}
    after = results["after_draw"]
    assert len(after["updates"]) == UPDATES
    for update, report in zip(source["updates"], after["updates"]):
        on, revoked, on_trail, set_aside, late = update["on"], [], [], [], []
        if "cancel" in update:
            id = update["cancel"]
            withdraw(id) if id in permits else waiting.remove(id)
            del entered_on[person_of[id]]
        elif "application" in update:
            id, [person] = update["application"]["id"], update["application"]["people"]
            if person in entered_on:
                set_aside = [{"application": id, "person": person, "entered_on": entered_on[person]}]
            else:
                late, entered_on[person] = [id], id
        elif "change" in update:
            change = update["change"]
            id, [person] = change["id"], change["people"]
            del entered_on[person_of[id]]
            changes[id], person_of[id], entered_on[person] = change, person, id
            if id in permits:
                release(permits[id])
                grant({**permits[id], "people": [person], "party_size": change["party_size"]})
        else:
            camp, nights = update["closure"]["camp"], update["closure"]["nights"]
            first = max(on, nights["first"])
            dates = map(calendar.date, range(NIGHTS))
            closing = {(camp, date) for date in dates if first <= date <= nights["last"]}
            closed |= closing
            for id, outcome in permits.items():
                stays = outcome["permit"]["stays"]
                if any((stay["camp"], stay["night"]) in closing for stay in stays):
                    (revoked if stays[0]["night"] > on else on_trail).append(id)

        assert (report["revoked"], report["on_trail"]) == (revoked, on_trail)
        assert report["set_aside"] == set_aside
        for id in revoked:
            withdraw(id)

        waiting = revoked + waiting + late
        places = [waiting.index(outcome["application"]) for outcome in report["turns"]]
        assert places == sorted(set(places)), "turns go in the order of the list"
        losers = [outcome["application"] for outcome in report["turns"] if "permit" not in outcome]
        for outcome in report["turns"]:
            if "permit" in outcome:
                waiting.remove(outcome["application"])
                grant(outcome)
                for stay in outcome["permit"]["stays"]:
                    assert stay["night"] > on and (stay["camp"], stay["night"]) not in closed
        assert losers == [id for id in revoked + late if id not in permits]

    assert after["permits"] == list(permits.values()), "permits are kept, in order of issue"
    assert after["waiting"] == waiting, "the others keep their places"
    for kind in ["revoked", "on_trail", "set_aside", "turns"]:
        assert any(report[kind] for report in after["updates"]), kind


# The second trail is short and its parties will take almost any date, so each wants most nights.
for camps, days, has_changes in [(30, 5, False), (8, NIGHTS, False), (30, 5, True)]:
    source = {
        "trail": {
            "season": calendar.nights(0, NIGHTS),
            "trailheads": {f"gate {n}": 7 * n for n in range(camps + 1)},
            "camps": {
                f"camp {n}": {"km": 7 * n + rng.randint(1, 5), "capacity": CAPACITY}
                for n in range(camps)
            },
        },
        "applications": [make_application(str(n), camps, days) for n in range(APPLICATIONS)],
    }
    before = draw(source, "large", TIME_LIMIT).results
    source["updates"] = list(make_updates(before["drawn"], camps, days))
    if has_changes:
        source["updates"] = mix_in_changes(source["updates"], before["drawn"])
    results, seconds = draw(source, "large", TIME_LIMIT)
    print(f"{camps} camps, changes {has_changes}: {seconds:.1f} s")
    assert {key: results[key] for key in before} == before, "the draw isn't rewritten"
    audit(source, results)
