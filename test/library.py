#!/usr/bin/env python3
# Adds the library to a new project, as README.md says to, and runs the README's example there.
# Then builds examples/caller.stet there, and compares it with the built command, $PROGRAM.
import os
import pathlib
import re
import subprocess

LIBRARY = pathlib.Path(__file__).resolve().parent.parent


def stet(*arguments):
    run = subprocess.run(["stet", *arguments], capture_output=True, text=True)
    assert run.returncode == 0, f"stet {' '.join(arguments)}:\n{run.stdout}{run.stderr}"
    return run.stdout


stet("new", "office", "tool", "empty")
os.chdir("office")
# The project grants the library nothing, so its programs only build if the library needs nothing.
stet("add", str(LIBRARY), "trail/permits")

section = (LIBRARY / "README.md").read_text().split("\n## The library\n")[1].split("\n## ")[0]
blocks = dict(re.findall(r"^```(\w+)\n(.*?)^```$", section, re.MULTILINE | re.DOTALL))
pathlib.Path("src/main.stet").write_text(blocks["stet"])
assert stet("run") == blocks["text"], "the example prints what README.md shows"

caller = (LIBRARY / "examples/caller.stet").read_text()
pathlib.Path("src/main.stet").write_text(caller.replace("import permits", "import trail/permits"))
stet("build", "--dev")


def run_both(seed, source):
    arguments = [os.environ["PROGRAM"], "--json", "--seed", seed]
    command = subprocess.run(arguments, input=source, capture_output=True, text=True)
    return command, subprocess.check_output(["tmp/main"], input=f"{seed}\n{source}", text=True)


# Each of these changes a piece of the example, and may leave a problem in it.
EXAMPLE = (LIBRARY / "examples/season.json").read_text()
CHANGES = [
    ("", "", None),
    ('"days_later": 2', '"days_earlier": 2', None),
    ('"2027-07-08"', '"2027-06-08"', None),
    ('"max_daily_km": 20', '"max_daily_km": 9', None),
    ('"camp": "Cedar Pass"', '"camp": "Fir"', "unknown_crew_camp Bridge repair, Fir"),
    ('"size": 5', '"size": 7', "crew_does_not_fit Bridge repair, Cedar Pass, 2027-07-09"),
    ('"A-4"', '"A-2"', "repeated_id A-2"),
    ('["Dipper Lake"]', '["Fir"]', "unknown_camp A-2, Fir"),
    ('"North Gate":', '"North":', "unknown_trailhead A-1, North Gate"),
    ('"2027-07-01", "last": "2027-07-10"', '"2026-07-01", "last": "2026-07-10"',
     "closure_out_of_season Dipper Lake, 2026-07-01"),
    ('"2027-07-12"', '"2026-07-12"', "capacity_out_of_season Birch Creek, 2026-07-12"),
    ('"2027-07-09", "last": "2027-07-11"', '"2026-07-09", "last": "2026-07-11"',
     "crew_in_wrong_year Bridge repair, 2026-07-09"),
]
SEEDS = ["spring", " Spring ", "été", "\U0010fe80", *map(str, range(8))]


def compare(source, original, replacement, problem, seeds=SEEDS):
    assert original in source, original
    for seed in seeds:
        command, printed = run_both(seed, source.replace(original, replacement))
        if problem is None:
            assert (command.returncode, command.stdout) == (0, printed), (replacement, seed)
        else:
            details, message = printed.splitlines()
            assert details == problem, details
            assert (command.returncode, command.stdout) == (1, ""), replacement
            assert command.stderr == f"permit-draw: {message}\n", message


for change in CHANGES:
    compare(EXAMPLE, *change)

for example in (LIBRARY / "examples/updates").glob("*.json"):
    compare(example.read_text(), "", "", None)

REVOKED = (LIBRARY / "examples/updates/revoked.json").read_text()
for change in [
    ('"2027-07-02"', '"2027-06-30"', "in_update 2, date_out_of_order 2027-06-30, 2027-07-01"),
    ('"2027-07-02"', '"2027-09-16"', "in_update 2, date_after_season 2027-09-16"),
    ('"on": "2027-07-01"', '"on": "2026-07-01"', "in_update 1, date_long_before_season 2026-07-01"),
    ('"on": "2027-07-01"', '"on": "2027-08-01"',
     "in_update 1, date_after_closure 2027-08-01, Birch Creek, 2027-07-11, 2027-07-12"),
    ('"cancel": "B"', '"cancel": "Z"', "in_update 2, nothing_to_cancel Z"),
    ('"camp": "Birch Creek"', '"camp": "Fir"', "in_update 1, unknown_closure_camp Fir"),
]:
    compare(REVOKED, *change)

SMALLER = (LIBRARY / "examples/updates/smaller_party.json").read_text()
CHANGE = '"2027-06-01", "change": {"id": "B", "people": ["bo"], "party_size": 2}'
for replacement, problem in [
    (CHANGE.replace('"B"', '"Z"'), "nothing_to_change Z"),
    (CHANGE.replace('"bo"', '"cy"'), "person_in_other_party B, cy, C"),
    (CHANGE.replace(": 2", ": 5"), "no_room_to_grow B, Alder Flat, 2027-07-10"),
    (CHANGE.replace(": 2", ": 5").replace("06-01", "07-10"), "too_late_to_grow B, 2027-07-10"),
]:
    # Whether a party can grow depends on whether it won, and B wins with this seed.
    compare(SMALLER, CHANGE, replacement, f"in_update 1, {problem}", seeds=["spring"])
