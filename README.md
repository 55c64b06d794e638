# Trail Campsite Permit Draw

This program is for the office that hands out permits for a long trail. The trail's camps are small,
a multiday hike needs room at a different one each night, and maintenance crews need some of that
room too. The program reserves the crews' room, puts the parties that applied in a seeded order, and
gives each one every night of a trip or none. If a trip is blocked, it tries the other dates and the
neighboring camps that the party permitted. A party that loses is told which night defeated it.

After the draw, the program follows cancellations, late applications, closures and changes to a
party, and keeps a waiting list. It's a Stet library, with a small command that drives it.

This page shows how to [run a draw](#run-a-draw) and [record an update](#record-an-update), and says
[what's proved](#whats-proved-and-whats-only-tested). The [reference](#reference) comes after that.

## Run a draw

The input is one JSON file. It describes the trail, the crews' work plans and the applications, and
later it gains the updates. In this one, two parties want the same two nights. Each camp holds six
people, but a crew of two is at Birch Creek on the second night, so only one party can go.

Build the command with `stet build`, in this folder, and then save this as tmp/draw.json:

```json
{
  "trail": {
    "season": {"first": "2027-07-01", "last": "2027-09-15"},
    "trailheads": {"South Gate": 0},
    "camps": {"Alder Flat": {"km": 8, "capacity": 6}, "Birch Creek": {"km": 16, "capacity": 6}}
  },
  "crew_plans": [
    {"crew": "Saws", "size": 2, "camp": "Birch Creek",
     "nights": {"first": "2027-07-11", "last": "2027-07-12"}}
  ],
  "applications": [
    {"id": "A", "people": ["ann"], "party_size": 2, "max_daily_km": 20,
     "trips": [{"start": "South Gate", "first_night": "2027-07-10",
                "camps": ["Alder Flat", "Birch Creek"], "finish": "South Gate"}]},
    {"id": "B", "people": ["bo", "flo"], "party_size": 4, "max_daily_km": 20,
     "trips": [{"start": "South Gate", "first_night": "2027-07-10",
                "camps": ["Alder Flat", "Birch Creek"], "finish": "South Gate"}]}
  ],
  "updates": []
}
```

The order of the parties comes from a seed, which is a text of your choice. Choose it after
applications close, since someone who knows it could pick a lucky id. This runs the draw with the
seed `spring`:

```sh
tmp/main --seed spring tmp/draw.json
```

The report lists the parties in the order that they were drawn:

```text
1. B, party of 4: granted
  choice 1, from South Gate
    2027-07-10  8 km to Alder Flat
    2027-07-11  8 km to Birch Creek
    next day    16 km to South Gate
2. A, party of 2: unsuccessful
  choice 1, defeated by 2027-07-11: Birch Creek has too little room
1 granted, 1 unsuccessful, 0 set aside
```

The same file and seed always give the same report. If the file has a mistake, such as a camp that
isn't on the trail, the command names it and draws nothing.

## Record an update

The program saves nothing, so the file is the office's whole record. When something happens after
the draw, add it to the end of `updates` with its date, and run the file again with the same seed.

Suppose that B cancels on June 1. Replace the empty `updates` in tmp/draw.json with this:

```json
"updates": [{"on": "2027-06-01", "cancel": "B"}]
```

The same command now repeats the draw, and then reports the update. A was on the waiting list, so it
gets the room that B gave up:

```text
1. B, party of 4: granted
  choice 1, from South Gate
    2027-07-10  8 km to Alder Flat
    2027-07-11  8 km to Birch Creek
    next day    16 km to South Gate
2. A, party of 2: unsuccessful
  choice 1, defeated by 2027-07-11: Birch Creek has too little room
1 granted, 1 unsuccessful, 0 set aside
update 1, 2027-06-01: B cancelled
A, party of 2: granted
  choice 1, from South Gate
    2027-07-10  8 km to Alder Flat
    2027-07-11  8 km to Birch Creek
    next day    16 km to South Gate
now 1 with permits, 0 waiting
```

**Once the draw is announced, leave the seed and the rest of the input untouched,** and the earlier
updates too. Every run makes the draw again, so any other edit, such as removing an application or
adding to a camp's `closures`, can take permits from winners. The program can't tell that it
happened.

An update can also be a late application, the closure of a camp, or a change to a party's people and
size. Read [After the draw](#after-the-draw) before you record one, since the program can't catch
every wrong date, and a change can hand a permit to other people.

## What's proved, and what's only tested

Stet proves the rules in the next two lists of every call of `draw` that doesn't panic, whatever the
input and the seed. They're the claims on that function, in permits.stet. Their terms are there and
in src/rules.stet, src/turn_rules.stet, src/entry_rules.stet and src/update_rules.stet, and read
only the input and the results.

### Proved of the draw
- The input is refused if it repeats an id, names a place that isn't on the trail, has crews that
  overfill a camp, has a closure, a nightly capacity or a crew line that breaks the
  [rules for dates](#mistakes-in-the-input), or has an
  [update with a mistake](#mistakes-in-an-update).
- No other input is refused. One part of this is only tested: that a party with a permit may grow
  whenever it's in time and there's room.
- No draw is made with a camp's own closure or a crew line that lies wholly in years before the
  season's, or wholly in years after.
- No update is dated a year or more before any of the season's first 95 nights.
- No camp exceeds its capacity on any night, counting the hikers and every planned crew in full.
- A party gets every night of one of its trips, in the season and at open camps, or gets none.
- Dates move only as far as the party permitted, and camps change only if it allowed that.
- A changed camp is a neighbor of the one that was asked for. No change of camp turns a day around,
  including the walks in and out, or makes or breaks a layover or other 0 km day between camps.
- No day of an altered trip is longer than the party's limit.
- A permit has each day's real distance, and names the camp that was asked for on just the nights
  that were changed.
- A party gets the first of its trips that has room in any way that it permitted, counting only the
  crews and the earlier winners. If that trip has room as asked, it isn't altered.
- Each trip before that one, or every trip if the party loses, has a defeat with the night, the camp
  and the reason that [step 5 of the draw](#how-the-draw-goes) describes.
- Nobody is listed on two applications in the draw. An application is set aside just when it lists
  someone who has entered on an earlier one. It then gets one notice, which names that person and
  that application. The notices are in the order received.
- Parties go in the order of their lowest tickets, which [step 3](#how-the-draw-goes) describes.

It's also proved that more earlier losses never put a party behind a rival that it was ahead of,
with the same seed. The compiler checks that `draw` uses no clock, file or random numbers.

### Proved after every update
- No camp exceeds its capacity, counting the crews and the permits then held.
- Each party that entered and hasn't cancelled has one permit or one place on the list, and nobody
  is in two of those parties. A late application is set aside just when it lists someone in one, and
  its notice names that person and party.
- A permit is kept unless its party cancels or a closure revokes it. Only that party's change alters
  it, and never its dates, its camps or its place in the order of issue.
- A closure reports each party that it affects, and no other, as revoked or on the trail, in order
  of issue.
- Each permit has its party's latest people and size, and each turn has those that the party had
  then. A party with a permit never grows on or after its first night.
- The waiting list keeps [its order](#after-the-draw), so a change costs nobody their place. Nobody
  is served while a party ahead of them has a permitted trip that can be booked, and nobody is left
  waiting who has one.
- A turn is reported just when the party wins or has just joined the list. It meets the draw's rules
  for permits and defeats, counting the permits then held, and books no night that's closed or too
  late.
- No permit stays at a camp on a night that an update closed, unless the trip had begun by that
  update's date.

### Where the proofs stop
- Each rule is proved of one run. The office runs the file again for every update, and it's only
  tested that the new run repeats the draw and the earlier updates. Keeping a permit or a place from
  one run to the next depends on that.
- The proofs take the input at its word. "Too late" and "on the trail" go by each update's date,
  even a mistyped one that passes. "One chance" covers only the people who are listed for the draw,
  so a change can still put someone who lost, or was set aside, on a winner's permit.
- They don't show that `draw` never panics or runs out of memory. Its lookups by name, its dates and
  its sums are checked at run time.
- They rely on the claims of Stet's libraries, such as for SHA-256, dates and sorting, and assume
  nothing about this project's own code.
- Two names are one person if `person_key`, in src/application.stet, gives them the same key. The
  claims share that function with the code, so they don't check it.
- They end at the `Results`, and say nothing about what the command reads or prints.
- Some rules are checked at run time, as the input is read. Those are the ranges of its numbers and
  dates, that no party or trip is empty, that no party lists more people than its size, and that an
  update is of one kind.

### Only tested
- When several alterations have room, the draw prefers other dates to other camps, then the nearest
  dates and the fewest changes, and it breaks ties as NOTES.md says. A slow model checks this. It
  tries every route, and gives every waiting party a whole turn after each update.
- Case, spacing, invisible characters, curly apostrophes and how an accent was typed don't make a
  new person, and any other character does.
- A party's chance is its share of the tickets, and applying again changes nothing about the draw.
- The order in which camps and crews are listed doesn't matter.
- A refusal names the right mistake, update, person and night, and the right one comes first when
  there are several.
- Damaged input and the largest numbers don't cause a panic.
- Long runs of nights, and an application with long texts and lists, take little memory.
- The command reads the JSON and the seed, and prints the results, as this page says.
- Another project can add the library with no grants, run [its example](#the-library), and get the
  command's results and refusals.

# Reference

NOTES.md has the rules that must always hold, and the finer choices that this page leaves out.

## The input

[examples/season.json](examples/season.json) is a whole input that uses most of the fields.
Fields in *italics* may be left out.

| Part | Fields |
|-|-|
| input | `trail`, *`crew_plans`*, `applications` in the order that they were received, *`updates`* in the order that they happened |
| trail | `season` (nights), `trailheads` (a kilometer for each name), `camps` (a camp for each name) |
| camp | `km`, `capacity` in people, *`nightly_capacity`* (for the dates that differ), *`closures`* (a list of nights) |
| crew plan | `crew`, `size`, `camp`, `nights` |
| application | `id`, `people`, `party_size`, *`earlier_losses`* (0 to 65,535), `max_daily_km`, `trips` with the favorite first |
| trip | `start` and `finish` trailheads, `first_night`, `camps` (one for each night), *`days_earlier`*, *`days_later`*, *`allows_neighbors`* |
| update | `on`, and exactly one of `cancel` (an id), `application`, `closure` and `change` |
| an update's closure | `camp`, `nights` |
| change | `id`, `people`, `party_size`, as in an application |
| nights | `first` and `last`, both included |

The trail is one line, and each place is at a kilometer along it, with up to three decimals.

Crew lines add up, even for the same crew, camp and night, so a repeated line takes its room twice.

### Mistakes in the input

An unknown field or place, a repeated id, or crews that overfill a camp stop the whole draw, so that
the mistake can be mended before anyone has won. So do these dates, which may be left over from last
year's file:
- A closure that shares no night with the season. One shared night is enough.
- A nightly capacity for a date outside the season, unless a crew stays at that camp on that night.
- A crew line that has no night in any calendar year that the season touches. A crew may work before
  and after the season, and its stay may run from years ago, or on to 9999.

One mistake is named at a time, and these come after the draw's others. **A wrong date that passes
these rules isn't caught,** such as the wrong day of the season, or the wrong year on just one end
of a closure or a stay. Last year's capacity passes at a camp where a crew has stayed since then. In
a season that runs over the new year, a crew line from the season before may pass too.

If the file is well-formed JSON, a mistake in a camp or a trailhead is given with its name and
field, as in `"trail.camps.Birch Creek.closures[0]": the first night is after the last`.

### Who counts as one person

A person is any text that identifies them, and a member number is safest. Names are matched in the
same way in the draw, in late applications and in changes, and the results show them as typed.
- Case is ignored, and so is how an accent was typed.
- The curly apostrophes that phones type, U+2018 and U+2019, count as the straight one.
- Invisible characters are ignored. Those are Unicode's default-ignorable characters, the control
  characters that aren't spaces, and U+FFF9 to U+FFFB.
- Surrounding spaces are ignored, and any run of spaces between words counts as one. A space is any
  of Unicode's white space, U+2800 (the Braille blank) or U+1D159.
- A name with nothing but spaces and invisible characters is blank, and is refused.

**Any other spelling is another person,** with a chance of its own. That includes ONeil for O'Neil,
full-width letters, a look-alike such as U+02BC for the apostrophe, and any other character that a
font happens to leave blank. Case follows Unicode's default rules, so "Işık" and "IŞIK" are two
people.

## How the draw goes

1. **Crews come first.** They get their room even at a closed camp or outside the season.
2. **Everyone has one chance.** An application is set aside if it lists someone who has already
   entered on an earlier one.
3. **Tickets decide the order.** A party has one ticket, and one more for each earlier loss. Ticket
   N, from 0, is the SHA-256 of `SEED:ID:N`, and parties go in the order of their lowest tickets.
   Anyone can check one with `printf 'spring:A-1:0' | sha256sum`.
4. **Each party** gets the first of its trips that can be made to fit. A trip is tried as asked,
   then on other permitted dates, and then, if it allows that, through neighboring camps, on the
   dates that it asked for and then on the others. Nearer dates come first, and earlier before
   later. On those dates, as few camps change as possible.
   - A neighbor is the next camp up or down the trail. A change of camp never turns a day's walk
     around, or makes or breaks a layover. A party may still ask to double back.
   - That includes the walks in and out: a changed first or last camp is never on the opposite side
     of its trailhead from the one that was asked for. A walk in or out of 0 km, whether asked for
     or given, has no direction.
   - If the dates or any camp change, every day has to be within `max_daily_km`, including the walks
     in and out.
5. **Each trip that failed** is reported with the night that defeated it: the first night, on the
   dates that it asked for, that no permitted route gets past. The walk in counts as part of the
   first night, and the walk out as part of the last. The reason is about the camp that was asked
   for, and is `out_of_season`, `closed`, `full` (for a party of this size) or `out_of_reach` (it
   has room, but no permitted route leads through it).

## After the draw

Each cancellation, late application, closure or change goes at the end of `updates`, and the rest of
the input [has to stay as it was](#record-an-update).

The waiting list starts as the draw's unsuccessful parties, in the order drawn.
- With **`cancel`**, the party gives up its whole permit, or leaves the list.
- A late **`application`** joins the end of the list, whatever its earlier losses. It's set aside
  instead if it lists someone whose party holds a permit or is waiting. People who cancelled may
  apply again.
- A **`closure`** closes the camp to hikers on those nights. That affects each permit that stays
  there on such a night, on or after `on`. If the permit's first night is after `on`, it's revoked
  whole, and those parties go to the head of the list in order of issue. Otherwise it stands, and
  the party is listed as on the trail, for rangers to contact.
- A **`change`** gives the party a whole new list of people, and a size that may be smaller, larger
  or the same. A permit keeps its dates, its camps and its place in the order of issue, and any room
  that it gives up is free for others. A waiting party keeps its place on the list. From then on the
  party has its new people and size, in its turns and in `permits`. Someone who was dropped may
  apply again.

After each update, every waiting party gets a turn, in order, by steps 4 and 5 above. Winners leave
the list, the others keep their places, and a permit is never upgraded. No night on or before `on`
can be booked, though a trip may move later as permitted. A defeat on such a night has the reason
`too_late`, ahead of any other.

If there are updates, the results gain `after_draw`. It has `updates`, `permits` (the outcomes now
held, in order of issue) and `waiting` (ids, in order). Each update has `on`, `revoked` and
`on_trail` (ids), `set_aside` (as in the draw), and `turns`, the outcome of each party that won or
has just joined the list. A changed party hasn't just joined, so its turn is reported only if it
wins.

### Examples of a change and a closure

[examples/updates/](examples/updates) has whole inputs, and what each prints.

In smaller_party.json, B holds a permit for four. With this update,

    {"on": "2027-06-01", "change": {"id": "B", "people": ["bo"], "party_size": 2}}

the draw's report is followed by:

```text
update 1, 2027-06-01: B changed to a party of 2
A, party of 2: granted
  choice 1, from South Gate
    2027-07-10  8 km to Alder Flat
    2027-07-11  8 km to Birch Creek
    next day    16 km to South Gate
now 2 with permits, 1 waiting
```

In on_the_trail.json, B, C and D have set out by July 10, and A hasn't. With this update,

    {"on": "2027-07-10", "closure": {"camp": "Birch Creek", "nights": {"first": "2027-07-09", "last": "2027-07-11"}}}

the draw's report is followed by:

```text
update 1, 2027-07-10: Birch Creek closed from 2027-07-09 to 2027-07-11
A: revoked
B: on the trail
D: on the trail
A, party of 1: granted
  choice 1, 1 day later, from South Gate
    2027-07-12  16 km to Birch Creek
    next day    16 km to South Gate
now 4 with permits, 0 waiting
```

### Mistakes in an update

An update of no kind, or of several, is malformed input. These mistakes also stop the whole run. The
draw's own are named first, and then the earliest update's, as "update N", counting from 1:
- `on` is before the previous update's, more than 270 days before the season's first night, or after
  its last night.
- A closure's last night is before its `on`. It may end on that very date.
- A cancelled or changed id neither holds a permit nor is waiting.
- A late application repeats any earlier id, or names an unknown place.
- A closure names an unknown camp, or shares no night with the season.
- A change lists someone from another party that holds a permit or is waiting. To move them, first
  drop them from that party, or cancel it.
- A change makes a party with a permit larger, and one of the permit's nights is on or before `on`,
  or has too little room for the extra people. The first such night is named.

### What the office has to check

**Run the file before you confirm a change.** If it's refused, take that update out, and the party
keeps what it had.

**A change that replaces everyone hands the permit to other people,** or the place on the list. The
program allows it without a warning, even if they lost the draw or never applied. So before you
record a change, check who stays in the party, or a permit could be sold or passed on.

**A wrong `on` that passes those rules isn't caught,** so check it, above all on a closure.
- A date that's too early passes as far back as the previous update's, or on the first update, as
  far as 270 days before the season. That covers a wrong day or month, and last year's date once the
  season is past its 95th night. Nights that have passed can then be booked, and a party on the
  trail may be revoked and not listed for the rangers.
- A date that's too late passes up to the season's last night, though on a closure only up to its
  own last night too. A party that stays only on the closed nights before that date keeps its permit
  and is listed nowhere, and one that's still at home may be taken to be on the trail. Free nights
  up to that date go to nobody.

## The command

The command takes `--seed TEXT`, and the input's file. With no file, it reads standard input. The
seed is any UTF-8 text that isn't empty. This draw has a swapped camp, a moved trip and an
application that's set aside:

    tmp/main --seed spring examples/season.json

It prints:

```text
1. A-3, party of 3: unsuccessful
  choice 1, defeated by 2027-07-12: Birch Creek has too little room
2. A-1, party of 4: granted
  choice 1, from South Gate
    2027-07-10  11 km to Alder Flat
    2027-07-11  8.5 km to Birch Creek, in place of Cedar Pass
    2027-07-12  18.7 km to Dipper Lake
    next day    13.8 km to North Gate
3. A-2, party of 2: granted
  choice 1, defeated by 2027-07-08: Dipper Lake is closed
  choice 2, 1 day later, from South Gate
    2027-07-11  11 km to Alder Flat
    2027-07-12  15 km to Cedar Pass
    2027-07-13  12.2 km to Dipper Lake
    next day    13.8 km to North Gate
A-4: set aside, as bo entered on A-1
2 granted, 1 unsuccessful, 1 set aside
```

`--json` prints the same results as JSON.

The command exits with 1 for a mistake in the input, 2 for a wrong option or a file that can't be
read, and 3 if output was lost. A pipe that's closed early, as by `head`, ends it quietly with 141.

## The library

Another Stet project adds the library from this folder, DIR, and needs to grant it nothing:

    stet new office tool empty
    cd office
    stet add DIR trail/permits

`draw(input, seed)` returns the `Results`, or fails with a `Problem`. It's the same function that
the command calls, and uses no files, clock or other source of chance. Save this as src/main.stet:

```stet
import json
import time { Date }
import trail/permits { Application, Input, Nights, Trip, draw }

const source = `
  {
    "trail": {
      "season": {"first": "2027-07-01", "last": "2027-09-15"},
      "trailheads": {"South Gate": 0},
      "camps": {"Alder Flat": {"km": 11, "capacity": 6}}
    },
    "applications": []
  }
  `

fn main() {
  // An input can be read from JSON, and any part of it can be built in code.
  var input = json.decode_strict<Input>(source)
  trip = Trip {
    start: "South Gate",
    first_night: july(2027, 10),
    camps: ["Alder Flat"],
    finish: "South Gate",
  }

  input.applications.push(
    Application { id: "A-1", people: ["ann"], party_size: 2, max_daily_km: 20, trips: [trip] }
  )
  print_draw(input)

  last_year = Nights { first: july(2026, 1), last: july(2026, 10) }
  input.trail.camps["Alder Flat"].closures.push(last_year)
  print_draw(input)
}

fn print_draw(input: Input) {
  results = draw(input, "spring") catch problem {
    match problem {
      :closure_out_of_season(camp, first) => Console.print("Is {camp} really closed on {first}?")
      else => Console.print("{problem}")
    }

    return
  }

  for outcome in results.drawn {
    permit = outcome.permit else continue
    for stay in permit.stays { Console.print("{outcome.application}: {stay.camp}, {stay.night}") }
  }
}

fn july(year: Int, day: Int) -> Date { Date.of(year, 7, day) else panic("July has that day") }
```

Then `stet run` prints:

```text
A-1: Alder Flat, 2027-07-10
Is Alder Flat really closed on 2026-07-01?
```

[permits.stet](permits.stet) lists every type, and [src/problem.stet](src/problem.stet) has a case
for each mistake. An update's is wrapped in `in_update`, with its number. The input's fields are
named as in [the JSON](#the-input), and the results' as in `--json`.
[examples/caller.stet](examples/caller.stet) uses them all.
- Read JSON with `decode_strict`, as the command does. Plain `decode` skips a misspelled field,
  which could drop a closure or a crew.
- A value that breaks its type's rule, such as a trip with no camps, is a `json.Error` when it's
  read, and a panic if it's built in code.
- Only the command refuses an empty seed.

## Time and memory

A season of 100,000 applications, with three trips each among 300 camps, takes about 2 seconds and
550 MB. test/large.py audits a smaller one from the command's output. The time grows with the dates
that a blocked trip may move to, and with the crew plans and closures at each camp. The memory grows
with the square of the number of camps that share one kilometer.

10,000 applications with 2,000 updates take 1 to 4 seconds, or up to 8 on a short trail where every
party would take any date. test/large_updates.py audits three such seasons, one with changes. Unless
it has just changed, a waiting party is only tried on the dates that pass through room that the
update gave up, and it's proved that this misses nothing. So the time grows with the number of
parties that want each freed night and still can't go. In a season built so that all 10,000 did,
1,000 times over, it took 80 seconds. Trips of 60 to 120 nights can make it just as slow.

An update only looks at the permits of its own party, or those at the camp that it closes. With
100,000 permits and nobody waiting, 20,000 cancellations, changes or late applications take about 2
seconds, and 2,000 closures about 3. test/many_permits.py times each kind.
