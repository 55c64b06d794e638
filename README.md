# Trail Campsite Permit Draw

Draws permits for multiday hikes that need space at a different camp each night, after reserving
room for maintenance crews. After the draw, it follows cancellations, late applications, closures
and changes to a party, and keeps a waiting list. It's a library, with a small command that drives it.

## The command

    stet build
    tmp/main --seed spring examples/season.json

prints:

```text
1. A-3, party of 3: unsuccessful
  choice 1, defeated by 2027-07-12: Birch Creek has too little room
2. A-1, party of 4: granted
  choice 1, from South Gate
    2027-07-10  11 km to Alder Flat
    2027-07-11  8.5 km to Birch Creek, in place of Cedar Pass
    2027-07-12  18.7 km to Dipper Lake
    next day    13.8 km to North Gate
3. A-2, party of 2: granted
  choice 1, defeated by 2027-07-08: Dipper Lake is closed
  choice 2, 1 day later, from South Gate
    2027-07-11  11 km to Alder Flat
    2027-07-12  15 km to Cedar Pass
    2027-07-13  12.2 km to Dipper Lake
    next day    13.8 km to North Gate
A-4: set aside, as bo entered on A-1
2 granted, 1 unsuccessful, 1 set aside
```

`--json` prints the same results as JSON. With no file, it reads standard input. It exits with 1 for
a mistake in the input, 2 for a wrong option or a file that can't be read, and 3 if output was lost.
A pipe that's closed early, as by `head`, ends it quietly with 141. The seed is any UTF-8 text that
isn't empty.

## The library

Another Stet project adds the library from this folder, DIR, and needs to grant it nothing:

    stet new office tool empty
    cd office
    stet add DIR trail/permits

`draw(input, seed)` returns the `Results`, or fails with a `Problem`. It's the same function that the
command calls, and uses no files, clock or other source of chance. With this as src/main.stet:

```stet
import json
import time { Date }
import trail/permits { Application, Input, Nights, Trip, draw }

const season = `
  {
    "trail": {
      "season": {"first": "2027-07-01", "last": "2027-09-15"},
      "trailheads": {"South Gate": 0},
      "camps": {"Alder Flat": {"km": 11, "capacity": 6}}
    },
    "applications": []
  }
  `

fn main() {
  // An input can be read from JSON, and any part of it can be built in code.
  var input = json.decode_strict<Input>(season)
  trip = Trip {
    start: "South Gate",
    first_night: july(2027, 10),
    camps: ["Alder Flat"],
    finish: "South Gate",
  }

  input.applications.push(
    Application { id: "A-1", people: ["ann"], party_size: 2, max_daily_km: 20, trips: [trip] }
  )
  print_draw(input)

  last_year = Nights { first: july(2026, 1), last: july(2026, 10) }
  input.trail.camps["Alder Flat"].closures.push(last_year)
  print_draw(input)
}

fn print_draw(input: Input) {
  results = draw(input, "spring") catch problem {
    match problem {
      :closure_out_of_season(camp, first) => Console.print("Is {camp} really closed on {first}?")
      else => Console.print("{problem}")
    }

    return
  }

  for outcome in results.drawn {
    permit = outcome.permit else continue
    for stay in permit.stays { Console.print("{outcome.application}: {stay.camp}, {stay.night}") }
  }
}

fn july(year: Int, day: Int) -> Date { Date.of(year, 7, day) else panic("July has that day") }
```

`stet run` prints:

```text
A-1: Alder Flat, 2027-07-10
Is Alder Flat really closed on 2026-07-01?
```

[permits.stet](permits.stet) lists every type, and [src/problem.stet](src/problem.stet) has a case
for each mistake. An update's is wrapped in `in_update`, with its number. The input's fields are
named as in the JSON below, and the results' as in `--json`.
[examples/caller.stet](examples/caller.stet) uses them all.
- Read JSON with `decode_strict`, as the command does. Plain `decode` skips a misspelled field, which
  could drop a closure or a crew.
- A value that breaks its type's rule, such as a trip with no camps, is a `json.Error` when it's
  read, and a panic if it's built in code.
- Only the command refuses an empty seed.

## The input

[examples/season.json](examples/season.json) is a whole one. Fields in *italics* may be left out.

| Part | Fields |
|-|-|
| input | `trail`, *`crew_plans`*, `applications` in the order that they were received, *`updates`* in the order that they happened |
| trail | `season` (nights), `trailheads` (a kilometer for each name), `camps` (a camp for each name) |
| camp | `km`, `capacity` in people, *`nightly_capacity`* (for the dates that differ), *`closures`* (a list of nights) |
| crew plan | `crew`, `size`, `camp`, `nights` |
| application | `id`, `people`, `party_size`, *`earlier_losses`* (0 to 65,535), `max_daily_km`, `trips` with the favorite first |
| trip | `start` and `finish` trailheads, `first_night`, `camps` (one for each night), *`days_earlier`*, *`days_later`*, *`allows_neighbors`* |
| update | `on`, and exactly one of `cancel` (an id), `application`, `closure` and `change` |
| an update's closure | `camp`, `nights` |
| change | `id`, `people`, `party_size`, as in an application |
| nights | `first` and `last`, both included |

The trail is one line, and each place is at a kilometer along it, with up to three decimals. An
unknown field or place, a repeated id, or crews that overfill a camp stop the whole draw, so that
the mistake can be mended before anyone has won. So do these dates, which may be left over from last
year's file:
- A closure that shares no night with the season. One shared night is enough.
- A nightly capacity for a date outside the season, unless a crew stays at that camp on that night.
- A crew line that has no night in any calendar year that the season touches. A crew may work before
  and after the season, and its stay may run from years ago, or on to 9999.

One mistake is named at a time, and these come after the draw's others. **A wrong date that passes
these rules isn't caught,** such as the wrong day of the season, or the wrong year on just one end
of a closure or a stay. Last year's capacity passes at a camp where a crew has stayed since then. In
a season that runs over the new year, a crew line from the season before may pass too.

If the file is well-formed JSON, a mistake in a camp or a trailhead is given with its name and field,
as in `"trail.camps.Birch Creek.closures[0]": the first night is after the last`.

Crew lines add up, even for the same crew, camp and night, so a repeated line takes its room twice.

A person is any text that identifies them, and a member number is safest. Names are matched in the
same way in the draw, in late applications and in changes, and the results show them as typed.
- Case is ignored, and so is how an accent was typed.
- The curly apostrophes that phones type, U+2018 and U+2019, count as the straight one.
- Invisible characters are ignored. Those are Unicode's default-ignorable characters, the control
  characters that aren't spaces, and U+FFF9 to U+FFFB.
- Surrounding spaces are ignored, and any run of spaces between words counts as one. A space is any
  of Unicode's white space, U+2800 (the Braille blank) or U+1D159.
- A name with nothing but spaces and invisible characters is blank, and is refused.

**Any other spelling is another person,** with a chance of its own. That includes ONeil for O'Neil,
full-width letters, a look-alike such as U+02BC for the apostrophe, and any other character that a
font happens to leave blank. Case follows Unicode's default rules, so "Işık" and "IŞIK" are two people.

## How the draw goes

1. **Crews** get their room first, even at a closed camp or outside the season.
2. **One chance each.** An application is set aside if it lists someone who has already entered on
   an earlier one.
3. **The order.** A party has one ticket, and one more for each earlier loss. Ticket N, from 0, is
   the SHA-256 of `SEED:ID:N`, and parties go in the order of their lowest tickets. Anyone can check
   one with `printf 'spring:A-1:0' | sha256sum`. Choose the seed after applications close, since
   someone who knows it could pick a lucky id.
4. **Each party** gets the first of its trips that can be made to fit. A trip is tried as asked, then
   on other permitted dates, and then, if it allows that, through neighboring camps, on the dates
   that it asked for and then on the others. Nearer dates come first, and earlier before later. On
   those dates, as few camps change as possible.
   - A neighbor is the next camp up or down the trail. A change never turns a day's walk around, or
     makes or breaks a layover. A party may still ask to double back.
   - That includes the walks in and out: a changed first or last camp is never on the opposite side
     of its trailhead from the one that was asked for. A walk in or out of 0 km, whether asked for
     or given, has no direction.
   - If the dates or any camp change, every day has to be within `max_daily_km`, including the walks
     in and out.
5. **Each trip that failed** is reported with the night that defeated it: the first night, on the
   dates that it asked for, that no permitted route gets past. The walk in counts as part of the
   first night, and the walk out as part of the last. The reason is about the camp that was asked
   for, and is `out_of_season`, `closed`, `full` (for a party of this size) or `out_of_reach` (it
   has room, but no permitted route leads through it).

## After the draw

Add each cancellation, late application, closure or change to the end of `updates`, and run the file
again.

**Once the draw is announced, leave the seed and the rest of the input untouched,** and the earlier
updates too. Every run makes the draw again, so any other edit, such as removing an application or
adding to a camp's `closures`, can take permits from winners. The program can't tell that it happened.

[examples/updates/](examples/updates) has whole inputs, and what each prints. With this update,

    {"on": "2027-07-10", "closure": {"camp": "Birch Creek", "nights": {"first": "2027-07-09", "last": "2027-07-11"}}}

the draw's report for on_the_trail.json is followed by:

```text
update 1, 2027-07-10: Birch Creek closed from 2027-07-09 to 2027-07-11
A: revoked
B: on the trail
D: on the trail
A, party of 1: granted
  choice 1, 1 day later, from South Gate
    2027-07-12  16 km to Birch Creek
    next day    16 km to South Gate
now 4 with permits, 0 waiting
```

The waiting list starts as the draw's unsuccessful parties, in the order drawn.
- **`cancel`.** The party gives up its whole permit, or leaves the list.
- **`application`.** It joins the end of the list, whatever its earlier losses. It's set aside instead
  if it lists someone whose party holds a permit or is waiting. People who cancelled may apply again.
- **`closure`.** The camp closes to hikers on those nights. That affects each permit that stays there
  on such a night, on or after `on`. If the permit's first night is after `on`, it's revoked whole,
  and those parties go to the head of the list in order of issue. Otherwise it stands, and the party
  is listed as on the trail, for rangers to contact.
- **`change`.** The party gets a whole new list of people, and a size that may be smaller, larger or
  the same. A permit keeps its dates, its camps and its place in the order of issue, and any room that
  it gives up is free for others. A waiting party keeps its place on the list. From then on the party
  has its new people and size, in its turns and in `permits`. Someone who was dropped may apply again.

In smaller_party.json, B holds a permit for four. With this update,

    {"on": "2027-06-01", "change": {"id": "B", "people": ["bo"], "party_size": 2}}

the draw's report is followed by:

```text
update 1, 2027-06-01: B changed to a party of 2
A, party of 2: granted
  choice 1, from South Gate
    2027-07-10  8 km to Alder Flat
    2027-07-11  8 km to Birch Creek
    next day    16 km to South Gate
now 2 with permits, 1 waiting
```

After each update, every waiting party gets a turn, in order, by steps 4 and 5 above. Winners leave
the list, the others keep their places, and a permit is never upgraded. No night on or before `on` can
be booked, though a trip may move later as permitted. A defeat on such a night has the reason
`too_late`, ahead of any other.

If there are updates, the results gain `after_draw`. It has `updates`, `permits` (the outcomes now
held, in order of issue) and `waiting` (ids, in order). Each update has `on`, `revoked` and `on_trail`
(ids), `set_aside` (as in the draw), and `turns`, the outcome of each party that won or has just joined
the list. A changed party hasn't just joined, so its turn is reported only if it wins.

An update of no kind, or of several, is malformed input. These mistakes also stop the whole run. The
draw's own are named first, and then the earliest update's, as "update N", counting from 1:
- `on` is before the previous update's, more than 270 days before the season's first night, or after
  its last night.
- A closure's last night is before its `on`. It may end on that very date.
- A cancelled or changed id neither holds a permit nor is waiting.
- A late application repeats any earlier id, or names an unknown place.
- A closure names an unknown camp, or shares no night with the season.
- A change lists someone from another party that holds a permit or is waiting. To move them, first
  drop them from that party, or cancel it.
- A change makes a party with a permit larger, and one of the permit's nights is on or before `on`,
  or has too little room for the extra people. The first such night is named.

**Run the file before you confirm a change.** If it's refused, take that update out, and the party
keeps what it had.

**A change that replaces everyone hands the permit to other people,** or the place on the list. The
program allows it without a warning, even if they lost the draw or never applied. So before you
record a change, check who stays in the party, or a permit could be sold or passed on.

**A wrong `on` that passes those rules isn't caught,** so check it, above all on a closure.
- Too early: any date back to the previous update's, or on the first update, to 270 days before the
  season. That covers a wrong day or month, and last year's date once the season is past its 95th
  night. Nights that have passed can then be booked, and a party on the trail may be revoked and not
  listed for the rangers.
- Too late: any date up to the season's last night, and for a closure, up to its own last night too.
  A party that stays only on the closed nights before that date keeps its permit and is listed
  nowhere, and one that's still at home may be taken to be on the trail. Free nights up to that date
  go to nobody.

NOTES.md has the choices that were made where the spec is silent.

## What's proved, and what's tested

The claims are on `draw`, in permits.stet. Their terms are in src/rules.stet,
src/turn_rules.stet, src/entry_rules.stet and src/update_rules.stet, and read only the input and the
results.

Proved of every call of `draw` that doesn't panic:
- The input is refused if it repeats an id, names a place that isn't on the trail, has crews
  that overfill a camp, has a closure, a nightly capacity or a crew line that breaks the rules
  for dates above, or has an update with one of the mistakes above.
- No other input is refused. One part of this is only tested: that a party with a permit may grow
  whenever it's in time and there's room.
- No draw is made with a camp's own closure or a crew line that lies wholly in years before the
  season's, or wholly in years after.
- No update is dated a year or more before any of the season's first 95 nights.
- No camp exceeds its capacity on any night, counting the hikers and every planned crew in full.
- A party gets every night of one of its trips, in the season and at open camps, or gets none.
- Dates move only as far as the party permitted, and camps change only if it allowed that.
- A changed camp is a neighbor of the one that was asked for. No change of camp turns a day around,
  including the walks in and out, or makes or breaks a layover or other 0 km day between camps.
- No day of an altered trip is longer than the party's limit.
- A permit has each day's real distance, and names the camp that was asked for on just the nights
  that were changed.
- A party gets the first of its trips that has room in any way that it permitted, counting only the
  crews and the earlier winners. If that trip has room as asked, it isn't altered.
- Each trip before that one, or every trip if the party loses, has a defeat with the night, the camp
  and the reason that step 5 describes.
- Nobody is listed on two applications in the draw. An application is set aside just when it lists
  someone who has entered on an earlier one. It then gets one notice, which names that person and
  that application. The notices are in the order received.
- Parties go in the order of their lowest tickets, which are as step 3 describes.

Those are about the draw itself. Proved after every update:
- No camp exceeds its capacity, counting the crews and the permits then held.
- Each party that entered and hasn't cancelled has one permit or one place on the list, and nobody is
  in two of those parties. A late application is set aside just when it lists someone in one, and its
  notice names that person and party.
- A permit is kept unless its party cancels or a closure revokes it. Only that party's change alters
  it, and never its dates, its camps or its place in the order of issue.
- A closure reports each party that it affects, and no other, as revoked or on the trail, in order of
  issue.
- Each permit has its party's latest people and size, and each turn has those that the party had
  then. A party with a permit never grows on or after its first night.
- The list is in the order described above, so a change costs nobody their place. Nobody is served
  while a party ahead of them has a permitted trip that can be booked, and nobody is left waiting who
  has one.
- A turn is reported just when the party wins or has just joined the list. It meets the draw's rules
  for permits and defeats, counting the permits then held, and books no night that's closed or too
  late.
- No permit stays at a camp on a night that an update closed, unless the trip had begun by that
  update's `on`.

It's also proved that more earlier losses never put a party behind a rival that it was ahead of, with
the same seed. The compiler checks that `draw` uses no clock, file or random numbers.

Where the proofs stop:
- Each rule is proved of one run. The office runs the file again for every update, and it's only
  tested that the new run repeats the draw and the earlier updates. Keeping a permit or a place from
  one run to the next depends on that.
- They take the input at its word. "Too late" and "on the trail" go by each update's `on`, even a
  mistyped one that passes. "One chance" covers only the people who are listed for the draw, so a
  change can still put someone who lost, or was set aside, on a winner's permit.
- They don't show that `draw` never panics or runs out of memory. Its lookups by name, its dates and
  its sums are checked at run time.
- They rely on the claims of Stet's libraries, such as for SHA-256, dates and sorting, and assume
  nothing about this project's own code.
- Two names are one person if `person_key`, in src/application.stet, gives them the same key. The
  claims share that function with the code, so they don't check it.
- They end at the `Results`, and say nothing about what the command reads or prints.

Only tested:
- Which alteration is chosen when several have room: other dates before other camps, the nearest
  dates, the fewest changes, and the ties. A slow model checks this. It tries every route, and
  gives every waiting party a whole turn after each update.
- That case, spacing, invisible characters, curly apostrophes and how an accent was typed don't make
  a new person, and that any other character does.
- That a party's chance is its share of the tickets, and that applying again changes nothing about
  the draw.
- That the order in which camps and crews are listed doesn't matter.
- What a refusal says: that it names the right mistake, update, person and night, and which comes
  first when there are several.
- That damaged input and the largest numbers don't cause a panic.
- That long runs of nights, and an application with long texts and lists, take little memory.
- Reading the JSON and the seed, and printing the results.
- That another project can add the library with no grants, run the example above, and get the
  command's results and refusals.

Checked at run time, as the input is read: the ranges of its numbers and dates, that no party or
trip is empty, that no party lists more people than its size, and that an update is of one kind.

A season of 100,000 applications, with three trips each among 300 camps, takes about 2 seconds and
550 MB. test/large.py audits a smaller one from the command's output. The time grows with the dates
that a blocked trip may move to, and with the crew plans and closures at each camp. The memory grows
with the square of the number of camps that share one kilometer.

10,000 applications with 2,000 updates take 1 to 4 seconds, or up to 8 on a short trail where every
party would take any date. test/large_updates.py audits three such seasons, one with changes. Unless
it has just changed, a waiting party is only tried on the dates that pass through room that the update
gave up, and it's proved that this misses nothing. So the time grows with the number of parties that
want each freed night and still can't go. In a season built so that all 10,000 did, 1,000 times over,
it took 80 seconds. Trips of 60 to 120 nights can make it just as slow.

An update only looks at the permits of its own party, or those at the camp that it closes. With
100,000 permits and nobody waiting, 20,000 cancellations, changes or late applications take about 2
seconds, and 2,000 closures about 3. test/many_permits.py times each kind.
