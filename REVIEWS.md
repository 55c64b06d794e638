# Reviews

## 2027-01-09, at 50bc0e4: no bug found

### What I tried
- 6,000 random small seasons over the new year, against a brute-force model written for this review.
  They had tied kilometers, layovers, crews and all four kinds of update, with 8,700 changes applied
  and 20,800 updates refused. Every result agreed, and so did the update and mistake that was named.
- Changes at the edges: growing on and just before the first night, into room that had been given
  away, the same change twice, and sizes from -1 to 2^63.
- Odd files: cut short, doubled, UTF-16, with a byte order mark, behind a link, with repeated or null
  fields, and the program's own output. Each was read rightly or refused, with no panic.
- Names that differ by case, spacing or invisible characters, and names that try to forge a line.
- Up to 100,000 applications with 2,000 changes (11 s), two months' closure of a fifth of the camps,
  2,000 closures, 13,500 crew lines, and a season of the whole calendar.
- The library from another project, by test/library.py.

### For the owner to decide
None of these breaks a written rule, but each could hurt someone. The inputs are
examples/updates/smaller_party.json with the seed `spring`, and other updates in place of its own. B
(bo and flo) wins July 10 and 11, and C (cy) and A (ann) wait.

1. **A mistyped `on` passes without warning.** Close Birch Creek for July 11, with `on` typed as
   2027-08-01 for 2027-07-01. B keeps its permit for the closed camp, and isn't listed as revoked or on
   the trail. README.md warns only of an `on` that's too early. That's real too: with 2026-07-11 for
   2027-07-11, B is revoked while on the trail, and isn't listed for the rangers. Should a closure
   that ended before its `on`, or an `on` long before the season, be refused?
2. **A change gets around "one chance".** Cancel C, and change B to `["cy"]`: cy lost the draw, and now
   holds the winner's permit. So someone can enter under many friends' names and step into whichever
   wins, or sell a permit. Should one of the people who applied have to stay in the party?
3. **A finished trip still blocks its people.** On August 20, flo applies for September 1, when the
   camps are empty, and is set aside because of B's trip in July. So is cy, because C still waits for
   dates that have passed. The office has to cancel the old party first, and use a new id.
4. **Listing a stranger knocks out their application.** Add bo to A, which was received first. B is
   set aside, and flo loses the chance too.
5. **A change that can't be granted stops the whole run,** as NOTES.md asks about. Shrink B to 2, so
   that A wins, and then grow it to 4. Nothing is printed but the mistake until that update is removed.
6. **A party that cancels on the trail is unknown to the rangers.** Cancel B on July 10, and then close
   Birch Creek for July 11. Nobody is listed as on the trail, though B may still be walking out.
7. **The daily limit doesn't bind a trip as asked.** With `max_daily_km` 5, B is granted days of 8, 8
   and 16 km, with no warning.
8. **Names that many would call the same are two people:** O'Neil with a straight and a curly
   apostrophe, which phones swap unasked, and a name in full-width letters. Each gets its own chance.
9. **A wrong year on one end of a closure passes.** Alder Flat closed from 2026-07-20 (for 2027-07-20)
   to 2027-07-21 defeats all three parties.
10. **Very long trips make updates slow.** Take 10,000 applications, each with three trips of 60 to 120
    nights among 150 camps of 40 places, 14 days' leeway either way, and neighbors allowed. The draw
    takes 6 s. With 2,000 winners each a person smaller it takes 77 s, or 58 s if they cancel, and
    every further update repeats that. With trips of 14 to 28 nights among 50 camps, it's 5 s.

## 2027-01-09, at 50c7fa3: two bugs

### What I tried
- 2,000 random seasons with extreme values (the ends of the calendar, a leap day, the largest sizes,
  distances and leeway, and empty names), each run again after every one of 11 updates. None panicked,
  the text always said what `--json` said, and no update rewrote an earlier line.
- About 80 ways to write a number, a date or a key, such as exponents, quoted numbers, times of day and
  keys repeated through escapes. Each was read rightly or refused.
- Every change of case and of accent form in Unicode 14, and every format, control and space character,
  in a person's name.
- Repeated, misplaced and misspelled options, and closed or full streams.
- Large seasons of other shapes: 30,000 late applications (10 s), six camps closed day by day for two
  months (9 s), 60 trips for each party, up to 65,535 losses, and many cancellations.

Unless it says otherwise, an input below is examples/updates/smaller_party.json without its update,
with the seed `spring`. B (bo and flo) wins July 10 and 11.

### Bugs
1. **A blank character gives a person a second chance, and a second permit.**
   - Input: give C the people `["bo\u2800"]` and the first night 2027-07-20. U+2800 is the Braille
     blank, which shows nothing, and is what people commonly paste to get an invisible character.
   - Right answer: C is set aside, as it is with `"bo\u200b"`. SPEC.md gives a person one chance, and
     README.md says that invisible characters and surrounding spaces are ignored. Unlike a look-alike
     letter, NOTES.md doesn't leave this to the office.
   - What it did: B and C are both granted, with "0 set aside". A late application under that name is
     granted too, and `["\u2800"]` passes as a person, where `["\u200b"]` is refused as blank. U+1D159
     and U+FFF9 also get a second permit.
2. **Cancellations take minutes in a large season, even when nobody is waiting.**
   - Input: a season from 2027-01-01 to 2027-05-30, a trailhead T at km 0, and camps C0 to C299 of 24
     places, with Cn at km n. Application Ai, for i from 0 to 99,999, has the person pi, a size of 2
     and a limit of 20 km. Its one trip, from T to T, starts `i / 300 % 140` days into the season, and
     spends four nights at camps i to i + 3, modulo 300. Everyone wins. Then A0, A5, A10 and every
     fifth party cancel, all on 2026-12-01.
   - Right answer: a few seconds. The draw alone takes 0.9 s, and no cancellation gives anyone a turn.
     README.md offers seasons of 100,000, and says that the time for updates grows with the parties
     that want the freed nights. Here there are none.
   - What it did: 180 s, which every further update repeats. With a fifth cancelling, 10,000
     applications take 0.9 s, 25,000 take 7 s, and 50,000 take 27 s. A random season of 100,000, with
     70,562 winners and 20,000 cancellations, took 205 s. So it takes tens of thousands of permits to
     hurt.

### For the owner to decide
These break no written rule, and aren't among the last review's.

1. **A crew can't be added after the draw.** No update does that, or lowers a capacity, so a storm
   repair has to close the whole camp or go in `crew_plans`. Add a crew of one there, at Birch Creek on
   July 11. B is now unsuccessful and C is granted, as if the draw had always gone so. README.md warns
   against such edits, but offers no other way to hold the room.
2. **A closed camp can't be reopened.** On June 1, close Birch Creek until September 15 for a fire. If
   it's out by July, no update can say so, and a July application for August 20 loses with "Birch Creek
   is closed". Shortening the old update would rewrite everything since.
3. **A closure on the morning of a trip doesn't revoke it.** On July 10, close Alder Flat for that
   night. B is "on the trail" and keeps its permit for the closed camp, though it may still be at home.
   It gets no turn for another trip.
4. **A revoked party can be moved to tomorrow.** Keep only B, with `days_earlier` 5. On July 7, close
   Birch Creek from July 10 to 15. B, which planned for July 10, now holds a permit from July 8. Should
   a new permit need some days' notice?
5. **A wrong year on a trip uses up the party's chance.** With B's first night typed as 2026-07-10, the
   draw goes ahead, and B loses as out of season. Its corrected application is then set aside until B
   is cancelled. A closure with that slip would have stopped the draw.
6. **The results don't say which seed made them,** in text or JSON. And `--seed a --seed spring` takes
   the last without a word, though with `a` the winner is A.
7. **Some mistakes in a camp don't name the camp.** A closure from July 20 to July 10 gives
   `"trail.camps.*.closures[0]": the first night is after the last`. In a file that's all on one line,
   as a program may write it, there's no line number to go by either.
8. **Parties that would take any date make the draw slow,** as README.md hints. 20,000 of them, with
   three trips each among 30 camps open all year, take 7 s. With 120 crew lines, 52 closures and a
   capacity for every night at each camp, they take 60 s. With 20 sites at each of 10 kilometers and a
   season of 100 nights, they take about as long.
