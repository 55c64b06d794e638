# Notes

## Open questions about the spec
None.

## Rules that must always hold
1. My party gets every night of a trip, or none.
2. No camp holds more people on a night than its capacity, counting crews and hikers together.
3. A crew always gets the room in its work plan.
4. If my trip is altered, it's only in ways that I permitted, and no day is longer than my limit.
5. Being listed on several applications gets me only one chance.
6. If I lose, no trip that I permitted had room when my turn came, and I'm told which night it was.
7. The same input and seed give the same draw, and an earlier loss never counts against me.
8. No change of camp turns any of my days around, including my walks in and out.
9. The input is refused just when it has a mistake. That includes a closure, a nightly capacity or a
   crew line whose dates don't suit the season, as README.md defines it.
10. A program that uses the library gets the same results as the command, for the same input and
    seed.

## Other rules
- A person is any text, matched as README.md says. Telling people apart beyond that is the office's
  job: a look-alike letter, or 00123 for 123, is another person, and two people of one name are one.
- Ids are the office's own, and may be any text, even an empty or a huge one.
- Crew lines add up, even for the same crew, camp and night.
- Only the season limits how far a trip may move, within the days that the party permitted.
- When a person is on several applications, the one received first counts. The later ones are set
  aside before the draw, and don't use up the chance of the others on them. So someone can knock out
  another's application by listing them first, and the office should confirm that people agreed to
  be listed.
- A party lists at least one person, and no more than its size. The draw can't tell that two
  applications share someone who isn't listed.
- Each application has one number of earlier losses, which the office supplies. It gets one ticket,
  and one more for each loss.
- The daily limit doesn't bind a trip that's granted exactly as asked. A trip that's only moved to
  other dates is altered, so the limit binds it.
- A party may ask for the same camp two nights running. The draw never makes a layover, but it keeps
  one that was asked for.
- A closure closes a camp, to hikers. Crews may stay there, and hikers may walk past. A stretch of
  trail can't be closed.
- Of the routes that change equally few camps, the draw takes the one whose last camp is nearest to
  the one that was asked for, then the same for the night before, and so on. Of two camps that are
  equally near, it takes the one at the lower kilometer, and then the first by name.
- Camps at the same kilometer are neighbors of each other, and share their other neighbors.
- Unlike a walk in or out, a day between two camps is 0 km after a change only if it was asked for
  as 0 km, and then it stays so.
