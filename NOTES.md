# Notes

## Open questions about the spec
1. **Are people known by name, or by a number that the office checks?** Any text is accepted. So a
   look-alike letter (Cyrillic о for o), a curly apostrophe, Turkish capitals or 00123 for 123 gets
   a second chance, and two people with the same name share one. Matching more loosely would set
   more strangers aside. The alternative is to accept only member numbers in one fixed form.
2. **Who chooses an application's id?** It's trusted as the office's: any text, even empty or huge.
   An applicant who chose it could make a set-aside notice begin like a winner's line, or swell the
   results, which repeat it in each notice that names it. The alternative is a short, fixed form.
3. **Are two lines for the same crew, camp and night one crew or two?** Both are counted, so a line
   that's repeated takes room from hikers. The alternative is to refuse the overlap.
4. **Is there a limit on how far a trip may move?** Only the season. If that's entered as ending in
   9999, a trip that permits any date and never fits takes about 0.15 s. The alternative is a limit
   on `days_earlier` and `days_later`, or on the season's length.

## Rules that must always hold
1. My party gets every night of a trip, or none.
2. No camp holds more people on a night than its capacity, counting crews and hikers together.
3. A crew always gets the room in its work plan.
4. If my trip is altered, it's only in ways that I permitted, and no day is longer than my limit.
5. Being listed on several applications gets me only one chance.
6. If I lose, no trip that I permitted had room when my turn came, and I'm told which night it was.
7. The same input and seed give the same draw, and an earlier loss never counts against me.
8. No change of camp turns any of my days around, including my walks in and out.
9. The input is refused just when it has a mistake. That includes a closure, a nightly capacity or a
   crew line whose dates don't suit the season, as README.md defines it.
10. A program that uses the library gets the same results as the command, for the same input and
    seed.

## Other rules
- When a person is on several applications, the one received first counts. The later ones are set
  aside before the draw, and don't use up the chance of the others on them. So someone can knock out
  another's application by listing them first, and the office should confirm that people agreed to
  be listed.
- A party lists at least one person, and no more than its size. The draw can't tell that two
  applications share someone who isn't listed.
- Each application has one number of earlier losses, which the office supplies. It gets one ticket,
  and one more for each loss.
- The daily limit doesn't bind a trip that's granted exactly as asked. A trip that's only moved to
  other dates is altered, so the limit binds it.
- A party may ask for the same camp two nights running. The draw never makes a layover, but it keeps
  one that was asked for.
- A closure closes a camp, to hikers. Crews may stay there, and hikers may walk past. A stretch of
  trail can't be closed.
- Of the routes that change equally few camps, the draw takes the one whose last camp is nearest to
  the one that was asked for, then the same for the night before, and so on. Of two camps that are
  equally near, it takes the one at the lower kilometer, and then the first by name.
- Camps at the same kilometer are neighbors of each other, and share their other neighbors.
- Unlike a walk in or out, a day between two camps is 0 km after a change only if it was asked for
  as 0 km, and then it stays so.
