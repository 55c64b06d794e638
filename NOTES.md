# Notes

## Rules that must always hold
1. My party gets every night of a trip, or none.
2. A crew always gets the room in its work plan, and no camp holds more people on a night than its
   capacity, counting crews and hikers together, after the draw and after every update.
3. If my trip is altered, it's only in ways that I permitted. No day is longer than my limit, and
   none is turned around, including my walks in and out.
4. Being listed on several applications gets me only one chance in the draw. After every update,
   nobody is in two parties that hold permits or wait. Blank characters and curly apostrophes in my
   name don't get around that.
5. If I lose, no trip that I permitted had room when my turn came, and I'm told which night it was.
   While such a trip can be booked, I'm never left waiting, and nobody behind me on the list is
   served.
6. An earlier loss never counts against me.
7. The same input and seed give the same results, from the command or from the library. A further
   update never rewrites the draw or an earlier update.
8. The input is refused just when it has a mistake. That includes a closure, a nightly capacity or a
   crew line whose dates don't suit the season, and a mistake in an update, as README.md defines
   them.
9. I keep my permit unless I cancel or a closure revokes it. Only my own change alters it, and then
   only its people and size, never its dates or camps. A change never costs me my place on the list.
10. No update books a night on or before its own date, or at a camp that's been closed for that
    night.

## Other rules
These are the rules that neither SPEC.md nor README.md gives.

### Applications
- Ids are the office's own, and may be any text, even an empty or a huge one.
- Two people of one name are one person, and telling them apart is the office's job.
- The draw can't tell that two applications share someone who isn't listed.
- An application that's set aside doesn't use up the chance of the others on it. But someone can
  knock out another's application by listing them first, so the office should confirm that people
  agreed to be listed.
- The office supplies each application's number of earlier losses, which is one for the whole party.

### Trips
- Only the season limits how far a trip may move, within the days that the party permitted.
- The daily limit doesn't bind a trip that's granted exactly as asked.
- A party may ask for the same camp two nights running.
- Hikers may walk past a closed camp. A stretch of trail can't be closed.
- Of the routes that change equally few camps, the draw takes the one whose last camp is nearest to
  the one that was asked for, then the same for the night before, and so on. Of two camps that are
  equally near, it takes the one at the lower kilometer, and then the first by name.
- Camps at the same kilometer are neighbors of each other, and share their other neighbors.

### Updates
- A permit is held until it's cancelled or revoked, even once its trip is over, and a party waits
  until it wins or cancels, even once its dates have passed. Either keeps its people from applying
  again, or joining another party, until a change drops them.
- A party may cancel after it has set out. Its remaining nights are then given to others.
- A party that has set out may shrink or swap people. Nobody can be added for just the nights that
  are left.
- A party that's on the trail keeps its room on all of its nights, and is listed again by each
  closure that affects it.
- A revoked party starts again from its favorite trip. If it wins, its new permit is the latest
  issued.
- An id is used up even if its application was set aside or cancelled. One that was set aside
  doesn't come back when the party that it clashed with cancels or drops the person.
- A changed party's permit keeps the defeats of its earlier choices, as they were when it was
  issued.
- A waiting party may grow to any size, even one that no camp can hold.

### Refusals
- If one update has several mistakes, its date is named first. So a closure that's left over from
  last year is named as having ended, and not as being out of season.
- If a change has several mistakes, its id is named ahead of its people, and those ahead of its
  size.
- A late application's mistake stops the run even if it would have been set aside.
- A message about a malformed camp or trailhead gives just the first 100 bytes of its name.
