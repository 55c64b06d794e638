# Notes

## Open questions about the spec
1. **Which application counts when a person is on several?** The one received first. The later ones
   are set aside before the draw, since leaving them in would raise that person's odds. So someone
   can knock out another's application by listing them first, and the office should confirm that
   people agreed to be listed.
2. **Must a party list everyone?** No: at least one person, and no more than its size. The draw can't
   tell that two applications share someone who isn't listed.
3. **Whose earlier losses count, and how much?** Each application has one number, which the office
   supplies. It gets one ticket, and one more for each loss.
4. **Does the daily limit bind a trip that's granted exactly as asked?** No, since the party chose
   those days and the spec limits altered trips. A trip that's only moved to other dates is altered.
5. **May a party ask for the same camp two nights running?** Yes. The spec speaks of a different camp
   each night, and the draw never makes a layover, but it keeps one that was asked for.
6. **What does a closure close?** A camp, to hikers. Crews may stay there, as they may be the reason
   for it, and hikers may walk past. A closed stretch of trail can't be expressed.

## Rules that must always hold
1. My party gets every night of a trip, or none.
2. No camp holds more people on a night than its capacity, counting crews and hikers together.
3. A crew always gets the room in its work plan.
4. If my trip is altered, it's only in ways that I permitted, and no day is longer than my limit.
5. Being listed on several applications gets me only one chance.
6. If I lose, no trip that I permitted had room when my turn came, and I'm told which night it was.
7. The same input and seed give the same draw, and an earlier loss never counts against me.

## Other rules
- Of the routes that change equally few camps, the draw takes the one whose last camp is nearest to
  the one that was asked for, then the same for the night before, and so on. Of two camps that are
  equally near, it takes the one at the lower kilometer, and then the first by name.
- Camps at the same kilometer are neighbors of each other, and share their other neighbors.
