# Notes

## Open questions about the spec
The ticket for `change` allows any new people and any size, but three kinds of change would break a
rule below. The rules win: each is a mistake that stops the run, and the office takes the update out.
- A party with a permit grows, and one of its nights has too little room (rule 2).
- A party grows on or after its permit's first night, which would book places on a night that's too
  late, and perhaps at a closed camp (rule 14). It may still shrink, or swap people.
- The new list has someone from another party that holds a permit or waits (rule 5).

Should such a change instead be reported as declined, with the run going on? And should someone be
able to join a party that has set out, for just the nights that are left? The owner has left both as
they are: the change is refused, and nobody joins for just the remaining nights.

## Rules that must always hold
1. My party gets every night of a trip, or none.
2. No camp holds more people on a night than its capacity, counting crews and hikers together,
   after the draw and after every update.
3. A crew always gets the room in its work plan.
4. If my trip is altered, it's only in ways that I permitted, and no day is longer than my limit.
5. Being listed on several applications gets me only one chance in the draw. After every update,
   nobody is in two parties that hold permits or wait. Blank characters and curly apostrophes in my
   name don't get around that.
6. If I lose, no trip that I permitted had room when my turn came, and I'm told which night it was.
7. The same input and seed give the same draw, and an earlier loss never counts against me.
8. No change of camp turns any of my days around, including my walks in and out.
9. The input is refused just when it has a mistake. That includes a closure, a nightly capacity or a
   crew line whose dates don't suit the season, and a mistake in an update, as README.md defines them.
10. A program that uses the library gets the same results as the command, for the same input and
    seed.
11. A further update never rewrites the draw or an earlier update.
12. I keep my permit unless I cancel or a closure revokes it. Only my own change alters it, and then
    only its people and size.
13. Nobody behind me on the waiting list is served while a trip that I permitted can be booked, and
    I'm never left waiting while one can.
14. No update books a night on or before its own date, or at a camp that's been closed for that night.
15. A change never moves the dates or camps of my permit, and never costs me my place on the list.

## Other rules
- A person is any text, matched as README.md says. Telling people apart beyond that is the office's
  job: a look-alike letter, or 00123 for 123, is another person, and two people of one name are one.
- Ids are the office's own, and may be any text, even an empty or a huge one.
- A message about a malformed camp or trailhead gives just the first 100 bytes of its name.
- Crew lines add up, even for the same crew, camp and night.
- Only the season limits how far a trip may move, within the days that the party permitted.
- When a person is on several applications, the one received first counts. The later ones are set
  aside before the draw, and don't use up the chance of the others on them. So someone can knock out
  another's application by listing them first, and the office should confirm that people agreed to
  be listed.
- A party lists at least one person, and no more than its size. The draw can't tell that two
  applications share someone who isn't listed.
- Each application has one number of earlier losses, which the office supplies. It gets one ticket,
  and one more for each loss.
- The daily limit doesn't bind a trip that's granted exactly as asked. A trip that's only moved to
  other dates is altered, so the limit binds it.
- A party may ask for the same camp two nights running. The draw never makes a layover, but it keeps
  one that was asked for.
- A closure closes a camp, to hikers. Crews may stay there, and hikers may walk past. A stretch of
  trail can't be closed.
- Of the routes that change equally few camps, the draw takes the one whose last camp is nearest to
  the one that was asked for, then the same for the night before, and so on. Of two camps that are
  equally near, it takes the one at the lower kilometer, and then the first by name.
- Camps at the same kilometer are neighbors of each other, and share their other neighbors.
- Unlike a walk in or out, a day between two camps is 0 km after a change only if it was asked for
  as 0 km, and then it stays so.
- A permit is held until it's cancelled or revoked, even once its trip is over, and a party waits
  until it wins or cancels, even once its dates have passed. Either keeps its people from applying
  again, or joining another party, until a change drops them.
- A party may cancel after it has set out. Its remaining nights are then given to others.
- A party that's on the trail keeps its room on all of its nights, and is listed again by each closure
  that affects it. Those on the trail are listed in the order that their permits were issued.
- A revoked party starts again from its favorite trip. If it wins, its new permit is the latest issued.
- An id is used up even if its application was set aside or cancelled. One that was set aside can't
  be cancelled or changed, and doesn't come back when the party that it clashed with cancels or drops
  the person.
- If one update has several mistakes, its date is named first. So a closure that's left over from last
  year is named as having ended, and not as being out of season.
- A late application's mistake stops the run even if it would have been set aside.
- A changed party's permit keeps the defeats of its earlier choices, as they were when it was issued.
- A waiting party may grow to any size, even one that no camp can hold.
- If a change has several mistakes, its id is named ahead of its people, and those ahead of its size.
