# Reviews

## 2027-01-09, at 50bc0e4: no bug found

### What I tried
- 6,000 random small seasons over the new year, against a brute-force model written for this review.
  They had tied kilometers, layovers, crews and all four kinds of update, with 8,700 changes applied
  and 20,800 updates refused. Every result agreed, and so did the update and mistake that was named.
- Changes at the edges: growing on and just before the first night, into room that had been given
  away, the same change twice, and sizes from -1 to 2^63.
- Odd files: cut short, doubled, UTF-16, with a byte order mark, behind a link, with repeated or null
  fields, and the program's own output. Each was read rightly or refused, with no panic.
- Names that differ by case, spacing or invisible characters, and names that try to forge a line.
- Up to 100,000 applications with 2,000 changes (11 s), two months' closure of a fifth of the camps,
  2,000 closures, 13,500 crew lines, and a season of the whole calendar.
- The library from another project, by test/library.py.

### For the owner to decide
None of these breaks a written rule, but each could hurt someone. The inputs are
examples/updates/smaller_party.json with the seed `spring`, and other updates in place of its own. B
(bo and flo) wins July 10 and 11, and C (cy) and A (ann) wait.

1. **A mistyped `on` passes without warning.** Close Birch Creek for July 11, with `on` typed as
   2027-08-01 for 2027-07-01. B keeps its permit for the closed camp, and isn't listed as revoked or on
   the trail. README.md warns only of an `on` that's too early. That's real too: with 2026-07-11 for
   2027-07-11, B is revoked while on the trail, and isn't listed for the rangers. Should a closure
   that ended before its `on`, or an `on` long before the season, be refused?
2. **A change gets around "one chance".** Cancel C, and change B to `["cy"]`: cy lost the draw, and now
   holds the winner's permit. So someone can enter under many friends' names and step into whichever
   wins, or sell a permit. Should one of the people who applied have to stay in the party?
3. **A finished trip still blocks its people.** On August 20, flo applies for September 1, when the
   camps are empty, and is set aside because of B's trip in July. So is cy, because C still waits for
   dates that have passed. The office has to cancel the old party first, and use a new id.
4. **Listing a stranger knocks out their application.** Add bo to A, which was received first. B is
   set aside, and flo loses the chance too.
5. **A change that can't be granted stops the whole run,** as NOTES.md asks about. Shrink B to 2, so
   that A wins, and then grow it to 4. Nothing is printed but the mistake until that update is removed.
6. **A party that cancels on the trail is unknown to the rangers.** Cancel B on July 10, and then close
   Birch Creek for July 11. Nobody is listed as on the trail, though B may still be walking out.
7. **The daily limit doesn't bind a trip as asked.** With `max_daily_km` 5, B is granted days of 8, 8
   and 16 km, with no warning.
8. **Names that many would call the same are two people:** O'Neil with a straight and a curly
   apostrophe, which phones swap unasked, and a name in full-width letters. Each gets its own chance.
9. **A wrong year on one end of a closure passes.** Alder Flat closed from 2026-07-20 (for 2027-07-20)
   to 2027-07-21 defeats all three parties.
10. **Very long trips make updates slow.** Take 10,000 applications, each with three trips of 60 to 120
    nights among 150 camps of 40 places, 14 days' leeway either way, and neighbors allowed. The draw
    takes 6 s. With 2,000 winners each a person smaller it takes 77 s, or 58 s if they cancel, and
    every further update repeats that. With trips of 14 to 28 nights among 50 camps, it's 5 s.
