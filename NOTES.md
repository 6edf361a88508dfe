# Notes
## Open questions about the spec
- **Nothing bounds the rate at the first reading, and a polygon needs corners.** So values and rates are taken to stay within ±10^12 of the user's units, which is what 64-bit corners can hold. That counts as one of the stated bounds.
- **"Every position and rate consistent with the readings" is a curved shape.** The polygon is drawn around it, so it also holds a thin margin of states that aren't feasible. A contradiction that falls in that margin goes unnoticed.
- **Readings that arrive out of order aren't mentioned.** They are refused, since the polygon only moves forward in time.
- **Should a reading whose time is far ahead be refused?** The stated bounds say nothing of gaps, so it's accepted. If its time was wrong, every good reading is then out of order, and `earliest` is never before the wrong time. A third bound, the longest gap, would let it be set aside.
- **Should a contradiction give the exact possible values?** Its `expected` is rounded outward, so a reading that misses by less than a unit is refused though it seems to fit: "the reading 13 at 4s is too far from the possible values, 13 to 14". The alternative is to give them in millionths.

## Rules that must always hold
1. If my bounds hold, the true value and rate are always inside the polygon, however it has been rounded or simplified.
2. If my bounds hold, the true value and rate are inside the intervals that I'm given, now and for any later time.
3. If my bounds hold, a limit is never reached before the moment that I'm given, and never at all if I'm given none.
4. If my bounds hold, none of my readings is called a contradiction.
5. A reading that contradicts the polygon is reported, however little it misses by, and changes nothing.
6. The answers are tight enough to use: they are the polygon's own, rounded outward, and it is close to what the readings really allow.
7. No reading, gap or length of run crashes the tracker or makes it grow without limit.

## Other rules that a user would notice
- Readings may share a time, and each narrows the polygon further.
- A reading exactly `max_error` from a possible value is accepted, and touching a limit counts as reaching it.
- A refused reading's time is set aside too, so a later call may pass an earlier time.
- Any Int is allowed as a reading. One that puts the value out of range is a contradiction, even as the first.
- `earliest` is rounded down to a microsecond. It gives the latest reading's time if the limit may be reached already, and looks as far ahead as the longest Duration, about 36,000 years.
- Corners are rounded outward by millionths, so an interval whose exact end is a whole number may come out one unit wider.
- `max_corners` is at least 4, and an odd one acts as the even number below it. Under 8 it only shortens `corners()`: the tracker still keeps up to 8, and gives the same intervals and times as with 8.
