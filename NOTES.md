# Notes
## Open questions about the spec
None.

## Rules that must always hold
README.md explains the terms, such as "the bounds hold", "late", "choice" and "thin margin".

1. **The truth is never left out.** If my bounds hold, whichever readings are bad or late, the true value and rate are inside the polygon, however it has been rounded or simplified, and inside my intervals, now and for any later time. A limit is never reached before the moment that I'm given, and never at all if I'm given none.
2. **A good reading is only refused for its time.** If my bounds hold, none is called a contradiction. With an allowance, a timely reading is accepted if some choice lets it be good, and the answers hold under every choice.
3. **A contradiction is reported.** A timely reading that contradicts the polygon is refused, however little it misses by, and whether or not it's late.
4. **Times are measured from the tracker's.** A reading is timely unless it's more than the longest gap after that time, or more than the longest delay before it, whatever its value is and even if it's before the first reading. A late one never moves that time.
5. **A refusal changes nothing.** That includes the tracker's time and an allowance, which counts only the accepted readings, from the first, in the order that they arrive.
6. **The longest gap and delay only decide which readings are accepted,** and not what those do to my intervals, times and corners.
7. **The answers are tight enough to use.** They are the polygon's own, rounded outward, and it is close to what the readings really allow. Long runs don't drift wider.
   - An accepted late reading leaves no state that couldn't have come from within `max_error` of it in the time since, apart from the thin margin and the choices that call it bad. Old readings needn't be replayed, so it needn't narrow the polygon as much as if it had come in order.
   - With an allowance, the value and the rate at the latest reading average within 5% of the span of what each choice's good readings give, over runs of a dozen readings, at any limit on corners and up to the full acceleration. That leaves out rounding, what a late reading loses, and the cost of a choice that's kept because it only fails by the thin margin.
8. **It keeps going.** No reading, gap or length of run crashes the tracker or makes it grow without limit, and an allowance of 1 in 10 keeps up with 1000 readings a second, late or not.

## Other rules that a user would notice
- A `max_gap` of 0 only allows readings at the first one's time, or late ones.
- A reading exactly `max_error` from a possible value is accepted.
- Any Int is allowed as a reading. One that puts the value out of range is a contradiction, even as the first.
- A late reading contradicts the polygon if none of its states could have come from a value within `max_error` of the reading, in the time since.
- A contradiction's `expected` is rounded outward, so a reading that misses by less than a unit may seem to fit it. Its text never calls those ends possible: "the reading 4 at 5s is too far from every possible value (rounded outward, they span 4 to 26)".
- With an allowance, a reading that's inside the polygon but fits no choice is a contradiction, though the allowance might have covered it, and its `expected` then seems to fit it. One that fits the margin around a choice, or lies between choices that have been merged, is accepted.
- `earliest` gives the tracker's time if the limit may be reached already, and looks as far ahead as the longest Duration, about 36,000 years.
- Corners are rounded outward by millionths, so an interval whose exact end is a whole number may come out one unit wider.
- With no allowance, the polygon is only simplified if one of its two sides needs more than half of the room for corners.
- `max_corners` is at least 4, and an odd one acts as the even number below it. Under 8 it only shortens `corners()`: the tracker still keeps up to 8, and gives the same intervals and times as with 8. Each of an allowance's choices keeps up to `max_corners`, or 32 if that's more.
