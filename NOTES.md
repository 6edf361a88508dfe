# Notes
## Open questions about the spec
None.

## Rules that must always hold
1. If my bounds hold, the true value and rate are always inside the polygon, however it has been rounded or simplified.
2. If my bounds hold, the true value and rate are inside the intervals that I'm given, now and for any later time.
3. If my bounds hold, a limit is never reached before the moment that I'm given, and never at all if I'm given none.
4. If my bounds hold, none of my good readings is called a contradiction. If the longest gap is among them, none that comes in order, or within any longest delay, is refused at all. With no allowance, every reading has to be good.
5. A reading that contradicts the polygon is reported, however little it misses by, and changes nothing.
6. The answers are tight enough to use: they are the polygon's own, rounded outward, and it is close to what the readings really allow. Old readings needn't be replayed, so a late one needn't narrow it as much as if it had come in order.
7. No reading, gap or length of run crashes the tracker or makes it grow without limit.
8. If I state a longest gap, no reading ever moves the tracker's time on by more than that, and one that's refused for it changes nothing.
9. For the same accepted readings, my intervals, times and corners are the same with a longest gap as without one.
10. If my bounds hold, an allowance among them, rules 1 to 4 hold whichever readings are bad, and by however much. The allowance is at most k bad readings in any n accepted ones in a row, counting the first, and in any shorter run.
11. With an allowance, a reading is accepted if some choice lets it be good, and the answers hold under every choice. A choice calls some accepted readings bad, keeps to the allowance, and leaves the rest consistent.
12. A refused reading neither uses up the allowance nor moves its count on.
13. With an allowance, the value and the rate at the latest reading average within 5% of the span of what each choice's good readings give, over runs of a dozen readings, at any limit on corners and up to the full acceleration, apart from rounding, what a late reading loses by not being replayed, and the cost of a choice that's kept because it only fails by the thin margin. Long runs don't drift wider, and 1 in 10 keeps up with 1000 readings a second, late or not.
14. A reading is late if it's before the tracker's time by no more than the longest delay, even if it's before the first reading. It's accepted or called a contradiction like any other, so rules 1 to 5 cover it, and an allowance counts it in the order of arrival. Anything earlier is out of order, whatever its value is.
15. A late reading never moves the tracker's time, and one that's refused changes nothing. The longest gap and the longest delay are both measured from that time.
16. If all of my readings come in order, my answers are the same with a longest delay as without one.
17. An accepted late reading leaves no state that couldn't have come from within `max_error` of it in the time since, apart from the thin margin and the choices that call it bad.

## Other rules that a user would notice
- Values and rates are taken to stay within ±10^12 of the user's units, which is what 64-bit corners can hold. That counts as one of the stated bounds.
- The feasible states make a curved shape, so the polygon around them also holds a thin margin of states that aren't feasible. A contradiction that falls in that margin goes unnoticed.
- A late reading contradicts the polygon if none of its states could have come from a value within `max_error` of the reading, in the time since. Earlier readings only count through the polygon, so two late ones may disagree by what `max_acceleration` can do in the delay.
- A gap of exactly `max_gap` is allowed, and a `max_gap` of 0 only allows readings at the first one's time.
- Readings may share a time, and each narrows the polygon further.
- A reading exactly `max_error` from a possible value is accepted, and touching a limit counts as reaching it.
- A refused reading's time is set aside too, so a later call may pass an earlier time, and the gap to the next reading is no shorter for it.
- A contradiction's `expected` is what `value_at` gives, or for a late reading, what the value can have been at that reading's time. Either is rounded outward, so a reading that misses by less than a unit may seem to fit it. Its text never calls those ends possible: "the reading 4 at 5s is too far from every possible value (rounded outward, they span 4 to 26)".
- Any Int is allowed as a reading. One that puts the value out of range is a contradiction, even as the first.
- `earliest` is rounded down to a microsecond. It gives the latest reading's time if the limit may be reached already, and looks as far ahead as the longest Duration, about 36,000 years.
- Corners are rounded outward by millionths, so an interval whose exact end is a whole number may come out one unit wider.
- `max_corners` is at least 4, and an odd one acts as the even number below it. Under 8 it only shortens `corners()`: the tracker still keeps up to 8, and gives the same intervals and times as with 8.
- With an allowance, a reading that's inside the polygon but fits no choice is a contradiction, though the allowance might have covered it. Its `expected` then seems to fit it. One that fits the margin around a choice, or lies between choices that have been merged, is accepted.
- With an allowance, each choice's own polygon keeps up to `max_corners` corners, or 32 if that's more. `corners()` still keeps to `max_corners`.
