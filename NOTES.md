# Notes
## Open questions about the spec
- **Nothing bounds the rate at the first reading, and a polygon needs corners.** So values and rates are taken to stay within ±10^12 of the user's units, which is what 64-bit corners can hold. That counts as one of the stated bounds.
- **"Every position and rate consistent with the readings" is a curved shape.** The polygon is drawn around it, so it also holds a thin margin of states that aren't feasible. A contradiction that falls in that margin goes unnoticed.
- **Readings that arrive out of order aren't mentioned.** They are refused, since the polygon only moves forward in time.

## Rules that must always hold
1. If my bounds hold, the true value and rate are always inside the polygon, however it has been rounded or simplified.
2. If my bounds hold, the true value and rate are inside the intervals that I'm given, now and for any later time.
3. If my bounds hold, a limit is never reached before the moment that I'm given, and never at all if I'm given none.
4. If my bounds hold, none of my readings is called a contradiction.
5. A reading that contradicts the polygon is reported, and changes nothing.
6. The answers are tight enough to use: close to what the readings really allow.
7. No reading, gap or length of run crashes the tracker or makes it grow without limit.
