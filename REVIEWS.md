# Reviews
## 2027-01-09, at 6bf3ab8
One bug was found. Its answers are safe but useless. No answer excluded the truth while the bounds held, and nothing panicked.

### Bug: with an allowance and mostly late readings, a new tracker is useless for hundreds of readings
**Input.** An error of 20, an acceleration of 500, a `max_delay` of 10 ms and an allowance of 1 in 3. A cart rolls at 1000 mm/s, and three sensors read it exactly, 100 times a second. Two are 5 ms late. So the readings arrive as 10 at 10 ms, 5 at 5 ms, 5 at 5 ms, then 20 at 20 ms, 15 at 15 ms, 15 at 15 ms, and so on.

**The right answer.** README.md says to wait for `max_bad` + 2 readings, which is 3 here, and "if some are late, it can take several more". After 9 readings, the best interval over all of the choices is -1 to 61. The ticket lets a late reading narrow less than in order, but it's meant to be worth more than a refused one.

**What it did.** It accepted every reading, and `value()` was:

| Readings | Truth | With the `max_delay` | With none, so that the late ones are refused |
|-|-|-|-|
| 9 | 30 | -1,669,921,877 to 1,669,921,941 | -31 to 91 |
| 30 | 100 | -37,076,113 to 37,076,313 | 74 to 126 |
| 60 | 200 | -152,687 to 153,087 | 177 to 223 |
| 90 | 300 | -367 to 967 | 277 to 323 |
| 150 | 500 | 477 to 523 | 477 to 523 |

After 60 readings, `earliest` still says that a wall at 10,000 mm may be reached already. Without the delay, it's clear until 4.39 s.

Two sensors are enough. Take 1 in 10 and a `max_delay` of 20 ms. One sensor reads at each 10 ms from t = 20 ms, and each of its readings is followed by the other's ten, from t - 19 ms to t - 10 ms. After 330 readings the value is -3,697,419 to 3,698,039, against 287 to 333 with no delay. It takes about 700 readings to get under 1000 wide. With those ten 100 to 109 ms late, it takes about 7,600, or 7 s, and after 10 s it's 114 wide against 46.

Two sensors that take turns, with one 5 ms late, were under 1000 wide within 7 readings, at 20 to 1000 pairs a second and with each of five allowances.

### Gaps that could hurt a user, for the owner to decide
README.md or NOTES.md names each of these, and in each a bound is broken.

1. **Two late readings can contradict each other and both be accepted.** With an error of 5, an acceleration of 0 and a `max_delay` of 10 ms, an object rests at 0. It reads 0 at 10 ms, 0 at 5 ms, and 20 at 5 ms. The 20 is accepted, the value is 5 to 5, the rate is -2000 to -2000, and the good 0 at 20 ms is a contradiction. In order of time, the 20 is refused and the truth is kept. Only NOTES.md hinted at this, and README.md now says it.
2. **A time that's wrongly early, but within the delay, gives a wrong answer silently.** With the same bounds: 0 at 0 s, 1000 at 1 s, 2000 at 2 s, and then 2000 again, stamped 1.992 s. The value is 2002 to 2005, and the truth is 2000.
3. **Good readings that are refused for their time can break an allowance that the sensor keeps to.** With an error of 5, an acceleration of 0 and 1 in 3, an object rests at 100. It reads 100, 100 and 108 at 0 s, 100 twice at -1 s, and 108 at 0 s. The value is 103 to 105. The ticket for the allowance accepts this.
4. **One glitch can stop a tracker for good, even with an allowance.** With an error of 20, an acceleration of 500, 1 in 10 and a `max_gap` of 1 s, the readings are 0, 1000, 2000, 9000, 4000 and 5000, a second apart. The 9000 is refused, and every later one is `TooFarAhead`. The ticket for the gap accepts this.

### What was tried
All of it went through a separate program that imports the package.

- The ticket's cases 1 to 6, README.md's example and the demo. All gave what they should.
- 12,000 random runs, or 148,000 readings, built from exact motions. They had errors and accelerations from 0 to 10^12, tied times, times from -2^60 µs, delays up to 2^60 µs, 4 to 256 corners, five allowances, and glitches from one unit to the ends of Int. The truth was always inside the corners, the intervals and a contradiction's `expected`. No good reading was refused, and no corner was listed twice.
- Tightness with no allowance, against an independent model, over even, uneven and bursty readings. Intervals averaged within 0.2%.
- Tightness with an allowance, against every choice tracked apart, over 540 runs of a dozen readings in order. No run averaged over 2% wider. In 400 more, judged at the last reading alone, the worst rate was 6% wider.
- Runs of up to a million readings, and a `max_corners` of 10^9. None was slow.
