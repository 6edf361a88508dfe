# Reviews
## 2027-01-09, at 6bf3ab8
One bug was found. Its answers are safe but useless. No answer excluded the truth while the bounds held, and nothing panicked.

### Bug: with an allowance and mostly late readings, a new tracker is useless for hundreds of readings
**Input.** An error of 20, an acceleration of 500, a `max_delay` of 10 ms and an allowance of 1 in 3. A cart rolls at 1000 mm/s, and three sensors read it exactly, 100 times a second. Two are 5 ms late. So the readings arrive as 10 at 10 ms, 5 at 5 ms, 5 at 5 ms, then 20 at 20 ms, 15 at 15 ms, 15 at 15 ms, and so on.

**The right answer.** README.md says to wait for `max_bad` + 2 readings, which is 3 here, and "if some are late, it can take several more". After 9 readings, the best interval over all of the choices is -1 to 61. The ticket lets a late reading narrow less than in order, but it's meant to be worth more than a refused one.

**What it did.** It accepted every reading, and `value()` was:

| Readings | Truth | With the `max_delay` | With none, so that the late ones are refused |
|-|-|-|-|
| 9 | 30 | -1,669,921,877 to 1,669,921,941 | -31 to 91 |
| 30 | 100 | -37,076,113 to 37,076,313 | 74 to 126 |
| 60 | 200 | -152,687 to 153,087 | 177 to 223 |
| 90 | 300 | -367 to 967 | 277 to 323 |
| 150 | 500 | 477 to 523 | 477 to 523 |

After 60 readings, `earliest` still says that a wall at 10,000 mm may be reached already. Without the delay, it's clear until 4.39 s.

Two sensors are enough. Take 1 in 10 and a `max_delay` of 20 ms. One sensor reads at each 10 ms from t = 20 ms, and each of its readings is followed by the other's ten, from t - 19 ms to t - 10 ms. After 330 readings the value is -3,697,419 to 3,698,039, against 287 to 333 with no delay. It takes about 700 readings to get under 1000 wide. With those ten 100 to 109 ms late, it takes about 7,600, or 7 s, and after 10 s it's 114 wide against 46.

Two sensors that take turns, with one 5 ms late, were under 1000 wide within 7 readings, at 20 to 1000 pairs a second and with each of five allowances.

### Gaps that could hurt a user, for the owner to decide
README.md or NOTES.md names each of these, and in each a bound is broken.

1. **Two late readings can contradict each other and both be accepted.** With an error of 5, an acceleration of 0 and a `max_delay` of 10 ms, an object rests at 0. It reads 0 at 10 ms, 0 at 5 ms, and 20 at 5 ms. The 20 is accepted, the value is 5 to 5, the rate is -2000 to -2000, and the good 0 at 20 ms is a contradiction. In order of time, the 20 is refused and the truth is kept. Only NOTES.md hinted at this, and README.md now says it.
2. **A time that's wrongly early, but within the delay, gives a wrong answer silently.** With the same bounds: 0 at 0 s, 1000 at 1 s, 2000 at 2 s, and then 2000 again, stamped 1.992 s. The value is 2002 to 2005, and the truth is 2000.
3. **Good readings that are refused for their time can break an allowance that the sensor keeps to.** With an error of 5, an acceleration of 0 and 1 in 3, an object rests at 100. It reads 100, 100 and 108 at 0 s, 100 twice at -1 s, and 108 at 0 s. The value is 103 to 105. The ticket for the allowance accepts this.
4. **One glitch can stop a tracker for good, even with an allowance.** With an error of 20, an acceleration of 500, 1 in 10 and a `max_gap` of 1 s, the readings are 0, 1000, 2000, 9000, 4000 and 5000, a second apart. The 9000 is refused, and every later one is `TooFarAhead`. The ticket for the gap accepts this.

### What was tried
All of it went through a separate program that imports the package.

- The ticket's cases 1 to 6, README.md's example and the demo. All gave what they should.
- 12,000 random runs, or 148,000 readings, built from exact motions. They had errors and accelerations from 0 to 10^12, tied times, times from -2^60 µs, delays up to 2^60 µs, 4 to 256 corners, five allowances, and glitches from one unit to the ends of Int. The truth was always inside the corners, the intervals and a contradiction's `expected`. No good reading was refused, and no corner was listed twice.
- Tightness with no allowance, against an independent model, over even, uneven and bursty readings. Intervals averaged within 0.2%.
- Tightness with an allowance, against every choice tracked apart, over 540 runs of a dozen readings in order. No run averaged over 2% wider. In 400 more, judged at the last reading alone, the worst rate was 6% wider.
- Runs of up to a million readings, and a `max_corners` of 10^9. None was slow.

## 2027-01-09, a second review, at 047aa81
Two small bugs were found. Both break rule 13 of NOTES.md, that an allowance's answers average within 5% of the best, when the object is at or near `max_acceleration`. The answers are safe, but too wide. As in that rule, "the best" spans what a tracker with no allowance, and the same `max_corners`, gives for each choice's good readings.

In both, an object falls from rest, so it's at 4905 t² mm, and the acceleration is 9810. Every reading is in order, and is accepted.

### Bug 1: with few corners and an allowance, a falling object's rate is up to 8 times too wide
**Input.** An error of 5, 1 in 10 and a `max_corners` of 8. Two sensors read exactly, at each second from 0 to 5: 0, 0, 4905, 4905, 19620, 19620, 44145, 44145, 78480, 78480, 122625, 122625.

**The right answer** averages within 5% of the best. The rule makes no exception for few corners, and the worst that README.md gives for 8 is 4.4%.

**What it did.** Over the nine readings at which the rate has limits, its mean width is 14% more than the best's. The excess comes just after each pair, which is when a user would ask:

| After both readings at | `rate()` | The best |
|-|-|-|
| 2 s | 12,245 to 19,631 | 18,696 to 19,626 |
| 4 s | 34,920 to 39,246 | 38,416 to 39,243 |
| 5 s | 45,340 to 49,056 | 48,239 to 49,053 |

At 5 s it's 63% too wide with 16 corners, and 5% with 32. Of random runs of a dozen readings with 8 corners, 261 in 1200 averaged over 5% at the full acceleration, 86 in 631 at 95% of it, and none of 577 at half.

### Bug 2: with the default corners, one small glitch can leave a falling object's value 300 times too wide
**Input.** An error of 20 and 1 in 5. A reading comes at each second from 0 to 11: 2, 4893, 19633, 44134, 78489, 122687, 176598, 240343, 313932, 397293, 490500, 593498. Only the one at 5 s is bad, by 62.

**The right answer** averages within 5% of the best. From 6 s to 9 s, every choice has used up the allowance, so README.md says that the readings are trusted in full.

**What it did.** It didn't trust those from 7 s to 9 s. From 2 s to the end, the value's mean width is 44% more than the best's, and the rate's is 42% more.

| Time | `value()` | The best |
|-|-|-|
| 7 s | 228,793 to 240,380 | 240,323 to 240,363 |
| 8 s | 302,574 to 313,951 | 313,912 to 313,944 |
| 9 s | 386,637 to 397,313 | 397,273 to 397,313 |

It's rare. Of random runs with 32 corners, 10 in 1196 averaged over 5% at the full acceleration, and none of 1822 at 99% of it or less. With a `max_acceleration` of 9910, this input's mean widths are the best's.

### More gaps that could hurt a user, for the owner to decide
1. **With an allowance, mostly late readings widen a settled tracker too, for as long as they last.** README.md only warns about a new one, and the worst that it gives for 100 ms is 16%. Take an error of 20, an acceleration of 9810, 1 in 3 and a `max_delay` of 100 ms. A cart at 1000 mm/s is read exactly every 10 ms. From 3 s on, each reading is followed by two that are 95 ms late. At 10 s, and still at 300 s, the value is 950 wide. The best is at most 298, and with no `max_delay` it's 60. With an acceleration of 500 those are 108, 84 and 46, and 30 readings after a minute's silence it's 2436 wide, against 52 with no delay. At 5 ms late, a settled tracker loses almost nothing. This bears on the open question in NOTES.md, and on the first review's bug.
2. **A time that's wrongly ahead makes `earliest` too late, even with an allowance.** With an error of 20, an acceleration of 500, 1 in 10 and a `max_gap` of 5 s, the cart is read exactly every 0.5 s. At 8 s, a wall at 10,000 is clear until 9.06 s. The next reading, 8500, is stamped 12.5 s and accepted. Now `earliest` gives 12.5 s and good readings are `OutOfOrder`, while the cart hits the wall at 10 s. A stamp that's an hour ahead does the same if there's no `max_gap`, or if it's on the first reading.
3. **An allowance can be exceeded without any sign.** With the same error, acceleration and allowance, the cart reads 0, 500, 1000, 1500, 1850, 2150, 3000 and 3500, of which two are bad. None is refused. At 2.5 s the value is 2047 to 2371, and the truth is 2500. At 3.5 s it's 3513 to 3520.
4. **Waiting for `max_bad` + 2 readings, as README.md advises, isn't enough if they share times.** In bug 1's input, the value and the rate are the whole range after the third. So is the best, so only the advice is at fault.

### What was tried
- Tightness with an allowance, against every choice tracked apart, in about 13,000 runs of 12 or 36 readings. They had accelerations up to the limit, errors at their very edge, bursts of up to 14 tied readings, glitches up to 10^9, and 8, 16 or 32 corners.
- Errors like a real sensor's (coarse steps, opposite biases, a hum and a bell curve), over 30,000 readings, with no allowance and with 1 in 10. No reading was refused, and 32 corners were within 0.2% of 256.
- Settled trackers with readings 5 to 495 ms late. With no allowance, accepting them never averaged wider than refusing them.
- 1500 runs with the values negated and the times moved to today's Unix time. The answers were exact mirror images. The failures' texts keep their microseconds at such times.
- A new project that adds the package by `stet add`, with the demo's claim and `must only panic explicitly`. `stet prove`, `stet release` and `stet prove deps` passed.
- README.md's table of widths and times, which is about right, and its 576 polygons, which is the most for any allowance.
