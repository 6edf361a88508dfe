# feasible
Hard limits on a value and its rate, from timed readings whose error is bounded.

A statistical filter says where a value probably is. A safety check needs to know where it can't be. You state the largest sensor error, the fastest change of rate and the longest gap between readings, how many readings may be bad if your sensor glitches, and how late one may arrive. Then you pass in readings. The package keeps a convex polygon around every value and rate that fits them, and answers from that.

Add it with `stet add DIR you/feasible`, where DIR is this folder. Then:

```stet
import you/feasible { Bounds, Reading, Tracker }

fn main() {
  // In millimeters: readings are good to 5 mm, and the rate changes by at most 2 mm/s each second.
  // A good reading comes at least every 5 s.
  bounds = Bounds { max_error: 5, max_acceleration: 2, max_gap: 5s }
  var tracker = Tracker.new(bounds, Reading { time: 0s, value: 100 })

  // The second has a wrong value and the third a wrong time, so both are set aside.
  for (time, value) in [(1s, 120), (2s, 900), (3603s, 160)] {
    tracker.add(Reading { time, value }) catch problem { Log.line("{problem}") }
  }

  Console.print("{tracker.rate()} mm/s")      // 9 to 31 mm/s
  Console.print("{tracker.value_at(3s)} mm")  // 129 to 191 mm
  if tracker.earliest(:value_at_least(191)) is some(time) {
    Console.print("not before {time}")        // not before 3s
  }
}
```

demo/main.stet is a longer example, which decides when a cart has to brake, and survives a glitch. If you only act when a reading comes, compare `earliest` with the time of your next reading plus the time that you need, as it does.

| Call | What it does |
|-|-|
| `Tracker.new(bounds, first)` | Starts from one reading. An optional `max_corners`, 32 by default, limits the polygon's size. |
| `add(reading)` | Takes a reading, or fails with `Contradiction`, `OutOfOrder` or `TooFarAhead` and changes nothing. |
| `value()`, `rate()` | The intervals at `tracker.time`, which is the latest of the accepted readings' times. |
| `value_at(time)`, `rate_at(time)` | The intervals at that time or a later one. An earlier one fails with `OutOfOrder`, even within `max_delay`. |
| `earliest(limit)` | The first time, from `tracker.time` on, at which a limit could be reached, or none if it can't be. A limit is `:value_at_least(n)`, `:value_at_most(n)`, `:rate_at_least(n)` or `:rate_at_most(n)`. |
| `corners()` | The polygon, counterclockwise, in millionths of a unit. |

With no allowance, a reading takes about 2 µs, or 10 µs when readings are sparse.

## Stating your bounds
- **Units.** Values are whole numbers in a unit that you choose, and rates are per second. Answers are rounded outward to whole units, so choose a small one.
- **Range.** The true value has to stay within 10^12 units of 0 (`largest`), and its rate within 10^12 units per second. An interval that ends there knows nothing more on that side, as with the rate after one reading.
- **Time** is a Duration since any fixed start, on a clock that doesn't jump. It's taken as exact, so add to `max_error` what the value can move within your timestamps' error.
- **State `max_gap`,** the longest time from `tracker.time` to the next reading, which is 0 or more. A reading that comes later than that fails with `TooFarAhead`, whatever its value is. It doesn't limit how far `value_at`, `rate_at` and `earliest` look ahead. You can leave it out, but then a time that's wrongly far ahead is accepted. After that, good readings fail with `OutOfOrder`, unless they're within `max_delay` of it, and `earliest` starts from the wrong time, so it looks as if there's plenty left. The longest gap has its limits:
  - A wrong time that's within the gap, or on the first reading, isn't caught. So keep the gap short, and check outside timestamps against your own clock.
  - After a real silence that's longer than the gap, later readings are refused until you start a new tracker. Refused readings count as silence, so leave room for a few.
- **A contradiction means that a bound was broken,** but not necessarily by that reading. With no allowance, a bad reading that happens to fit voids every guarantee: it's accepted, and good ones may then be refused. While an allowance holds, a contradiction is just a bad reading. If contradictions persist, fix the bounds and start a new tracker.

## Readings that arrive late
A reading from before `tracker.time` fails with `OutOfOrder`, unless you state `max_delay`, which is 0 or more:

```stet
// Two sensors share a bus, so a reading may be up to 10 ms older than one that came before it.
bounds = Bounds { max_error: 20, max_acceleration: 500, max_gap: 2s, max_delay: 10ms }
```

A reading is *late* if it's before `tracker.time` by no more than that, even if it's from before the first reading. Anything earlier is still `OutOfOrder`, whatever its value is. Pass a late reading with the time that it was taken.

- **It's accepted or called a contradiction, like any other.** A contradiction gives the reading as you passed it, and its `expected` is what the value can have been at that reading's time.
- **It narrows the answers at `tracker.time`, which stays where it is.** It rules out every value and rate that couldn't have come from within `max_error` of it in the time since, apart from the polygon's thin margin. With an allowance, that's under each choice that calls it good. Both `max_gap` and `max_delay` are still measured from there, and you still can't ask about an earlier time.
- **It may narrow them less than if it had come in order,** since old readings aren't replayed. That hardly matters for a short delay. With the bounds above and two sensors at 20 readings a second, one of them always 5 ms late, the value is under 0.1% wider than in order. It's 50% wider if the late readings are lost. They take about as long as any others.
- **An allowance counts it in the order of arrival,** which can cost width, as the next section says.
- **A time that's wrongly early, but within the delay, isn't caught.** So keep the delay short.

## Allowing for bad readings
A reading is bad if it's more than `max_error` from the true value, by any amount. If your sensor glitches, import `Allowance` and say how often:

```stet
// At most 1 of any 10 readings in a row is bad.
bounds = Bounds {
  max_error: 20,
  max_acceleration: 500,
  max_gap: 2s,
  allowance: Allowance { max_bad: 1, in_any: 10 },
}
```

`max_bad` is 1 to 3, and `in_any` is more than twice that, and at most 16. The first reading counts, and may be bad. A run that's shorter than `in_any` has at most `max_bad` bad readings too. Only accepted readings are counted, so a refused one neither uses up the allowance nor moves the count on.

A *choice* is a way of calling some accepted readings bad that keeps to the allowance and leaves the rest consistent. The polygon is drawn around all of the choices, and a reading is accepted if one of them lets it be good. So a reading that's accepted may still be bad, and unless it's late, it moves the time on all the same.

**To pick one,** look at your sensor's worst stretch, and not at its average. Make `max_bad` the most glitches that come close together, and `in_any` the longest window that never has more. A smaller `max_bad` saves much more width than a larger `in_any` does, so if you're unsure of the window, shorten it.

- **Nothing is promised once the allowance is exceeded,** even after the bad readings have passed, and you may not be told. Glitches that come at random exceed any allowance in the end: if 1 reading in 100 is bad, about 1 glitch in 12 has another within the next nine readings.
- **Good readings that are refused for their time bring the bad ones closer together,** since they aren't counted. Shorten `in_any` by as many as may fail with `OutOfOrder` or `TooFarAhead` in a window. Late readings that are accepted do count, so judge the window by the order of arrival.

**Tell from its answers when a new tracker is ready,** and not by counting. It takes at least `max_bad` + 2 readings, and more if some share a time. Until then the answers are safe, but as wide as the whole range or nearly so. It's ready once `value()` and `rate()` are both as narrow as you need, whether readings are tied, late or neither:

```stet
// Choose the widths that your own check can work with.
fn is_ready(tracker: Tracker) -> Bool {
  (value, rate) = (tracker.value(), tracker.rate())
  value.high - value.low <= 100 and rate.high - rate.low <= 10_000
}
```

An interval that ends at `largest` or its negative isn't ready, but one that stops short of those may still be billions wide. If you only use `earliest`, wait until it leaves you the time that you need, as the demo does.

**It costs width.** The latest `max_bad` readings may all be bad, so the value is about as wide as a forecast from before them. That matters most when readings are sparse. Only while the allowance has certainly been used up are they trusted in full.

**A choice that only fails by the polygon's thin margin may be kept,** since no polygon can tell every near miss from a fit. The answers are still safe, but readings may then go untrusted though every real choice has used up the allowance.

- **It shows at the very limit of acceleration,** as in free fall. There, a few runs of a dozen readings in 1000 averaged over 5% wider than the best, and up to 44%. At 99% of `max_acceleration` or less, none did.
- **It can make the answers as wide as if the allowance hadn't been used up,** for several readings. That's hundreds or thousands of times the best if readings are sparse. With an error of 5, an acceleration of 9810, 1 in 5 and two readings a second, one small glitch left a falling object's value at 57,440 to 60,089, where the best is 60,079 to 60,089.
- **More corners help,** by making the margin thinner. That example gives the best with 64, and no run with 256 was over 5%. More frequent readings make it cost less. Stating a higher `max_acceleration` doesn't help, since that only makes the choice a real one.

**Mostly late readings can leave it wider than refusing them would.** They move the count on, so more of the others may be bad. It's worst when no more than `max_bad` of any `in_any` arrive in order, since all of those may then be bad, and the value is only a forecast from the late ones. For as long as that lasts, it's about 2 × `max_error` + the rate's width × delay + `max_acceleration` × delay² wide. Here the error is 20, the acceleration is 9810, and a reading comes in order every 10 ms:

| After each come | The value's width with 1 in 3 | With 1 in 10 |
|-|-|-|
| No late readings, or they're refused | 60 | 60 |
| One that's 95 ms late | 60 | 60 |
| Two that are 5 ms late | 50 | 50 |
| Two that are 20 ms late | 90 | 60 |
| Two that are 95 ms late | 608 | 60 |
| Nine that are 95 ms late | 608 | 608 |

So state the longest `in_any` that your sensors really keep to, or a `max_delay` that refuses the oldest readings. If you refuse them, shorten `in_any` as above.

**It costs time,** since the tracker keeps up to 576 polygons, however long the run is. Each has room for 32 corners even if `max_corners` is less, so a smaller limit only shortens `corners()`, and saves no time. These are for the bounds above, with the width as a multiple of the value's with no allowance:

| Allowance | Width at 20 readings a second | Width at 2 a second | Time for a reading | If they're sparse |
|-|-|-|-|-|
| 1 in 10 | 1.8 | 9 | 0.02 ms | 0.1 ms |
| 1 in 3 | 1.9 | 9 | 0.1 ms | 0.7 ms |
| 2 in 8 | 2.5 | 24 | 0.2 ms | 1 ms |
| 3 in 16 | 3.2 | 45 | 0.7 ms | 4 ms |
| 3 in 7 | 3.5 | 45 | 0.8 ms | 8 ms |

## What's proved
"The bounds hold" means that the true motion keeps to `max_acceleration` and the range, and that each reading is within `max_error` of it, apart from the bad ones that an allowance permits. It's the *accepted* readings that have to keep to the allowance, in the order that they arrive. A sensor that keeps to it is covered if only its bad readings are refused, but may not be if good ones fail with `OutOfOrder` or `TooFarAhead`.

The motion can last any time, its values and rates can be any fractions, and its acceleration can change any number of times in a microsecond. laws/course.stet and laws/glitches.stet have the exact conditions.

If the bounds hold, with no allowance or with one, and whichever readings are bad or late:
- The true value and rate are inside the polygon after any number of readings, through all the rounding and simplifying.
- They are inside every interval, at the latest reading and at any later time.
- No limit is reached, or even touched, before the time that `earliest` gives, or at all if it gives none. That includes the instants between whole microseconds.
- No good reading is called a contradiction.
- So a good reading is only refused for its time, if it's more than `max_gap` after `tracker.time` or more than `max_delay` before it. A refused glitch doesn't move `tracker.time` on, so it can leave the next good reading too far ahead.

Whatever the readings and the allowance are, the answers are the polygon's own:
- `corners()` is a convex outline, listed counterclockwise, with at least one corner and at most `max_corners`.
- `value()` and `rate()` run from the lowest corner to the highest, rounded outward by less than a unit. `value_at` and `rate_at` run as far as the corners can get by accelerating flat out, rounded in the same way and cut off at the range.
- `earliest` is when the first corner could reach the limit, rounded down by less than a microsecond. It's none only if no corner can.
- A reading that isn't refused for its time is a contradiction if it's more than `max_error` above, or below, every value that the corners could have at that time. That's so however little it misses by.

And also:
- A refused reading changes nothing.
- A reading fails with `TooFarAhead` just when it's more than `max_gap` after `tracker.time`, so none moves that time on by more.
- A reading fails with `OutOfOrder` just when it's more than `max_delay` before `tracker.time`, or before it at all if there's no `max_delay`.
- For the same accepted readings, the intervals, times and corners are the same with a `max_gap` as without one.
- If the readings come in order, the same ones are accepted with a `max_delay` as without one, and the intervals, times and corners are the same.
- An accepted late reading leaves only the states that can have come from within `max_error` of it, under each choice that calls it good, give or take 3 millionths of a unit in the value and in the rate. That's if `max_corners` is the largest Int, so that nothing is simplified. How much simplifying gives back is only tested, and so is how closely the polygon fits around an allowance's choices.
- A late reading never moves `tracker.time`, and no interval or forecast is wider just after it than just before.
- With an allowance, a reading that's within the longest gap and delay is accepted if some choice lets it be good, and the answers hold under every choice.
- After a reading that's in order is accepted, `value()` is inside what `value_at` gave for its time, and `rate()` is at most a unit outside what `rate_at` gave. With no allowance, `value()` is also within `max_error` of the reading.
- With no allowance, a reading that's in order only has the polygon simplified if one of its two sides needs more than half of `max_corners`.
- No call panics or overflows, and `new`, `add`, `earliest` and `corners` always finish. Building a `Bounds`, an `Allowance`, a limit or a `max_corners` that's outside its type's range does panic, in the caller.

Where the proofs stop:
- A reading is checked against the polygon, and not against each earlier reading. The polygon only knows where an earlier late one lets the value be now. So two late readings for the same time may both be accepted if they're too far apart by no more than `max_acceleration` × delay², plus the thin margin.
- Accepting a late reading isn't proved to be better in the long run than refusing it. With an allowance, it can be worse, as the table above shows.
- Readings and intervals are at whole microseconds, as a Duration counts time, and nothing is said of times beyond the longest Duration.
- The proofs take the acceleration to be steady over each slice of a microsecond, however fine. That a smooth motion is the limit of such motions isn't proved.
- They suppose that memory doesn't run out.

## What's only tested
- **That the polygon is tight.** The proofs would allow one that's much larger than the readings call for. With 32 corners, intervals average within 0.2% of a plain model's in the runs tried. Those have evenly spaced readings, errors from 2 to 10^8 units, accelerations from 0 to 10^12, and from 10,000 readings a second to one in 1000 s. The margin is larger, in proportion, when an interval is under a few thousand units wide, so that rounding its ends counts, or when the readings leave almost no room, as when an object is at its very limit. It's about 1% when readings come in bursts. Each reading may also add a millionth to the rate, which counts if `max_acceleration` times the gap in microseconds is under a few hundred. A smaller unit cures both kinds of rounding.
- **That more corners are tighter.** With no allowance, that holds on average, from 8 corners to 256, and not at every reading. In one run of dense readings, intervals are 0.01% too wide with 32 corners, 0.1% with 16 and 3% with 8 or fewer. In a long run with no acceleration, 8 were 65% too wide.
- **That an allowance's answers are tight,** and so that readings are trusted once it's used up. The best interval spans what a tracker with no allowance gives for each choice's good readings. Over a dozen readings, `value()` and `rate()` are meant to average within 5% of that, at any `max_corners` and up to the full acceleration. That leaves out rounding, what a late reading loses by not being replayed, and the cost of a choice that only fails by the thin margin. They average within 0.5% over the runs tried, which have 12 to 40 readings, evenly spaced, uneven or in bursts. At the full acceleration, the worst single run with no such choice was 2% over. Forecasts average up to about 5% wider with 3 bad readings allowed, and 2% with 1, since the polygon pairs one choice's highest value with another's highest rate. Over 20,000 readings, the value doesn't drift wider.
- **That simplifying keeps what a late reading ruled out.** In the runs tried, it let in states that miss the reading by up to 1% more than the error and the acceleration allow with 32 corners, 4% with 16 and 26% with 8. With 32, `value()` and `rate()` average within 0.5% of a plain model's that never simplifies, however many readings are late, with an allowance or without.
- **What a late reading loses by not being replayed.** It loses most when the acceleration can move the value by much more than `max_error` within the delay. With an allowance, a reading a second and every other one up to 10 ms late, `value()` and `rate()` average within 2% of the best in the runs tried, where lateness starts after the first `max_bad` + 2 readings. At 100 ms late and a violent acceleration, they were up to 13% wider than the best.
- **That there are at most 576 polygons.** It's proved that each has a limited number of corners, and that they're told apart by at most 15 readings.
- **That `corners()` never lists a corner twice.**

## Where things are
feasible.stet is the interface, and terms.stet defines the words in its claims. In geometry/, start with polygon.stet, and then side.stet. sighting.stet there narrows a polygon by a reading, and slant.stet does the cutting for one that's late. choices.stet keeps the polygons of an allowance's choices.

proved.stet and laws/ prove the main guarantees again in plain units, so that an edit to one of those words can't empty them unnoticed.
