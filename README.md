# feasible
This package gives hard limits on a value and its rate, from timed readings whose error is bounded. A statistical filter says where a value probably is, but a safety check needs to know where it can't be.

You state your *bounds*, which are the largest sensor error and the fastest change of rate. Then you pass readings to a *tracker*. It keeps a convex polygon around every value and rate that fits them, and tells you what the value can be and how soon it could reach a limit.

## An example
Add the package with `stet add DIR you/feasible`, where DIR is this folder. Then run this program:

```stet
import you/feasible { Bounds, Reading, Tracker }

fn main() {
  // In millimeters: readings are good to 5 mm, and the rate changes by at most 2 mm/s each second.
  // A good reading comes at least every 5 s.
  bounds = Bounds { max_error: 5, max_acceleration: 2, max_gap: 5s }
  var tracker = Tracker.new(bounds, Reading { time: 0s, value: 100 })

  // The second of these has a wrong value and the third a wrong time, so both are set aside.
  for (time, value) in [(1s, 120), (2s, 900), (3603s, 160)] {
    tracker.add(Reading { time, value }) catch problem { Console.print("Set aside: {problem}") }
  }

  Console.print("At {tracker.time}, the rate is {tracker.rate()} mm/s.")
  Console.print("At 3s, the value will be {tracker.value_at(3s)} mm.")
  if tracker.earliest(:value_at_least(191)) is some(time) {
    Console.print("It can't reach 191 mm before {time}.")
  }
}
```

It prints:

```text
Set aside: the reading 900 at 2s is too far from every possible value (rounded outward, they span 123 to 157)
Set aside: the time 3603s is more than the longest gap, 5s, after the latest reading, at 1s
At 1s, the rate is 9 to 31 mm/s.
At 3s, the value will be 129 to 191 mm.
It can't reach 191 mm before 3s.
```

demo/main.stet is a longer example, which decides when a cart has to brake. If you only act when a reading comes, do as it does, and compare `earliest` with the time of your next reading plus the time that you need.

## What's proved, and what's only tested
These words are used from here on:
- A reading is *bad* if it's more than `max_error` from the true value, and otherwise it's *good*. You may state an *allowance* for bad readings, such as 1 in any 10.
- A *choice* is a way of calling some accepted readings bad that keeps to the allowance and leaves the rest consistent. The tracker keeps a polygon for each, and draws its own around them all.
- The tracker's time is the latest of its accepted readings' times. A reading is *late* if it's before that by no more than a `max_delay` that you've stated.
- The possible states make a curved shape, and the polygon has few corners, all on a grid. So it also holds a *thin margin* of states that aren't possible.
- *The bounds hold* if the true motion keeps to `max_acceleration` and stays in range, and the accepted readings are good, apart from those that an allowance permits.

### Proved
If the bounds hold, then after any number of readings, whichever are bad or late:
- The true value and rate are inside the polygon, and inside every interval, now and at any later time.
- No limit is reached, or even touched, before the time that `earliest` gives, or at all if it gives none.
- No good reading is called a contradiction.

Whatever the readings are:
- A reading is refused for its time just when it's more than `max_gap` after the tracker's time, or more than `max_delay` before it, or before it at all if there's no `max_delay`. Those two bounds don't change what an accepted reading does.
- Any other reading is refused if it's more than `max_error` above or below every value that the polygon's corners could have at its time, however little it misses by. With an allowance, it's accepted if some choice lets it be good.
- A refused reading changes nothing.
- The intervals run as far as the polygon's corners can get within the range, rounded outward by less than a unit. `earliest` is when the first corner could reach the limit, rounded down by less than a microsecond. `corners()` is a convex outline with at most `max_corners` corners.
- After a reading that's in order is accepted, the intervals are inside their forecasts, apart from one unit of the rate. With no allowance, the value is also within `max_error` of the reading.
- A late reading never moves the time or widens an interval. If the limit on corners is so high that nothing is simplified, it leaves only the states that could have given it, under each choice that calls it good, give or take 3 millionths of a unit in value and in rate.
- No call panics or overflows, and `new`, `add`, `earliest` and `corners` always finish. Building a `Bounds`, an `Allowance`, a limit or a `max_corners` that's outside its type's range does panic, in the caller.

The proofs suppose that memory doesn't run out, and say nothing of times beyond the longest Duration. They cover any motion whose acceleration is steady over each slice of a microsecond, however fine the slices are. That a smooth motion is the limit of those isn't proved.

### Only tested
The proofs would allow a polygon that's much larger than the readings call for, so **how tight the answers are is only tested**. The tests compare them with plain, slow models, and these figures are for the runs tried, with the default of 32 corners.
- With no allowance, intervals average within 0.2% of the model's, or about 1% if readings come in bursts. More corners are tighter on average. The margin is larger for an interval that's under a few thousand units wide, or for an object at its very limit.
- With an allowance, intervals average within 0.5% of the best that the choices allow, and forecasts within 5%. A thin margin can make a run much worse, as "Allowing for bad readings" explains.
- With late readings, intervals average within 0.5% of a model that never simplifies. With an allowance and delays of up to 10 ms, they average within 2% of what the same readings allow in order.

It's also only tested that long runs don't drift wider, that an allowance needs at most 576 polygons, that 1 in 10 keeps up with 1000 readings a second, and that `corners()` never lists a corner twice.

Some figures come from a single trial that no test repeats. With 8 corners, a long run at a steady rate was 65% too wide, and simplifying let in states that missed a late reading by 26% more than the bounds allow. With an allowance and a violent acceleration, readings that were 100 ms late cost 13%.

## The calls
| Call | What it does |
|-|-|
| `Tracker.new(bounds, first)` | Starts from one reading. An optional `max_corners`, 32 by default, limits the polygon's size. |
| `add(reading)` | Takes a reading, or fails with `Contradiction`, `OutOfOrder` or `TooFarAhead`. Readings may share a time. |
| `value()`, `rate()` | Give the intervals at `tracker.time`. |
| `value_at(time)`, `rate_at(time)` | Give the intervals at that time or any later one. An earlier one fails with `OutOfOrder`, even within `max_delay`. |
| `earliest(limit)` | Gives the first time, from `tracker.time` on, at which a limit could be reached, or none. A limit is `:value_at_least(n)`, `:value_at_most(n)`, `:rate_at_least(n)` or `:rate_at_most(n)`. |
| `corners()` | Lists the polygon's corners, counterclockwise, in millionths of a unit. |

## Stating your bounds
- **Choose a small unit.** Values are whole numbers, rates are per second, and answers are rounded outward. Each reading may also add a millionth of a unit to the rate.
- **Stay in range.** The true value and rate have to stay within 10^12 (`largest`) of 0. An interval that ends there knows nothing more on that side.
- **Times are taken as exact.** Each is a Duration since any fixed start, on a clock that doesn't jump. Add to `max_error` what the value can move within your timestamps' error.
- **State `max_gap`,** so that a reading more than that after `tracker.time` fails with `TooFarAhead`. Without it, a time that's wrongly far ahead is accepted, good readings are then refused, and `earliest` looks as if there's plenty of time left. A wrong time within the gap, or on the first reading, still isn't caught, so keep the gap short and check timestamps against your own clock.
- **A silence that's longer than the gap needs a new tracker,** since every later reading is refused. Refused readings count as silence, so leave room for a few.
- **A contradiction means that a bound was broken,** but not necessarily by that reading. Its `expected` is what the value could be at the reading's time. With no allowance, a bad reading that happens to fit, if only in the thin margin, is accepted and voids every guarantee. If contradictions persist, fix the bounds and start a new tracker.

## Readings that arrive late
A reading from before `tracker.time` fails with `OutOfOrder`, unless it's within a `max_delay` that you add to your bounds, such as `max_delay: 10ms`. Pass a late reading with the time that it was taken. It narrows the answers at `tracker.time`, which stays where it is.

- **Keep the delay short,** since a time that's wrongly early, but within it, isn't caught.
- **Old readings aren't replayed,** so a late one may narrow the answers less than it would have in order. That matters when the acceleration can move the value by much more than `max_error` within the delay. Two late readings for the same time may also both be accepted though they're too far apart, by up to `max_acceleration` × delay² plus the thin margin.

## Allowing for bad readings
If your sensor glitches, import `Allowance`, and add `allowance: Allowance { max_bad: 1, in_any: 10 }` to your bounds. That says that at most 1 of any 10 accepted readings in a row is bad, or of any fewer. They're counted in the order that they arrive, starting with the first. `max_bad` is 1 to 3, and `in_any` is more than twice that, and at most 16. An accepted reading may still be bad, and it moves the time on like any other.

**Pick it from your sensor's worst stretch,** and not from its average. Nothing is promised once it has been exceeded, even after the bad readings have passed, and you may not be told. Glitches that come at random exceed any allowance in the end. Good readings that are refused for their time bring the bad ones closer together, so shorten `in_any` by as many as may be refused in a window.

**Tell from its answers when a new tracker is ready.** It takes at least `max_bad` + 2 readings, and more if some share a time. Until then the answers are safe, but may be billions of units wide. So wait until `value()` and `rate()` are both as narrow as you need, or until `earliest` leaves you enough time, as the demo does.

**It costs width and time.** The latest `max_bad` readings may all be bad, so the value is about as wide as a forecast from before them. A smaller `max_bad` saves much more than a larger `in_any` does, and a `max_corners` under 32 saves no time. This table is from a single trial, with an error of 20 and an acceleration of 500. Its widths are multiples of the value's width with no allowance.

| Allowance | Width at 20 readings a second | Width at 2 a second | Time for a reading | Time if they're sparse |
|-|-|-|-|-|
| None | 1 | 1 | 0.002 ms | 0.01 ms |
| 1 in 10 | 1.8 | 9 | 0.02 ms | 0.1 ms |
| 1 in 3 | 1.9 | 9 | 0.1 ms | 0.7 ms |
| 2 in 8 | 2.5 | 24 | 0.2 ms | 1 ms |
| 3 in 7 | 3.5 | 45 | 0.8 ms | 8 ms |

**A choice that only fails by the thin margin may be kept.** This shows at the very limit of acceleration, as in free fall. The answers are still safe, but for several sparse readings they can be hundreds of times wider than the best, or more. More corners or more frequent readings help, and stating a higher `max_acceleration` doesn't.

**Mostly late readings can leave it wider than refusing them would.** If no more than `max_bad` of any `in_any` arrive in order, all of those may be bad, and the value is only a forecast from the late ones. In one test with 1 in 3, it's 608 wide when two readings in three are 95 ms late, and 60 wide without them. So state the longest `in_any` that your sensors keep to, or a `max_delay` that refuses the oldest readings.

## Where things are
- feasible.stet is the interface, and terms.stet defines the words in its claims. intake.stet takes a reading, intervals.stet works out the intervals, and choices.stet keeps an allowance's choices.
- geometry/ has the polygon. Start with polygon.stet, and then read side.stet and sighting.stet.
- proved.stet states the main guarantee over a whole run. It and laws/ say things again in plain units, so that an edit to terms.stet can't empty them unnoticed.
- A module's tests are beside it. tests/ has those of a whole tracker, named for their subject, and test/ has long runs of a real build.
- NOTES.md lists the rules that any change has to keep.
