// Follows a cart through long runs with an allowance in a real build, and checks the answers, their
// width and the speed.
import feasible { Allowance, Bounds, Contradiction, CornerLimit, Reading, Tracker }
import random
import ./checks { check, has }

// The cart rolls at a steady 1000 mm/s, and is read 20 times a second.
const plain = Bounds { max_error: 20, max_acceleration: 500 }
const one_in_ten = Bounds { ..plain, allowance: Allowance { max_bad: 1, in_any: 10 } }

// The width of the value's interval after each reading, and the time that a reading took.
data Run { widths: List<Int>, each: Duration }

// With `glitch_every`, readings that far apart are off by 25 to 200.
fn follow(
  bounds: Bounds,
  readings: Int,
  max_corners: CornerLimit = 32,
  glitch_every: Int? = none,
) -> Run {
  var rng = random.new(1), widths = List<Int>()
  var tracker = Tracker.new(bounds, Reading { time: 0s, value: 0 }, max_corners)
  started = Clock.monotonic()
  for count in 1..=readings {
    (time, value) = (count * 50ms, count * 50)
    is_bad = glitch_every is some(period) and count % period == 0
    error = if is_bad { (25 + rng.below(176)) * (2 * rng.below(2) - 1) } else { rng.below(41) - 20 }
    tracker.add(Reading { time, value: value + error }) catch Contradiction(problem) {
      check(is_bad, "a good reading was refused: {problem}")
    }

    values = tracker.value_at(time)
    check(has(values, value) and has(tracker.rate_at(time), 1000), "lost the cart at {time}")
    check(has(tracker.value_at(time + 1s), value + 1000), "a wrong forecast at {time}")
    check(
      tracker.earliest(:value_at_least(value + 1000)) is some(moment) and moment <= time + 1s,
      "a late warning at {time}",
    )

    widths.push(values.high - values.low)
  }

  Run { widths, each: (Clock.monotonic() - started) / readings }
}

fn check_widths(max_corners: CornerLimit) {
  without = follow(plain, 20_000, max_corners)
  run = follow(one_in_ten, 20_000, max_corners)
  for start in [1000, 19_000] {
    (ours, theirs) = (run.widths[start..][..1000].sum(), without.widths[start..][..1000].sum())
    Console.print("{max_corners} corners, from {start}: {100 * ours / theirs}% of the width")
    check(ours < 2 * theirs, "the value is twice as wide as with no allowance")
  }

  Console.print("1 in 10: {run.each} each")
  check(run.each < 1ms, "it can't keep up with 1000 readings a second")
}

fn main() {
  check_widths(32)
  check_widths(4)
  _ = follow(one_in_ten, 20_000, glitch_every: 10)

  largest = Bounds { ..plain, allowance: Allowance { max_bad: 3, in_any: 16 } }
  Console.print("3 in 16: {follow(largest, 1000, glitch_every: 6).each} each")
}
