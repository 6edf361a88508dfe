// Follows a cart through long runs with two range finders in a real build, and checks what the late
// one's readings are worth, and the speed.
import feasible { Allowance, Bounds, Reading, Tracker }
import random
import ./checks { check, has }

// The cart rolls at a steady 1000 mm/s. Each range finder reads it 20 times a second, and one's
// readings are 5 ms before the other's.
const plain = Bounds { max_error: 20, max_acceleration: 500, max_delay: 10ms }

// What becomes of the earlier reading of each pair.
type Arrival = in_order | late | lost

fn read(millis: Int, edit rng: random.Rng) -> Reading {
  Reading { time: millis * 1ms, value: millis + rng.below(41) - 20 }
}

// The total width of the value's interval over the second half, and the time that a pair took.
data Run { width: Int, each: Duration }

fn follow(bounds: Bounds, pairs: Int, arrival: Arrival) -> Run {
  var rng = random.new(1), width = 0
  var tracker = Tracker.new(bounds, Reading { time: 0s, value: 0 })
  started = Clock.monotonic()
  for count in 1..=pairs {
    (earlier, later) = (read(count * 50 - 5, edit rng), read(count * 50, edit rng))
    if arrival == :in_order { tracker.add(earlier) }
    tracker.add(later)
    if arrival == :late { tracker.add(earlier) }

    check(tracker.time == later.time, "the time moved from {later.time}")
    check(
      has(tracker.value(), count * 50) and has(tracker.rate(), 1000),
      "lost the cart at {later.time}",
    )
    if count > pairs / 2 { width += tracker.value().high - tracker.value().low }
  }

  Run { width, each: (Clock.monotonic() - started) / pairs }
}

// Returns the time that a pair takes if one is late.
fn compare(name: Str, bounds: Bounds, pairs: Int) -> Duration {
  (best, late, lost) =
    (follow(bounds, pairs, :in_order), follow(bounds, pairs, :late), follow(bounds, pairs, :lost))
  Console.print("{name}: total width {best.width} in order, {late.width} late, {lost.width} lost")
  Console.print("{name}: a pair takes {best.each} in order, {late.each} late")
  check(100 * late.width < 101 * best.width, "late readings leave the value 1% too wide")
  late.each
}

fn main() {
  _ = compare("No allowance", plain, 100_000)

  one_in_ten = Bounds { ..plain, allowance: Allowance { max_bad: 1, in_any: 10 } }
  check(
    compare("1 in 10", one_in_ten, 10_000) < 2ms,
    "it can't keep up with 1000 readings a second",
  )

  _ = compare("3 in 16", Bounds { ..plain, allowance: Allowance { max_bad: 3, in_any: 16 } }, 300)
}
