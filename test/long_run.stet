// Follows a vibrating object through many readings in a real build, and prints how fast that
// was.
import feasible { Bounds, Reading, Tracker }
import random

const readings = 200_000

// The object is at amplitude * sin(t), so the amplitude also bounds its rate and its acceleration.
const amplitude = 100_000
const max_error = 1000

fn follow(gap: Duration) -> Bool {
  var rng = random.new(1)
  var tracker =
    Tracker.new(Bounds { max_error, max_acceleration: amplitude }, Reading { time: 0s, value: 0 })
  started = Clock.monotonic()
  for count in 1..=readings {
    time = count * gap
    value = F64(amplitude) * time.float_seconds().sin()
    rate = F64(amplitude) * time.float_seconds().cos()
    noise = rng.below(2 * max_error - 1) - (max_error - 1)
    tracker.add(Reading { time, value: (value.round().to_int() else panic("it's small")) + noise })

    if not holds(tracker.value(), value) or not holds(tracker.rate(), rate) {
      Log.line("lost the object at {time}")
      return false
    }
  }

  nanoseconds = (Clock.monotonic() - started).micros() * 1000 / readings
  Console.print("A reading every {gap}: {nanoseconds} ns each")
  tracker.corners().size <= tracker.max_corners
}

fn holds(interval: feasible.Interval, amount: F64) -> Bool {
  F64(interval.low) <= amount <= F64(interval.high)
}

fn main() -> u8 {
  if follow(10us) and follow(1ms) and follow(1s) { 0 } else { 1 }
}
