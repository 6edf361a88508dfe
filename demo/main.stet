// A cart rolls toward a wall 10 m away. Its range finder is good to 20 mm, apart from one reading
// in ten, and its speed changes by at most 500 mm/s each second. It has to brake while the wall is
// certainly still 2 s away.
import feasible { Allowance, Bounds, Limit, Motion, Reading, Tracker }

const wall: Limit = :value_at_least(10_000)
const braking_time = 2s
const reading_gap = 500ms

// The longest gap leaves room for three readings in a row to be set aside.
const bounds = Bounds {
  max_error: 20,
  max_acceleration: 500,
  max_gap: 4 * reading_gap,
  allowance: Allowance { max_bad: 1, in_any: 10 },
}

// Millimeters from the start, every half second. The 6100 is a reflection, which is set aside and
// so isn't counted. The 2120 is a glitch that fits, when the cart is really at 2250.
const positions = [
  12, -10, 18, 35, 207, 6100, 791, 1265, 1753, 2120, 2760, 3246, 3764, 4240, 4755, 5250, 5742, 6261,
]

// Whether the cart can put off braking until the next reading.
fn can_roll_on(tracker: Tracker, now: Duration) -> Bool {
  // If it rolls on, the wall will still be more than the braking time away at that reading.
  claim every truth: Motion {
    every tick in tracker.time.micros()..=(now + reading_gap + braking_time).micros() {
      if result and tracker.follows(truth) and truth.covers(tick) {
        not wall.is_reached_in(truth.at(tick))
      }
    }
  }

  contact = tracker.earliest(wall) else return true
  contact > now + reading_gap + braking_time
}

fn main() {
  var tracker = Tracker.new(bounds, Reading { time: 0s, value: positions[0] })
  var is_rolling = false
  for index in 1..positions.size {
    now = index * reading_gap
    tracker.add(Reading { time: now, value: positions[index] }) catch problem {
      Console.print("Set aside: {problem}")
    }

    // These hold whether or not the reading was accepted.
    if tracker.earliest(wall) is some(contact) {
      Console.print(
        "{now}: {tracker.value_at(now)} mm, {tracker.rate_at(now)} mm/s, clear until {contact}"
      )
    }

    // A new tracker can't yet say that the wall is clear, so the cart waits at rest until it does.
    if can_roll_on(tracker, now) {
      if not is_rolling { Console.print("Go!") }
      is_rolling = true
    } else if is_rolling {
      Console.print("Brake!")
      return
    }
  }
}
