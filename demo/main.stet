// A cart rolls toward a wall 10 m away. Its range finder is good to 20 mm, and its speed changes by
// at most 500 mm/s each second. It has to brake while the wall is certainly still 2 s away.
import feasible { Bounds, Limit, Motion, Reading, Tracker }

const wall: Limit = :value_at_least(10_000)
const braking_time = 2s
const reading_gap = 500ms

// Millimeters from the start, every half second. The fifth is a reflection.
const positions = [
  12, 490, 1018, 1485, 6100, 2507, 2991, 3515, 4003, 4488, 5010, 5496, 6014, 6490, 7005,
]

// Whether the cart can put off braking until the next reading.
fn can_roll_on(tracker: Tracker, now: Duration) -> Bool {
  // If it rolls on, the wall will still be more than the braking time away at that reading.
  claim every truth: Motion {
    every tick in tracker.time.micros()..=(now + reading_gap + braking_time).micros() {
      if result and tracker.follows(truth) and truth.covers(tick) {
        not wall.is_reached_in(truth.at(tick))
      }
    }
  }

  contact = tracker.earliest(wall) else return true
  contact > now + reading_gap + braking_time
}

fn main() {
  // The longest gap leaves room for three readings in a row to be set aside.
  bounds = Bounds { max_error: 20, max_acceleration: 500, max_gap: 4 * reading_gap }
  var tracker = Tracker.new(bounds, Reading { time: 0s, value: positions[0] })
  for index in 1..positions.size {
    now = index * reading_gap
    tracker.add(Reading { time: now, value: positions[index] }) catch problem {
      Console.print("Set aside: {problem}")
    }

    // These hold whether or not the reading was accepted.
    if tracker.earliest(wall) is some(contact) {
      Console.print(
        "{now}: {tracker.value_at(now)} mm, {tracker.rate_at(now)} mm/s, clear until {contact}"
      )
    }

    if not can_roll_on(tracker, now) {
      Console.print("Brake!")
      return
    }
  }
}
