// A cart rolls toward a wall 10 m away. Its range finder is good to 20 mm, and its speed changes by
// at most 500 mm/s each second. It has to brake while the wall is certainly still 2 s away.
import feasible { Bounds, Contradiction, Reading, Tracker }

const wall = 10_000
const braking_time = 2s

// Millimeters from the start, every half second. The fifth is a reflection.
const positions = [
  12, 490, 1018, 1485, 6100, 2507, 2991, 3515, 4003, 4488, 5010, 5496, 6014, 6490, 7005,
]

fn main() {
  bounds = Bounds { max_error: 20, max_acceleration: 500 }
  var tracker = Tracker.new(bounds, Reading { time: 0s, value: positions[0] })
  for index in 1..positions.size {
    now = index * 500ms
    tracker.add(Reading { time: now, value: positions[index] }) catch Contradiction(problem) {
      Console.print("Set aside: {problem}")
    }

    // This holds whether or not the reading was accepted.
    contact = tracker.earliest(:value_at_least(wall)) else continue
    Console.print(
      "{now}: {tracker.value_at(now)} mm, {tracker.rate_at(now)} mm/s, clear until {contact}"
    )
    if contact - now < braking_time {
      Console.print("Brake!")
      return
    }
  }
}
