import feasible { Bounds, Reading, Tracker }

fn main() {
  // In millimeters: readings are good to 5 mm, and the rate changes by at most 2 mm/s each second.
  // A good reading comes at least every 5 s.
  bounds = Bounds { max_error: 5, max_acceleration: 2, max_gap: 5s }
  var tracker = Tracker.new(bounds, Reading { time: 0s, value: 100 })

  // The second of these has a wrong value and the third a wrong time, so both are set aside.
  for (time, value) in [(1s, 120), (2s, 900), (3603s, 160)] {
    tracker.add(Reading { time, value }) catch problem { Console.print("Set aside: {problem}") }
  }

  Console.print("At {tracker.time}, the rate is {tracker.rate()} mm/s.")
  Console.print("At 3s, the value will be {tracker.value_at(3s)} mm.")
  if tracker.earliest(:value_at_least(191)) is some(time) {
    Console.print("It can't reach 191 mm before {time}.")
  }
}
