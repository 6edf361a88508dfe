test "the cart brakes while the wall is certainly still 2 s away" {
  expect main() == 0
  [.., status, order] = Console.print.calls else panic("it prints at each reading")
  expect order.args.t == "Brake!"

  // If the next reading were set aside, there would be only 1.88 s left at 8.5 s.
  expect status.args.t == "8s: 5722 to 5762 mm, 778 to 1190 mm/s, clear until 10.376669s"
}

test "it sets off after three readings, and only sets the reflection aside" {
  expect main() == 0
  lines = Console.print.calls.map(call => call.args.t)
  expect lines[1].starts_with("1s: ") and lines[2] == "Go!"
  expect lines.filter(line => line.starts_with("Set aside")) is [report] and report.contains("6100")

  // The glitch doesn't hide the true 2250.
  expect lines.any(line => line.starts_with("4.5s: 2055 to 2427 mm"))
}

test "with no allowance, the glitch would hide the truth and get the next reading refused" {
  var tracker =
    Tracker.new(Bounds { ..bounds, allowance: none }, Reading { time: 0s, value: positions[0] })
  var refused = List<Int>()
  for index in 1..=10 {
    tracker.add(Reading { time: index * reading_gap, value: positions[index] }) catch _ {
      refused.push(positions[index])
    }
  }

  expect refused == [6100, 2760] and tracker.value().high < 2250
}
