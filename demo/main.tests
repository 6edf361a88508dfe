test "the cart brakes while the wall is certainly still 2 s away" {
  expect main() == 0
  [.., status, order] = Console.print.calls else panic("it prints at each reading")
  expect order.args.t == "Brake!"

  // If the next reading were set aside, there would be only 1.99 s left at 6 s.
  expect status.args.t == "5.5s: 5476 to 5516 mm, 766 to 1178 mm/s, clear until 7.991339s"
}
