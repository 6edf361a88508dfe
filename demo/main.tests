test "the cart brakes while the wall is certainly still 2 s away" {
  expect main() == 0
  [.., status, order] = Console.print.calls else panic("it prints at each reading")
  expect order.args.t == "Brake!"
  expect status.args.t == "6s: 5994 to 6034 mm, 830 to 1242 mm/s, clear until 8.211007s"
}
