// main.stet is README.md's example, and this keeps the two the same.

const readme: [u8] = embed "../../README.md"
const source: [u8] = embed "main.stet"

test "README.md shows this program, and all that it prints" {
  expect readme.contains(source.replace("import feasible", "import you/feasible"))
  expect main() == 0
  printed = Console.print.calls.map(call => call.args.t).join("\n")
  expect readme.contains("```text\n{printed}\n```")
}
