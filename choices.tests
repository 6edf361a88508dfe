import ./geometry/grid { largest, steps_per_unit }

const unit = steps_per_unit
const anywhere = seen(-largest, largest)

fn seen(low: Int, high: Int) -> Sighting { Sighting { low, high, delay: 0, acceleration: 0 } }

// The choices after readings at one time, with a largest error of 5.
fn after(max_bad: Int, in_any: Int, readings: [Int]) -> Choices? {
  var choices = Choices.new(Allowance { max_bad, in_any })
  for value in readings {
    choices = try choices.split(seen(value - 5, value + 5), anywhere)
  }

  choices
}

// Each choice's verdicts, with an x for a bad reading, and its values.
fn described(choices: Choices?) -> List<Text>? {
  (try choices).polygons.map((verdicts, shape) => {
    letters = verdicts.map(verdict => if verdict == :bad { "x" } else { "." }).join("")
    "{letters} {F64(-shape.mirrored_lowest().value) / F64(unit)} {F64(shape.highest().value) / F64(unit)}"
  })
}

test "each choice splits in two, as far as the allowance and its polygon let it" {
  expect described(after(1, 3, [100, 104])) == [".. 99 105", ".x 95 105", "x. 99 109"]
  expect described(after(1, 3, [100, 104, 112])) == ["..x 99 105", "x.. 107 109"]
}

test "a reading has to be good under some choice, even if it's between two of them" {
  expect after(1, 3, [100, 200, each(89, 111, 150, 189, 211)]) is none
  expect after(1, 3, [100, 200, each(90, 110, 190, 210)]) is not none
}

test "a sighting with a delay narrows each choice by its own rates" {
  var choices = try after(1, 5, [60])
  for value in [80, 110] {
    choices = try choices.stretch(1_000_000, 0, 1).split(seen(value - 5, value + 5), anywhere)
  }

  // The value is at least 97 plus half of the rate. The first reading makes it at most 65 plus
  // twice the rate, and the second at most 85 plus the rate, so they leave 107.67 and 109 or more.
  late = Sighting { low: 97, high: 100, delay: 500_000, acceleration: 0 }
  expect described(choices.split(late, anywhere))
    == [".... 109 115", "...x 105 115", "..x. 109 115", ".x.. 107.666666 115", "x... 109 115"]
}

test "the hull is around every choice" {
  hull = try (try after(1, 3, [100, 200])).hull()
  expect (-hull.mirrored_lowest().value, hull.highest().value) == (95 * unit, 205 * unit)
}

test "choices that end alike share a polygon, so there are never more than 576" {
  (max_bad, in_any, most) = each((1, 3, 88), (1, 10, 13), (2, 5, 300), (3, 7, 557), (3, 16, 576))
  expect (try after(max_bad, in_any, List.filled(20, 0))).polygons.size == most
}

test "a choice that has to leave the extent is dropped" {
  start = Choices.new(Allowance { max_bad: 1, in_any: 3 })
  first = try start.split(seen(0, 0), anywhere)
  second = try first.stretch(1_000_000, 0, 1).split(seen(largest, largest), anywhere)
  expect second.polygons.has([:good, :good])
  expect not second.stretch(1, 0, 1).polygons.has([:good, :good])
}
