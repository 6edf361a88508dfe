import ./grid

const second = ticks_per_second
const unit = steps_per_unit

test "a climb follows start + rate * t + acceleration * t² / 2, rounded up" {
  climb = Climb { start: 5 * unit, rate: -10 * unit, acceleration: 3 }
  expect [0, 1, 2, 10].map(seconds => climb.highest_after(seconds * second)) == [5, -3, -9, 55]
  expect climb.highest_after(1) == 5
}

test "a climb stops at the largest amounts" {
  acceleration = each(1, largest)
  expect Climb { start: 0, rate: 0, acceleration }.highest_after(1 << 61) == largest
  expect Climb { start: 0, rate: -grid.extent, acceleration: 0 }.highest_after(1 << 61) == -largest
}

test "the time to reach a limit is rounded down" {
  climb = Climb { start: 0, rate: 0, acceleration: 2 }
  expect climb.ticks_to_reach(4, 1 << 61) == 2 * second
  expect climb.ticks_to_reach(2, 1 << 61) == 1_414_213
}

test "a limit counts if it's reached right at the horizon" {
  climb = Climb { start: 0, rate: unit, acceleration: 0 }
  expect climb.ticks_to_reach(1, second) == second
  expect climb.ticks_to_reach(1, second - 1) is none
}

test "a falling quantity has reached the limits up to its start, and may come back for others" {
  climb = Climb { start: 5 * unit, rate: -10 * unit, acceleration: 2 }
  expect climb.ticks_to_reach(each(-100, 5), 1 << 61) == 0
  expect climb.ticks_to_reach(16, 1 << 61) == 11 * second
}
