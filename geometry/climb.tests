import ./grid

const second = ticks_per_second
const unit = steps_per_unit

test "a climb follows start + rate * t + acceleration * t² / 2, rounded up" {
  climb = Climb { start: 5 * unit, rate: -10 * unit, acceleration: 3 }
  expect [0, 1, 2, 10].map(seconds => climb.highest_after(seconds * second)) == [5, -3, -9, 55]
  expect climb.highest_after(1) == 5
}

test "a climb stops at the largest amounts" {
  acceleration = each(1, largest)
  expect Climb { start: 0, rate: 0, acceleration }.highest_after(1 << 61) == largest
  expect Climb { start: 0, rate: -grid.extent, acceleration: 0 }.highest_after(1 << 61) == -largest
}
