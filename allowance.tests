import sim
import tasks

test "an allowance is 1 to 3 bad readings, in more than twice as many and at most 16" {
  (max_bad, in_any) = each((1, 3), (3, 7), (3, 16))
  expect Allowance { max_bad, in_any }.in_any == in_any
}

test "building any other allowance panics" {
  (max_bad, in_any) = each((0, 5), (1, 2), (2, 4), (4, 16), (1, 17))
  sim.allow_panics(1)
  expect tasks.isolated(() => Allowance { max_bad, in_any }) fails tasks.StopReport { .. }
}

fn has_room(max_bad: Int, in_any: Int, letters: Str) -> Bool {
  verdicts = letters.bytes.map(letter => if letter == 'x' { Verdict.bad } else { Verdict.good })
  Allowance { max_bad, in_any }.has_room_after(verdicts)
}

// An x is a bad reading.
test has_room {
  1, 3, ""      => true
  1, 3, "x"     => false
  1, 3, "x."    => false
  1, 3, "x.."   => true
  2, 5, "x"     => true
  2, 5, "xx"    => false
  2, 5, "x..x"  => false
  2, 5, "x..x." => true
}
