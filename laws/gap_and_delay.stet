// The longest gap and the longest delay only decide which readings are accepted. Two trackers are
// alike if they differ in nothing but those. They start alike, stay alike through each reading that
// both accept, and give the same answers.

import /feasible { Bounds, CornerLimit, Limit, Reading, Tracker, take_alike }

pub proof fn start_alike(a: Bounds, b: Bounds, first: Reading, max_corners: CornerLimit) {
  require a.max_error == b.max_error, a.max_acceleration == b.max_acceleration
  require a.allowance == b.allowance
  claim if Tracker.new(a, first, max_corners) returns tracker {
    Tracker.new(b, first, max_corners) returns other and tracker.is_like(other)
  }
}

pub fn stay_alike(edit a: Tracker, edit b: Tracker, reading: Reading) {
  claim if succeeds and (old a).is_like(old b) { a.is_like(b) }

  proof take_alike(a, b, reading)
  a.add(reading)
  b.add(reading)
}

// Whatever their longest delays are, two trackers both accept a reading that's in order, or neither
// does, and they stay alike.
pub fn agree_in_order(edit a: Tracker, edit b: Tracker, reading: Reading) -> Bool {
  claim if (old a).is_like(old b)
      and old a.bounds.max_gap == old b.bounds.max_gap
      and reading.time >= old a.time {
    result and a.is_like(b)
  }

  accepts(edit a, reading) == accepts(edit b, reading)
}

fn accepts(edit tracker: Tracker, reading: Reading) -> Bool {
  tracker.add(reading) catch _ { return false }
  true
}

pub proof fn answer_alike(a: Tracker, b: Tracker, time: Duration, limit: Limit) {
  require a.is_like(b), time >= a.time

  claim a.value() == b.value() and a.rate() == b.rate()
  claim a.value_at(time) == b.value_at(time) and a.rate_at(time) == b.rate_at(time)
  claim a.earliest(limit) == b.earliest(limit)
  claim a.corners() == b.corners()
}
