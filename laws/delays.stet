// A longest delay only matters to readings that are before the tracker's time. Trackers that are
// alike start alike and give the same answers, as gaps.stet proves, whatever their delays are.

import /feasible { Interval, Reading, Tracker, forecasts_narrow }

// Whatever their longest delays are, two trackers both accept a reading that's in order, or neither
// does, and they stay alike.
pub fn agree_in_order(edit a: Tracker, edit b: Tracker, reading: Reading) -> Bool {
  claim if (old a).is_like(old b)
      and old a.bounds.max_gap == old b.bounds.max_gap
      and reading.time >= old a.time {
    result and a.is_like(b)
  }

  accepts(edit a, reading) == accepts(edit b, reading)
}

fn accepts(edit tracker: Tracker, reading: Reading) -> Bool {
  tracker.add(reading) catch _ { return false }
  true
}

// Whatever its value is, a reading from before the tracker's time leaves that time alone, and
// widens no interval, now or later.
pub fn does_no_harm(tracker: Tracker, reading: Reading, later: Duration) -> Tracker {
  require reading.time < tracker.time <= later
  claim result.time == tracker.time
  claim is_part_of(result.value(), tracker.value()) and is_part_of(result.rate(), tracker.rate())
  claim is_part_of(result.value_at(later), tracker.value_at(later))
  claim is_part_of(result.rate_at(later), tracker.rate_at(later))

  var next = copy tracker
  next.add(reading) catch _ {}
  proof forecasts_narrow(next, tracker, later)
  next
}

spec fn is_part_of(part: Interval, whole: Interval) -> Bool {
  whole.low <= part.low and part.high <= whole.high
}
