// Gives readings at any times, with any values, to a tracker that has a longest delay.

import feasible { Amount, Bounds, Delay, Gap, OutOfOrder, Reading, Tracker }
import ./helpers/trackers { likely_value, limits_at, outcome }

test "if the readings come in order, a longest delay changes nothing" (
  bounds: Bounds,
  max_delay: Delay,
  steps: List<(Gap, Amount)>,
) {
  set_time_limit(120s)
  first = Reading { time: 0s, value: 0 }
  var tracker = Tracker.new(Bounds { ..bounds, max_delay }, first)
  var model = Tracker.new(Bounds { ..bounds, max_delay: none }, first)
  for (gap, amount) in steps {
    time = model.time + gap
    for value in [amount, likely_value(model, time)] {
      expect outcome(edit tracker, Reading { time, value })
        == outcome(edit model, Reading { time, value })
      expect tracker.time == model.time and tracker.corners() == model.corners()
      expect tracker.value_at(time + gap) == model.value_at(time + gap)
      expect tracker.rate_at(time + gap) == model.rate_at(time + gap)
      expect tracker.earliest(:value_at_least(amount)) == model.earliest(:value_at_least(amount))
    }
  }
}

// When a reading comes, counting back from the tracker's time.
type Timing = in_order(Gap) | within_the_delay(Size) | at_the_delay | just_past_the_delay

fn Timing.delay(self, max_delay: Delay) -> Duration {
  match self {
    :in_order(gap) => -gap
    :within_the_delay(micros) => micros % (max_delay.micros() + 1) * 1us
    :at_the_delay => max_delay
    :just_past_the_delay => max_delay + 1us
  }
}

test "a late reading never moves the time or brings a limit closer, and a refusal changes nothing" (
  bounds: Bounds,
  max_delay: Delay,
  steps: List<(Timing, Amount)>,
) {
  set_time_limit(120s)
  var tracker = Tracker.new(Bounds { ..bounds, max_delay }, Reading { time: 0s, value: 0 })
  for (timing, amount) in steps {
    time = tracker.time - timing.delay(max_delay)
    for value in [amount, likely_value(tracker, time)] {
      before = copy tracker
      report = outcome(edit tracker, Reading { time, value })
      is_too_early = before.time.micros() - time.micros() > max_delay.micros()
      expect (report == "{OutOfOrder { time, latest: before.time }}") == is_too_early
      if report != "accepted" { expect tracker == before }
      if time >= before.time { continue }

      expect tracker.time == before.time
      for limit in limits_at(amount) {
        if tracker.earliest(limit) is some(now) {
          expect before.earliest(limit) is some(earlier) and earlier <= now
        }
      }
    }
  }
}
