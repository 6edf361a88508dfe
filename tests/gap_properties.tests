// Compares a tracker that has a longest gap with one that has none, and whose caller leaves out the
// readings that are too far ahead.

import feasible {
  Amount, Bounds, Contradiction, Gap, Magnitude, OutOfOrder, Reading, TooFarAhead, Tracker,
}
import ./helpers/trackers { likely_value, limits_at, outcome }

// When a reading comes, counting from the latest one that was accepted.
type Timing = after(Duration) | within_the_gap(Size) | at_the_gap | just_past_the_gap

fn Timing.gap(self, max_gap: Gap) -> Duration {
  match self {
    :after(gap) => gap
    :within_the_gap(micros) => micros % (max_gap.micros() + 1) * 1us
    :at_the_gap => max_gap
    :just_past_the_gap => max_gap + 1us
  }
}

fn check_same_answers(tracker: Tracker, model: Tracker, ahead: Duration, amount: Amount) {
  expect tracker.time == model.time and tracker.corners() == model.corners()
  expect tracker.value() == model.value() and tracker.rate() == model.rate()

  time = model.time + ahead
  expect tracker.value_at(time) == model.value_at(time)
  expect tracker.rate_at(time) == model.rate_at(time)
  expect limits_at(amount).all(limit => tracker.earliest(limit) == model.earliest(limit))
}

test "a longest gap refuses the readings that are beyond it, and changes nothing else" (
  max_error: Magnitude,
  max_acceleration: Magnitude,
  max_gap: Gap,
  start: Duration,
  steps: List<(Timing, Amount)>,
) {
  first = Reading { time: start, value: 0 }
  var tracker = Tracker.new(Bounds { max_error, max_acceleration, max_gap }, first)
  var model = Tracker.new(Bounds { max_error, max_acceleration }, first)
  for (timing, amount) in steps {
    time = model.time + timing.gap(max_gap)
    for value in [amount, likely_value(model, time)] {
      reading = Reading { time, value }
      if time.micros() - model.time.micros() > max_gap.micros() {
        before = copy tracker
        expect tracker.add(reading) fails TooFarAhead { time, latest: model.time, max_gap }
        expect tracker == before
      } else {
        expect outcome(edit tracker, reading) == outcome(edit model, reading)
      }

      check_same_answers(tracker, model, timing.gap(max_gap).abs(), amount)
    }
  }
}
