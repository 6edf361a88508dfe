// Hard limits on a value and its rate, from timed readings whose error is bounded.
//
// Values are whole numbers, in a unit of the caller's choice. A time is the Duration since any
// fixed start, on a clock that doesn't jump.

pub module

must not panic

part intake, intervals, terms, lemmas

import ./allowance
import ./choices { Choices, good_choice_fits }
import ./geometry/climb { Climb, Fraction, parts_per_step, reaches_first }
import ./geometry/forecast {
  Quantity, gets_as_far, is_worst, is_worst_corner, was_worst, was_worst_corner, worst_case,
  worst_cases_before,
}
import ./geometry/grid { Ticks, extent }
import ./geometry/motion { flat_out }
import ./geometry/polygon { Polygon, Strides, no_corner_limit }
import ./geometry/region { encloses, is_convex_outline }
import ./geometry/sighting { Sighting, is_sighted }

// The true value has to stay within this many units of 0, and its rate within this many per second.
pub const largest = grid.largest

// A Corner counts in these fractions of a unit.
pub const steps_per_unit = grid.steps_per_unit

// The longest Duration, in microseconds.
const last_tick = 1 << 60

pub type Amount = grid.Amount
pub type Magnitude = Int where 0 <= it <= largest
pub type Gap = Duration where it >= 0s
pub type Delay = Duration where it >= 0s
pub type Allowance = allowance.Allowance
pub type Corner = grid.Corner
pub type Coordinate = grid.Coordinate
pub type CornerLimit = polygon.CornerLimit

// Only claims use these.
pub type Motion = motion.Motion
pub type State = region.State
pub type Verdict = allowance.Verdict

// What the caller promises. Every guarantee depends on it.
pub data Bounds {
  // The furthest that a reading can be from the true value.
  max_error: Magnitude,
  // The fastest that the rate can change, in units per second, per second.
  max_acceleration: Magnitude,
  // How far after the tracker's time a reading can be. Without one, a reading whose time is wrongly
  // far ahead is accepted.
  max_gap: Gap? = none,
  // How many readings may be further off than `max_error`. Without one, none may be.
  allowance: Allowance? = none,
  // How far before the tracker's time a reading can be, if it arrives late. Without one, none can.
  max_delay: Delay? = none,
}

pub data Reading { time: Duration, value: Int }

// Both ends are included. They're rounded outward, so an end may not itself be possible.
pub data Interval { low: Amount, high: Amount }

Interval is Shown {
  fn text(self) -> Text { "{@low} to {@high}" }
}

// Something that a safety check wants to stay clear of. Touching a limit counts as reaching it.
pub type Limit =
  | value_at_least(Amount)
  | value_at_most(Amount)
  | rate_at_least(Amount)
  | rate_at_most(Amount)

fn Limit.as_upper_limit(self) -> (Quantity, Amount) {
  match self {
    :value_at_least(value) => (:value, value)
    :value_at_most(value) => (:negated_value, -value)
    :rate_at_least(rate) => (:rate, rate)
    :rate_at_most(rate) => (:negated_rate, -rate)
  }
}

// No state that the earlier readings allow could have given this reading, so either it's bad or a
// bound was broken before it. `expected` is what `value_at` gave for its time, or if it's late,
// what the value can have been then. That's rounded outward, and spans all of an allowance's
// choices, so the reading may seem to fit it.
pub data Contradiction { reading: Reading, expected: Interval }

Contradiction is Shown {
  fn text(self) -> Text {
    "the reading {@reading.value} at {@reading.time} is too far from every possible value (rounded outward, they span {@expected})"
  }
}

// A tracker can't answer for a time before its own, or take a reading from more than `max_delay`
// before it.
pub data OutOfOrder { time: Duration, latest: Duration }

OutOfOrder is Shown {
  fn text(self) -> Text {
    "the time {@time} is before the latest reading, at {@latest}"
  }
}

// A reading came more than `max_gap` after the latest one that was accepted. Either its time is
// wrong, or there really was so long a silence, and then only a new tracker can take more readings.
pub data TooFarAhead { time: Duration, latest: Duration, max_gap: Gap }

TooFarAhead is Shown {
  fn text(self) -> Text {
    "the time {@time} is more than the longest gap, {@max_gap}, after the latest reading, at {@latest}"
  }
}

// The values and rates that are possible at `time`, which is that of the latest accepted reading.
// "Latest" always goes by the readings' times, and not by when they arrived.
pub type Tracker {
  pub readonly bounds: Bounds,
  pub readonly max_corners: CornerLimit,
  pub readonly time: Duration,
  polygon: Polygon,
  // With an allowance, the readings narrow these, and `polygon` is drawn around them.
  choices: Choices?,
}
  claim @polygon.is_within(extent, extent)
  // It never grows without limit, whichever method changes it.
  claim @polygon.corner_count() <= max(@max_corners, 8)
  claim if @choices is some(choices) { choices.has_corners_within(max(@max_corners, 32)) }
  claim @choices?.allowance == @bounds.allowance
  claim if @choices is some(choices) { choices.is_in_box_of(@polygon) }

// Starts from one reading, which says nothing about the rate. It only fails if the reading puts the
// value beyond `largest`. More corners give tighter answers on average, and take more time.
pub fn Tracker.new(bounds: Bounds, first: Reading, max_corners: CornerLimit = 32) -> Tracker
    fails Contradiction {
  claim fails == first.misses(Interval { low: -largest, high: largest }, bounds)
  claim if succeeds {
    result.bounds == bounds and result.max_corners == max_corners and result.time == first.time
  }

  claim every truth: Motion {
    if truth.obeys(bounds.max_acceleration) and first.is_honest(truth, bounds) {
      succeeds and result.follows_under(truth, [:good])
    }
  }

  // With an allowance, it may be bad, by any amount.
  claim every truth: Motion {
    if succeeds
        and bounds.allowance is not none
        and truth.obeys(bounds.max_acceleration)
        and truth.covers(first.time.micros()) {
      result.follows_under(truth, [:bad])
    }
  }

  claim if succeeds and bounds.allowance is none {
    result.value().low == max(first.value - bounds.max_error, -largest)
      and result.value().high == min(first.value + bounds.max_error, largest)
  }

  claim terminates

  unknown = Tracker {
    bounds,
    max_corners,
    time: first.time,
    polygon: Polygon.everything(),
    choices: bounds.allowance.map(stated => Choices.new(stated)),
  }

  prove every truth: Motion {
    if truth.obeys(bounds.max_acceleration) and truth.covers(first.time.micros()) {
      unknown.follows_under(truth, [])
    }
  }

  proof could_be_honest(first, bounds)
  unknown.after(first)
}

// Moves on to a reading's time, and narrows the polygon to the states that could have given it.
// Several readings may share a time. One that's late, by up to `max_delay`, narrows the polygon at
// the tracker's own time. A reading that's refused changes nothing.
pub fn Tracker.add(edit self, reading: Reading) fails Contradiction | OutOfOrder | TooFarAhead {
  spec before = old self
  spec tick = reading.time.micros()
  spec is_too_old = reading.is_too_far_before(before.time, before.bounds)
  spec is_too_far_ahead = reading.is_too_far_after(before.time, before.bounds)
  spec is_timely = not is_too_old and not is_too_far_ahead
  spec is_late = reading.time < before.time

  // 1. A refused reading changes nothing, and an accepted one never moves the time back.
  claim if fails { identical(self, before) } else { @time == max(before.time, reading.time) }
  claim @bounds == old @bounds and @max_corners == old @max_corners
  claim terminates

  // 2. A reading whose time is out of place is refused for that, whatever its value is.
  claim (fails OutOfOrder) == is_too_old and (fails TooFarAhead) == is_too_far_ahead
  claim if fails TooFarAhead(problem) {
    problem.time == reading.time
      and problem.latest == old @time
      and @bounds.max_gap == problem.max_gap
  }

  // 3. Any other is a contradiction if it misses the forecast, or if the polygon's corners miss it,
  // by however little.
  claim if is_timely
      and before.value_at(reading.time) returns expected
      and reading.misses(expected, @bounds) {
    fails Contradiction
  }

  claim if is_timely and reading.is_beyond(before.drives(before.corners(), tick), @bounds) {
    fails Contradiction
  }

  // 4. A contradiction gives the forecast, and even if it's late, values that include the true one.
  claim if fails Contradiction(problem) {
    problem.reading == reading
      and (if not is_late { problem.expected == before.value_at(reading.time) })
      and every truth: Motion {
        if before.follows(truth) and truth.covers(tick) {
          problem.expected.has_value(truth.at(tick))
        }
      }
  }

  // 5. A good reading is accepted, and the truth is still inside the polygon. With an allowance,
  // that's so if any choice lets it be good, and that choice is kept. With none, the verdicts don't
  // matter.
  claim every truth: Motion {
    every verdicts: List<Verdict> {
      if before.follows_under(truth, verdicts) and reading.is_honest(truth, @bounds) and is_timely {
        succeeds and @follows_under(truth, verdicts + [:good])
      }
    }
  }

  // 6. Each choice that has room to call an accepted reading bad is kept too.
  claim every truth: Motion {
    every verdicts: List<Verdict> {
      if succeeds
          and before.follows_under(truth, verdicts)
          and @bounds.allows_bad_after(verdicts)
          and truth.covers(tick) {
        @follows_under(truth, verdicts + [:bad])
      }
    }
  }

  // 7. After a reading that's in order, the intervals are inside their forecasts, apart from the
  // rate's rounding. With no allowance, the value is also within the reading's error.
  claim if succeeds and before.value_at(reading.time) returns expected {
    expected.low <= @value().low and @value().high <= expected.high
  }

  claim if succeeds and before.rate_at(reading.time) returns expected {
    expected.low - 1 <= @rate().low and @rate().high <= expected.high + 1
  }

  claim if succeeds and not is_late and @bounds.allowance is none {
    reading.value - @bounds.max_error <= @value().low
      and @value().high <= reading.value + @bounds.max_error
  }

  // 8. A late reading never widens an answer. It leaves only the states that could have given it,
  // under each choice that calls it good, apart from rounding and simplifying.
  claim if is_late { @is_in_box_of(before) }
  claim every state: State {
    every verdicts: List<Verdict> {
      if succeeds and is_late and @max_corners == no_corner_limit and @trusts_in(verdicts, state) {
        reading.nearly_fits(state, @time, @bounds)
      }
    }
  }

  // 9. With no allowance, nothing is simplified away while there's room for it.
  claim if succeeds
      and @bounds.allowance is none
      and before.unsimplified(reading) is some(exact)
      and exact.fits_in(max(@max_corners, 8)) {
    identical(@polygon, exact)
  }

  @check_time(reading.time)
  self = @after(reading)
}

// What the value can be at the latest reading.
pub fn Tracker.value(self) -> Interval {
  claim every truth: Motion {
    if @follows(truth) { result.has_value(truth.at(@time.micros())) }
  }

  claim result.spans_values(@drives(@corners(), @time.micros()))

  @value_after(0)
}

// What the rate can be at the latest reading, in units per second.
pub fn Tracker.rate(self) -> Interval {
  claim every truth: Motion {
    if @follows(truth) { result.has_rate(truth.at(@time.micros())) }
  }

  claim result.spans_rates(@drives(@corners(), @time.micros()))

  @rate_after(0)
}

// What the value can be at the latest reading's time, or any later one.
pub fn Tracker.value_at(self, time: Duration) -> Interval fails OutOfOrder {
  claim fails == (time < @time)
  claim every truth: Motion {
    if succeeds and @follows(truth) and truth.covers(time.micros()) {
      result.has_value(truth.at(time.micros()))
    }
  }

  claim if succeeds { result.spans_values(@drives(@corners(), time.micros())) }

  @value_after(@ticks_until(time))
}

// What the rate can be at the latest reading's time, or any later one.
pub fn Tracker.rate_at(self, time: Duration) -> Interval fails OutOfOrder {
  claim fails == (time < @time)
  claim every truth: Motion {
    if succeeds and @follows(truth) and truth.covers(time.micros()) {
      result.has_rate(truth.at(time.micros()))
    }
  }

  claim if succeeds { result.spans_rates(@drives(@corners(), time.micros())) }

  @rate_after(@ticks_until(time))
}

// The earliest time, from the latest reading on, at which a limit could be reached. It's rounded
// down to a microsecond. Returns none if the limit can't be reached at any time that a Duration
// holds.
pub fn Tracker.earliest(self, limit: Limit) -> Duration? {
  claim if result is some(earliest) { earliest >= @time }
  claim terminates
  claim every truth: Motion {
    every tick in @time.micros()..=last_tick {
      if @follows(truth) and truth.covers(tick) and limit.is_reached_in(truth.at(tick)) {
        result is some(earliest) and earliest.micros() <= tick
      }
    }
  }

  // It's when the first of the corners could get there, rounded down by less than a microsecond.
  spec corners = @corners()
  claim every tick in @time.micros()..=last_tick {
    if limit.is_reached_by(@drives(corners, tick)) {
      result is some(earliest) and earliest.micros() <= tick
    }
  }

  claim if result is some(earliest) {
    (limit.is_reached_by(@drives(corners, earliest.micros()))
        or limit.is_passed_by(@drives(corners, earliest.micros() + 1)))
      and (earliest == @time or not limit.is_passed_by(@drives(corners, earliest.micros())))
  }

  (quantity, amount) = limit.as_upper_limit()
  climb = worst_case(@polygon, quantity, @bounds.max_acceleration)
  ticks = climb.ticks_to_reach(amount, last_tick - @time.micros())
  prove every truth: Motion {
    every tick in @time.micros()..=last_tick {
      if @follows(truth) and truth.covers(tick) and limit.is_reached_in(truth.at(tick)) {
        ticks is some(soonest) and @time.micros() + soonest <= tick
      }
    }
  } by {
    is_worst(@polygon, quantity, @bounds.max_acceleration, truth, @time.micros(), tick)
    reaches_first(climb, quantity.of(truth.at(tick)), tick - @time.micros(), amount)
  }

  prove every tick in @time.micros()..=last_tick {
    if limit.is_reached_by(@drives(corners, tick)) {
      ticks is some(soonest) and @time.micros() + soonest <= tick
    }
  } by {
    climbs_with_corners(self, corners, limit, tick)
  }

  proof if ticks is some(soonest) {
    climbs_with_corners(self, corners, limit, @time.micros() + soonest)
    climbs_with_corners(self, corners, limit, @time.micros() + soonest + 1)
  }

  (@time.micros() + try ticks) * 1us
}

// The polygon at the latest reading, counterclockwise with the value across and the rate up. It has
// fewer than three corners if it has no area, as when `max_error` is 0.
pub fn Tracker.corners(self) -> List<Corner> {
  claim every truth: Motion {
    if @follows(truth) { encloses(result, truth.at(@time.micros())) }
  }

  claim every state: State {
    if @polygon.holds(state) { encloses(result, state) }
  }

  claim is_convex_outline(result) and result.size <= @max_corners
  claim never panics
  claim terminates

  // This only simplifies it if `max_corners` is under `least_room`.
  var outline = copy @polygon
  outline.simplify(@max_corners)
  outline.corners()
}
