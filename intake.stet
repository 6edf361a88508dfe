// How a tracker takes a reading, for `new` and `add`. Every reading goes the same way, whether it's
// late or not, and with an allowance or without:
//
// 1. `check_time` refuses it if it's too old or too far ahead.
// 2. `sighting_of` turns it into the values that it allows, unless the polygon can't get to any.
// 3. `narrowed_to` moves the polygon or the choices on, clips them to those values, and simplifies.
//
// What this promises is on `add`. The claims here are each step's share of the proof.

part of feasible

const max_strides = 16

// A tracker has room for this many corners, even if it may only list fewer. With less, the polygon
// keeps losing the slant that ties the rate to the value, and so forgets the earlier readings.
const least_room = 8

// Each of an allowance's choices has room for this many. One that calls a reading bad has a long,
// curved polygon, and near the full acceleration the next reading only keeps its tip, so a margin
// that's thin beside the whole can be most of what's left.
const least_choice_room = 32

fn Tracker.check_time(self, time: Duration) fails OutOfOrder | TooFarAhead {
  // Subtracting the Durations themselves would shorten a gap that's too long for one.
  ticks = time.micros() - @time.micros()
  if -ticks > (@bounds.max_delay else 0s).micros() { fail OutOfOrder { time, latest: @time } }
  if @bounds.max_gap is some(max_gap) and ticks > max_gap.micros() {
    fail TooFarAhead { time, latest: @time, max_gap }
  }
}

// The tracker after a reading whose time has been checked. This and `narrowed_to` are inline, so
// that a Tracker isn't moved on the way out of each.
inline fn Tracker.after(self, reading: Reading) -> Tracker fails Contradiction {
  reach = @reach_at(reading.time)
  contradiction = Contradiction { reading, expected: reach.rounded }
  sighting = @sighting_of(reading, reach) else fail contradiction

  // A late reading doesn't move the time on. Its sighting has a delay instead.
  @narrowed_to(sighting, max(@time, reading.time)) else fail contradiction
}

// The values that are within the largest error of a reading, and within the polygon's reach at its
// time. Returns none if there aren't any.
fn Tracker.sighting_of(self, reading: Reading, reach: Reach) -> Sighting? {
  spec now = max(@time, reading.time).micros()
  claim every truth: Motion {
    if @follows(truth)
        and reading.is_honest(truth, @bounds)
        and reach.has(truth.at(reading.time.micros())) {
      result is some(sighting) and sighting.has(truth.at(now))
    }
  } by {
    if result is some(sighting) { is_sighted(sighting, truth, now) }
  }

  claim every state: State {
    if result is some(sighting) and reading.time < @time and sighting.nearly_has(state) {
      reading.nearly_fits(state, @time, @bounds)
    }
  } by {
    if result is some(sighting) { fits_its_reading(sighting, reading, state, @time, @bounds) }
  }

  claim every states: List<State> {
    if reach.is_matched_by(states) and reading.is_beyond(states, @bounds) { result is none }
  }

  low = max(i128(reading.value) - @bounds.max_error, reach.rounded.low)
  high = min(i128(reading.value) + @bounds.max_error, reach.rounded.high)
  if low > high { return none }

  // This catches a reading that contradicts the polygon, however little it misses by. Clipping
  // could let it in, since a stretched polygon is rounded outward, and a simplified choice may
  // stick out of the polygon.
  if reach.falls_short_of(Int(low), Int(high)) { return none }

  delay = max(@time.micros() - reading.time.micros(), 0)
  Sighting { low: Int(low), high: Int(high), delay, acceleration: @bounds.max_acceleration }
}

// Moves the tracker on to a time, and narrows it to a sighting that's made then. Returns none if
// that leaves nothing.
inline fn Tracker.narrowed_to(self, sighting: Sighting, time: Duration) -> Tracker? {
  require time >= @time

  spec now = time.micros()
  spec wait = now - @time.micros()
  claim if result is some(next) {
    next.bounds == @bounds and next.max_corners == @max_corners and next.time == time
  }

  // The truth is kept if the sighting has it, and also if there's room for the reading to be bad.
  claim every truth: Motion {
    every verdicts: List<Verdict> {
      if @follows_under(truth, verdicts) and truth.covers(now) and sighting.has(truth.at(now)) {
        result is some(next) and next.follows_under(truth, verdicts + [:good])
      }
    }
  }

  claim every truth: Motion {
    every verdicts: List<Verdict> {
      if result is some(next)
          and @follows_under(truth, verdicts)
          and truth.covers(now)
          and @bounds.allows_bad_after(verdicts) {
        next.follows_under(truth, verdicts + [:bad])
      }
    }
  }

  // A sighting with a delay leaves only its own band, under the choices that call it good.
  claim every state: State {
    every verdicts: List<Verdict> {
      if result is some(next)
          and sighting.delay > 0
          and @max_corners == no_corner_limit
          and next.trusts_in(verdicts, state) {
        sighting.nearly_has(state)
      }
    }
  } by {
    if result is some(next) and next.choices is some(split) {
      good_choice_fits(split, sighting, verdicts, state)
    }
  }

  // The rates spread no more than the wait allows, and the values stay within the sighting, or with
  // an allowance, within the forecast.
  claim if result is some(next) {
    next.polygon.has_rates_of(@polygon, @bounds.max_acceleration * wait + max_strides)
      and if wait == 0 { next.polygon.is_in_box_of(@polygon) }
  }

  claim if result is some(next) and sighting.delay == 0 and @choices is none {
    sighting.has_values_of(next.polygon)
  }

  claim if result is some(next) and @forecast_after(wait).has_all_of(sighting) {
    @forecast_after(wait).has_values_of(next.polygon)
  }

  // Simplifying only happens if it has to.
  claim if result is some(next)
      and @choices is none
      and @clip_polygon(wait, sighting) is some(exact)
      and exact.fits_in(max(@max_corners, 8)) {
    identical(next.polygon, exact)
  }

  ticks = time.micros() - @time.micros()
  var choices: Choices? = none
  var polygon = if @choices is some(earlier) {
    var split = try @split_choices(earlier, ticks, sighting)
    around = try split.hull()
    split.simplify(max(@max_corners, least_choice_room))
    choices = split
    around
  } else {
    try @clip_polygon(ticks, sighting)
  }

  polygon.simplify(max(@max_corners, least_room))
  Tracker { ..self, time, polygon, choices }
}

// With no allowance, the reading is good. Returns none if it leaves no state.
fn Tracker.clip_polygon(self, ticks: Ticks, sighting: Sighting) -> Polygon? {
  // Stretching by no time would only make a copy.
  if ticks == 0 { return sighting.clip(@polygon) }
  sighting.clip(try @polygon.stretch(ticks, @bounds.max_acceleration, strides_for(ticks, @bounds)))
}

// With an allowance, each choice may call the reading good, or bad if it has room. Returns none if
// no choice lets it be good, so that it's refused and doesn't use up the allowance.
fn Tracker.split_choices(self, choices: Choices, ticks: Ticks, if_good: Sighting) -> Choices? {
  proved require identical(@choices, choices)

  spec now = @time.micros() + ticks
  claim every truth: Motion {
    every verdicts: List<Verdict> {
      if @follows_under(truth, verdicts) and truth.covers(now) {
        if result is some(split) {
          (if if_good.has(truth.at(now)) { split.holds(verdicts + [:good], truth.at(now)) })
            and if @bounds.allows_bad_after(verdicts) {
              split.holds(verdicts + [:bad], truth.at(now))
            }
        } else {
          not if_good.has(truth.at(now))
        }
      }
    }
  }

  claim if result is some(split) {
    split.has_rates_of(@polygon, @bounds.max_acceleration * ticks + max_strides)
  }

  if_bad = @forecast_after(ticks)
  if ticks == 0 { return choices.split(if_good, if_bad) }
  stretched = choices.stretch(ticks, @bounds.max_acceleration, strides_for(ticks, @bounds))
  stretched.split(if_good, if_bad)
}

// All that's known of the value after this long, if a reading is bad. A stretched polygon
// overshoots this a little, so clipping to it keeps the answers inside what was forecast. A late
// reading stretches nothing, and then this clips nothing.
fn Tracker.forecast_after(self, ticks: Ticks) -> Sighting {
  values = @value_after(ticks)
  Sighting { low: values.low, high: values.high, delay: 0, acceleration: @bounds.max_acceleration }
}

// What a reading would leave of the polygon with no allowance, if it weren't simplified.
spec fn Tracker.unsimplified(self, reading: Reading) -> Polygon? {
  sighting = try @sighting_of(reading, @reach_at(reading.time))
  @clip_polygon(max(reading.time.micros() - @time.micros(), 0), sighting)
}

// A stride of time t overstates the value by up to acceleration * t² / 4. This takes enough of them
// to keep that to 1% of the sensor's error, as far as it's worth the time. Any number would be
// safe.
fn strides_for(ticks: Ticks, bounds: Bounds) -> Strides {
  claim result <= max_strides

  seconds = F64(ticks) / F64(grid.ticks_per_second)
  slack = F64(bounds.max_acceleration) * seconds * seconds / 4.0
  wanted_slack = F64(max(bounds.max_error, 1)) / 100.0
  (slack / wanted_slack).sqrt().ceil().to_int_clamped(1, max_strides)
}
