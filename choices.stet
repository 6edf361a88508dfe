// A polygon for each choice, which is a way of calling some accepted readings bad that keeps to the
// allowance and leaves the rest consistent.
//
// There's no end to the choices in a long run. But those that agree on the latest readings have the
// same allowance left, so they can share one polygon around them all.

import ./allowance { Allowance, Verdict, latest }
import ./geometry/grid { Ticks, extent }
import ./geometry/motion { Motion }
import ./geometry/polygon { Acceleration, CornerLimit, Polygon, Strides, no_corner_limit }
import ./geometry/region { State }
import ./geometry/sighting { Sighting, is_confined }

// Choices are told apart by at least this many readings, which makes a run of a dozen lose nothing.
// A shared polygon also holds the states between its choices, and if a short window's choices were
// merged at once, a burst of readings could leave the rate a quarter too wide. With this many, no
// allowance has more polygons than the 576 of 3 in 16.
const least_memory = 11

// Each polygon's key is what its choices call the latest readings.
internal type Choices { pub readonly allowance: Allowance, polygons: Map<List<Verdict>, Polygon> }
  claim every _, shape in @polygons { shape.is_within(extent, extent) }
  // There are only so many keys this short, however long the run is.
  claim every verdicts, _ in @polygons { verdicts.size < 16 }

// Whether a state is in the polygon of the choice that gives the readings these verdicts.
internal spec fn Choices.holds(self, verdicts: [Verdict], state: State) -> Bool {
  @has_under(key_of(@allowance, verdicts), state)
}

spec fn Choices.has_under(self, key: [Verdict], state: State) -> Bool {
  @polygons.get(key) is some(shape) and shape.holds(state)
}

spec fn key_of(allowance: Allowance, verdicts: [Verdict]) -> [Verdict] {
  latest(verdicts, max(allowance.in_any - 1, least_memory))
}

internal spec fn Choices.values_are_within(self, sighting: Sighting) -> Bool {
  every _, shape in @polygons { sighting.has_values_of(shape) }
}

internal spec fn Choices.has_rates_of(self, other: Polygon, margin: Int) -> Bool {
  every _, shape in @polygons { shape.has_rates_of(other, margin) }
}

internal spec fn Choices.is_in_box_of(self, other: Polygon) -> Bool {
  every _, shape in @polygons { shape.is_in_box_of(other) }
}

// Whether each choice that calls the latest reading good is inside a sighting's band.
internal spec fn Choices.good_ones_fit(self, sighting: Sighting) -> Bool {
  every verdicts, shape in @polygons {
    if verdicts.last() == :good { sighting.confines(shape) }
  }
}

internal spec fn Choices.has_corners_within(self, max_corners: Int) -> Bool {
  every _, shape in @polygons { shape.corner_count() <= max_corners }
}

// Before the first reading there's one choice, which knows nothing.
internal fn Choices.new(allowance: Allowance) -> Choices {
  claim result.allowance == allowance
  claim every state: State {
    if motion.is_in_range(state) { result.holds([], state) }
  }

  var choices = Choices { allowance, polygons: Map() }
  choices.include([], Polygon.everything())
  choices
}

// Moves each choice on in time, and drops those that have to leave the extent.
internal fn Choices.stretch(
  self,
  ticks: Ticks,
  acceleration: Acceleration,
  strides: Strides,
) -> Choices {
  claim result.allowance == @allowance
  claim every truth: Motion {
    every start: Int {
      every verdicts: List<Verdict> {
        if truth.obeys(acceleration)
            and truth.covers(start)
            and truth.covers(start + ticks)
            and @holds(verdicts, truth.at(start)) {
          result.holds(verdicts, truth.at(start + ticks))
        }
      }
    }
  }

  claim every other: Polygon {
    if @has_rates_of(other, 0) { result.has_rates_of(other, acceleration * ticks + strides) }
  }

  var next = Choices { allowance: @allowance, polygons: Map() }
  for verdicts, shape in @polygons {
    invariant every truth: Motion {
      every start: Int {
        every key, done in @polygons {
          if not _rest.has(key)
              and done.follows(truth, start, acceleration)
              and truth.covers(start + ticks) {
            next.has_under(key, truth.at(start + ticks))
          }
        }
      }
    }

    invariant every other: Polygon {
      if @has_rates_of(other, 0) { next.has_rates_of(other, acceleration * ticks + strides) }
    }

    if shape.stretch(ticks, acceleration, strides) is some(stretched) {
      next.polygons[verdicts] = stretched
    }
  }

  next
}

// Splits each choice at a reading. `if_good` is what's known if the reading is good, and `if_bad`
// is what's known if it isn't. Returns none if no choice lets it be good.
internal fn Choices.split(self, if_good: Sighting, if_bad: Sighting) -> Choices? {
  claim if result is some(next) { next.allowance == @allowance }
  claim every state: State {
    every verdicts: List<Verdict> {
      if @holds(verdicts, state) and if_good.has(state) {
        result is some(next) and next.holds(verdicts + [:good], state)
      }
    }
  }

  claim every state: State {
    every verdicts: List<Verdict> {
      if result is some(next)
          and @holds(verdicts, state)
          and if_bad.has(state)
          and @allowance.is_kept_by_latest(verdicts + [:bad]) {
        next.holds(verdicts + [:bad], state)
      }
    }
  }

  claim if result is some(next) and if_good.delay > 0 { next.good_ones_fit(if_good) }
  claim if result is some(next) and if_bad.has_all_of(if_good) { next.values_are_within(if_bad) }
  claim every other: Polygon {
    if result is some(next) and @is_in_box_of(other) { next.is_in_box_of(other) }
  }

  claim every other: Polygon {
    every margin: Int {
      if result is some(next) and @has_rates_of(other, margin) { next.has_rates_of(other, margin) }
    }
  }

  var next = Choices { allowance: @allowance, polygons: Map() }, may_be_good = false
  for verdicts, shape in @polygons {
    invariant next.allowance == @allowance
    invariant every state: State {
      every key, done in @polygons {
        if not _rest.has(key) and done.holds(state) and if_good.has(state) {
          may_be_good and next.holds(key + [:good], state)
        }
      }
    }

    invariant every state: State {
      every key, done in @polygons {
        if not _rest.has(key)
            and done.holds(state)
            and if_bad.has(state)
            and @allowance.is_kept_by_latest(key + [:bad]) {
          next.holds(key + [:bad], state)
        }
      }
    }

    invariant if if_good.delay > 0 { next.good_ones_fit(if_good) }
    invariant if if_bad.has_all_of(if_good) { next.values_are_within(if_bad) }
    invariant every other: Polygon {
      if @is_in_box_of(other) { next.is_in_box_of(other) }
    }

    invariant every other: Polygon {
      every margin: Int {
        if @has_rates_of(other, margin) { next.has_rates_of(other, margin) }
      }
    }

    if if_good.clip(shape) is some(clipped) {
      next.include(verdicts + [:good], clipped)
      may_be_good = true
    }

    if @allowance.has_room_after(verdicts) and if_bad.clip(shape) is some(clipped) {
      next.include(verdicts + [:bad], clipped)
    }
  }

  prove every state: State {
    every verdicts: List<Verdict> {
      if @holds(verdicts, state) and if_good.has(state) {
        may_be_good and next.holds(verdicts + [:good], state)
      }
    }
  } by {
    key_is_enough(@allowance, verdicts)
  }

  prove every state: State {
    every verdicts: List<Verdict> {
      if @holds(verdicts, state)
          and if_bad.has(state)
          and @allowance.is_kept_by_latest(verdicts + [:bad]) {
        next.holds(verdicts + [:bad], state)
      }
    }
  } by {
    key_is_enough(@allowance, verdicts)
    prove next.holds(key_of(@allowance, verdicts) + [:bad], state)
  }

  if may_be_good { next } else { none }
}

// Adds a choice's states to the polygon of those that end as it does.
fn Choices.include(edit self, verdicts: [Verdict], shape: Polygon) {
  proved require shape.is_within(extent, extent)
  claim @allowance == old @allowance
  claim every state: State {
    if shape.holds(state) { @holds(verdicts, state) }
  }

  claim every state: State {
    every key: List<Verdict> {
      if (old self).has_under(key, state) { @has_under(key, state) }
    }
  }

  claim every sighting: Sighting {
    if (old self).values_are_within(sighting) and sighting.has_values_of(shape) {
      @values_are_within(sighting)
    }
  }

  claim every other: Polygon {
    every margin: Int {
      if (old self).has_rates_of(other, margin) and shape.has_rates_of(other, margin) {
        @has_rates_of(other, margin)
      }
    }
  }

  claim every other: Polygon {
    if (old self).is_in_box_of(other) and shape.is_in_box_of(other) { @is_in_box_of(other) }
  }

  claim every sighting: Sighting {
    if (old self).good_ones_fit(sighting)
        and (verdicts.last() == :bad or sighting.confines(shape)) {
      @good_ones_fit(sighting)
    }
  }

  key = copy verdicts.last_items(max(@allowance.in_any - 1, least_memory))
  @polygons[key] = if @polygons.get(key) is some(other) { other.hull(shape) } else { shape }
}

// Grows each polygon until it has at most this many corners.
internal fn Choices.simplify(edit self, max_corners: CornerLimit) {
  claim @allowance == old @allowance and @has_corners_within(max_corners)
  claim every state: State {
    every verdicts: List<Verdict> {
      if (old self).holds(verdicts, state) { @holds(verdicts, state) }
    }
  }

  claim every other: Polygon {
    if (old self).is_in_box_of(other) { @is_in_box_of(other) }
  }

  claim if max_corners == no_corner_limit { identical(self, old self) }

  for _, edit shape in @polygons { shape.simplify(max_corners) }
}

// One polygon around all of the choices, or none if there aren't any.
internal fn Choices.hull(self) -> Polygon? {
  claim if result is some(hull) { hull.is_within(extent, extent) and @is_in_box_of(hull) }
  claim every other: Polygon {
    if result is some(hull) and @is_in_box_of(other) { hull.is_in_box_of(other) }
  }

  claim every state: State {
    every verdicts: List<Verdict> {
      if @holds(verdicts, state) { result is some(hull) and hull.holds(state) }
    }
  }

  claim every sighting: Sighting {
    if result is some(hull) and @values_are_within(sighting) { sighting.has_values_of(hull) }
  }

  claim every other: Polygon {
    every margin: Int {
      if result is some(hull) and @has_rates_of(other, margin) { hull.has_rates_of(other, margin) }
    }
  }

  var hull: Polygon? = none
  for _, shape in @polygons {
    invariant if hull is some(around) { around.is_within(extent, extent) }
    invariant every key, done in @polygons {
      if not _rest.has(key) { hull is some(around) and done.is_in_box_of(around) }
    }

    invariant every other: Polygon {
      if hull is some(around) and @is_in_box_of(other) { around.is_in_box_of(other) }
    }

    invariant every state: State {
      every key, done in @polygons {
        if not _rest.has(key) and done.holds(state) { hull is some(around) and around.holds(state) }
      }
    }

    invariant every sighting: Sighting {
      if hull is some(around) and @values_are_within(sighting) { sighting.has_values_of(around) }
    }

    invariant every other: Polygon {
      every margin: Int {
        if hull is some(around) and @has_rates_of(other, margin) {
          around.has_rates_of(other, margin)
        }
      }
    }

    hull = if hull is some(others) { others.hull(shape) } else { shape }
  }

  hull
}

// A choice's key decides whether it has room for a bad reading, and its key after either verdict.
proof fn key_is_enough(allowance: Allowance, verdicts: [Verdict]) {
  spec key = key_of(allowance, verdicts)
  claim allowance.is_kept_by_latest(key + [:bad]) == allowance.is_kept_by_latest(verdicts + [:bad])
  claim key_of(allowance, key + [:good]) == key_of(allowance, verdicts + [:good])
  claim key_of(allowance, key + [:bad]) == key_of(allowance, verdicts + [:bad])
}

internal proof fn good_choice_fits(
  choices: Choices,
  sighting: Sighting,
  verdicts: [Verdict],
  state: State,
) {
  require choices.good_ones_fit(sighting), choices.holds(verdicts + [:good], state)
  claim sighting.nearly_has(state)

  key = key_of(choices.allowance, verdicts + [:good])
  if choices.polygons.get(key) is some(shape) { is_confined(sighting, shape, state) }
}
