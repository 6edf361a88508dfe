// Lemmas for course.stet.

part of course

proof fn over_a_tick(course: Course, max_acceleration: Int, first: Int) {
  require course.keeps_to(max_acceleration), first >= 0, first + course.slices < course.samples.size
  claim can_become(course.state(first), course.state(first + course.slices), 1, max_acceleration)

  over_slices(course, max_acceleration, first, course.slices)
  slices_make_a_tick(
    course.samples[first],
    course.samples[first + course.slices],
    course.slices,
    course.scale,
    max_acceleration,
  )
}

proof fn slices_make_a_tick(from: Sample, to: Sample, slices: Int, scale: Int, acceleration: Int) {
  require slices > 0, scale > 0
  require is_within_reach(from, to, slices, 1_000_000 * slices, acceleration * scale, range * scale)
  claim can_become(
    State { value: from.value * 1_000_000, rate: from.rate * 1_000_000, scale },
    State { value: to.value * 1_000_000, rate: to.rate * 1_000_000, scale },
    1,
    acceleration,
  )
}

internal spec fn is_within_reach(
  from: Sample,
  to: Sample,
  count: Int,
  per_second: Int,
  hardest: Int,
  fastest: Int,
) -> Bool {
  distance = (to.value - from.value) * per_second
  -hardest * count <= (to.rate - from.rate) * per_second <= hardest * count
    and -hardest * count * count
      <= 2 * (distance - from.rate * count) * per_second
      <= hardest * count * count
    and -hardest * count * count
      <= 2 * (distance - to.rate * count) * per_second
      <= hardest * count * count
    and -fastest * count <= distance <= fastest * count
}

internal proof fn over_slices(course: Course, max_acceleration: Int, first: Int, count: Int) {
  require course.keeps_to(max_acceleration),
    first >= 0,
    count >= 0,
    first + count < course.samples.size
  decreases count

  spec (from, to) = (course.samples[first], course.samples[first + count])
  spec (per_second, hardest, fastest) =
    (1_000_000 * course.slices, max_acceleration * course.scale, range * course.scale)
  claim is_within_reach(from, to, count, per_second, hardest, fastest)

  if count > 0 {
    over_slices(course, max_acceleration, first, count - 1)
    one_more_slice(
      from,
      course.samples[first + count - 1],
      to,
      count - 1,
      per_second,
      hardest,
      fastest,
    )
  }
}

proof fn one_more_slice(
  from: Sample,
  via: Sample,
  to: Sample,
  count: Int,
  per_second: Int,
  hardest: Int,
  fastest: Int,
) {
  require count >= 0, per_second > 0, via.rate.abs() <= fastest, to.rate.abs() <= fastest
  require is_within_reach(from, via, count, per_second, hardest, fastest),
    is_steady(via, to, per_second, hardest)
  claim is_within_reach(from, to, count + 1, per_second, hardest, fastest)
}
