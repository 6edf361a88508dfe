// The step of proved.stet's run, and its lemmas.

part of proved

fn Run.add(edit self, reading: Reading) {
  spec before = old self
  spec bounds = before.tracker.bounds
  claim @tracker.bounds == bounds
  claim every course: Course {
    if before.is_right_about(course) { @is_right_about(course) }
  }

  claim every truth: Motion {
    if before.trusts_all_of(truth) and reading.is_honest(truth, bounds) { @trusts_all_of(truth) }
  }

  spec time = before.tracker.time
  claim if @contradictions.is_empty() { before.contradictions.is_empty() }
  claim if @contradictions.is_empty() and not reading.is_too_far_after(time, bounds) {
    @tracker.time == max(time, reading.time)
      and @accepted
        == if reading.is_too_far_before(time, bounds) {
          before.accepted
        } else {
          before.accepted + [reading]
        }
  }

  @tracker.add(reading) catch problem {
    if problem is Contradiction(_) {
      prove every course: Course {
        if bounds_hold(bounds, course, @accepted) and is_on(before.tracker, course, @accepted) {
          is_bad(reading, course, bounds)
        }
      } by {
        if course.lasts_through(reading.time) { in_terms(bounds, course, reading) }
      }

      @contradictions.push(reading)
    }

    return
  }

  prove every course: Course {
    if bounds_hold(bounds, course, @accepted + [reading]) and before.is_right_about(course) {
      bounds_hold(bounds, course, @accepted) and is_on(@tracker, course, @accepted + [reading])
    }
  } by {
    one_more(bounds, course, @accepted, reading)
    in_terms(bounds, course, reading)
  }

  @accepted.push(reading)
}

spec fn Run.is_right_about(self, course: Course) -> Bool {
  if bounds_hold(@tracker.bounds, course, @accepted) {
    is_on(@tracker, course, @accepted)
      and every reading in @contradictions { is_bad(reading, course, @tracker.bounds) }
  }
}

// Whether there's been no contradiction, and the tracker follows a motion under the choice that
// calls every reading good.
spec fn Run.trusts_all_of(self, truth: Motion) -> Bool {
  @contradictions.is_empty() and @tracker.follows_under(truth, @accepted.map(_ => Verdict.good))
}

spec fn verdict_on(reading: Reading, course: Course, bounds: Bounds) -> Verdict {
  if is_bad(reading, course, bounds) { :bad } else { :good }
}

spec fn verdicts_on(readings: [Reading], course: Course, bounds: Bounds) -> [Verdict] {
  readings.map(reading => verdict_on(reading, course, bounds))
}

// Whether the tracker follows a course under the choice that's right about every reading.
spec fn is_on(tracker: Tracker, course: Course, accepted: [Reading]) -> Bool {
  tracker.follows_under(course.as_motion(), verdicts_on(accepted, course, tracker.bounds))
}

spec fn is_in_terms(bounds: Bounds, course: Course, reading: Reading) -> Bool {
  course.as_motion().obeys(bounds.max_acceleration)
    and course.as_motion().covers(reading.time.micros())
    and (is_bad(reading, course, bounds) or reading.is_honest(course.as_motion(), bounds))
}

proof fn in_terms(bounds: Bounds, course: Course, reading: Reading) {
  require course.keeps_to(bounds.max_acceleration), course.lasts_through(reading.time)
  claim is_in_terms(bounds, course, reading)

  obeys_the_bounds(course, bounds.max_acceleration)
}

// If the bounds hold after a reading, they did before it, and left it room to be bad if it is.
proof fn one_more(bounds: Bounds, course: Course, readings: [Reading], reading: Reading) {
  require bounds_hold(bounds, course, readings + [reading])

  spec verdicts = verdicts_on(readings, course, bounds)
  claim bounds_hold(bounds, course, readings) and course.lasts_through(reading.time)
  claim if is_bad(reading, course, bounds) { bounds.allows_bad_after(verdicts) }
  claim verdicts_on(readings + [reading], course, bounds)
    == verdicts + [verdict_on(reading, course, bounds)]

  if bounds.allowance is some(allowance) {
    all = readings + [reading]
    counts_agree(all[max(all.size - allowance.in_any, 0)..all.size], course, bounds)
  }
}

proof fn counts_agree(readings: [Reading], course: Course, bounds: Bounds) {
  claim verdicts_on(readings, course, bounds).count(verdict => verdict == :bad)
    == count_bad(readings, course, bounds)
}

proof fn good_runs_are_honest(bounds: Bounds, course: Course, first: Reading, later: [Reading]) {
  require are_all_good(bounds, course, first, later)
  claim are_all_honest(bounds, course.as_motion(), first, later)

  obeys_the_bounds(course, bounds.max_acceleration)
}
