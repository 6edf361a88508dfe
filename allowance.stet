// How many readings may be bad.

// At most `max_bad` of any `in_any` accepted readings in a row are bad, and of any fewer. A reading
// is bad if it's more than the largest error from the true value, by any amount.
pub data Allowance { max_bad: Int, in_any: Int }
  where 1 <= max_bad <= 3 and 2 * max_bad < in_any <= 16

// What an accepted reading is taken to be. A list of these has the latest last.
pub type Verdict = good | bad

// Whether the latest `in_any` of some verdicts keep to the allowance.
pub spec fn Allowance.is_kept_by_latest(self, verdicts: [Verdict]) -> Bool {
  latest(verdicts, @in_any).count(verdict => verdict == :bad) <= @max_bad
}

internal spec fn latest(verdicts: [Verdict], count: Int) -> [Verdict] {
  require count >= 0

  verdicts[max(verdicts.size - count, 0)..]
}

// Whether the reading after these may be bad.
internal fn Allowance.has_room_after(self, verdicts: [Verdict]) -> Bool {
  claim result == @is_kept_by_latest(verdicts + [:bad])

  verdicts.last_items(@in_any - 1).count(verdict => verdict == :bad) < @max_bad
}
