// Helpers that the scripts in this folder share. It has no main, so it isn't run as one.
import feasible { Interval }

pub data Broken { what: Text }

pub fn check(holds: Bool, what: Str) {
  if not holds { fail Broken { what } }
}

pub fn has(interval: Interval, amount: Int) -> Bool { interval.low <= amount <= interval.high }
