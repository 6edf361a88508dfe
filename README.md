# feasible
Hard limits on a value and its rate, from timed readings whose error is bounded.
