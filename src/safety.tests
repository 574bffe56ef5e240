import ./samples

test "a miss chance may equal the limit, and not pass it" {
  // Floats would make 1 - 0.7 * 0.7 a little more than 0.51.
  limits = Limits { ..samples.no_limits, bug_rate: 0.7, miss_limit: 0.51 }
  expect keeps_miss_limit(limits, 1, 0) and keeps_miss_limit(limits, 0, 1)
  expect not keeps_miss_limit(Limits { ..limits, miss_limit: 0.5099999999999999 }, 1, 0)
}

test "a stage's retries multiply a test's runs" {
  limits = Limits { ..samples.no_limits, bug_rate: 0.5, miss_limit: 0.875 }
  expect keeps_miss_limit(limits, 2, 0)
  expect not keeps_miss_limit(limits, 1, 1)
}

test "the expected time may equal the budget, and not pass it" {
  limits = Limits { ..samples.no_limits, budget_seconds: 0.3 }
  expect keeps_budget(limits, Fraction(1, 10).add(Fraction(2, 10)))
  expect not keeps_budget(limits, Fraction(300_000_000_000_000_001, 1_000_000_000_000_000_000))
}
