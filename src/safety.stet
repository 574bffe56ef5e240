// The two limits that a proposed retry has to keep: the miss limit and the budget.
import ./builds { Build, Limits, Rate, Retries, rate_units }
import ./forecasts { Forecast }
import ./fraction { Fraction }
import ./merits

// With a bug rate of b, and n runs in all, 1 - b^n is at most the limit.
pub spec fn misses_rarely_enough(
  limits: Limits,
  test_retries: Retries,
  stage_retries: Retries,
) -> Bool {
  runs = (test_retries + 1) * (stage_retries + 1)
  outcomes = rate_units.power(runs)
  (outcomes - limits.bug_rate.units.power(runs)) * rate_units <= limits.miss_limit.units * outcomes
}

// Fewer runs never miss the bug more often.
pub proof fn fewer_runs_are_safe(
  limits: Limits,
  test_retries: Retries,
  stage_retries: Retries,
  fewer_test_retries: Retries,
  fewer_stage_retries: Retries,
) {
  require fewer_test_retries <= test_retries, fewer_stage_retries <= stage_retries
  claim if misses_rarely_enough(limits, test_retries, stage_retries) {
    misses_rarely_enough(limits, fewer_test_retries, fewer_stage_retries)
  }

  catches_more_in_fewer_runs(
    limits.bug_rate.units,
    rate_units - limits.miss_limit.units,
    (test_retries + 1) * (stage_retries + 1),
    (fewer_test_retries + 1) * (fewer_stage_retries + 1),
  )
}

// The chance of catching the bug on every run is at least `least`.
spec fn catches(rate: Int, least: Int, runs: Int) -> Bool {
  least * rate_units.power(runs) <= rate_units * rate.power(runs)
}

proof fn catches_more_in_fewer_runs(rate: Int, least: Int, runs: Int, fewer: Int) {
  require 0 <= rate <= rate_units, 0 <= fewer <= runs
  decreases runs
  claim if catches(rate, least, runs) { catches(rate, least, fewer) }

  if fewer < runs { catches_more_in_fewer_runs(rate, least, runs - 1, fewer) }
}

// Returns the chance that a bug gets past a test. It's only caught if it appears on every run, in
// every attempt at the stage. A flake that happens to fail the test isn't counted as catching it.
pub fn miss_chance(bug_rate: Rate, test_retries: Retries, stage_retries: Retries) -> Fraction {
  // With a bug rate of b, and n runs in all, it's 1 - b^n.
  spec runs = (test_retries + 1) * (stage_retries + 1)
  spec outcomes = rate_units.power(runs)
  claim result.top() * outcomes == (outcomes - bug_rate.units.power(runs)) * result.bottom()

  rate = builds.exact_rate(bug_rate)
  caught = rate.pow(test_retries + 1).pow(stage_retries + 1)
  proof power_of_power(rate.top(), test_retries + 1, stage_retries + 1)
  proof power_of_power(rate.bottom(), test_retries + 1, stage_retries + 1)
  proof power_of_product(rate.top(), rate_units, runs)
  proof power_of_product(bug_rate.units, rate.bottom(), runs)
  caught.complement()
}

// A test's chance of missing the bug, and whether that breaks the miss limit.
pub data Miss { chance: Fraction, is_over_limit: Bool }

pub fn miss_of(limits: Limits, test_retries: Retries, stage_retries: Retries) -> Miss {
  claim result.is_over_limit == not misses_rarely_enough(limits, test_retries, stage_retries)

  chance = miss_chance(limits.bug_rate, test_retries, stage_retries)
  limit = builds.exact_rate(limits.miss_limit)

  // The two fractions compare as the claim's whole numbers do.
  spec runs = (test_retries + 1) * (stage_retries + 1)
  spec outcomes = rate_units.power(runs)
  spec misses = outcomes - limits.bug_rate.units.power(runs)
  proof fraction.compares_as(chance, misses, outcomes, limit, limits.miss_limit.units, rate_units)
  is_over_limit = chance.compare(limit) > 0
  Miss { chance, is_over_limit }
}

pub fn keeps_miss_limit(limits: Limits, test_retries: Retries, stage_retries: Retries) -> Bool {
  claim result == misses_rarely_enough(limits, test_retries, stage_retries)

  not miss_of(limits, test_retries, stage_retries).is_over_limit
}

pub fn keeps_budget(limits: Limits, seconds: Fraction) -> Bool {
  claim result == merits.budget_covers(limits, seconds.value())

  seconds.compare(builds.exact_seconds(limits.budget_seconds)) <= 0
}

// Whether a retry may take the expected time from `before` to `after`.
pub fn fits_budget(limits: Limits, before: Fraction, after: Fraction) -> Bool {
  keeps_budget(limits, after) or after.compare(before) < 0
}

pub fn tests_over_miss_limit(build: Build) -> Int {
  claim result == merits.tests_over_miss_limit(build)

  build.count_tests(
    (stage, test) => not keeps_miss_limit(build.limits, test.retries, stage.retries)
  )
}

pub fn keeps_both_limits(build: Build, forecast: Forecast) -> Bool {
  proved require forecast.describes(build)
  claim result == merits.keeps_both_limits(build)

  tests_over_miss_limit(build) == 0 and keeps_budget(build.limits, forecast.seconds)
}
