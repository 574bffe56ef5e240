// How a build stands against its limits, for the tests and their models. This borrows the exact
// figures, which have a model of their own, but none of the program's verdicts on them.
import big { Nat }
import ./builds { Build, Limits, Seconds, Stage, Test }
import ./forecasts
import ./safety

pub fn misses_too_often(limits: Limits, stage: Stage, test: Test) -> Bool {
  miss = safety.miss_chance(limits.bug_rate, test.retries, stage.retries)
  miss.compare(builds.exact_rate(limits.miss_limit)) > 0
}

// Returns the smallest budget that the build keeps.
pub fn least_budget(build: Build) -> Seconds {
  time = forecasts.forecast(build).seconds
  scaled = time.numerator.mul(Nat.from_u64(builds.second_units))
  division = scaled.div_rem(time.denominator) else panic("a denominator isn't zero")
  whole = division.quotient.to_u64() else panic("a sample's time fits a budget")
  Seconds.units(Int(whole) + if division.remainder.is_zero() { 0 } else { 1 })
}

// Returns the largest budget that the build breaks, or 0 if it takes no time.
pub fn barely_short_budget(build: Build) -> Seconds {
  Seconds.units(max(least_budget(build).units - 1, 0))
}
