// What both reports say about a plan. They only differ in how they write it.
import ./builds { Build, Retries }
import ./forecasts { Forecast }
import ./plans { Plan }
import ./rebalancer { Removal }
import ./retries { Retry }
import ./safety { Miss }

// What came of `--rebalance`.
pub type Rebalancing = not_asked | kept_ordinary | kept_fresh(Removal)

pub data Change<T> { today: T, planned: T }

// The counts and `is_over_budget` are about the build as it's planned.
pub data Findings {
  today: read Build,
  today_forecast: Forecast,
  plan: read Plan,
  rebalancing: Rebalancing,
  unknown_tests: Int,
  broken_tests: Int,
  tests_over_miss_limit: Int,
  is_over_budget: Bool,
}

pub fn Findings.new(today: Build, plan: Plan, was_asked_to_rebalance: Bool = false) -> Findings {
  Findings {
    today,
    today_forecast: forecasts.forecast(today),
    plan,
    rebalancing: if was_asked_to_rebalance { outcome(today, plan) } else { :not_asked },
    unknown_tests: plan.build.unknown_tests(),
    broken_tests: plan.build.broken_tests(),
    tests_over_miss_limit: safety.tests_over_miss_limit(plan.build),
    is_over_budget: not safety.keeps_budget(plan.build.limits, plan.forecast.seconds),
  }
}

fn outcome(today: Build, kept: Plan) -> Rebalancing {
  removal = rebalancer.removal(today, kept) else return :kept_ordinary
  :kept_fresh(removal)
}

pub fn Findings.retry_counts(self, retry: Retry) -> Change<Retries> {
  Change { today: retries.count(@today, retry), planned: retries.count(@plan.build, retry) }
}

// These aren't kept for every test at once, since each exact chance can have thousands of digits.
pub fn Findings.misses(self, stage_at: Size, test_at: Size) -> Change<Miss> {
  test = @retry_counts(Retry { stage: stage_at, test: test_at })
  stage = @retry_counts(Retry { stage: stage_at, test: none })
  Change {
    today: safety.miss_of(@today.limits, test.today, stage.today),
    planned: safety.miss_of(@plan.build.limits, test.planned, stage.planned),
  }
}
