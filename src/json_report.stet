// The report for programs to read, which has the exact fractions.
import json { Json }
import ./builds { Build, Retries }
import ./forecasts { Forecast }
import ./fraction { Fraction }
import ./planner
import ./plans { Plan, Step }
import ./rebalancer { Removal }
import ./retries { Obstacle, Retry }
import ./rounding
import ./safety

data Report {
  today: Figures,
  planned: Figures,
  // This is left out unless we're rebalancing, and then null for the ordinary plan.
  start: Start??,
  unknown_tests: Int,
  assumed_flake_rate: Amount?,  // This is left out if it's 0.
  tests_over_miss_limit: Int,
  is_over_budget: Bool,
  steps: List<StepEntry>,
  stages: List<StageEntry>,
}

data Amount { exact: Text, rounded: json.Number }
data Figures { false_failure: Amount, pass: Amount, seconds: Amount }
data Start { false_failure: Amount, pass: Amount, seconds: Amount, retries_removed: Int }
data Change<T> { today: T, planned: T }

data StepEntry {
  stage: Text,
  test: Text?,
  retries: Retries,
  false_failure: json.Number,
  seconds: json.Number,
}

data StageEntry {
  name: Text,
  retries: Change<Retries>,
  stopped_by: Obstacle,
  tests: List<TestEntry>,
}

data TestEntry {
  name: Text,
  flake_rate: Amount?,
  retries: Change<Retries>,
  miss_chance: Change<Amount>,
  is_over_miss_limit: Bool,
  stopped_by: Obstacle,
}

Report is Json
StepEntry is Json { writes_null = true }
TestEntry is Json { writes_null = true }

pub fn render(today: Build, plan: Plan, is_rebalanced: Bool = false) -> Text {
  assumed = builds.as_rate(today.limits.assumed_flake_rate)
  report = Report {
    today: figures(forecasts.forecast(today)),
    planned: figures(plan.forecast),
    start: if is_rebalanced { some(rebalancer.removal(today, plan).map(start)) } else { none },
    unknown_tests: plan.build.unknown_tests(),
    assumed_flake_rate: if assumed > 0 { amount(builds.exact_rate(assumed)) } else { none },
    tests_over_miss_limit: safety.tests_over_miss_limit(plan.build),
    is_over_budget: not safety.keeps_budget(plan.build.limits, plan.forecast.seconds),
    steps: plan.steps.map(step => step_entry(plan.build, step)),
    stages: List.filled_by(plan.build.stages.size, at => stage_entry(today, plan, at)),
  }

  "{json.pretty(json.encode(report))}\n"
}

fn rounded(value: Fraction) -> json.Number {
  json.Number.of(rounding.decimal(value, 12).without_trailing_zeros()) else panic("it's a number")
}

fn amount(value: Fraction) -> Amount {
  Amount { exact: value.exact_text(), rounded: rounded(value) }
}

fn figures(forecast: Forecast) -> Figures {
  Figures {
    false_failure: amount(forecast.false_failure),
    pass: amount(forecast.pass),
    seconds: amount(forecast.seconds),
  }
}

fn start(removal: Removal) -> Start {
  Figures { false_failure, pass, seconds } = figures(removal.forecast)
  Start { false_failure, pass, seconds, retries_removed: removal.retries }
}

fn step_entry(build: Build, step: Step) -> StepEntry {
  stage = build.stages[step.retry.stage]
  StepEntry {
    stage: stage.name,
    test: step.retry.test.map(at => stage.tests[at].name),
    retries: step.retries,
    false_failure: rounded(step.false_failure),
    seconds: rounded(step.seconds),
  }
}

fn retries_change(today: Build, plan: Plan, retry: Retry) -> Change<Retries> {
  Change { today: retries.count(today, retry), planned: retries.count(plan.build, retry) }
}

fn stage_entry(today: Build, plan: Plan, stage_at: Size) -> StageEntry {
  stage = plan.build.stages[stage_at]
  retry = Retry { stage: stage_at, test: none }
  StageEntry {
    name: stage.name,
    retries: retries_change(today, plan, retry),
    stopped_by: planner.stopped_by(plan, retry),
    tests: List.filled_by(stage.tests.size, test_at => test_entry(today, plan, stage_at, test_at)),
  }
}

fn test_entry(today: Build, plan: Plan, stage_at: Size, test_at: Size) -> TestEntry {
  limits = plan.build.limits
  test = plan.build.stages[stage_at].tests[test_at]
  retry = Retry { stage: stage_at, test: test_at }
  own = retries_change(today, plan, retry)
  stage = retries_change(today, plan, Retry { stage: stage_at, test: none })
  TestEntry {
    name: test.name,
    flake_rate: test.flake_rate().map(rate => amount(rate)),
    retries: own,
    miss_chance: Change {
      today: amount(safety.miss_chance(limits.bug_rate, own.today, stage.today)),
      planned: amount(safety.miss_chance(limits.bug_rate, own.planned, stage.planned)),
    },
    is_over_miss_limit: not safety.keeps_miss_limit(limits, own.planned, stage.planned),
    stopped_by: planner.stopped_by(plan, retry),
  }
}
