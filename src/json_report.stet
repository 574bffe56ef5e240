// The report for programs to read, which has the exact fractions.
import json { Json }
import ./builds { Build, Retries }
import ./findings { Change, Findings, Rebalancing }
import ./forecasts { Forecast }
import ./fraction { Fraction }
import ./planner
import ./plans { Step }
import ./retries { Obstacle, Retry }
import ./rounding

data Report {
  today: Figures,
  planned: Figures,
  // This is left out unless we're rebalancing, and then null for the ordinary plan.
  start: Start??,
  unknown_tests: Int,
  assumed_flake_rate: Amount?,  // This is left out if it's 0.
  tests_over_miss_limit: Int,
  is_over_budget: Bool,
  steps: List<StepEntry>,
  stages: List<StageEntry>,
}

data Amount { exact: Text, rounded: json.Number }
data Figures { false_failure: Amount, pass: Amount, seconds: Amount }
data Start { false_failure: Amount, pass: Amount, seconds: Amount, retries_removed: Int }

data StepEntry {
  stage: Text,
  test: Text?,
  retries: Retries,
  false_failure: json.Number,
  seconds: json.Number,
}

data StageEntry {
  name: Text,
  retries: Change<Retries>,
  stopped_by: Obstacle,
  tests: List<TestEntry>,
}

data TestEntry {
  name: Text,
  flake_rate: Amount?,
  retries: Change<Retries>,
  miss_chance: Change<Amount>,
  is_over_miss_limit: Bool,
  stopped_by: Obstacle,
}

Report is Json
StepEntry is Json { writes_null = true }
TestEntry is Json { writes_null = true }

pub fn render(found: Findings) -> Text {
  plan = found.plan
  assumed = builds.as_rate(found.today.limits.assumed_flake_rate)
  report = Report {
    today: figures(found.today_forecast),
    planned: figures(plan.forecast),
    start: start(found.rebalancing),
    unknown_tests: found.unknown_tests,
    assumed_flake_rate: if assumed > 0 { amount(builds.exact_rate(assumed)) } else { none },
    tests_over_miss_limit: found.tests_over_miss_limit,
    is_over_budget: found.is_over_budget,
    steps: plan.steps.map(step => step_entry(plan.build, step)),
    stages: List.filled_by(plan.build.stages.size, at => stage_entry(found, at)),
  }

  "{json.pretty(json.encode(report))}\n"
}

fn rounded(value: Fraction) -> json.Number {
  json.Number.of(rounding.decimal(value, 12).without_trailing_zeros()) else panic("it's a number")
}

fn amount(value: Fraction) -> Amount {
  Amount { exact: value.exact_text(), rounded: rounded(value) }
}

fn figures(forecast: Forecast) -> Figures {
  Figures {
    false_failure: amount(forecast.false_failure),
    pass: amount(forecast.pass),
    seconds: amount(forecast.seconds),
  }
}

fn start(rebalancing: Rebalancing) -> Start?? {
  match rebalancing {
    :not_asked => none
    :kept_ordinary => some(none)
    :kept_fresh(removal) => {
      Figures { false_failure, pass, seconds } = figures(removal.forecast)
      some(some(Start { false_failure, pass, seconds, retries_removed: removal.retries }))
    }
  }
}

fn step_entry(build: Build, step: Step) -> StepEntry {
  stage = build.stages[step.retry.stage]
  StepEntry {
    stage: stage.name,
    test: step.retry.test.map(at => stage.tests[at].name),
    retries: step.retries,
    false_failure: rounded(step.false_failure),
    seconds: rounded(step.seconds),
  }
}

fn stage_entry(found: Findings, stage_at: Size) -> StageEntry {
  stage = found.plan.build.stages[stage_at]
  retry = Retry { stage: stage_at, test: none }
  StageEntry {
    name: stage.name,
    retries: found.retry_counts(retry),
    stopped_by: planner.stopped_by(found.plan, retry),
    tests: List.filled_by(stage.tests.size, test_at => test_entry(found, stage_at, test_at)),
  }
}

fn test_entry(found: Findings, stage_at: Size, test_at: Size) -> TestEntry {
  test = found.plan.build.stages[stage_at].tests[test_at]
  retry = Retry { stage: stage_at, test: test_at }
  misses = found.misses(stage_at, test_at)
  TestEntry {
    name: test.name,
    flake_rate: test.flake_rate().map(rate => amount(rate)),
    retries: found.retry_counts(retry),
    miss_chance: Change {
      today: amount(misses.today.chance),
      planned: amount(misses.planned.chance),
    },
    is_over_miss_limit: misses.planned.is_over_limit,
    stopped_by: planner.stopped_by(found.plan, retry),
  }
}
