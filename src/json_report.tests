import big { Nat }
import random
import ./builds { Limits }
import ./fresh_starts
import ./rebalancer
import ./safety
import ./samples { Quarters, SmallStages, no_limits }

fn report_for(build: Build) -> Report {
  json.decode<Report>(render(Findings(build, planner.plan(build))))
}

// Reads "3/4" or "2" as a numerator and a denominator.
fn parts(written: Amount) -> (Nat, Nat) {
  (top, bottom) = written.exact.cut('/')
  (whole(top), whole(bottom else "1"))
}

fn whole(digits: Str) -> Nat { Nat.parse_decimal(digits) else panic("it's a whole number") }

fn is_at_most(written: Amount, numerator: Int, denominator: Int) -> Bool {
  (top, bottom) = parts(written)
  top.mul(whole("{denominator}")).compare(bottom.mul(whole("{numerator}"))) <= 0
}

type Budget = Int where 0 <= it <= 100

test "what's printed keeps the rules" (
  stages: SmallStages,
  bug_rate: Quarters,
  miss_limit: Quarters,
  budget: Budget,
) {
  report = report_for(samples.build_of(stages, Limits {
    bug_rate: samples.rate_of(bug_rate),
    miss_limit: samples.rate_of(miss_limit),
    budget_seconds: samples.seconds_of(budget),
    max_test_retries: 3,
    max_stage_retries: 2,
  }))

  for figures in [report.today, report.planned] {
    (passes, total) = parts(figures.pass)
    (failures, same_total) = parts(figures.false_failure)
    expect total == same_total and passes.add(failures) == total
  }

  expect report.is_over_budget == not is_at_most(report.planned.seconds, budget, 1)
  if report.is_over_budget and not report.steps.is_empty() {
    (planned, planned_bottom) = parts(report.planned.seconds)
    (today, today_bottom) = parts(report.today.seconds)
    expect planned.mul(today_bottom).compare(today.mul(planned_bottom)) < 0
  }

  expect report.unknown_tests
    == stages.sum(stage => stage.tests.count(test => test.fails_of_four is none))
  for stage_at, stage in report.stages {
    for test_at, test in stage.tests {
      expect test.is_over_miss_limit == not is_at_most(test.miss_chance.planned, miss_limit, 4)
      expect test.miss_chance.planned == test.miss_chance.today or not test.is_over_miss_limit
      is_unknown = stages[stage_at].tests[test_at].fails_of_four is none
      expect (test.flake_rate is none) == is_unknown
      if is_unknown { expect test.retries.planned == test.retries.today }
    }
  }
}

fn expect_figures(figures: Figures, build: Build) {
  exact = forecasts.forecast(build)
  expect figures.false_failure.exact == exact.false_failure.exact_text()
  expect figures.pass.exact == exact.pass.exact_text()
  expect figures.seconds.exact == exact.seconds.exact_text()
}

test "following the printed steps gives every figure and count that's printed" (seed: u64) {
  var rng = random.new(seed)
  today = samples.varied_build(edit rng, most_stages: 3, most_tests: 4)
  report = report_for(today)
  expect report.start is none
  expect_steps_lead_to(report, today, start: today)
}

test "a rebalanced report's steps lead from its start to every figure and count" (seed: u64) {
  var rng = random.new(seed)
  today = samples.retried_build(edit rng, most_stages: 3, most_tests: 3)
  kept = rebalancer.plan(today)
  report = json.decode<Report>(render(Findings(today, kept, was_asked_to_rebalance: true)))
  expect report.start is not none
  some(some(printed)) = report.start else return expect_steps_lead_to(report, today, start: today)

  fresh = fresh_starts.of(today)
  Start { false_failure, pass, seconds, retries_removed } = printed
  expect_figures(Figures { false_failure, pass, seconds }, fresh)
  expect retries_removed
    == retries.all(today).sum(retry => retries.count(today, retry) - retries.count(fresh, retry))
  expect_steps_lead_to(report, today, start: fresh)
}

fn expect_steps_lead_to(report: Report, today: Build, start: Build) {
  expect_figures(report.today, today)
  var build = start
  for step in report.steps {
    stage_at = build.stages.find_where(stage => stage.name == step.stage) else panic("it's named")
    test_at = build.stages[stage_at].tests.find_where(test => step.test == test.name)
    retry = Retry { stage: stage_at, test: test_at }
    build = retries.added(build, retry)
    exact = forecasts.forecast(build)
    expect step.retries == retries.count(build, retry)
    expect step.false_failure == rounded(exact.false_failure)
    expect step.seconds == rounded(exact.seconds)
  }

  expect_figures(report.planned, build)
  for stage_at, stage in build.stages {
    before = today.stages[stage_at]
    expect report.stages[stage_at].retries
      == Change { today: before.retries, planned: stage.retries }
    for test_at, test in stage.tests {
      entry = report.stages[stage_at].tests[test_at]
      count = before.tests[test_at].retries
      expect entry.name == test.name
      expect entry.retries == Change { today: count, planned: test.retries }
      expect entry.miss_chance.today.exact
        == safety.miss_chance(build.limits.bug_rate, count, before.retries).exact_text()
      expect entry.miss_chance.planned.exact
        == safety.miss_chance(build.limits.bug_rate, test.retries, stage.retries).exact_text()
    }
  }

  entries = report.stages.flat_map(stage => stage.tests)
  expect report.tests_over_miss_limit == entries.count(entry => entry.is_over_miss_limit)
}

test "a build with no stages passes, and takes no time" {
  build = samples.build_of([], no_limits)
  expect json.parse(render(Findings(build, planner.plan(build)))).at("planned").json()
    == `{"false_failure":{"exact":"0","rounded":0},"pass":{"exact":"1","rounded":1},`
      + `"seconds":{"exact":"0","rounded":0}}`
}
