import random
import ./builds { Limits }
import ./measures { barely_short_budget, least_budget, misses_too_often }
import ./samples { Quarters, SmallStage, SmallStages, SmallTest, coin, no_limits }

// The model tries every retry on a copy of the build, and keeps the one with the best forecast.
// It borrows the forecasts, which have a model of their own, and nothing else.
data Trial { retry: Retry, build: Build, false_failure: Fraction, tie_breaker: Int }

fn trials(build: Build) -> List<Trial> {
  limits = build.limits
  var found = List<Trial>()
  for stage_at, stage in build.stages {
    for test_at, test in stage.tests {
      if test.flake_rate() is none { continue }
      var next = build
      next.stages[stage_at].tests[test_at].retries += 1
      changed = next.stages[stage_at].tests[test_at]
      if changed.retries > (test.max_retries else limits.max_test_retries) { continue }
      if misses_too_often(limits, stage, changed) { continue }
      found.push(trial(Retry { stage: stage_at, test: test_at }, next, test.seconds.units))
    }

    var next = build
    next.stages[stage_at].retries += 1
    changed = next.stages[stage_at]
    if changed.retries > (stage.max_retries else limits.max_stage_retries) { continue }
    if changed.tests.any(test => misses_too_often(limits, changed, test)) { continue }
    found.push(trial(Retry { stage: stage_at, test: none }, next, Int.max_value()))
  }

  found
}

fn trial(retry: Retry, build: Build, tie_breaker: Int) -> Trial {
  Trial { retry, build, false_failure: forecasts.forecast(build).false_failure, tie_breaker }
}

fn model_plan(build: Build) -> List<Retry> {
  (first, after_first) = model_in_order(build, puts_tests_first: false)
  (second, after_second) = model_in_order(build, puts_tests_first: true)
  match after_first.false_failure.compare(after_second.false_failure) {
    -1 => first
    1 => second
    else => if after_first.seconds.compare(after_second.seconds) <= 0 { first } else { second }
  }
}

fn model_in_order(start: Build, puts_tests_first: Bool) -> (List<Retry>, Forecast) {
  budget = builds.exact_seconds(start.limits.budget_seconds)
  var build = start, steps = List<Retry>()
  loop {
    now = forecasts.forecast(build)
    var good = trials(build).filter(each_trial => {
      seconds = forecasts.forecast(each_trial.build).seconds
      each_trial.false_failure.compare(now.false_failure) < 0
        and (seconds.compare(budget) <= 0 or seconds.compare(now.seconds) < 0)
    })

    good.sort_by(each_trial => each_trial.tie_breaker)
    good.sort_with((a, b) => a.false_failure.compare(b.false_failure) < 0)
    if puts_tests_first { good.sort_by(each_trial => each_trial.retry.test is none) }
    best = good.first() else return (steps, now)
    steps.push(best.retry)
    build = best.build
  }
}

fn chosen(build: Build) -> List<Retry> { plan(build).steps.map(step => step.retry) }

// How many seconds a budget has beyond today's time.
type Slack = Int where -2 <= it <= 20
type Most = u32 where it <= 4

// The budget is near today's time, so that it often decides.
fn with_slack(take build: Build, slack: Slack) -> Build {
  var result = build
  today = forecasts.forecast(result).seconds
  whole = today.numerator.div_rem(today.denominator)?.quotient.to_u64() else panic("it's short")
  result.limits.budget_seconds = samples.seconds_of(max(Int(whole) + slack, 0))
  result
}

test "a plan is the one that trying every retry at every step gives" (
  stages: SmallStages,
  miss_limit: Quarters,
  max_test_retries: Most,
  max_stage_retries: samples.Few,
  assumed: samples.FewerQuarters,
  slack: Slack,
) {
  limits = Limits {
    ..no_limits,
    bug_rate: 0.875,
    miss_limit: samples.rate_of(miss_limit),
    max_test_retries,
    max_stage_retries,
    assumed_flake_rate: samples.assumed_of(assumed),
  }

  build = with_slack(samples.build_of(stages, limits), slack)
  expect chosen(build) == model_plan(build)
}

// Generated builds are often empty or broken. In these, every test is flaky and the plans are long.
test "a busy build's plan is the model's" (seed: u64, slack: Slack) {
  var rng = random.new(seed)
  stages = List.filled_by(3, _ => SmallStage {
    tests: List.filled_by(3, _ => {
      SmallTest { fails_of_four: 1 + rng.below(3), seconds: rng.below(10), retries: 0 }
    }),
    setup_seconds: rng.below(10),
    retries: u32(rng.below(2)),
  })

  limits = Limits { ..no_limits, bug_rate: 0.875, miss_limit: 0.6, max_stage_retries: 2 }
  build = with_slack(samples.build_of(stages, limits), slack)
  expect chosen(build) == model_plan(build)
}

// Each budget is the nanosecond just below or just above the time after one of the steps that an
// open budget would give. So that step only just fits, or only just doesn't.
test "a plan is the model's for any history, time and maximum, at the budget's edge" (seed: u64) {
  var rng = random.new(seed)
  var build = samples.varied_build(edit rng, most_stages: 3, most_tests: 4)
  open_plan = model_plan(build)
  expect chosen(build) == open_plan

  var partway = build
  for retry in open_plan.first_items(1 + rng.below(4)) { partway = retries.added(partway, retry) }
  for budget in [barely_short_budget(partway), least_budget(partway)] {
    build.limits.budget_seconds = budget
    expect chosen(build) == model_plan(build)
  }
}

// Each stage is retried today, so that its tests' retries can save time.
test "a plan is the model's when the build starts over its budget" (seed: u64) {
  var rng = random.new(seed)
  var build = samples.varied_build(edit rng, most_stages: 3, most_tests: 4)
  for edit stage in build.stages { stage.retries = 1 }
  today = barely_short_budget(build)
  build.limits.budget_seconds = Seconds.units(today.units / 100 * (80 + rng.below(21)))
  expect chosen(build) == model_plan(build)
}

test "a retry is said to be stopped by the budget if it would help, but doesn't fit" (seed: u64) {
  var rng = random.new(seed)
  var build = samples.varied_build(edit rng, most_stages: 3, most_tests: 4)
  today = least_budget(build)
  build.limits.budget_seconds = each(today, 0)
  finished = plan(build)
  helpful = trials(finished.build)
    .filter(each_trial => each_trial.false_failure.compare(finished.forecast.false_failure) < 0)
  expect retries.all(build).filter(retry => stopped_by(finished, retry) == :budget)
    == helpful.map(each_trial => each_trial.retry)

  budget = builds.exact_seconds(build.limits.budget_seconds)
  for each_trial in helpful {
    seconds = forecasts.forecast(each_trial.build).seconds
    expect seconds.compare(budget) > 0 and seconds.compare(finished.forecast.seconds) >= 0
  }
}

test "allowing stage retries is never worse than forbidding them all" (seed: u64, slack: Slack) {
  var rng = random.new(seed)
  var build = samples.varied_build(edit rng, most_stages: 3, most_tests: 4)
  if each(true, false) { build = with_slack(build, slack) }
  allowed = plan(build).forecast.false_failure
  build.limits.max_stage_retries = 0
  for edit stage in build.stages { stage.max_retries = none }
  expect allowed.compare(plan(build).forecast.false_failure) <= 0
}

fn retry_of(test: Size) -> Retry { Retry { stage: 0, test } }

test "a tie goes to the shorter test, and then to the earlier one" {
  stage = SmallStage { tests: [coin(5), coin(2), coin(2)], setup_seconds: 0, retries: 0 }
  expect chosen(samples.build_of([stage], Limits { ..no_limits, max_test_retries: 1 }))
    == [retry_of(1), retry_of(2), retry_of(0)]
}

fn expect_a_tie_goes_to(quicker: Order, build: Build) {
  first = plan_in_order(build, :best_first)
  second = plan_in_order(build, :tests_first)
  expect first.forecast.false_failure.compare(second.forecast.false_failure) == 0
  expect first.forecast.seconds.compare(second.forecast.seconds)
    == if quicker == :best_first { -1 } else { 1 }
  expect plan(build).build == if quicker == :best_first { first.build } else { second.build }
}

test "of two plans with the same chance, the quicker is kept" {
  // The test may run four times. Its own retries do that without repeating the setup.
  twice = SmallTest { ..coin(2), retries: 1 }
  four_runs = Limits { ..no_limits, bug_rate: 0.5, miss_limit: 0.9375, max_test_retries: 3 }
  expect_a_tie_goes_to(
    :tests_first,
    samples.build_of([SmallStage { tests: [twice], setup_seconds: 9, retries: 0 }], Limits {
      ..four_runs,
      max_stage_retries: 1,
    }),
  )

  // Here the second order has less of the budget left for the last stage.
  expect_a_tie_goes_to(
    :best_first,
    samples.build_of(
      [
        SmallStage { tests: [twice], setup_seconds: 1, retries: 0 },
        SmallStage { tests: [coin(1)], setup_seconds: 4, retries: 0 },
      ],
      Limits { ..no_limits, budget_seconds: 11, max_test_retries: 3, max_stage_retries: 1 },
    ),
  )
}

test "of two plans that end alike, the first order's is kept" {
  // Both give every test and stage one retry, but the first order begins with the stage.
  var build = samples.build_of(
    [SmallStage { tests: [coin(1), coin(1)], setup_seconds: 0, retries: 0 }],
    Limits { ..no_limits, max_test_retries: 1, max_stage_retries: 1 },
  )
  expect plan_in_order(build, :best_first).build == plan_in_order(build, :tests_first).build
  expect chosen(build) == [Retry { stage: 0, test: none }, retry_of(0), retry_of(1)]
}

test "a test's or a stage's own maximum replaces the build's, whether it's higher or lower" {
  stage = SmallStage { tests: [coin(1), coin(1), coin(1)], setup_seconds: 0, retries: 0 }
  var build = samples.build_of([stage, stage, stage], Limits { ..no_limits, max_stage_retries: 2 })
  build.stages[0].tests[0].max_retries = 0
  build.stages[0].tests[1].max_retries = 4
  build.stages[1].max_retries = 0
  build.stages[2].max_retries = 3
  planned = plan(build).build
  expect planned.stages[0].tests.map(test => test.retries) == [0, 4, 2]
  expect planned.stages.map(each_stage => each_stage.retries) == [2, 0, 3]
}

test "a retry that was too dear is added once another has saved the time" {
  // Retrying the long test would take 17.25 seconds, but only 15.5625 after the free one.
  free = SmallTest { fails_of_four: 1, seconds: 0, retries: 0 }
  var build =
    samples.build_of([SmallStage { tests: [coin(8), free], setup_seconds: 0, retries: 1 }])
  build.limits = Limits { ..no_limits, max_test_retries: 1, budget_seconds: 16 }
  expect chosen(build) == [retry_of(1), retry_of(0)]
}

test "a test and its stage can each be planned up to the cap" {
  stage = SmallStage { tests: [coin(1)], setup_seconds: 0, retries: 0 }
  var build =
    samples.build_of([stage], Limits { ..no_limits, max_test_retries: 100, max_stage_retries: 100 })
  build.stages[0].retries = 98
  build.stages[0].tests[0].retries = 98
  finished = plan(build)
  for retry in retries.all(build) {
    expect retries.count(finished.build, retry) == 100
    expect stopped_by(finished, retry) == :max_retries
  }
}

test "a build with a broken test gets no retries" {
  broken = SmallTest { fails_of_four: 4, seconds: 1, retries: 0 }
  first = SmallStage { tests: [coin(1)], setup_seconds: 0, retries: 0 }
  expect chosen(samples.build_of([first, SmallStage { ..first, tests: [broken] }])).is_empty()
}
