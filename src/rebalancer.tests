import random
import ./builds { Limits, Seconds }
import ./forecasts
import ./measures { barely_short_budget, least_budget, misses_too_often }
import ./retries
import ./samples { SmallStage, SmallTest, coin, no_limits }

// The model borrows the planner and the forecasts, which have models of their own.
fn full_start(today: Build) -> Build {
  var start = today
  for edit stage in start.stages {
    if not stage.keep_retries { stage.retries = 0 }
    for at in 0..stage.tests.size {
      while not stage.tests[at].keep_retries
          and stage.tests[at].retries > 0
          and (stage.tests[at].flake_rate() is not none
            or misses_too_often(today.limits, stage, stage.tests[at])) {
        stage.tests[at].retries -= 1
      }
    }
  }

  start
}

// Takes the spare retries away one at a time, with a whole forecast after each.
fn model_start(today: Build) -> Build {
  var start = full_start(today)
  if takes_too_long(only_marked(start)) { return start }
  while takes_too_long(start) {
    var next = (-1, 0, 0, 0)
    for stage_at, stage in start.stages {
      for at, test in stage.tests {
        is_spare = test.flake_rate() is none and not test.keep_retries and test.retries > 0
        if is_spare and (test.seconds.units, test.retries) >= (next.0, next.1) {
          next = (test.seconds.units, test.retries, stage_at, at)
        }
      }
    }

    start.stages[next.2].tests[next.3].retries -= 1
  }

  start
}

fn count_over(build: Build) -> Int {
  build.stages.sum(stage => stage.tests.count(test => misses_too_often(build.limits, stage, test)))
}

fn takes_too_long(build: Build) -> Bool {
  forecasts.forecast(build).seconds.compare(builds.exact_seconds(build.limits.budget_seconds)) > 0
}

fn is_safe(build: Build) -> Bool { count_over(build) == 0 and not takes_too_long(build) }

// Each entry is true where the build is worse than the other, so the lower list is the better
// build.
fn faults(build: Build, other: Build) -> List<Bool> {
  own = forecasts.forecast(build)
  others = forecasts.forecast(other)
  [
    count_over(build) > count_over(other),
    takes_too_long(build),
    own.false_failure.compare(others.false_failure) > 0,
    own.seconds.compare(others.seconds) > 0,
    retries.all(build).sum(retry => retries.count(build, retry) - retries.count(other, retry)) > 0,
  ]
}

fn model_plan(today: Build) -> Plan {
  ordinary = planner.plan(today)
  fresh = planner.plan(model_start(today))
  is_broken = today.stages.any(stage => stage.tests.any(test => test.is_broken()))
  is_slower = fresh.forecast.seconds.compare(ordinary.forecast.seconds) > 0
  if is_broken or (takes_too_long(fresh.build) and is_slower) { return ordinary }
  if faults(fresh.build, ordinary.build) < faults(ordinary.build, fresh.build) {
    fresh
  } else {
    ordinary
  }
}

fn sample(seed: u64) -> Build {
  var rng = random.new(seed)
  samples.retried_build(edit rng, most_stages: 1 + rng.below(3), most_tests: 3)
}

fn unmarked(take build: Build) -> Build {
  var result = build
  for edit stage in result.stages {
    stage.keep_retries = false
    for edit test in stage.tests { test.keep_retries = false }
  }

  result
}

test "the kept plan is the model's" (seed: u64) {
  today = sample(seed)
  expect plan(today) == model_plan(today)
}

// The budget is near the time that the start would take with all of its spare retries.
test "the kept plan is the model's when unknown tests' retries may break the budget" (seed: u64) {
  var rng = random.new(seed)
  var today = each(sample(seed), unmarked(sample(seed)))
  today.limits.assumed_flake_rate = 0.3
  for edit stage in today.stages {
    for edit test in stage.tests {
      if rng.below(2) == 0 { test.history = none }
    }
  }

  time = least_budget(full_start(today))
  today.limits.budget_seconds = Seconds.units(time.units / 100 * (75 + rng.below(28)))
  expect plan(today) == model_plan(today)
}

test "the kept plan is the model's for small builds, which often tie or are broken" (
  stages: samples.SmallStages,
  miss_limit: samples.Quarters,
  budget: samples.Short,
  assumed: samples.FewerQuarters,
) {
  today = samples.build_of(stages, Limits {
    ..no_limits,
    bug_rate: 0.875,
    miss_limit: samples.rate_of(miss_limit),
    budget_seconds: samples.seconds_of(budget * 5),
    max_stage_retries: 1,
    assumed_flake_rate: samples.assumed_of(assumed),
  })

  expect plan(today) == model_plan(today)
}

// The budget only just pays for the other choice of retries.
test "with no marks, both limits are kept if any choice of retries keeps them" (seed: u64) {
  var rng = random.new(seed)
  var today = unmarked(sample(seed))
  var other = copy today
  most = each(0, 1)
  for edit stage in other.stages {
    stage.retries = rng.below(most + 1)
    for edit test in stage.tests { test.retries = rng.below(most + 1) }
  }

  today.limits.budget_seconds = least_budget(other)
  other.limits = today.limits
  if is_safe(other) { expect is_safe(plan(today).build) }
}

// Most tests are unknown, and many take the same time. The miss limit stops nothing.
fn with_new_tests(seed: u64) -> Build {
  var rng = random.new(seed)
  var build = sample(seed)
  build.limits = Limits { ..build.limits, miss_limit: 1, assumed_flake_rate: 0.3 }
  for edit stage in build.stages {
    for edit test in stage.tests {
      if rng.below(4) > 0 { test.history = none }
    }
  }

  build
}

fn only_marked(take build: Build) -> Build {
  var result = build
  for edit stage in result.stages {
    if not stage.keep_retries { stage.retries = 0 }
    for edit test in stage.tests {
      if not test.keep_retries { test.retries = 0 }
    }
  }

  result
}

test "both limits are kept if they would be with only the marked retries" (seed: u64) {
  var today = with_new_tests(seed)
  today.limits.budget_seconds = least_budget(only_marked(today))
  expect is_safe(plan(today).build)
}

// Each budget is just below or just above the time after some of the spare retries have gone.
test "the fresh start is the model's, at the edge of the budget" (seed: u64) {
  var rng = random.new(seed)
  var today = with_new_tests(seed)
  for edit stage in today.stages { stage.keep_retries = rng.below(2) == 0 }
  least = least_budget(only_marked(today)).units
  most = max(least_budget(full_start(today)).units, least)
  today.limits.budget_seconds = Seconds.units(least + rng.below(most - least + 1))
  partway = model_start(today)
  for budget in [barely_short_budget(partway), least_budget(partway)] {
    today.limits.budget_seconds = budget
    expect fresh_starts.of(today) == model_start(today)
  }
}

test "an unknown test only loses a retry once every slower one has none" (seed: u64) {
  var today = with_new_tests(seed)
  if each(true, false) { today = unmarked(today) }
  least = least_budget(only_marked(today)).units
  today.limits.budget_seconds = Seconds.units(least + least / 100 * each(0, 5, 20))
  before = today.stages.flat_map(stage => stage.tests)
  after = plan(today).build.stages.flat_map(stage => stage.tests)
  unknown = after.filter(test => test.is_unknown() and not test.keep_retries)
  for at, test in after {
    if test.is_unknown() and test.retries < before[at].retries {
      expect unknown.all(other => other.seconds <= test.seconds or other.retries == 0)
    }
  }
}

test "rebalancing breaks no limit that the ordinary plan keeps, and honors the marks" (seed: u64) {
  today = sample(seed)
  kept = plan(today)
  ordinary = planner.plan(today)
  expect takes_too_long(ordinary.build) or not takes_too_long(kept.build)
  if is_safe(ordinary.build) {
    expect kept.forecast.false_failure.compare(ordinary.forecast.false_failure) <= 0
  }

  for stage_at, stage in today.stages {
    kept_stage = kept.build.stages[stage_at]
    ordinary_stage = ordinary.build.stages[stage_at]
    if stage.keep_retries { expect kept_stage.retries >= stage.retries }
    for at, test in stage.tests {
      if test.keep_retries { expect kept_stage.tests[at].retries >= test.retries }
      if misses_too_often(today.limits, kept_stage, kept_stage.tests[at]) {
        expect misses_too_often(today.limits, ordinary_stage, ordinary_stage.tests[at])
      }
    }
  }
}

test "allowing stage retries is never worse than forbidding them all" (seed: u64) {
  var today = sample(seed)
  allowed = plan(today).forecast.false_failure
  today.limits.max_stage_retries = 0
  for edit stage in today.stages { stage.max_retries = none }
  expect allowed.compare(plan(today).forecast.false_failure) <= 0
}

test "an unknown test's retries don't keep a build over a budget that it could keep" {
  unknown = SmallTest { fails_of_four: none, seconds: 8, retries: 2 }
  limits = Limits { ..no_limits, budget_seconds: 13, assumed_flake_rate: 0.5 }
  kept =
    plan(samples.build_of([SmallStage { tests: [unknown], setup_seconds: 0, retries: 0 }], limits))
  expect kept.build.total_retries() == 1 and kept.forecast.seconds.exact_text() == "12"
}

test "of two plans with the same chance, the quicker is kept, even with more retries" {
  // Three retries of the test give it four runs, as today, without repeating the setup.
  stage = SmallStage { tests: [SmallTest { ..coin(2), retries: 1 }], setup_seconds: 9, retries: 1 }
  four_runs = Limits { ..no_limits, bug_rate: 0.5, miss_limit: 0.9375, max_test_retries: 3 }
  var today = samples.build_of([stage], four_runs)
  expect plan(today).build.stages[0].tests[0].retries == 3

  // With the maximums the other way around, it's the fresh plan that's slower.
  today.stages[0].retries = 0
  today.stages[0].tests[0].retries = 3
  today.limits = Limits { ..four_runs, max_test_retries: 0, max_stage_retries: 3 }
  expect plan(today).start == today
}

test "a fresh plan that ends where the ordinary one does isn't kept" {
  stage = SmallStage { tests: [SmallTest { ..coin(2), retries: 1 }], setup_seconds: 0, retries: 0 }
  today = samples.build_of([stage])
  expect plan(today).start == today and plan(today).steps.size == 1
}

test "a fresh plan may be over the budget, if it's no slower" {
  steady = SmallTest { fails_of_four: 0, seconds: 2, retries: 2 }
  stage = SmallStage { tests: [steady], setup_seconds: 0, retries: 0 }
  today = samples.build_of([stage], Limits { ..no_limits, budget_seconds: 1 })
  expect plan(today).build.total_retries() == 0
}
