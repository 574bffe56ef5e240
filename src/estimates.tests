import random { Rng }
import ./builds { AssumedRate, History, Limits, Seconds, Stage, Test }
import ./fraction { Fraction }
import ./measures { barely_short_budget, least_budget }
import ./safety
import ./samples { SmallStage, SmallStages, coin, no_limits }

test "a retry's cost leads to the exact time, to within one part in 10^14" (stages: SmallStages) {
  build =
    samples.build_of(stages, Limits { ..no_limits, max_test_retries: 3, max_stage_retries: 3 })
  forecast = forecasts.forecast(build)
  estimator = Estimator(build, forecast, 64)
  nearly = Interval(Fraction(1, 10).pow(14).complement(), 64)
  for retry in retries.all(build) {
    if retries.obstacle(build, retry) is not none { continue }
    cost = estimator.cost_of(build, retry)
    before = Interval(forecast.seconds, 64).add(cost.spent)
    after = Interval(forecasts.forecast(retries.added(build, retry)).seconds, 64).add(cost.saved)
    expect not before.is_surely_below(after) and not after.is_surely_below(before)
    expect before.mul(nearly).is_surely_at_most(after)
      and after.mul(nearly).is_surely_at_most(before)
  }
}

test "a retry that just meets the budget isn't ruled out" {
  var build = samples.build_of([SmallStage { tests: [coin(4)], setup_seconds: 0, retries: 0 }])
  retry = Retry { stage: 0, test: 0 }
  build.limits.budget_seconds = 6
  expect not Estimator(build, forecasts.forecast(build), 64).rules_out(build, retry)
  build.limits.budget_seconds = 5.999
  expect Estimator(build, forecasts.forecast(build), 64).rules_out(build, retry)
}

test "over the budget, a retry is ruled out if it adds time, and not if it saves any" {
  limits = Limits { ..no_limits, budget_seconds: 1 }
  retry = Retry { stage: 0, test: 0 }
  for (setup_seconds, saves_time) in [(5, false), (7, true)] {
    build = samples.build_of([SmallStage { tests: [coin(4)], setup_seconds, retries: 1 }], limits)
    expect Estimator(build, forecasts.forecast(build), 64).rules_out(build, retry) == not saves_time
  }
}

// Otherwise each of these would cost an exact forecast, at every step.
test "over the budget, a retry that adds no time, or almost none, is still ruled out" {
  limits = Limits { ..no_limits, budget_seconds: 0 }
  free = SmallStage { tests: [coin(0)], setup_seconds: 1, retries: 0 }
  once = SmallStage { tests: [coin(4)], setup_seconds: 1, retries: 0 }
  seldom_reached = List.filled(100, once) + [SmallStage { ..once, retries: 1 }]
  build = each(samples.build_of([free], limits), samples.build_of(seldom_reached, limits))
  retry = Retry { stage: build.stages.size - 1, test: each(0, none) }
  expect Estimator(build, forecasts.forecast(build), 64).rules_out(build, retry)
}

// The planner passes over whatever is ruled out, so a retry that fits must never be.
test "no retry that fits is ruled out, in builds of up to 400 tests" (seed: u64) {
  var rng = random.new(seed)
  var build = samples.varied_build(edit rng, most_stages: 10, most_tests: 40)
  forecast = forecasts.forecast(build)
  var open = retries.all(build).filter(retry => retries.obstacle(build, retry) is none)
  rng.shuffle(edit open)
  for retry in open.first_items(3) {
    after = retries.added(build, retry)
    build.limits.budget_seconds = least_budget(after)
    expect not Estimator(build, forecast, 64).rules_out(build, retry)
    if forecasts.forecast(after).seconds.compare(forecast.seconds) < 0 {
      build.limits.budget_seconds = 0
      expect not Estimator(build, forecast, 64).rules_out(build, retry)
    }
  }
}

// Its retries change the time by anything from minutes to far less than 10^-100 seconds. Its flakes
// may be rare, its tests may take no time, and its stages may seldom pass. No two times tie.
fn faint_build(edit rng: Rng) -> Build {
  rates: [AssumedRate] = [0.05, 0.9, 0.9999999999999999]
  limits = Limits {
    ..no_limits,
    max_test_retries: 9,
    max_stage_retries: 9,
    assumed_flake_rate: rates[rng.below(3)],
  }

  stages = List.filled_by(1 + rng.below(3), stage_at => Stage {
    name: "stage{stage_at}",
    setup_seconds: Seconds.units(1 + rng.below(100 * builds.second_units)),
    retries: rng.below(4),
    tests: List.filled_by(1 + rng.below(5), at => Test {
      name: "test{at}",
      seconds: Seconds.units(rng.below(2) * rng.below(100 * builds.second_units)),
      history: if rng.below(3) == 0 {
        none
      } else {
        History { passes: u32(1 + rng.below(1 << rng.below(32))), fails: 1 }
      },
      retries: rng.below(7),
    }),
  })

  Build { limits, stages }
}

// Each one that isn't would cost an exact forecast, at every step of the plan.
test "just the retries that don't fit are ruled out, however little they change" (seed: u64) {
  var rng = random.new(seed)
  var build = faint_build(edit rng)
  forecast = forecasts.forecast(build)
  build.limits.budget_seconds = each(0, barely_short_budget(build), least_budget(build))
  estimator = Estimator(build, forecast, 64)
  for retry in retries.all(build) {
    if retries.obstacle(build, retry) is not none { continue }
    after = forecasts.forecast(retries.added(build, retry)).seconds
    expect estimator.rules_out(build, retry)
      == not safety.fits_budget(build.limits, forecast.seconds, after)
  }
}
