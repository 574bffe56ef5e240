// The build that rebalancing plans from: today's, without the retries that may be taken away.
import ./builds { Build, Limits, Retries, Stage, Test }
import ./forecasts
import ./merits
import ./odds
import ./ratios
import ./safety

part proofs/fresh_starts

pub spec fn is_fresh_start(start: Build, today: Build) -> Bool {
  opaque
  any uncapped: Build {
    is_uncapped_start(uncapped, today) and is_fitted(start, uncapped)
  }
}

// If it needs a cap, it has the highest that keeps the budget.
spec fn is_fitted(start: Build, uncapped: Build) -> Bool {
  if not needs_a_cap(uncapped) { return start == uncapped }
  any cap: Retries {
    is_highest_cap(uncapped, cap) and start == with_cap(uncapped, cap)
  }
}

spec fn needs_a_cap(uncapped: Build) -> Bool {
  merits.has_no_marks(uncapped)
    and not merits.is_within_budget(uncapped)
    and merits.is_within_budget(with_cap(uncapped, 0))
}

spec fn is_highest_cap(uncapped: Build, cap: Retries) -> Bool {
  merits.is_within_budget(with_cap(uncapped, cap)) and every higher: Retries {
    higher <= cap or not merits.is_within_budget(with_cap(uncapped, higher))
  }
}

spec fn with_cap(build: Build, cap: Retries) -> Build {
  Build {
    ..build,
    stages: build.stages.map(stage => Stage {
      ..stage,
      tests: stage.tests.map(test => if test.retries > cap {
        Test { ..test, retries: cap }
      } else {
        test
      }),
    }),
  }
}

spec fn is_uncapped_start(start: Build, today: Build) -> Bool {
  start.limits == today.limits
    and start.stages.size == today.stages.size
    and every at, stage in today.stages { is_fresh_stage(today.limits, start.stages[at], stage) }
}

spec fn is_fresh_stage(limits: Limits, fresh: Stage, today: Stage) -> Bool {
  fresh == Stage { ..today, retries: fresh.retries, tests: fresh.tests }
    and fresh.retries == (if today.keep_retries { today.retries } else { 0 })
    and fresh.tests.size == today.tests.size
    and every at, test in today.tests {
      is_fresh_test(limits, fresh.tests[at], test, fresh.retries)
    }
}

spec fn is_fresh_test(limits: Limits, fresh: Test, today: Test, stage_retries: Retries) -> Bool {
  if today.keep_retries { return fresh == today }
  if today.history is some(runs) and runs.passes + runs.fails > 0 {
    return fresh == Test { ..today, retries: 0 }
  }

  fresh == Test { ..today, retries: fresh.retries }
    and fresh.retries <= today.retries
    and (fresh.retries == 0 or safety.misses_rarely_enough(limits, fresh.retries, stage_retries))
    and every more in fresh.retries + 1..today.retries + 1 {
      not safety.misses_rarely_enough(limits, more, stage_retries)
    }
}

pub fn of(today: Build) -> Build {
  claim is_fresh_start(result, today)

  fitted(Build { ..today, stages: today.stages.map(stage => fresh_stage(today.limits, stage)) })
}

// With no marks, only unknown tests still have retries, which take time at an assumed rate above 0.
// No step could win that back, so they mustn't be what keeps the plan over the budget.
fn fitted(start: Build) -> Build {
  proved require has_no_stage_retries_unless_marked(start)
  claim is_fitted(result, start)

  if has_marks(start) or keeps_budget(start) or not keeps_budget(capped(start, 0)) { return start }
  var cap: Retries = 0
  while cap < builds.most_retries and keeps_budget(capped(start, cap + 1)) {
    invariant merits.is_within_budget(with_cap(start, cap))

    cap += 1
  }

  proof first_to_fail_is_highest(start, cap)
  capped(start, cap)
}

fn has_marks(build: Build) -> Bool {
  claim result == not merits.has_no_marks(build)

  build.stages.any(stage => stage.keep_retries or stage.tests.any(test => test.keep_retries))
}

fn keeps_budget(build: Build) -> Bool {
  claim result == merits.is_within_budget(build)

  safety.keeps_budget(build.limits, forecasts.forecast(build).seconds)
}

fn capped(build: Build, cap: Retries) -> Build {
  claim result == with_cap(build, cap)

  stages = build.stages.map(stage => Stage {
    ..stage,
    tests: stage.tests.map(test => Test { ..test, retries: min(test.retries, cap) }),
  })

  Build { ..build, stages }
}

fn fresh_stage(limits: Limits, stage: Stage) -> Stage {
  claim is_fresh_stage(limits, result, stage)

  retries = if stage.keep_retries { stage.retries } else { 0 }
  Stage { ..stage, retries, tests: stage.tests.map(test => fresh_test(limits, test, retries)) }
}

fn fresh_test(limits: Limits, test: Test, stage_retries: Retries) -> Test {
  claim is_fresh_test(limits, result, test, stage_retries)

  if test.keep_retries { return test }
  if not test.is_unknown() { return Test { ..test, retries: 0 } }

  // No step gives an unknown test its retries back, so here it only loses those that break the miss
  // limit.
  retries =
    test.retries.partition_point(count => safety.keeps_miss_limit(limits, count + 1, stage_retries))
  prove every more in retries + 1..test.retries + 1 {
    not safety.misses_rarely_enough(limits, more, stage_retries)
  } by {
    safety.fewer_runs_are_safe(limits, more, stage_retries, retries + 1, stage_retries)
  }

  Test { ..test, retries }
}
