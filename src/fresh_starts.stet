// The build that rebalancing plans from: today's, without the retries that may be taken away.
import ./builds { Build, Limits, Retries, Stage, Test }
import ./safety

pub spec fn is_fresh_start(start: Build, today: Build) -> Bool {
  start.limits == today.limits
    and start.stages.size == today.stages.size
    and every at, stage in today.stages { is_fresh_stage(today.limits, start.stages[at], stage) }
}

spec fn is_fresh_stage(limits: Limits, fresh: Stage, today: Stage) -> Bool {
  fresh == Stage { ..today, retries: fresh.retries, tests: fresh.tests }
    and fresh.retries == (if today.keep_retries { today.retries } else { 0 })
    and fresh.tests.size == today.tests.size
    and every at, test in today.tests {
      is_fresh_test(limits, fresh.tests[at], test, fresh.retries)
    }
}

spec fn is_fresh_test(limits: Limits, fresh: Test, today: Test, stage_retries: Retries) -> Bool {
  if today.keep_retries { return fresh == today }
  if today.history is some(runs) and runs.passes + runs.fails > 0 {
    return fresh == Test { ..today, retries: 0 }
  }

  fresh == Test { ..today, retries: fresh.retries }
    and fresh.retries <= today.retries
    and (fresh.retries == 0 or safety.misses_rarely_enough(limits, fresh.retries, stage_retries))
    and every more in fresh.retries + 1..today.retries + 1 {
      not safety.misses_rarely_enough(limits, more, stage_retries)
    }
}

// Of the limits, only the bug rate and the miss limit decide what a test starts with.
pub proof fn only_one_count_is_fresh(
  limits: Limits,
  fresh: Test,
  other_limits: Limits,
  other: Test,
  today: Test,
  stage_retries: Retries,
) {
  require limits.bug_rate == other_limits.bug_rate, limits.miss_limit == other_limits.miss_limit
  require is_fresh_test(limits, fresh, today, stage_retries)
  require is_fresh_test(other_limits, other, today, stage_retries)
  claim fresh == other

  most = max(fresh.retries, other.retries)
  prove safety.misses_rarely_enough(limits, most, stage_retries)
    == safety.misses_rarely_enough(other_limits, most, stage_retries)
}

pub fn of(today: Build) -> Build {
  claim is_fresh_start(result, today)

  Build { ..today, stages: today.stages.map(stage => fresh_stage(today.limits, stage)) }
}

fn fresh_stage(limits: Limits, stage: Stage) -> Stage {
  claim is_fresh_stage(limits, result, stage)

  retries = if stage.keep_retries { stage.retries } else { 0 }
  Stage { ..stage, retries, tests: stage.tests.map(test => fresh_test(limits, test, retries)) }
}

fn fresh_test(limits: Limits, test: Test, stage_retries: Retries) -> Test {
  claim is_fresh_test(limits, result, test, stage_retries)

  if test.keep_retries { return test }
  if not test.is_unknown() { return Test { ..test, retries: 0 } }

  // The figures can't say what an unknown test's retries are worth, so it only loses those that
  // break the miss limit.
  retries =
    test.retries.partition_point(count => safety.keeps_miss_limit(limits, count + 1, stage_retries))
  prove every more in retries + 1..test.retries + 1 {
    not safety.misses_rarely_enough(limits, more, stage_retries)
  } by {
    safety.fewer_runs_are_safe(limits, more, stage_retries, retries + 1, stage_retries)
  }

  Test { ..test, retries }
}
