// The build that rebalancing plans from: today's, without the retries that may be taken away.
import ./builds { Build, Limits, Retries, Stage, Test }
import ./merits
import ./odds
import ./ratios
import ./safety
import ./spares

part proofs/fresh_starts

pub fn of(today: Build) -> Build {
  claim is_fresh_start(result, today)

  full = Build { ..today, stages: today.stages.map(stage => fresh_stage(today.limits, stage)) }
  spares.fitted(full)
}

fn fresh_stage(limits: Limits, stage: Stage) -> Stage {
  claim is_fresh_stage(limits, result, stage)

  retries = if stage.keep_retries { stage.retries } else { 0 }
  Stage { ..stage, retries, tests: stage.tests.map(test => fresh_test(limits, test, retries)) }
}

fn fresh_test(limits: Limits, test: Test, stage_retries: Retries) -> Test {
  claim is_fresh_test(limits, result, test, stage_retries)

  if test.keep_retries { return test }
  if not test.is_unknown() { return Test { ..test, retries: 0 } }

  // No step gives an unknown test its retries back, so here it only loses those that break the miss
  // limit.
  retries =
    test.retries.partition_point(count => safety.keeps_miss_limit(limits, count + 1, stage_retries))
  prove every more in retries + 1..test.retries + 1 {
    not safety.misses_rarely_enough(limits, more, stage_retries)
  } by {
    safety.fewer_runs_are_safe(limits, more, stage_retries, retries + 1, stage_retries)
  }

  Test { ..test, retries }
}

// What the claims above mean. None of this is run.

pub spec fn is_fresh_start(start: Build, today: Build) -> Bool {
  opaque
  any full: Build { is_full_start(full, today) and spares.is_fitted(start, full) }
}

// The start before any spare retry is taken away.
spec fn is_full_start(start: Build, today: Build) -> Bool {
  start.limits == today.limits
    and start.stages.size == today.stages.size
    and every at, stage in today.stages { is_fresh_stage(today.limits, start.stages[at], stage) }
}

spec fn is_fresh_stage(limits: Limits, fresh: Stage, today: Stage) -> Bool {
  fresh == Stage { ..today, retries: fresh.retries, tests: fresh.tests }
    and fresh.retries == (if today.keep_retries { today.retries } else { 0 })
    and fresh.tests.size == today.tests.size
    and every at, test in today.tests {
      is_fresh_test(limits, fresh.tests[at], test, fresh.retries)
    }
}

spec fn is_fresh_test(limits: Limits, fresh: Test, today: Test, stage_retries: Retries) -> Bool {
  if today.keep_retries { return fresh == today }
  if odds.has_history(today) { return fresh == Test { ..today, retries: 0 } }

  fresh == Test { ..today, retries: fresh.retries }
    and fresh.retries <= today.retries
    and (fresh.retries == 0 or safety.misses_rarely_enough(limits, fresh.retries, stage_retries))
    and every more in fresh.retries + 1..today.retries + 1 {
      not safety.misses_rarely_enough(limits, more, stage_retries)
    }
}
