// The build that rebalancing plans from: today's, without the retries that may be taken away.
import ./builds { Build, Limits, Retries, Stage, Test }
import ./safety

pub fn of(today: Build) -> Build {
  Build { ..today, stages: today.stages.map(stage => fresh_stage(today.limits, stage)) }
}

fn fresh_stage(limits: Limits, stage: Stage) -> Stage {
  retries = if stage.keep_retries { stage.retries } else { 0 }
  Stage { ..stage, retries, tests: stage.tests.map(test => fresh_test(limits, test, retries)) }
}

fn fresh_test(limits: Limits, test: Test, stage_retries: Retries) -> Test {
  if test.keep_retries { return test }
  if not test.is_unknown() { return Test { ..test, retries: 0 } }

  // The figures can't say what an unknown test's retries are worth, so it only loses those that
  // break the miss limit.
  retries =
    test.retries.partition_point(count => safety.keeps_miss_limit(limits, count + 1, stage_retries))
  Test { ..test, retries }
}
