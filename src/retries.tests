import ./builds { History }
import ./samples { no_limits }

const flaky = Test { name: "flaky", seconds: 1, history: History { passes: 9, fails: 1 } }
const steady = Test { name: "steady", seconds: 1, history: History { passes: 9, fails: 0 } }
const broken = Test { name: "broken", seconds: 1, history: History { passes: 0, fails: 9 } }
const unknown = Test { name: "unknown", seconds: 1 }

// A test may have three runs in all.
const limits = Limits { ..no_limits, bug_rate: 0.5, miss_limit: 0.875, max_stage_retries: 2 }

fn stage_of(tests: [Test]) -> Stage { Stage { name: "stage", tests } }
fn alone(test: Test) -> Obstacle? { test_obstacle(limits, stage_of([test]), test) }

test "what stops a test from being retried" {
  expect alone(flaky) is none
  expect alone(unknown) == :no_history
  expect alone(Test { ..flaky, history: History { passes: 0, fails: 0 } }) == :no_history
  expect alone(steady) == :never_fails
  expect alone(broken) == :never_passes
  expect alone(Test { ..flaky, retries: 2 }) == :max_retries
  expect alone(Test { ..flaky, max_retries: 0 }) == :max_retries
  expect alone(Test { ..flaky, retries: 2, max_retries: 5 }) == :miss_limit
  expect test_obstacle(limits, Stage { ..stage_of([flaky]), retries: 1 }, flaky) == :miss_limit
}

test "what stops a stage from being retried" {
  expect stage_obstacle(limits, stage_of([flaky, steady, unknown])) is none
  expect stage_obstacle(limits, stage_of([steady])) == :never_fails
  expect stage_obstacle(limits, stage_of([steady, unknown])) == :no_history
  expect stage_obstacle(limits, stage_of([flaky, broken])) == :never_passes
  expect stage_obstacle(limits, Stage { ..stage_of([flaky]), max_retries: 0 }) == :max_retries
  expect stage_obstacle(no_limits, stage_of([flaky])) == :max_retries
}

test "with an assumed rate, an unknown test makes its stage flaky, but gets no retry of its own" {
  assuming = Limits { ..limits, assumed_flake_rate: 0.1 }
  stage = stage_of([steady, unknown])
  expect stage_obstacle(assuming, stage) is none
  expect stage_obstacle(assuming, Stage { ..stage, retries: 2 }) == :max_retries
  expect stage_obstacle(assuming, stage_of([steady])) == :never_fails
  expect test_obstacle(assuming, stage, unknown) == :no_history
}

test "any test in a stage can put its retry over the miss limit" {
  neighbor = Test { ..each(flaky, steady, unknown), retries: 1 }
  expect stage_obstacle(limits, stage_of([flaky, neighbor])) == :miss_limit
}

test "a retry is added to just the test or the stage that it names" {
  build = Build { limits, stages: [stage_of([flaky, steady])] }
  after = all(build).map(retry => added(build, retry).stages[0])
  expect after.map(stage => (stage.tests[0].retries, stage.tests[1].retries, stage.retries))
    == [(1, 0, 0), (0, 1, 0), (0, 0, 1)]
}
