import ./builds { History, Seconds }
import ./samples

// These allow three runs.
const limits = Limits { ..samples.no_limits, bug_rate: 0.9, miss_limit: 0.3 }

const flaky = Test { name: "a", seconds: 1, history: History { passes: 9, fails: 1 }, retries: 5 }
const steady = Test { ..flaky, history: History { passes: 9, fails: 0 } }
const unknown = Test { ..flaky, history: none }
const retried_stage = Stage { name: "unit", retries: 1, tests: [flaky, steady, unknown] }

// Returns the stage's retries at the fresh start, and its tests'.
fn counts(stage: Stage, within: Limits = limits) -> (Retries, List<Retries>) {
  fresh = of(Build { limits: within, stages: [stage] }).stages[0]
  (fresh.retries, fresh.tests.map(test => test.retries))
}

test "only an unknown test starts with retries, if nothing is marked" {
  expect counts(retried_stage) == (0, [0, 0, 2])
}

test "a marked test starts with today's retries, even above the limits" {
  tests = retried_stage.tests.map(test => Test { ..test, keep_retries: true })
  expect counts(Stage { ..retried_stage, tests }) == (0, [5, 5, 5])
}

test "a stage's mark doesn't cover its tests, and leaves an unknown one fewer runs" {
  marked = Stage { ..retried_stage, keep_retries: true }
  expect counts(marked) == (1, [0, 0, 0])
  expect counts(marked, Limits { ..limits, miss_limit: 0.3439 }) == (1, [0, 0, 1])
  expect counts(Stage { ..marked, retries: 9 }) == (9, [0, 0, 0])
}

test "an unknown test keeps the most that the miss limit allows, whatever its maximum" {
  history = each(none, History { passes: 0, fails: 0 })
  retries = each(0, 1, 2, 3, 100)
  stage = Stage { ..retried_stage, tests: [Test { ..unknown, history, retries, max_retries: 0 }] }
  expect counts(stage, Limits { ..limits, miss_limit: 1 }) == (0, [retries])
  expect counts(stage, Limits { ..limits, miss_limit: 0.271 }) == (0, [min(retries, 2)])
  expect counts(stage, Limits { ..limits, miss_limit: 0.2709 }) == (0, [min(retries, 1)])
  expect counts(stage, Limits { ..limits, miss_limit: 0 }) == (0, [0])
}

// Each takes 1 second with no retries, 1.5 with one and 1.75 with two.
const two_unknown = Stage { ..retried_stage, tests: [unknown, Test { ..unknown, retries: 1 }] }
const assuming = Limits { ..limits, assumed_flake_rate: 0.5 }

test "of two that take as long, the one with more left loses a retry, and then the later" {
  expect counts(two_unknown, Limits { ..assuming, budget_seconds: 3.25 }) == (0, [2, 1])
  expect counts(two_unknown, Limits { ..assuming, budget_seconds: each(3.249, 3) }) == (0, [1, 1])
  expect counts(two_unknown, Limits { ..assuming, budget_seconds: each(2.999, 2.5) }) == (0, [1, 0])
  expect counts(two_unknown, Limits { ..assuming, budget_seconds: each(2.499, 2) }) == (0, [0, 0])
}

test "none is taken if the budget would be broken without any" {
  expect counts(two_unknown, Limits { ..assuming, budget_seconds: 1.999 }) == (0, [2, 1])
}

test "spare retries are taken whatever else is marked" {
  tight = Limits { ..assuming, budget_seconds: 2 }
  expect counts(Stage { ..two_unknown, retries: 0, keep_retries: true }, tight) == (0, [0, 0])

  marked = Test { ..steady, seconds: 0, keep_retries: true }
  expect counts(Stage { ..two_unknown, tests: two_unknown.tests + [marked] }, tight)
    == (0, [0, 0, 5])
}

// Returns each test's retries at the fresh start. Only the first is in a stage that's retried, and
// its retry is the second to go.
fn counts_behind(setup_seconds: Seconds, budget_seconds: Seconds) -> List<Retries> {
  once = Test { ..unknown, retries: 1 }
  tests = [Test { ..once, seconds: 10 }] + List.filled(4, Test { ..once, seconds: 8 })
  first = Stage {
    ..retried_stage,
    setup_seconds,
    keep_retries: true,
    tests: [Test { ..once, seconds: 9 }],
  }

  start = of(Build {
    limits: Limits { ..assuming, miss_limit: 1, budget_seconds },
    stages: [first, Stage { name: "later", tests }],
  })

  start.stages.flat_map(stage => stage.tests.map(test => test.retries))
}

test "it stops the first time that the budget is kept, though the next to go would break it" {
  // As they go, the time is 200.9375, 196.25, 207, 204, 201, 198 and 195 seconds.
  expect counts_behind(100, each(196.25, 200)) == [1, 0, 1, 1, 1, 1]
  expect counts_behind(100, 196.249) == [0, 0, 0, 0, 0, 0]

  // Here it's 321.25 after the first has gone, but 345 with none.
  expect counts_behind(200, 325) == [1, 1, 1, 1, 1, 1]
}
