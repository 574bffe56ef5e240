import ./samples { SmallStage, SmallTest, coin, no_limits }

const retry_test = Retry { stage: 0, test: 0 }
const retry_stage = Retry { stage: 0, test: none }

test "retries are added up to the budget, and one that's refused changes nothing" {
  // The expected time goes from 4 seconds to 6, and then to 7.
  stage = SmallStage { tests: [coin(4)], setup_seconds: 0, retries: 0 }
  var plan = Plan(samples.build_of([stage], Limits { ..no_limits, budget_seconds: 6 }))
  expect not plan.try_add(retry_stage)
  expect plan.try_add(retry_test)
  expect not plan.try_add(retry_test)
  expect plan.build.stages[0].tests[0].retries == 1
  expect plan.forecast.seconds.exact_text() == "6"
  expect plan.steps.map(step => (step.retry, step.retries, step.false_failure.exact_text()))
    == [(retry_test, 1, "1/4")]
}

test "a build that's over its budget gets a retry that saves time, even if it stays over" {
  // Retrying the test saves repeating the setup, and takes 13 * 3/2 seconds down to 15 * 5/4.
  stage = SmallStage { tests: [coin(4)], setup_seconds: 9, retries: 1 }
  limits = Limits { ..no_limits, budget_seconds: each(18.75, 18.74, 0) }
  var plan = Plan(samples.build_of([stage], limits))
  expect plan.try_add(retry_test)
}

test "over the budget, a retry that leaves the time as it was is refused" {
  // 12 * 5/4 seconds is the same as 10 * 3/2.
  stage = SmallStage { tests: [coin(4)], setup_seconds: 6, retries: 1 }
  var over = Plan(samples.build_of([stage], Limits { ..no_limits, budget_seconds: 14.999999999 }))
  expect not over.try_add(retry_test)
  var within = Plan(samples.build_of([stage], Limits { ..no_limits, budget_seconds: 15 }))
  expect within.try_add(retry_test)
}

test "a retry is refused if a broken test in another stage means that it can't help" {
  stage = SmallStage { tests: [coin(4)], setup_seconds: 0, retries: 0 }
  broken = SmallStage { ..stage, tests: [SmallTest { ..coin(4), fails_of_four: 4 }] }
  var plan = Plan(samples.build_of([stage, broken]))
  expect not plan.try_add(retry_test)
}
