import big { Nat }
import ./builds { Limits }
import ./samples { Quarters, SmallStages, no_limits }

fn report_for(build: Build) -> Report { json.decode<Report>(render(planner.plan(build))) }

// Reads "3/4" or "2" as a numerator and a denominator.
fn parts(written: Amount) -> (Nat, Nat) {
  (top, bottom) = written.exact.cut('/')
  (whole(top), whole(bottom else "1"))
}

fn whole(digits: Str) -> Nat { Nat.parse_decimal(digits) else panic("it's a whole number") }

fn is_at_most(written: Amount, numerator: Int, denominator: Int) -> Bool {
  (top, bottom) = parts(written)
  top.mul(whole("{denominator}")).compare(bottom.mul(whole("{numerator}"))) <= 0
}

type Budget = Int where 0 <= it <= 100

test "what's printed keeps the rules" (
  stages: SmallStages,
  bug_rate: Quarters,
  miss_limit: Quarters,
  budget: Budget,
) {
  report = report_for(samples.build_of(stages, Limits {
    bug_rate: samples.rate_of(bug_rate),
    miss_limit: samples.rate_of(miss_limit),
    budget_seconds: samples.seconds_of(budget),
    max_test_retries: 3,
    max_stage_retries: 2,
  }))

  for figures in [report.today, report.planned] {
    (passes, total) = parts(figures.pass)
    (failures, same_total) = parts(figures.false_failure)
    expect total == same_total and passes.add(failures) == total
  }

  expect report.is_over_budget == not is_at_most(report.planned.seconds, budget, 1)
  expect report.steps.is_empty() or not report.is_over_budget
  expect report.unknown_tests
    == stages.sum(stage => stage.tests.count(test => test.fails_of_four is none))
  for stage_at, stage in report.stages {
    for test_at, test in stage.tests {
      expect test.is_over_miss_limit == not is_at_most(test.miss_chance.planned, miss_limit, 4)
      expect test.miss_chance.planned == test.miss_chance.today or not test.is_over_miss_limit
      is_unknown = stages[stage_at].tests[test_at].fails_of_four is none
      expect (test.flake_rate is none) == is_unknown
      if is_unknown { expect test.retries.planned == test.retries.today }
    }
  }
}

test "a build with no stages passes, and takes no time" {
  expect json.parse(render(planner.plan(samples.build_of([], no_limits)))).at("planned").json()
    == `{"false_failure":{"exact":"0","rounded":0},"pass":{"exact":"1","rounded":1},`
      + `"seconds":{"exact":"0","rounded":0}}`
}
