import random
import ./builds { AssumedRate, Build, History, Rate, Seconds }
import ./fraction { Fraction }
import ./rebalancer
import ./samples

fn ordinary_report(build: Build) -> Text { render(Findings(build, planner.plan(build))) }

fn rebalanced_report(build: Build) -> Text {
  render(Findings(build, rebalancer.plan(build), was_asked_to_rebalance: true))
}

test "a test is called unknown just when it has never run, and keeps its retries" (seed: u64) {
  var rng = random.new(seed)
  build = samples.varied_build(edit rng, most_stages: 3, most_tests: 4)
  report = ordinary_report(build)
  rows = report.lines().filter(line => line.starts_with("  test"))
  all_tests = build.stages.flat_map(stage => stage.tests)
  expect rows.size == all_tests.size

  var unknown = 0
  for at, test in all_tests {
    cells = rows[at].words().list()
    never_ran = test.history is none or test.history == History { passes: 0, fails: 0 }
    expect (cells[1] == "unknown") == never_ran
    expect rows[at].ends_with("no history") == never_ran
    if never_ran {
      unknown += 1
      expect cells[2] == "{test.retries}" and cells[3] != "->"
    }
  }

  expect report.contains("Unknown:") == (unknown > 0)
  if unknown > 0 { expect report.contains("Unknown: {unknown} test") }
}

test "if every test has a history, the assumed rate doesn't change the report" (
  seed: u64,
  assumed: AssumedRate,
) {
  var rng = random.new(seed)
  var build = samples.retried_build(edit rng, most_stages: 3, most_tests: 3)
  for edit stage in build.stages { stage.tests.retain(test => test.flake_rate() is not none) }
  other = Build { ..build, limits: builds.Limits { ..build.limits, assumed_flake_rate: assumed } }
  expect ordinary_report(build) == ordinary_report(other)
  expect rebalanced_report(build) == rebalanced_report(other)
}

test "the printed chances of failing and of passing total 100%" (seed: u64) {
  var rng = random.new(seed)
  build = samples.varied_build(edit rng, most_stages: 3, most_tests: 4)
  lines = ordinary_report(build).lines()
  failing = lines[1].words().list()
  passing = lines[2].words().list()
  for column in [3, 4] {
    expect millionths(failing[column]) + millionths(passing[column]) == 1_000_000
  }
}

fn millionths(percent: Str) -> Int {
  match percent {
    "0%" | "<0.0001%" => 0
    "100%" | ">99.9999%" => 1_000_000
    else => percent.replace(".", "").trim_suffix("%").to_int() else panic("it's a percentage")
  }
}

test "each limit that the plan breaks is quoted exactly, and no other is" (seed: u64) {
  var rng = random.new(seed)
  var build = samples.varied_build(edit rng, most_stages: 3, most_tests: 4)
  build.limits.miss_limit = Rate.units(below_any_size(edit rng, most_digits: 16))
  build.limits.budget_seconds = Seconds.units(below_any_size(edit rng, most_digits: 14))
  plan = planner.plan(build)
  report = render(Findings(build, plan))

  limit = builds.exact_rate(build.limits.miss_limit).mul(Fraction(100, 1))
  expect quoted(report, "would miss the bug more than ", "% of the time.")
    == if safety.tests_over_miss_limit(plan.build) > 0 { limit.exact_text() } else { "none" }

  budget = builds.exact_seconds(build.limits.budget_seconds)
  expect quoted(report, "the expected time is more than ", " s.")
    == if plan.forecast.seconds.compare(budget) > 0 { budget.exact_text() } else { "none" }
}

// Short numbers are as likely as long ones, and they often end in zeros.
fn below_any_size(edit rng: random.Rng, most_digits: Size) -> Int {
  digits = rng.below(most_digits + 1)
  zeros = rng.below(digits + 1)
  rng.below(Int(10).pow(digits - zeros)) * Int(10).pow(zeros)
}

// Reads the decimal between the two phrases, and returns it as a fraction in lowest terms.
fn quoted(report: Str, before: Str, after: Str) -> Text {
  (_, some(rest)) = report.cut_text(before) else return "none"
  (number, _) = rest.cut_text(after)
  (_, places) = number.cut('.')
  digits = number.replace(".", "").to_int() else return "not a number: {number}"
  Fraction(digits, Int(10).pow((places else "").size)).exact_text()
}
