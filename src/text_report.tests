import random
import ./builds { History }
import ./samples

test "a test is called unknown just when it has never run, and keeps its retries" (seed: u64) {
  var rng = random.new(seed)
  build = samples.varied_build(edit rng, most_stages: 3, most_tests: 4)
  report = render(planner.plan(build))
  rows = report.lines().filter(line => line.starts_with("  test"))
  all_tests = build.stages.flat_map(stage => stage.tests)
  expect rows.size == all_tests.size

  var unknown = 0
  for at, test in all_tests {
    cells = rows[at].words().list()
    never_ran = test.history is none or test.history == History { passes: 0, fails: 0 }
    expect (cells[1] == "unknown") == never_ran
    expect rows[at].ends_with("no history") == never_ran
    if never_ran {
      unknown += 1
      expect cells[2] == "{test.retries}" and cells[3] != "->"
    }
  }

  expect report.contains("Unknown:") == (unknown > 0)
  if unknown > 0 { expect report.contains("Unknown: {unknown} test") }
}

test "the printed chances of failing and of passing total 100%" (seed: u64) {
  var rng = random.new(seed)
  lines =
    render(planner.plan(samples.varied_build(edit rng, most_stages: 3, most_tests: 4))).lines()
  failing = lines[1].words().list()
  passing = lines[2].words().list()
  for column in [3, 4] {
    expect millionths(failing[column]) + millionths(passing[column]) == 1_000_000
  }
}

fn millionths(percent: Str) -> Int {
  match percent {
    "0%" | "<0.0001%" => 0
    "100%" | ">99.9999%" => 1_000_000
    else => percent.replace(".", "").trim_suffix("%").to_int() else panic("it's a percentage")
  }
}
