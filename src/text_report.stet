// The report for people to read.
import unicode
import ./builds { Build, Stage, Test }
import ./forecasts { Forecast }
import ./rounding
import ./safety

pub fn render(build: Build, forecast: Forecast) -> Text {
  sections = [summary(forecast), warnings(build, forecast), test_table(build)]
  sections.filter(section => not section.is_empty()).join("\n")
}

fn summary(forecast: Forecast) -> Text {
  rows: List<List<Text>> = [
    ["Healthy build fails", rounding.percent(forecast.false_failure)],
    ["Healthy build passes", rounding.percent(forecast.pass)],
    ["Expected machine time", rounding.seconds(forecast.seconds)],
  ]

  unicode.format_table(rows, [:left, :right])
}

fn warnings(build: Build, forecast: Forecast) -> Text {
  var text = ""
  unknown = build.unknown_tests()
  if unknown > 0 {
    text.add("Unknown: {tests(unknown)} with no history, counted above as passing first time.\n")
  }

  broken = build.count_tests((_, test) => test.is_broken())
  if broken > 0 {
    text.add("Broken: {tests(broken)} never passed, so no retry can help.\n")
  }

  over = safety.tests_over_miss_limit(build)
  if over > 0 {
    limit = rounding.percent(builds.exact_rate(build.limits.miss_limit))
    text.add("Over the limit: {tests(over)} would miss the bug more than {limit} of the time.\n")
  }

  if not safety.keeps_budget(build.limits, forecast.seconds) {
    budget = rounding.seconds(builds.exact_seconds(build.limits.budget_seconds))
    text.add("Over the budget: the expected time is more than {budget}.\n")
  }

  text
}

fn tests(count: Int) -> Text { count.with_noun("test", "tests") }

// Each stage has a row, and its tests are indented below it.
fn test_table(build: Build) -> Text {
  var rows: List<List<Text>> = [["Stage and test", "Flake rate", "Retries", "Misses bug"]]
  for stage in build.stages {
    rows.push([stage.name, "", "{stage.retries}"])
    for test in stage.tests { rows.push(test_row(build, stage, test)) }
  }

  unicode.format_table(rows, [:left, :right, :right, :right])
}

fn test_row(build: Build, stage: Stage, test: Test) -> List<Text> {
  miss = forecasts.miss_chance(build.limits.bug_rate, test.retries, stage.retries)
  is_over = not safety.keeps_miss_limit(build.limits, test.retries, stage.retries)
  [
    "  {test.name}",
    test.flake_rate().map(rate => rounding.percent(rate)) else "unknown",
    "{test.retries}",
    "{if is_over { "(over) " } else { "" }}{rounding.percent(miss)}",
  ]
}
