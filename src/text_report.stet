// The report for people to read.
import unicode
import ./builds { Build }
import ./forecasts { Forecast }
import ./planner
import ./plans { Plan }
import ./rebalancer
import ./retries { Retry }
import ./rounding
import ./safety

pub fn render(today: Build, plan: Plan, is_rebalanced: Bool = false) -> Text {
  sections = [
    summary(forecasts.forecast(today), plan.forecast),
    warnings(plan.build, plan.forecast),
    if is_rebalanced { removal_note(today, plan) } else { "" },
    step_table(plan),
    test_table(today, plan),
  ]

  sections.filter(section => not section.is_empty()).join("\n")
}

fn summary(today: Forecast, planned: Forecast) -> Text {
  rows: List<List<Text>> = [
    ["", "Today", "Planned"],
    [
      "Healthy build fails",
      rounding.percent(today.false_failure),
      rounding.percent(planned.false_failure),
    ],
    ["Healthy build passes", rounding.percent(today.pass), rounding.percent(planned.pass)],
    ["Expected machine time", rounding.seconds(today.seconds), rounding.seconds(planned.seconds)],
  ]

  unicode.format_table(rows, [:left, :right, :right])
}

fn warnings(build: Build, forecast: Forecast) -> Text {
  var text = ""
  unknown = build.unknown_tests()
  if unknown > 0 {
    assumed = builds.as_rate(build.limits.assumed_flake_rate)
    counted_as = if assumed > 0 {
      "failing {rounding.unrounded_percent(assumed)} of runs"
    } else {
      "passing first time"
    }

    text.add("Unknown: {tests(unknown)} with no history, counted above as {counted_as}.\n")
  }

  broken = build.broken_tests()
  if broken > 0 {
    text.add("Broken: {tests(broken)} never passed, so no retry can help.\n")
  }

  over = safety.tests_over_miss_limit(build)
  if over > 0 {
    limit = rounding.unrounded_percent(build.limits.miss_limit)
    text.add("Over the limit: {tests(over)} would miss the bug more than {limit} of the time.\n")
  }

  if not safety.keeps_budget(build.limits, forecast.seconds) {
    budget = rounding.unrounded_seconds(build.limits.budget_seconds)
    text.add("Over the budget: the expected time is more than {budget}.\n")
  }

  text
}

fn tests(count: Int) -> Text { count.with_noun("test", "tests") }

fn removal_note(today: Build, plan: Plan) -> Text {
  removal = rebalancer.removal(today, plan) else return "No retry is taken away.\n"
  count = removal.retries.with_noun("retry", "retries")
  chance = rounding.percent(removal.forecast.false_failure)
  time = rounding.seconds(removal.forecast.seconds)
  "First take away {count}, which leaves {chance} false failures and {time}.\n"
}

fn step_table(plan: Plan) -> Text {
  if plan.steps.is_empty() { return "No retry can be added.\n" }
  var rows: List<List<Text>> = [["Step", "Add a retry to", "Retries", "Build fails", "Time"]]
  for at, step in plan.steps {
    stage = plan.build.stages[step.retry.stage]
    target = step.retry.test.map(test => "{stage.name} / {stage.tests[test].name}")
      else "{stage.name} (whole stage)"
    rows.push([
      "{at + 1}",
      target,
      "{step.retries}",
      rounding.percent(step.false_failure),
      rounding.seconds(step.seconds),
    ])
  }

  unicode.format_table(rows, [:right, :left, :right, :right, :right])
}

// Each stage has a row, and its tests are indented below it.
fn test_table(today: Build, plan: Plan) -> Text {
  var rows: List<List<Text>> = [
    ["Stage and test", "Flake rate", "Retries", "Misses bug", "Stopped by"],
  ]
  for stage_at, stage in plan.build.stages {
    whole = Retry { stage: stage_at, test: none }
    rows.push([
      stage.name,
      "",
      retries_cell(today, plan, whole),
      "",
      planner.stopped_by(plan, whole).words,
    ])
    for test_at, test in stage.tests {
      retry = Retry { stage: stage_at, test: test_at }
      rows.push([
        "  {test.name}",
        test.flake_rate().map(rate => rounding.percent(rate)) else "unknown",
        retries_cell(today, plan, retry),
        change(miss_cell(today, stage_at, test_at), miss_cell(plan.build, stage_at, test_at)),
        planner.stopped_by(plan, retry).words,
      ])
    }
  }

  unicode.format_table(rows, [:left, :right, :right, :right])
}

fn change(today: Str, planned: Str) -> Text {
  if today == planned { today } else { "{today} -> {planned}" }
}

fn retries_cell(today: Build, plan: Plan, retry: Retry) -> Text {
  change("{retries.count(today, retry)}", "{retries.count(plan.build, retry)}")
}

fn miss_cell(build: Build, stage_at: Size, test_at: Size) -> Text {
  stage = build.stages[stage_at]
  test = stage.tests[test_at]
  miss = rounding.percent(safety.miss_chance(build.limits.bug_rate, test.retries, stage.retries))
  if safety.keeps_miss_limit(build.limits, test.retries, stage.retries) {
    miss
  } else {
    "(over) {miss}"
  }
}
