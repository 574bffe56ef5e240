// The report for people to read.
import unicode
import ./builds
import ./findings { Findings, Rebalancing }
import ./forecasts { Forecast }
import ./planner
import ./plans { Plan }
import ./retries { Retry }
import ./rounding
import ./safety { Miss }

pub fn render(found: Findings) -> Text {
  sections = [
    summary(found.today_forecast, found.plan.forecast),
    warnings(found),
    removal_note(found.rebalancing),
    step_table(found.plan),
    test_table(found),
  ]

  sections.filter(section => not section.is_empty()).join("\n")
}

fn summary(today: Forecast, planned: Forecast) -> Text {
  rows: List<List<Text>> = [
    ["", "Today", "Planned"],
    [
      "Healthy build fails",
      rounding.percent(today.false_failure),
      rounding.percent(planned.false_failure),
    ],
    ["Healthy build passes", rounding.percent(today.pass), rounding.percent(planned.pass)],
    ["Expected machine time", rounding.seconds(today.seconds), rounding.seconds(planned.seconds)],
  ]

  unicode.format_table(rows, [:left, :right, :right])
}

fn warnings(found: Findings) -> Text {
  limits = found.today.limits
  var text = ""
  unknown = found.unknown_tests
  if unknown > 0 {
    assumed = builds.as_rate(limits.assumed_flake_rate)
    counted_as = if assumed > 0 {
      "failing {rounding.unrounded_percent(assumed)} of runs"
    } else {
      "passing first time"
    }

    text.add("Unknown: {tests(unknown)} with no history, counted above as {counted_as}.\n")
  }

  broken = found.broken_tests
  if broken > 0 {
    text.add("Broken: {tests(broken)} never passed, so no retry can help.\n")
  }

  over = found.tests_over_miss_limit
  if over > 0 {
    limit = rounding.unrounded_percent(limits.miss_limit)
    text.add("Over the limit: {tests(over)} would miss the bug more than {limit} of the time.\n")
  }

  if found.is_over_budget {
    budget = rounding.unrounded_seconds(limits.budget_seconds)
    text.add("Over the budget: the expected time is more than {budget}.\n")
  }

  text
}

fn tests(count: Int) -> Text { count.with_noun("test", "tests") }

fn removal_note(rebalancing: Rebalancing) -> Text {
  match rebalancing {
    :not_asked => ""
    :kept_ordinary => "No retry is taken away.\n"
    :kept_fresh(removal) => {
      count = removal.retries.with_noun("retry", "retries")
      chance = rounding.percent(removal.forecast.false_failure)
      time = rounding.seconds(removal.forecast.seconds)
      "First take away {count}, which leaves {chance} false failures and {time}.\n"
    }
  }
}

fn step_table(plan: Plan) -> Text {
  if plan.steps.is_empty() { return "No retry can be added.\n" }
  var rows: List<List<Text>> = [["Step", "Add a retry to", "Retries", "Build fails", "Time"]]
  for at, step in plan.steps {
    stage = plan.build.stages[step.retry.stage]
    target = step.retry.test.map(test => "{stage.name} / {stage.tests[test].name}")
      else "{stage.name} (whole stage)"
    rows.push([
      "{at + 1}",
      target,
      "{step.retries}",
      rounding.percent(step.false_failure),
      rounding.seconds(step.seconds),
    ])
  }

  unicode.format_table(rows, [:right, :left, :right, :right, :right])
}

// Each stage has a row, and its tests are indented below it.
fn test_table(found: Findings) -> Text {
  plan = found.plan
  var rows: List<List<Text>> = [
    ["Stage and test", "Flake rate", "Retries", "Misses bug", "Stopped by"],
  ]
  for stage_at, stage in plan.build.stages {
    whole = Retry { stage: stage_at, test: none }
    rows.push([
      stage.name,
      "",
      retries_cell(found, whole),
      "",
      planner.stopped_by(plan, whole).words,
    ])
    for test_at, test in stage.tests {
      retry = Retry { stage: stage_at, test: test_at }
      misses = found.misses(stage_at, test_at)
      rows.push([
        "  {test.name}",
        test.flake_rate().map(rate => rounding.percent(rate)) else "unknown",
        retries_cell(found, retry),
        change(miss_cell(misses.today), miss_cell(misses.planned)),
        planner.stopped_by(plan, retry).words,
      ])
    }
  }

  unicode.format_table(rows, [:left, :right, :right, :right])
}

fn change(today: Str, planned: Str) -> Text {
  if today == planned { today } else { "{today} -> {planned}" }
}

fn retries_cell(found: Findings, retry: Retry) -> Text {
  counts = found.retry_counts(retry)
  change("{counts.today}", "{counts.planned}")
}

fn miss_cell(miss: Miss) -> Text {
  chance = rounding.percent(miss.chance)
  if miss.is_over_limit { "(over) {chance}" } else { chance }
}
