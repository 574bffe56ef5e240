// Plans from today's build and from its fresh start, and keeps the better plan. The kept plan's
// `original` is the one of the two that it started from.
import ./builds { Build }
import ./forecasts { Forecast }
import ./fresh_starts
import ./merits
import ./planner
import ./plans { Plan }
import ./ratios
import ./safety

pub fn plan(today: Build) -> Plan {
  claim result == kept_of(today, planner.plan(today), planner.plan(fresh_starts.of(today)))

  ordinary = planner.plan(today)
  if today.broken_tests() > 0 { return ordinary }
  start = fresh_starts.of(today)

  // With nothing to take away, the fresh plan would be the same one.
  if start == today { return ordinary }
  fresh = planner.plan(start)
  if replaces(fresh, ordinary) { fresh } else { ordinary }
}

spec fn kept_of(today: Build, ordinary: Plan, fresh: Plan) -> Plan {
  if merits.has_broken_test(today) { return ordinary }
  if merits.is_worth_rebalancing(fresh.build, ordinary.build) { fresh } else { ordinary }
}

// How many fewer retries the fresh start has than today, and its figures.
pub data Removal { retries: Int, forecast: Forecast }

// Returns what's taken away before the plan's first step, or none if it's the ordinary plan.
pub fn removal(today: Build, kept: Plan) -> Removal? {
  claim (result is none) == (kept.original == today)
  claim if result is some(found) {
    found.retries == merits.total_retries(today) - merits.total_retries(kept.original)
      and found.forecast.describes(kept.original)
  }

  if kept.original == today { return none }
  Removal {
    retries: today.total_retries() - kept.original.total_retries(),
    forecast: forecasts.forecast(kept.original),
  }
}

fn replaces(fresh: Plan, ordinary: Plan) -> Bool {
  claim result == merits.is_worth_rebalancing(fresh.build, ordinary.build)

  proof ratios.ordered(merits.false_failure(fresh.build), merits.false_failure(ordinary.build))
  by_time = fresh.forecast.seconds.compare(ordinary.forecast.seconds)
  if is_over_budget(fresh) and by_time > 0 { return false }

  over = safety.tests_over_miss_limit(fresh.build)
  ordinary_over = safety.tests_over_miss_limit(ordinary.build)
  if over != ordinary_over { return over < ordinary_over }
  if is_over_budget(fresh) != is_over_budget(ordinary) { return is_over_budget(ordinary) }

  by_chance = fresh.forecast.false_failure.compare(ordinary.forecast.false_failure)
  if by_chance != 0 { return by_chance < 0 }
  if by_time != 0 { return by_time < 0 }
  fresh.build.total_retries() < ordinary.build.total_retries()
}

fn is_over_budget(plan: Plan) -> Bool {
  not safety.keeps_budget(plan.build.limits, plan.forecast.seconds)
}
