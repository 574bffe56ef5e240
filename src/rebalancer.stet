// Plans from today's build and from its fresh start, and keeps the better plan. The kept plan's
// `start` says which of the two it came from.
import ./builds { Build }
import ./forecasts { Forecast }
import ./fresh_starts
import ./merits
import ./odds
import ./planner
import ./plans { Plan }
import ./ratios
import ./safety

part proofs/rebalancer

pub fn plan(today: Build) -> Plan {
  claim is_the_kept_plan(result, today)
  claim honors_the_marks(result.build, today)
  claim does_no_harm(result.build, planner.plan(today).build)
  claim if not merits.has_broken_test(today)
      and merits.has_no_marks(today)
      and could_be_safe(today) {
    merits.keeps_both_limits(result.build)
  }

  claim if not merits.has_broken_test(today)
      and merits.keeps_both_limits(merits.with_only_marked(today)) {
    merits.keeps_both_limits(result.build)
  }

  claim takes_from_the_slowest(result, today)

  ordinary = planner.plan(today)
  proof ordinary_is_harmless(ordinary)
  if today.broken_tests() > 0 { return ordinary }
  start = fresh_starts.of(today)
  proof when_the_start_is_safe(start, today)

  // With nothing to take away, the fresh plan would be the same one.
  if start == today { return ordinary }
  fresh = planner.plan(start)
  proof fresh_is_harmless(fresh, ordinary)
  proof fresh_takes_from_the_slowest(fresh, today)
  if replaces(fresh, ordinary) { fresh } else { ordinary }
}

// Allowing stage retries never gives a higher chance of a false failure than forbidding them all.
pub proof fn allowing_more_is_never_worse(today: Build, strict: Build) {
  require merits.forbids_stage_retries(strict, today), merits.has_stage_maximums_of_zero(strict)
  claim if plan(today) returns kept {
    if plan(strict) returns rival {
      merits.false_failure(kept.build).at_most(merits.false_failure(rival.build))
    }
  }

  if plan(today) returns kept {
    if plan(strict) returns rival { kept_is_never_worse(kept, today, rival, strict) }
  }
}

// If every test has a history, the assumed flake rate changes no figure and no retry.
pub proof fn unused_rate_changes_nothing(today: Build, other: Build) {
  require merits.differs_only_in_an_unused_rate(today, other)
  claim if plan(today) returns kept {
    if plan(other) returns rival { planner.are_alike(kept, rival) }
  }

  if plan(today) returns kept {
    if plan(other) returns rival { rate_leaves_the_kept_plan(kept, today, rival, other) }
  }
}

// It's the ordinary plan, unless no test is broken and the fresh plan is worth more.
spec fn is_the_kept_plan(kept: Plan, today: Build) -> Bool {
  if merits.has_broken_test(today) { return is_ordinary(kept, today) }
  any ordinary: Plan {
    any fresh: Plan {
      are_the_plans(fresh, ordinary, today) and kept == kept_of(fresh, ordinary)
    }
  }
}

spec fn is_ordinary(plan: Plan, today: Build) -> Bool {
  plan.start == today and planner.is_the_better_plan(plan)
}

spec fn are_the_plans(fresh: Plan, ordinary: Plan, today: Build) -> Bool {
  is_ordinary(ordinary, today)
    and fresh_starts.is_fresh_start(fresh.start, today)
    and planner.is_the_better_plan(fresh)
}

spec fn kept_of(fresh: Plan, ordinary: Plan) -> Plan {
  if merits.is_worth_rebalancing(fresh.build, ordinary.build) { fresh } else { ordinary }
}

spec fn could_be_safe(today: Build) -> Bool {
  any choice: Build { is_safe_choice(choice, today) }
}

// It's today's build with any retries at all, even above the maximums, and it keeps both limits.
spec fn is_safe_choice(choice: Build, today: Build) -> Bool {
  merits.differs_only_in_retries(choice, today) and merits.keeps_both_limits(choice)
}

// What's marked with `keep_retries` has at least today's retries.
spec fn honors_the_marks(kept: Build, today: Build) -> Bool {
  merits.differs_only_in_retries(kept, today) and every stage_at, stage in today.stages {
    (not stage.keep_retries or kept.stages[stage_at].retries >= stage.retries)
      and every at, test in stage.tests {
        not test.keep_retries or kept.stages[stage_at].tests[at].retries >= test.retries
      }
  }
}

// An unmarked unknown test only loses a retry that the miss limit allowed at the plan's start once
// every slower one has none.
spec fn takes_from_the_slowest(kept: Plan, today: Build) -> Bool {
  merits.differs_only_in_retries(kept.build, today) and every stage_at, stage in today.stages {
    every at, test in stage.tests {
      left = kept.build.stages[stage_at].tests[at].retries
      stage_retries = kept.start.stages[stage_at].retries
      if merits.is_unmarked_unknown(test)
          and left < test.retries
          and safety.misses_rarely_enough(today.limits, left + 1, stage_retries) {
        merits.slower_ones_have_none(kept.build, test.seconds)
      }
    }
  }
}

// It breaks no limit that the ordinary plan keeps. If that keeps both, it fails no more often.
spec fn does_no_harm(kept: Build, ordinary: Build) -> Bool {
  is_safe_wherever(kept, ordinary)
    and (merits.is_within_budget(kept) or not merits.is_within_budget(ordinary))
    and if merits.keeps_both_limits(ordinary) {
      merits.false_failure(kept).at_most(merits.false_failure(ordinary))
    }
}

// Each test that keeps the miss limit in `other` keeps it in `build` too.
spec fn is_safe_wherever(build: Build, other: Build) -> Bool {
  merits.differs_only_in_retries(build, other) and every stage_at, stage in other.stages {
    every at, test in stage.tests {
      own = build.stages[stage_at]
      if safety.misses_rarely_enough(other.limits, test.retries, stage.retries) {
        safety.misses_rarely_enough(other.limits, own.tests[at].retries, own.retries)
      }
    }
  }
}

// How many fewer retries the fresh start has than today, and its figures.
pub data Removal { retries: Int, forecast: Forecast }

// Returns what's taken away before the plan's first step, or none if it's the ordinary plan.
pub fn removal(today: Build, kept: Plan) -> Removal? {
  claim (result is none) == (kept.start == today)
  claim if result is some(found) {
    found.retries == merits.total_retries(today) - merits.total_retries(kept.start)
      and found.forecast.describes(kept.start)
  }

  if kept.start == today { return none }
  Removal {
    retries: today.total_retries() - kept.start.total_retries(),
    forecast: forecasts.forecast(kept.start),
  }
}

fn replaces(fresh: Plan, ordinary: Plan) -> Bool {
  claim result == merits.is_worth_rebalancing(fresh.build, ordinary.build)

  proof ratios.ordered(merits.false_failure(fresh.build), merits.false_failure(ordinary.build))
  by_time = fresh.forecast.seconds.compare(ordinary.forecast.seconds)
  if is_over_budget(fresh) and by_time > 0 { return false }

  over = safety.tests_over_miss_limit(fresh.build)
  ordinary_over = safety.tests_over_miss_limit(ordinary.build)
  if over != ordinary_over { return over < ordinary_over }
  if is_over_budget(fresh) != is_over_budget(ordinary) { return is_over_budget(ordinary) }

  by_chance = fresh.forecast.false_failure.compare(ordinary.forecast.false_failure)
  if by_chance != 0 { return by_chance < 0 }
  if by_time != 0 { return by_time < 0 }
  fresh.build.total_retries() < ordinary.build.total_retries()
}

fn is_over_budget(plan: Plan) -> Bool {
  claim result == not merits.is_within_budget(plan.build)

  not safety.keeps_budget(plan.build.limits, plan.forecast.seconds)
}
