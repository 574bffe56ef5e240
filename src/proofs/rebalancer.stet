// Why the plan that rebalancing keeps does no harm.
part of rebalancer

proof fn ordinary_is_harmless(ordinary: Plan) {
  claim honors_the_marks(ordinary.build, ordinary.start)
  claim does_no_harm(ordinary.build, ordinary.build)
  claim takes_from_the_slowest(ordinary, ordinary.start)
  claim if merits.keeps_both_limits(ordinary.start) { merits.keeps_both_limits(ordinary.build) }

  stays_safe(ordinary)
}

proof fn fresh_is_harmless(fresh: Plan, ordinary: Plan) {
  require fresh_starts.is_fresh_start(fresh.start, ordinary.start)
  claim honors_the_marks(fresh.build, ordinary.start)
  claim if merits.is_worth_rebalancing(fresh.build, ordinary.build) {
    does_no_harm(fresh.build, ordinary.build)
  }

  claim if merits.keeps_both_limits(fresh.start) {
    is_kept = merits.is_worth_rebalancing(fresh.build, ordinary.build)
    merits.keeps_both_limits(if is_kept { fresh.build } else { ordinary.build })
  }

  fresh_starts.adds_nothing(fresh.start, ordinary.start)
  stays_safe(fresh)
  merits.when_none_is_over(fresh.build)
  merits.when_none_is_over(ordinary.build)
  fresh_misses_no_more(fresh, ordinary)
  if merits.is_worth_rebalancing(fresh.build, ordinary.build) {
    winner_does_no_harm(fresh.build, ordinary.build)
  }
}

// A test that the fresh plan leaves over the limit has the runs that it started with, which are no
// more than the ordinary plan gives it.
proof fn fresh_misses_no_more(fresh: Plan, ordinary: Plan) {
  require merits.only_takes_away(fresh.start, ordinary.start)
  claim is_safe_wherever(fresh.build, ordinary.build)

  limits = ordinary.build.limits
  prove merits.differs_only_in_retries(fresh.build, ordinary.build)
  prove every stage_at, stage in ordinary.build.stages {
    every at, test in stage.tests {
      own = fresh.build.stages[stage_at]
      if safety.misses_rarely_enough(limits, test.retries, stage.retries) {
        safety.misses_rarely_enough(limits, own.tests[at].retries, own.retries)
      }
    }
  } by {
    start = fresh.start.stages[stage_at]
    fewer = start.tests[at].retries
    safety.fewer_runs_are_safe(limits, test.retries, stage.retries, fewer, start.retries)
  }
}

proof fn winner_does_no_harm(fresh: Build, ordinary: Build) {
  require is_safe_wherever(fresh, ordinary), merits.is_worth_rebalancing(fresh, ordinary)
  claim does_no_harm(fresh, ordinary)

  budget = odds.in_seconds(ordinary.limits.budget_seconds)
  ratios.chain(odds.of_build(fresh).seconds, odds.of_build(ordinary).seconds, budget)
  ratios.ordered(merits.false_failure(fresh), merits.false_failure(ordinary))
  merits.when_none_is_over(fresh)
  merits.when_none_is_over(ordinary)
}

proof fn stays_safe(plan: Plan) {
  claim if merits.keeps_both_limits(plan.start) { merits.keeps_both_limits(plan.build) }

  budget = odds.in_seconds(plan.build.limits.budget_seconds)
  ratios.ordered(odds.of_build(plan.build).seconds, odds.of_build(plan.start).seconds)
  ratios.chain(odds.of_build(plan.build).seconds, odds.of_build(plan.start).seconds, budget)
}

// The start keeps both limits if the marked retries alone do. With no marks, that's whenever any
// choice of retries could.
proof fn when_the_start_is_safe(start: Build, today: Build) {
  require fresh_starts.is_fresh_start(start, today)

  spec only_marked_is_safe = merits.keeps_both_limits(merits.with_only_marked(today))
  claim if merits.has_no_marks(today) and could_be_safe(today) { merits.keeps_both_limits(start) }
  claim if only_marked_is_safe { merits.keeps_both_limits(start) }

  if only_marked_is_safe { fresh_starts.is_as_safe(start, today) }
  prove every choice: Build {
    if merits.has_no_marks(today) and is_safe_choice(choice, today) { only_marked_is_safe }
  } by {
    fresh_starts.none_is_as_safe(today, choice)
  }
}

// No step changes an unknown test's retries, so they're those of the start.
proof fn fresh_takes_from_the_slowest(fresh: Plan, today: Build) {
  require fresh_starts.is_fresh_start(fresh.start, today)
  claim takes_from_the_slowest(fresh, today)

  start = fresh.start
  fresh_starts.adds_nothing(start, today)
  prove merits.differs_only_in_retries(fresh.build, today)
  prove every stage_at, stage in today.stages {
    every at, test in stage.tests {
      left = fresh.build.stages[stage_at].tests[at].retries
      if merits.is_unmarked_unknown(test)
          and left < test.retries
          and safety.misses_rarely_enough(today.limits, left + 1, start.stages[stage_at].retries) {
        merits.slower_ones_have_none(fresh.build, test.seconds)
      }
    }
  } by {
    fresh_starts.slower_ones_go_first(start, today, stage_at, at)
    unknown_tests_gain_none(fresh, test.seconds)
  }
}

proof fn unknown_tests_gain_none(plan: Plan, seconds: builds.Seconds) {
  require merits.slower_ones_have_none(plan.start, seconds)
  claim merits.slower_ones_have_none(plan.build, seconds)
}

// Forbidding stage retries changes nothing that's compared before the chance of a false failure.

proof fn kept_is_never_worse(kept: Plan, today: Build, rival: Plan, strict: Build) {
  require merits.forbids_stage_retries(strict, today), merits.has_stage_maximums_of_zero(strict)
  require is_the_kept_plan(kept, today), is_the_kept_plan(rival, strict)

  spec is_no_worse = merits.false_failure(kept.build).at_most(merits.false_failure(rival.build))
  claim is_no_worse

  if merits.has_broken_test(today) {
    // Both are ordinary plans.
    planner.stands_as_well(kept, rival)
  } else {
    prove every ordinary: Plan, fresh: Plan, strict_ordinary: Plan, strict_fresh: Plan {
      if are_the_plans(fresh, ordinary, today)
          and are_the_plans(strict_fresh, strict_ordinary, strict) {
        merits.false_failure(kept_of(fresh, ordinary).build)
          .at_most(merits.false_failure(kept_of(strict_fresh, strict_ordinary).build))
      }
    } by {
      if are_the_plans(fresh, ordinary, today)
          and are_the_plans(strict_fresh, strict_ordinary, strict) {
        fresh_starts.starts_alike(strict_fresh.start, strict, fresh.start, today)
        planner.stands_as_well(ordinary, strict_ordinary)
        planner.stands_as_well(fresh, strict_fresh)
        choice_is_never_worse(fresh, ordinary, strict_fresh, strict_ordinary)
      }
    }
  }
}

proof fn choice_is_never_worse(
  fresh: Plan,
  ordinary: Plan,
  strict_fresh: Plan,
  strict_ordinary: Plan,
) {
  require merits.stands_as_well(fresh.build, strict_fresh.build)
  require merits.stands_as_well(ordinary.build, strict_ordinary.build)
  require fresh.build.limits == ordinary.build.limits
  require strict_fresh.build.limits == strict_ordinary.build.limits
  claim merits.false_failure(kept_of(fresh, ordinary).build)
    .at_most(merits.false_failure(kept_of(strict_fresh, strict_ordinary).build))

  fresh_chance = merits.false_failure(fresh.build)
  chance = merits.false_failure(ordinary.build)
  slower_if_over(fresh.build, ordinary.build)
  slower_if_over(strict_fresh.build, strict_ordinary.build)
  ratios.ordered(fresh_chance, chance)
  ratios.chain(fresh_chance, chance, merits.false_failure(strict_ordinary.build))
  ratios.chain(chance, fresh_chance, merits.false_failure(strict_fresh.build))
}

proof fn slower_if_over(over: Build, within: Build) {
  require over.limits == within.limits
  claim if merits.is_within_budget(within) and not merits.is_within_budget(over) {
    merits.is_quicker(within, over)
  }

  budget = odds.in_seconds(over.limits.budget_seconds)
  ratios.chain(odds.of_build(over).seconds, odds.of_build(within).seconds, budget)
}

// A rate that no test uses leaves both plans as they are, and all that's compared of them.

proof fn rate_leaves_the_kept_plan(kept: Plan, today: Build, rival: Plan, other: Build) {
  require merits.differs_only_in_an_unused_rate(today, other)
  require is_the_kept_plan(kept, today), is_the_kept_plan(rival, other)
  claim planner.are_alike(kept, rival)

  if merits.has_broken_test(today) {
    planner.rate_leaves_the_better_plan(kept, rival)
  } else {
    prove every ordinary: Plan, fresh: Plan, other_ordinary: Plan, other_fresh: Plan {
      if are_the_plans(fresh, ordinary, today)
          and are_the_plans(other_fresh, other_ordinary, other) {
        planner.are_alike(kept_of(fresh, ordinary), kept_of(other_fresh, other_ordinary))
      }
    } by {
      // The starts are alike.
      fresh_starts.rate_leaves_the_start(fresh.start, today, other_fresh.start, other)

      // So the ordinary plans are alike.
      planner.rate_leaves_the_better_plan(ordinary, other_ordinary)

      // So are the fresh ones, and so is the choice between them.
      planner.rate_leaves_the_better_plan(fresh, other_fresh)
      rate_leaves_the_worth(fresh.build, ordinary.build, other_fresh.build, other_ordinary.build)
    }
  }
}

proof fn rate_leaves_the_worth(
  fresh: Build,
  ordinary: Build,
  other_fresh: Build,
  other_ordinary: Build,
) {
  require merits.differs_only_in_an_unused_rate(fresh, other_fresh)
  require merits.differs_only_in_an_unused_rate(ordinary, other_ordinary)
  claim merits.is_worth_rebalancing(fresh, ordinary)
    == merits.is_worth_rebalancing(other_fresh, other_ordinary)

  // Of all that's compared, only the two plans' odds could depend on the rate.
  merits.rate_leaves_the_odds(fresh, other_fresh)
  merits.rate_leaves_the_odds(ordinary, other_ordinary)
}
