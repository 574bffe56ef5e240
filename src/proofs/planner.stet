// How offers rank retries, and how the two orders compare.
part of planner

proof fn offers_are_ordered(a: Offer, b: Offer, c: Offer) {
  claim a.is_as_good_as(b) or b.is_as_good_as(a)
  claim if a.is_as_good_as(b) and b.is_as_good_as(c) { a.is_as_good_as(c) }
}

proof fn neighbors_rank(build: Build, best: Offer, other: Offer) {
  require merits.can_pass(build), best.is_open_in(build), other.is_open_in(build)
  require best.retry.stage == other.retry.stage
  require (best.retry.test is none) == (other.retry.test is none), best.is_as_good_as(other)
  claim merits.outranks(build, best.retry, other.retry)

  merits.own_factors_rank(build, best.retry, best.factor.value(), other.retry, other.factor.value())
}

proof fn leaders_rank(build: Build, best: Offer, other: Offer) {
  require merits.can_pass(build), best.is_as_good_as(other)
  require merits.has_factor(build, best.retry, best.factor.value())
  require merits.has_factor(build, other.retry, other.factor.value())
  require best.seconds == merits.length_of(build, best.retry)
  require other.seconds == merits.length_of(build, other.retry)
  claim merits.outranks(build, best.retry, other.retry)

  merits.factors_rank(build, best.retry, best.factor.value(), other.retry, other.factor.value())
}

proof fn kept_is_never_worse(kept: Plan, strict: Plan) {
  require is_the_better_plan(kept), merits.forbids_stage_retries(strict.start, kept.start)
  require takes_the_best(strict, :best_first) or takes_the_best(strict, :tests_first)

  spec chance = merits.false_failure(kept.build)
  spec strict_chance = merits.false_failure(strict.build)
  claim chance.at_most(strict_chance)

  order: Order = if takes_the_best(strict, :best_first) { :best_first } else { :tests_first }
  prove every second: Plan {
    if is_plan_of(kept.start, :tests_first, second)
        and chance.at_most(merits.false_failure(second.build)) {
      chance.at_most(strict_chance)
    }
  } by {
    if is_plan_of(kept.start, :tests_first, second) {
      second_order_is_never_worse(second, strict, order)
      ratios.chain(chance, merits.false_failure(second.build), strict_chance)
    }
  }
}

// The second order begins with the whole plan that forbidding stage retries gives. Any steps that
// follow only help.
proof fn second_order_is_never_worse(second: Plan, strict: Plan, order: Order) {
  require is_plan_of(second.start, :tests_first, second), takes_the_best(strict, order)
  require merits.forbids_stage_retries(strict.start, second.start)
  claim merits.false_failure(second.build).at_most(merits.false_failure(strict.build))

  count = strict.steps.size
  begins_alike(second, strict, order, count)
  merits.maximums_leave_the_odds(strict.build, partway(second, count))
  later_steps_help(second, count)
}

spec fn partway(plan: Plan, count: Int) -> Build {
  require 0 <= count <= plan.steps.size

  plans.after_steps(plan.start, plan.steps[..count])
}

proof fn begins_alike(second: Plan, strict: Plan, order: Order, count: Int) {
  require is_plan_of(second.start, :tests_first, second), takes_the_best(strict, order)
  require merits.forbids_stage_retries(strict.start, second.start)
  require 0 <= count <= strict.steps.size
  decreases count
  claim count <= second.steps.size
    and merits.forbids_stage_retries(partway(strict, count), partway(second, count))

  if count > 0 {
    at = count - 1
    retry = strict.steps[at].retry
    begins_alike(second, strict, order, at)
    merits.same_merits(partway(strict, at), partway(second, at), retry)
    merits.same_choice(
      partway(strict, at),
      partway(second, at),
      order,
      retry,
      second.steps[at].retry,
    )
  }
}

proof fn later_steps_help(plan: Plan, count: Int) {
  require 0 <= count <= plan.steps.size
  decreases plan.steps.size - count

  spec last = merits.false_failure(plan.build)
  spec now = merits.false_failure(partway(plan, count))
  claim last.at_most(now)

  if count < plan.steps.size {
    next = merits.false_failure(partway(plan, count + 1))
    later_steps_help(plan, count + 1)
    ratios.ordered(next, now)
    ratios.chain(last, next, now)
  }
}

// Allowing stage retries doesn't change which limits a plan breaks.
pub proof fn stands_as_well(kept: Plan, strict: Plan) {
  require is_the_better_plan(kept), is_the_better_plan(strict)
  require merits.forbids_stage_retries(strict.start, kept.start)
  claim merits.stands_as_well(kept.build, strict.build)

  order: Order = if takes_the_best(kept, :best_first) { :best_first } else { :tests_first }
  strict_order: Order = if takes_the_best(strict, :best_first) { :best_first } else { :tests_first }
  kept_is_never_worse(kept, strict)
  alike_while_over_budget(kept, order, strict, strict_order, 0)

  // Each ends with the tests over the miss limit that it began with, and they began alike.
  same_tests_stay_over(kept)
  same_tests_stay_over(strict)
  merits.same_verdicts(kept.start, strict.start)
}

proof fn same_tests_stay_over(plan: Plan) {
  claim merits.tests_over_miss_limit(plan.build) == merits.tests_over_miss_limit(plan.start)

  limits = plan.build.limits
  prove every stage_at, stage in plan.build.stages {
    every at, test in stage.tests {
      merits.verdicts(limits, stage)[at] == merits.verdicts(limits, plan.start.stages[stage_at])[at]
    }
  } by {
    start = plan.start.stages[stage_at]
    safety.fewer_runs_are_safe(
      limits,
      test.retries,
      stage.retries,
      start.tests[at].retries,
      start.retries,
    )
  }

  merits.same_verdicts(plan.build, plan.start)
}

// The two take the same steps until they're within the budget, where they stay.
proof fn alike_while_over_budget(
  kept: Plan,
  order: Order,
  strict: Plan,
  strict_order: Order,
  count: Int,
) {
  require is_plan_of(kept.start, order, kept), is_plan_of(strict.start, strict_order, strict)
  require 0 <= count <= kept.steps.size, count <= strict.steps.size
  require merits.forbids_stage_retries(partway(strict, count), partway(kept, count))
  decreases kept.steps.size - count
  claim merits.is_within_budget(kept.build) == merits.is_within_budget(strict.build)
  claim merits.is_within_budget(kept.build)
    or odds.of_build(kept.build) == odds.of_build(strict.build)

  now = partway(kept, count)
  strict_now = partway(strict, count)
  merits.maximums_leave_the_odds(strict_now, now)
  if merits.is_within_budget(now) {
    // From here their steps may differ, but neither leaves the budget.
    stays_within_budget(kept, count)
    stays_within_budget(strict, count)
  } else if count < kept.steps.size {
    retry = kept.steps[count].retry
    merits.only_tests_save_time(now, retry)
    merits.same_merits(strict_now, now, retry)
    prove merits.helps_most(now, retry, :tests_first)
    merits.same_choice(strict_now, now, strict_order, strict.steps[count].retry, retry)
    alike_while_over_budget(kept, order, strict, strict_order, count + 1)
  } else if count < strict.steps.size {
    merits.same_merits(strict_now, now, strict.steps[count].retry)
  }
}

proof fn stays_within_budget(plan: Plan, count: Int) {
  require 0 <= count <= plan.steps.size, merits.is_within_budget(partway(plan, count))
  decreases plan.steps.size - count
  claim merits.is_within_budget(plan.build)

  if count < plan.steps.size { stays_within_budget(plan, count + 1) }
}

// A rate that no test uses leaves each order's plan as it is, and so the better of them.

pub proof fn rate_leaves_the_better_plan(kept: Plan, rival: Plan) {
  require is_the_better_plan(kept), is_the_better_plan(rival)
  require merits.differs_only_in_an_unused_rate(kept.start, rival.start)
  claim are_alike(kept, rival) and merits.differs_only_in_an_unused_rate(kept.build, rival.build)

  prove every first: Plan, second: Plan, other_first: Plan, other_second: Plan {
    if is_plan_of(kept.start, :best_first, first)
        and is_plan_of(kept.start, :tests_first, second)
        and is_plan_of(rival.start, :best_first, other_first)
        and is_plan_of(rival.start, :tests_first, other_second)
        and kept == (if merits.is_better(second.build, first.build) { second } else { first })
        and rival
          == (if merits.is_better(other_second.build, other_first.build) {
            other_second
          } else {
            other_first
          }) {
      are_alike(kept, rival) and merits.differs_only_in_an_unused_rate(kept.build, rival.build)
    }
  } by {
    rate_leaves_the_plan(first, other_first, :best_first)
    rate_leaves_the_plan(second, other_second, :tests_first)
  }
}

proof fn rate_leaves_the_plan(plan: Plan, other: Plan, order: Order) {
  require is_plan_of(plan.start, order, plan), is_plan_of(other.start, order, other)
  require merits.differs_only_in_an_unused_rate(plan.start, other.start)
  claim are_alike(plan, other) and merits.differs_only_in_an_unused_rate(plan.build, other.build)
  claim odds.of_build(plan.build) == odds.of_build(other.build)

  size = plan.steps.size
  rate_leaves_the_steps(plan, other, order, size)
  if size < other.steps.size {
    merits.rate_leaves_the_merits(plan.build, partway(other, size), other.steps[size].retry)
  }

  merits.rate_leaves_the_odds(plan.build, other.build)
  prove every at, step in plan.steps { step.retry == other.steps[at].retry } by {
    rate_leaves_the_steps(plan, other, order, at + 1)
  }

  prove every count in 0..size + 1 {
    partway(plan, count).stages == partway(other, count).stages
      and odds.of_build(partway(plan, count)) == odds.of_build(partway(other, count))
  } by {
    rate_leaves_the_steps(plan, other, order, count)
  }
}

proof fn rate_leaves_the_steps(plan: Plan, other: Plan, order: Order, count: Int) {
  require is_plan_of(plan.start, order, plan), is_plan_of(other.start, order, other)
  require merits.differs_only_in_an_unused_rate(plan.start, other.start)
  require 0 <= count <= plan.steps.size
  decreases count
  claim count <= other.steps.size
    and merits.differs_only_in_an_unused_rate(partway(plan, count), partway(other, count))
    and (count == 0 or plan.steps[count - 1].retry == other.steps[count - 1].retry)

  if count > 0 {
    at = count - 1
    retry = plan.steps[at].retry
    rate_leaves_the_steps(plan, other, order, at)
    merits.rate_leaves_the_merits(partway(plan, at), partway(other, at), retry)
    merits.rate_leaves_the_choice(
      partway(plan, at),
      partway(other, at),
      order,
      retry,
      other.steps[at].retry,
    )
  }
}
