// How offers rank retries, and how the two orders compare.
part of planner

proof fn offers_are_ordered(a: Offer, b: Offer, c: Offer) {
  claim a.is_as_good_as(b) or b.is_as_good_as(a)
  claim if a.is_as_good_as(b) and b.is_as_good_as(c) { a.is_as_good_as(c) }
}

proof fn neighbors_rank(build: Build, best: Offer, other: Offer) {
  require merits.can_pass(build), best.is_open_in(build), other.is_open_in(build)
  require best.retry.stage == other.retry.stage
  require (best.retry.test is none) == (other.retry.test is none), best.is_as_good_as(other)
  claim merits.outranks(build, best.retry, other.retry)

  merits.own_gains_rank(build, best.retry, best.gain.value(), other.retry, other.gain.value())
}

proof fn leaders_rank(build: Build, best: Offer, other: Offer) {
  require merits.can_pass(build), best.is_as_good_as(other)
  require merits.has_gain(build, best.retry, best.gain.value())
  require merits.has_gain(build, other.retry, other.gain.value())
  require best.seconds == merits.length_of(build, best.retry)
  require other.seconds == merits.length_of(build, other.retry)
  claim merits.outranks(build, best.retry, other.retry)

  merits.gains_rank(build, best.retry, best.gain.value(), other.retry, other.gain.value())
}

proof fn kept_is_never_worse(kept: Plan, strict: Plan) {
  require is_the_better_plan(kept), merits.forbids_stage_retries(strict.original, kept.original)
  require takes_the_best(strict, :best_first) or takes_the_best(strict, :tests_first)

  spec chance = merits.false_failure(kept.build)
  spec strict_chance = merits.false_failure(strict.build)
  claim chance.at_most(strict_chance)

  order: Order = if takes_the_best(strict, :best_first) { :best_first } else { :tests_first }
  prove every second: Plan {
    if is_plan_of(kept.original, :tests_first, second)
        and chance.at_most(merits.false_failure(second.build)) {
      chance.at_most(strict_chance)
    }
  } by {
    if is_plan_of(kept.original, :tests_first, second) {
      second_order_is_never_worse(second, strict, order)
      ratios.chain(chance, merits.false_failure(second.build), strict_chance)
    }
  }
}

// The second order begins with the whole plan that forbidding stage retries gives. Any steps that
// follow only help.
proof fn second_order_is_never_worse(second: Plan, strict: Plan, order: Order) {
  require is_plan_of(second.original, :tests_first, second), takes_the_best(strict, order)
  require merits.forbids_stage_retries(strict.original, second.original)
  claim merits.false_failure(second.build).at_most(merits.false_failure(strict.build))

  count = strict.steps.size
  begins_alike(second, strict, order, count)
  merits.maximums_leave_the_odds(strict.build, partway(second, count))
  later_steps_help(second, count)
}

spec fn partway(plan: Plan, count: Int) -> Build {
  require 0 <= count <= plan.steps.size

  plans.after_steps(plan.original, plan.steps[..count])
}

proof fn begins_alike(second: Plan, strict: Plan, order: Order, count: Int) {
  require is_plan_of(second.original, :tests_first, second), takes_the_best(strict, order)
  require merits.forbids_stage_retries(strict.original, second.original)
  require 0 <= count <= strict.steps.size
  decreases count
  claim count <= second.steps.size
    and merits.forbids_stage_retries(partway(strict, count), partway(second, count))

  if count > 0 {
    at = count - 1
    retry = strict.steps[at].retry
    begins_alike(second, strict, order, at)
    merits.same_merits(partway(strict, at), partway(second, at), retry)
    merits.same_choice(
      partway(strict, at),
      partway(second, at),
      order,
      retry,
      second.steps[at].retry,
    )
  }
}

proof fn later_steps_help(plan: Plan, count: Int) {
  require 0 <= count <= plan.steps.size
  decreases plan.steps.size - count

  spec last = merits.false_failure(plan.build)
  spec now = merits.false_failure(partway(plan, count))
  claim last.at_most(now)

  if count < plan.steps.size {
    next = merits.false_failure(partway(plan, count + 1))
    later_steps_help(plan, count + 1)
    ratios.ordered(next, now)
    ratios.chain(last, next, now)
  }
}
