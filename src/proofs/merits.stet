// What one more retry does to a build's odds.
part of merits

// A retry changes the odds of its own stage and of no other, and likewise for its test.
pub proof fn changes_one_part(build: Build, retry: Retry) {
  require has_room(build, retry)

  spec assumed = build.limits.assumed_flake_rate
  spec next = with_retry(build, retry)
  spec stage = build.stages[retry.stage]
  spec changed = next.stages[retry.stage]
  claim next.limits == build.limits and next.stages.size == build.stages.size
  claim odds.of_stages(next)
    == odds.of_stages(build).with_item_at(retry.stage, odds.of_stage(changed, assumed))
  claim if retry.test is some(at) {
    more = odds.retried(odds.of_run(stage.tests[at], assumed), stage.tests[at].retries + 1)
    odds.of_tests(changed.tests, assumed)
        == odds.of_tests(stage.tests, assumed).with_item_at(at, more)
      and changed.retries == stage.retries
      and changed.setup_seconds == stage.setup_seconds
  } else {
    odds.of_attempt(changed, assumed) == odds.of_attempt(stage, assumed)
      and changed.retries == stage.retries + 1
  }
}

proof fn when_a_stage_gains(build: Build, retry: Retry) {
  require has_room(build, retry)

  spec assumed = build.limits.assumed_flake_rate
  spec stage = build.stages[retry.stage]
  spec changed = with_retry(build, retry).stages[retry.stage]
  claim odds.of_stage(stage, assumed).pass.below(odds.of_stage(changed, assumed).pass)
    == (is_flaky(build, retry) and odds.of_stage(stage, assumed).pass != zero())

  changes_one_part(build, retry)
  odds.stage_chance(stage, assumed)
  odds.stage_chance(changed, assumed)
  if retry.test is some(at) {
    test = stage.tests[at]
    parts = odds.of_tests(stage.tests, assumed)
    more = odds.retried(odds.of_run(test, assumed), test.retries + 1)
    odds.test_chance(test, assumed)
    odds.one_more_retry(odds.of_run(test, assumed), test.retries)
    prove every each_test in stage.tests { odds.of_test(each_test, assumed).pass.is_chance() } by {
      odds.test_chance(each_test, assumed)
    }

    odds.one_part_gains(parts, at, more)
    ratios.zero_and_one(odds.together(parts).pass)
    ratios.zero_and_one(odds.together(parts.with_item_at(at, more)).pass)
    odds.retries_keep_order(
      odds.of_attempt(stage, assumed),
      odds.of_attempt(changed, assumed),
      stage.retries,
    )
  } else {
    odds.one_more_retry(odds.of_attempt(stage, assumed), stage.retries)
  }
}

// A retry lowers the chance of a false failure just when it's of something flaky, in a build that
// can pass.
pub proof fn when_a_retry_helps(build: Build, retry: Retry) {
  require has_room(build, retry)
  claim helps(build, retry) == (is_flaky(build, retry) and odds.of_build(build).pass != zero())

  assumed = build.limits.assumed_flake_rate
  next = with_retry(build, retry)
  parts = odds.of_stages(build)
  changes_one_part(build, retry)
  when_a_stage_gains(build, retry)
  prove every stage in build.stages { odds.of_stage(stage, assumed).pass.is_chance() } by {
    odds.stage_chance(stage, assumed)
  }

  odds.one_part_gains(parts, retry.stage, odds.of_stage(next.stages[retry.stage], assumed))
  odds.order_leaves_the_chance(parts)
  prove parts[retry.stage] == odds.of_stage(build.stages[retry.stage], assumed)
  ratios.complement_reverses_order(odds.of_build(next).pass, odds.of_build(build).pass)
}

// What a retry does to its test's odds, it does to those of an attempt at the stage.
pub proof fn changes_the_attempt(build: Build, retry: Retry, factor: Ratio, added: Ratio) {
  require has_room(build, retry)

  spec assumed = build.limits.assumed_flake_rate
  spec stage = build.stages[retry.stage]
  spec changed = with_retry(build, retry).stages[retry.stage]
  claim if retry.test is some(at)
      and is_pass_factor(stage.tests[at], factor, assumed)
      and is_added_time(stage.tests[at], added, assumed) {
    odds.of_attempt(changed, assumed) == odds.of_attempt(stage, assumed).raised(factor, added)
  }

  changes_one_part(build, retry)
  if retry.test is some(at) {
    parts = odds.of_tests(stage.tests, assumed)

    // Raising the odds is the same arithmetic as running this beside them.
    change = Odds { pass: factor, seconds: added }
    odds.one_part_and_the_others(parts, at, odds.both(parts[at], change))
    odds.both_in_any_order(odds.together(parts.without(at)), parts[at], change)
    odds.both_swap(odds.together(parts), change, odds.steady(odds.in_seconds(stage.setup_seconds)))
  }
}

// A retry only saves time if it's a test's, in a stage that's retried.
pub proof fn when_time_is_saved(build: Build, retry: Retry) {
  require has_room(build, retry)

  spec next = with_retry(build, retry)
  claim if is_quicker(next, build) {
    retry.test is not none and build.stages[retry.stage].retries > 0
  }

  assumed = build.limits.assumed_flake_rate
  parts = odds.of_stages(build)
  changed = odds.of_stage(next.stages[retry.stage], assumed)
  earlier = odds.in_order(parts[..retry.stage])
  later = odds.in_order(parts[retry.stage + 1..])
  changes_one_part(build, retry)
  prove every stage in build.stages { odds.of_stage(stage, assumed).is_sound() } by {
    odds.stage_is_sound(stage, assumed)
  }

  odds.in_order_is_sound(parts[..retry.stage])
  odds.in_order_is_sound(parts[retry.stage + 1..])
  odds.in_order_around(parts, retry.stage, changed)
  before = odds.and_then(parts[retry.stage], later)
  after = odds.and_then(changed, later)
  if retry.test is none or build.stages[retry.stage].retries == 0 {
    stage_only_grows(build, retry)
    odds.bounds_combine(parts[retry.stage], changed, later, later)
  }

  if before.seconds.at_most(after.seconds) { odds.later_time_counts(earlier, before, after) }
}

proof fn stage_only_grows(build: Build, retry: Retry) {
  require has_room(build, retry), retry.test is none or build.stages[retry.stage].retries == 0

  spec assumed = build.limits.assumed_flake_rate
  spec stage = build.stages[retry.stage]
  spec changed = with_retry(build, retry).stages[retry.stage]
  claim odds.of_stage(stage, assumed).up_to(odds.of_stage(changed, assumed))

  changes_one_part(build, retry)
  odds.stage_is_sound(stage, assumed)
  odds.stage_chance(stage, assumed)
  if retry.test is some(at) {
    test = stage.tests[at]
    parts = odds.of_tests(stage.tests, assumed)
    more = odds.retried(odds.of_run(test, assumed), test.retries + 1)
    others = odds.together(parts.without(at))
    setup = odds.steady(odds.in_seconds(stage.setup_seconds))
    prove every each_test in stage.tests { odds.of_test(each_test, assumed).is_sound() } by {
      odds.test_is_sound(each_test, assumed)
    }

    odds.test_chance(test, assumed)
    odds.retried_grows(odds.of_run(test, assumed), test.retries)
    odds.together_is_sound(parts.without(at))
    odds.one_part_and_the_others(parts, at, more)
    odds.bounds_combine(others, others, parts[at], more)
    odds.bounds_combine(odds.both(others, parts[at]), odds.both(others, more), setup, setup)
  } else {
    odds.retried_grows(odds.of_attempt(stage, assumed), stage.retries)
  }
}

// How factors rank retries.

pub proof fn attempt_has_its_tests_factor(build: Build, retry: Retry, factor: Ratio) {
  require has_own_factor(build, retry, factor)

  spec assumed = build.limits.assumed_flake_rate
  spec stage = build.stages[retry.stage]
  spec changed = with_retry(build, retry).stages[retry.stage]
  claim odds.of_attempt(changed, assumed).pass == odds.of_attempt(stage, assumed).pass.times(factor)

  changes_one_part(build, retry)
  ratios.zero_and_one(odds.of_attempt(stage, assumed).pass)
  if retry.test is some(at) {
    test = stage.tests[at]
    parts = odds.of_tests(stage.tests, assumed)
    odds.one_part_and_the_others(
      parts,
      at,
      odds.retried(odds.of_run(test, assumed), test.retries + 1),
    )
    ratios.products_regroup(odds.together(parts.without(at)).pass, parts[at].pass, factor)
    ratios.zero_and_one(odds.together(parts).pass)
    ratios.zero_and_one(odds.together(odds.of_tests(changed.tests, assumed)).pass)
  }
}

spec fn other_stages_pass(build: Build, stage_at: Int) -> Ratio {
  require 0 <= stage_at < build.stages.size

  odds.together(odds.of_stages(build).without(stage_at)).pass
}

proof fn one_stage_and_the_others(build: Build, retry: Retry) {
  require has_room(build, retry)

  spec assumed = build.limits.assumed_flake_rate
  spec next = with_retry(build, retry)
  spec others = other_stages_pass(build, retry.stage)
  claim others.is_chance()
  claim odds.of_build(build).pass
    == others.times(odds.of_stage(build.stages[retry.stage], assumed).pass)
  claim odds.of_build(next).pass
    == others.times(odds.of_stage(next.stages[retry.stage], assumed).pass)

  parts = odds.of_stages(build)
  changes_one_part(build, retry)
  prove every stage in build.stages { odds.of_stage(stage, assumed).pass.is_chance() } by {
    odds.stage_chance(stage, assumed)
  }

  prove parts[retry.stage] == odds.of_stage(build.stages[retry.stage], assumed)
  odds.together_chance(parts.without(retry.stage))
  odds.one_part_and_the_others(parts, retry.stage, odds.of_stage(next.stages[retry.stage], assumed))
  odds.order_leaves_the_chance(parts)
  odds.order_leaves_the_chance(odds.of_stages(next))
}

pub proof fn build_has_its_stages_factor(build: Build, retry: Retry, factor: Ratio) {
  require has_room(build, retry)

  spec assumed = build.limits.assumed_flake_rate
  spec pass = odds.of_stage(build.stages[retry.stage], assumed).pass
  claim if factor.times(pass)
      == odds.of_stage(with_retry(build, retry).stages[retry.stage], assumed).pass {
    has_factor(build, retry, factor)
  }

  one_stage_and_the_others(build, retry)
  ratios.products_regroup(other_stages_pass(build, retry.stage), pass, factor)
}

// Of two tests in one stage, the one with the larger factor of its own does more for the build.
pub proof fn own_factors_rank(
  build: Build,
  best: Retry,
  best_factor: Ratio,
  other: Retry,
  factor: Ratio,
) {
  require has_own_factor(build, best, best_factor), has_own_factor(build, other, factor)
  require best.stage == other.stage, (best.test is none) == (other.test is none)
  require can_pass(build)
  claim helps_as_much(build, best, other) == factor.at_most(best_factor)

  assumed = build.limits.assumed_flake_rate
  stage = build.stages[best.stage]
  with_best = with_retry(build, best).stages[best.stage]
  with_other = with_retry(build, other).stages[best.stage]
  attempt_has_its_tests_factor(build, best, best_factor)
  attempt_has_its_tests_factor(build, other, factor)
  odds.stage_chance(stage, assumed)
  odds.stage_chance(with_best, assumed)
  odds.stage_chance(with_other, assumed)
  ratios.multiplying_keeps_order(factor, best_factor, odds.of_attempt(stage, assumed).pass)
  odds.retries_keep_order(
    odds.of_attempt(with_best, assumed),
    odds.of_attempt(with_other, assumed),
    with_best.retries,
  )
  one_stage_and_the_others(build, best)
  one_stage_and_the_others(build, other)
  ratios.product_of_chances(
    other_stages_pass(build, best.stage),
    odds.of_stage(stage, assumed).pass,
  )
  ratios.multiplying_keeps_order(
    odds.of_stage(with_other, assumed).pass,
    odds.of_stage(with_best, assumed).pass,
    other_stages_pass(build, best.stage),
  )
  ratios.complement_reverses_order(
    odds.of_build(with_retry(build, other)).pass,
    odds.of_build(with_retry(build, best)).pass,
  )
}

pub proof fn factors_rank(
  build: Build,
  best: Retry,
  best_factor: Ratio,
  other: Retry,
  factor: Ratio,
) {
  require has_factor(build, best, best_factor), has_factor(build, other, factor), can_pass(build)
  claim helps_as_much(build, best, other) == factor.at_most(best_factor)

  pass = odds.of_build(build).pass
  odds.build_chance(build)
  ratios.multiplying_keeps_order(factor, best_factor, pass)
  ratios.complement_reverses_order(pass.times(factor), pass.times(best_factor))
}

pub proof fn ranks_chain(build: Build, first: Retry, second: Retry, third: Retry) {
  about outranks(build, first, second), outranks(build, second, third)
  claim if outranks(build, first, second) and outranks(build, second, third) {
    outranks(build, first, third)
  }

  after_first = false_failure(with_retry(build, first))
  after_second = false_failure(with_retry(build, second))
  after_third = false_failure(with_retry(build, third))
  ratios.chain(after_first, after_second, after_third)
  ratios.chain(after_second, after_third, after_first)
  ratios.chain(after_third, after_first, after_second)
}

// Forbidding stage retries changes nothing for a test's retry.

pub proof fn maximums_leave_the_odds(strict: Build, build: Build) {
  require forbids_stage_retries(strict, build)
  claim odds.of_build(strict) == odds.of_build(build)

  assumed = build.limits.assumed_flake_rate
  prove every at, stage in strict.stages {
    odds.of_stage(stage, assumed) == odds.of_stage(build.stages[at], assumed)
  }
}

pub proof fn same_merits(strict: Build, build: Build, retry: Retry) {
  require forbids_stage_retries(strict, build)
  claim forbids_stage_retries(with_retry(strict, retry), with_retry(build, retry))
  claim false_failure(with_retry(strict, retry)) == false_failure(with_retry(build, retry))
  claim length_of(strict, retry) == length_of(build, retry)
  claim is_eligible(strict, retry) == (retry.test is not none and is_eligible(build, retry))

  prove has_room(strict, retry) == has_room(build, retry)

  maximums_leave_the_odds(strict, build)
}

pub proof fn same_choice(strict: Build, build: Build, order: Order, taken: Retry, other: Retry) {
  require forbids_stage_retries(strict, build)
  require helps_most(strict, taken, order), helps_most(build, other, :tests_first)
  claim taken == other

  same_merits(strict, build, taken)
  same_merits(strict, build, other)
  prove may_take(build, taken, :tests_first) and may_take(strict, other, order)
  prove outranks(strict, taken, other) and outranks(build, other, taken)
}

// If every test has a history, the assumed rate changes nothing for any retry.

pub proof fn rate_leaves_the_odds(build: Build, other: Build) {
  require differs_only_in_an_unused_rate(build, other)
  claim odds.of_build(build) == odds.of_build(other)

  rate = build.limits.assumed_flake_rate
  other_rate = other.limits.assumed_flake_rate
  prove every stage in build.stages {
    odds.of_stage(stage, rate) == odds.of_stage(stage, other_rate)
  } by {
    prove every test in stage.tests { odds.of_test(test, rate) == odds.of_test(test, other_rate) }
  }

  prove odds.of_stages(build) == odds.of_stages(other)
}

proof fn retry_leaves_the_histories(build: Build, retry: Retry) {
  require has_every_history(build)
  claim has_every_history(with_retry(build, retry))
}

proof fn retry_leaves_the_rate_unused(build: Build, other: Build, retry: Retry) {
  require differs_only_in_an_unused_rate(build, other)
  claim differs_only_in_an_unused_rate(with_retry(build, retry), with_retry(other, retry))

  prove has_room(build, retry) == has_room(other, retry)

  retry_leaves_the_histories(build, retry)
}

pub proof fn rate_leaves_the_merits(build: Build, other: Build, retry: Retry) {
  require differs_only_in_an_unused_rate(build, other)
  claim differs_only_in_an_unused_rate(with_retry(build, retry), with_retry(other, retry))
  claim false_failure(with_retry(build, retry)) == false_failure(with_retry(other, retry))
  claim is_eligible(build, retry) == is_eligible(other, retry)

  retry_leaves_the_rate_unused(build, other, retry)
  rate_leaves_the_odds(build, other)
}

pub proof fn rate_leaves_the_choice(
  build: Build,
  other: Build,
  order: Order,
  taken: Retry,
  rival: Retry,
) {
  require differs_only_in_an_unused_rate(build, other)
  require helps_most(build, taken, order), helps_most(other, rival, order)
  claim taken == rival

  rate_leaves_the_merits(build, other, taken)
  rate_leaves_the_merits(build, other, rival)
  prove may_take(other, taken, order) and may_take(build, rival, order)
  prove outranks(build, taken, rival) and outranks(other, rival, taken)
}

// What rebalancing compares.

pub proof fn when_none_is_over(build: Build) {
  claim tests_over_miss_limit(build) >= 0
  claim keeps_both_limits(build) == (is_within_budget(build) and tests_over_miss_limit(build) == 0)
}

pub spec fn without_stage_retries(build: Build) -> Build {
  Build { ..build, stages: build.stages.map(stage => Stage { ..stage, retries: 0 }) }
}

// Trimming a stage that's retried can add time, so none of the leaner build's is.
pub proof fn leaner_build_is_quicker(lean: Build, other: Build) {
  require is_trimmed(lean, without_stage_retries(other))
  claim odds.of_build(lean).up_to(odds.of_build(other))

  assumed = lean.limits.assumed_flake_rate
  prove every at, stage in lean.stages {
    odds.of_stage(stage, assumed).up_to(odds.of_stage(other.stages[at], assumed))
  } by {
    leaner_stage_is_quicker(stage, other.stages[at], assumed)
  }

  odds.parts_bound_the_whole(odds.of_stages(lean), odds.of_stages(other))
}

pub proof fn leaner_attempt_is_quicker(lean: Stage, other: Stage, assumed: AssumedRate) {
  require is_trimmed_stage(lean, other)
  claim odds.of_attempt(lean, assumed).up_to(odds.of_attempt(other, assumed))

  prove every at, test in lean.tests {
    odds.of_test(test, assumed).up_to(odds.of_test(other.tests[at], assumed))
  } by {
    odds.test_chance(test, assumed)
    odds.fewer_is_less(odds.of_run(test, assumed), test.retries, other.tests[at].retries)
  }

  tests = odds.of_tests(lean.tests, assumed)
  other_tests = odds.of_tests(other.tests, assumed)
  odds.parts_bound_the_whole(tests, other_tests)
  odds.time_is_sound(lean.setup_seconds)
}

proof fn leaner_stage_is_quicker(lean: Stage, other: Stage, assumed: AssumedRate) {
  require is_trimmed_stage(lean, Stage { ..other, retries: 0 })
  claim odds.of_stage(lean, assumed).up_to(odds.of_stage(other, assumed))

  leaner_attempt_is_quicker(lean, Stage { ..other, retries: 0 }, assumed)
  odds.stage_chance(other, assumed)
  odds.fewer_is_less(odds.of_attempt(other, assumed), 0, other.retries)
  odds.bounds_chain(
    odds.of_attempt(lean, assumed),
    odds.of_attempt(other, assumed),
    odds.of_stage(other, assumed),
  )
}

// It fails no more often than the other, and breaks the limits just as that does.
pub spec fn stands_as_well(build: Build, other: Build) -> Bool {
  false_failure(build).at_most(false_failure(other))
    and tests_over_miss_limit(build) == tests_over_miss_limit(other)
    and is_within_budget(build) == is_within_budget(other)
    and (is_within_budget(build) or odds.of_build(build) == odds.of_build(other))
}

// Says of each test whether it keeps the miss limit.
pub spec fn verdicts(limits: Limits, stage: Stage) -> [Bool] {
  stage.tests.map(test => safety.misses_rarely_enough(limits, test.retries, stage.retries))
}

pub proof fn same_verdicts(build: Build, other: Build) {
  require build.stages.size == other.stages.size
  require every at, stage in build.stages {
    verdicts(build.limits, stage) == verdicts(other.limits, other.stages[at])
  }

  claim tests_over_miss_limit(build) == tests_over_miss_limit(other)
}

// Over the budget, no stage's retry fits, so the two orders allow the same.
pub proof fn only_tests_save_time(build: Build, retry: Retry) {
  require not is_within_budget(build)
  claim if is_eligible(build, retry) { retry.test is not none }

  if is_allowed(build, retry) {
    when_time_is_saved(build, retry)
    budget = odds.in_seconds(build.limits.budget_seconds)
    ratios.chain(
      odds.of_build(build).seconds,
      odds.of_build(with_retry(build, retry)).seconds,
      budget,
    )
  }
}
