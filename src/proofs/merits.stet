// What one more retry does to a build's odds.
part of merits

// A retry changes the odds of its own stage and of no other, and likewise for its test.
pub proof fn changes_one_part(build: Build, retry: Retry) {
  require has_room(build, retry)

  spec next = with_retry(build, retry)
  spec stage = build.stages[retry.stage]
  spec changed = next.stages[retry.stage]
  claim next.limits == build.limits and next.stages.size == build.stages.size
  claim next.stages.map(odds.of_stage)
    == build.stages.map(odds.of_stage).with_item_at(retry.stage, odds.of_stage(changed))
  claim if retry.test is some(at) {
    more = odds.retried(odds.of_run(stage.tests[at]), stage.tests[at].retries + 1)
    changed.tests.map(odds.of_test) == stage.tests.map(odds.of_test).with_item_at(at, more)
      and changed.retries == stage.retries
      and changed.setup_seconds == stage.setup_seconds
  } else {
    odds.of_attempt(changed) == odds.of_attempt(stage) and changed.retries == stage.retries + 1
  }
}

proof fn when_a_stage_gains(build: Build, retry: Retry) {
  require has_room(build, retry)

  spec stage = build.stages[retry.stage]
  spec changed = with_retry(build, retry).stages[retry.stage]
  claim odds.of_stage(stage).pass.below(odds.of_stage(changed).pass)
    == (is_flaky(build, retry) and odds.of_stage(stage).pass != zero())

  changes_one_part(build, retry)
  odds.stage_chance(stage)
  odds.stage_chance(changed)
  if retry.test is some(at) {
    test = stage.tests[at]
    parts = stage.tests.map(odds.of_test)
    more = odds.retried(odds.of_run(test), test.retries + 1)
    odds.test_chance(test)
    odds.one_more_retry(odds.of_run(test), test.retries)
    prove every each_test in stage.tests { odds.of_test(each_test).pass.is_chance() } by {
      odds.test_chance(each_test)
    }

    odds.one_part_gains(parts, at, more)
    ratios.zero_and_one(odds.together(parts).pass)
    ratios.zero_and_one(odds.together(parts.with_item_at(at, more)).pass)
    odds.retries_keep_order(odds.of_attempt(stage), odds.of_attempt(changed), stage.retries)
    prove if parts[at].pass == zero() { test.is_broken() }
  } else {
    odds.one_more_retry(odds.of_attempt(stage), stage.retries)
  }
}

// A retry lowers the chance of a false failure just when it's of something flaky, in a build that
// can pass.
pub proof fn when_a_retry_helps(build: Build, retry: Retry) {
  require has_room(build, retry)
  claim helps(build, retry) == (is_flaky(build, retry) and odds.of_build(build).pass != zero())

  next = with_retry(build, retry)
  parts = build.stages.map(odds.of_stage)
  changes_one_part(build, retry)
  when_a_stage_gains(build, retry)
  prove every stage in build.stages { odds.of_stage(stage).pass.is_chance() } by {
    odds.stage_chance(stage)
  }

  odds.one_part_gains(parts, retry.stage, odds.of_stage(next.stages[retry.stage]))
  odds.order_leaves_the_chance(parts)
  odds.order_leaves_the_chance(next.stages.map(odds.of_stage))
  ratios.complement_reverses_order(odds.of_build(next).pass, odds.of_build(build).pass)
}

// What a retry does to its test's odds, it does to those of an attempt at the stage.
pub proof fn changes_the_attempt(build: Build, retry: Retry, change: Odds) {
  require has_room(build, retry)

  spec stage = build.stages[retry.stage]
  spec changed = with_retry(build, retry).stages[retry.stage]
  claim if retry.test is some(at) and is_change_of(stage.tests[at], change) {
    odds.of_attempt(changed) == odds.both(odds.of_attempt(stage), change)
  }

  changes_one_part(build, retry)
  if retry.test is some(at) {
    parts = stage.tests.map(odds.of_test)
    odds.one_part_and_the_others(parts, at, odds.both(parts[at], change))
    odds.both_in_any_order(odds.together(parts.without(at)), parts[at], change)
    odds.both_swap(odds.together(parts), change, odds.steady(odds.in_seconds(stage.setup_seconds)))
  }
}
