// What follows from being the fresh start.
part of fresh_starts

spec fn has_no_stage_retries_unless_marked(build: Build) -> Bool {
  every stage in build.stages { stage.keep_retries or stage.retries == 0 }
}

// A higher cap never takes less time, so the search can stop at the first that's over the budget.
proof fn first_to_fail_is_highest(uncapped: Build, cap: Retries) {
  require has_no_stage_retries_unless_marked(uncapped), needs_a_cap(uncapped)
  require merits.is_within_budget(with_cap(uncapped, cap))
  require cap == builds.most_retries or not merits.is_within_budget(with_cap(uncapped, cap + 1))
  claim is_fitted(with_cap(uncapped, cap), uncapped)

  prove every higher: Retries {
    if higher > cap { not merits.is_within_budget(with_cap(uncapped, higher)) }
  } by {
    leaner_keeps_the_budget(with_cap(uncapped, cap + 1), with_cap(uncapped, higher))
  }
}

proof fn leaner_keeps_the_budget(lean: Build, other: Build) {
  require lean.limits == other.limits, lean.stages.size == other.stages.size
  require every at, stage in lean.stages { merits.is_leaner(stage, other.stages[at]) }
  claim if merits.is_within_budget(other) { merits.is_within_budget(lean) }

  budget = odds.in_seconds(lean.limits.budget_seconds)
  merits.leaner_build_is_quicker(lean, other)
  ratios.chain(odds.of_build(lean).seconds, odds.of_build(other).seconds, budget)
}

// Nothing has more retries than today, and what's marked has no fewer.
pub spec fn only_takes_away(start: Build, today: Build) -> Bool {
  merits.differs_only_in_retries(start, today) and every stage_at, stage in today.stages {
    own = start.stages[stage_at]
    own.retries <= stage.retries
      and (own.retries == stage.retries or not stage.keep_retries)
      and every at, test in stage.tests {
        own.tests[at].retries <= test.retries
          and (own.tests[at].retries == test.retries or not test.keep_retries)
      }
  }
}

pub proof fn adds_nothing(start: Build, today: Build) {
  require is_fresh_start(start, today)
  claim only_takes_away(start, today)
}

proof fn cap_adds_nothing(start: Build, uncapped: Build) {
  require is_fitted(start, uncapped)
  claim only_takes_away(start, uncapped)
}

// With no marks, the fresh start keeps both limits if any choice of retries does.
pub proof fn is_as_safe(start: Build, today: Build, choice: Build) {
  require is_fresh_start(start, today), merits.has_no_marks(today)
  require merits.differs_only_in_retries(choice, today), merits.keeps_both_limits(choice)
  claim merits.keeps_both_limits(start)

  prove every uncapped: Build {
    if is_uncapped_start(uncapped, today) and is_fitted(start, uncapped) {
      merits.keeps_both_limits(start)
    }
  } by {
    prove merits.has_no_marks(uncapped)

    // Having no retries is as quick as any choice, so either no cap is needed or one is found.
    leaner_keeps_the_budget(with_cap(uncapped, 0), choice)
    prove merits.is_within_budget(start)
    cap_adds_nothing(start, uncapped)
    prove every stage_at, stage in start.stages {
      every at, test in stage.tests {
        safety.misses_rarely_enough(start.limits, test.retries, stage.retries)
      }
    } by {
      chosen = choice.stages[stage_at]
      most = uncapped.stages[stage_at].tests[at].retries
      safety.fewer_runs_are_safe(start.limits, chosen.tests[at].retries, chosen.retries, 0, 0)
      prove safety.misses_rarely_enough(start.limits, most, 0)
    }
  }
}

// Forbidding stage retries changes no count at the fresh start.

pub proof fn starts_alike(strict_start: Build, strict: Build, start: Build, today: Build) {
  require merits.forbids_stage_retries(strict, today), merits.has_stage_maximums_of_zero(strict)
  require is_fresh_start(strict_start, strict), is_fresh_start(start, today)
  claim merits.forbids_stage_retries(strict_start, start)

  prove every strict_uncapped: Build, uncapped: Build {
    if is_uncapped_start(strict_uncapped, strict)
        and is_fitted(strict_start, strict_uncapped)
        and is_uncapped_start(uncapped, today)
        and is_fitted(start, uncapped) {
      merits.forbids_stage_retries(strict_start, start)
    }
  } by {
    alike_before_the_cap(strict_uncapped, strict, uncapped, today)
    capped_alike(strict_start, strict_uncapped, start, uncapped)
  }
}

proof fn alike_before_the_cap(strict_start: Build, strict: Build, start: Build, today: Build) {
  require merits.forbids_stage_retries(strict, today), merits.has_stage_maximums_of_zero(strict)
  require is_uncapped_start(strict_start, strict), is_uncapped_start(start, today)
  claim merits.forbids_stage_retries(strict_start, start)

  prove every stage_at, stage in strict_start.stages {
    every at, test in stage.tests { test == start.stages[stage_at].tests[at] }
  } by {
    only_one_count_is_fresh(
      strict.limits,
      test,
      today.limits,
      start.stages[stage_at].tests[at],
      today.stages[stage_at].tests[at],
      stage.retries,
    )
  }
}

// Of the limits, only the bug rate and the miss limit decide what a test starts with.
proof fn only_one_count_is_fresh(
  limits: Limits,
  fresh: Test,
  other_limits: Limits,
  other: Test,
  today: Test,
  stage_retries: Retries,
) {
  require limits.bug_rate == other_limits.bug_rate, limits.miss_limit == other_limits.miss_limit
  require is_fresh_test(limits, fresh, today, stage_retries)
  require is_fresh_test(other_limits, other, today, stage_retries)
  claim fresh == other

  most = max(fresh.retries, other.retries)
  prove safety.misses_rarely_enough(limits, most, stage_retries)
    == safety.misses_rarely_enough(other_limits, most, stage_retries)
}

proof fn capped_alike(strict_start: Build, strict: Build, start: Build, uncapped: Build) {
  require merits.forbids_stage_retries(strict, uncapped)
  require is_fitted(strict_start, strict), is_fitted(start, uncapped)
  claim merits.forbids_stage_retries(strict_start, start)

  merits.maximums_leave_the_odds(strict, uncapped)
  one_cap_alike(strict, uncapped, 0)
  prove merits.has_no_marks(strict) == merits.has_no_marks(uncapped)
  prove every strict_cap: Retries, cap: Retries {
    if is_highest_cap(strict, strict_cap) and is_highest_cap(uncapped, cap) {
      merits.forbids_stage_retries(with_cap(strict, strict_cap), with_cap(uncapped, cap))
    }
  } by {
    one_cap_alike(strict, uncapped, strict_cap)
    one_cap_alike(strict, uncapped, cap)
  }
}

proof fn one_cap_alike(strict: Build, build: Build, cap: Retries) {
  require merits.forbids_stage_retries(strict, build)
  claim merits.forbids_stage_retries(with_cap(strict, cap), with_cap(build, cap))
  claim merits.is_within_budget(with_cap(strict, cap))
    == merits.is_within_budget(with_cap(build, cap))

  merits.maximums_leave_the_odds(with_cap(strict, cap), with_cap(build, cap))
}

// If every test has a history, only the marks leave any retries, so nothing needs a cap.

pub proof fn rate_leaves_the_start(start: Build, today: Build, other_start: Build, other: Build) {
  require merits.differs_only_in_an_unused_rate(today, other)
  require is_fresh_start(start, today), is_fresh_start(other_start, other)
  claim merits.differs_only_in_an_unused_rate(start, other_start)

  known_tests_need_no_cap(start, today)
  known_tests_need_no_cap(other_start, other)
}

proof fn known_tests_need_no_cap(start: Build, today: Build) {
  require is_fresh_start(start, today), merits.has_every_history(today)
  claim is_uncapped_start(start, today)
}
