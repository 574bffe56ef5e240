// What follows from being the fresh start.
part of fresh_starts

proof fn leaner_keeps_the_budget(lean: Build, other: Build) {
  require merits.is_trimmed(lean, merits.without_stage_retries(other))
  claim if merits.is_within_budget(other) { merits.is_within_budget(lean) }

  budget = odds.in_seconds(lean.limits.budget_seconds)
  merits.leaner_build_is_quicker(lean, other)
  ratios.chain(odds.of_build(lean).seconds, odds.of_build(other).seconds, budget)
}

pub proof fn adds_nothing(start: Build, today: Build) {
  require is_fresh_start(start, today)
  claim merits.only_takes_away(start, today)
}

// If any choice of retries keeps both limits, so does having none.
pub proof fn none_is_as_safe(today: Build, choice: Build) {
  require merits.has_no_marks(today)
  require merits.differs_only_in_retries(choice, today), merits.keeps_both_limits(choice)

  spec only_marked = merits.with_only_marked(today)
  claim merits.keeps_both_limits(only_marked)

  leaner_keeps_the_budget(only_marked, choice)
  prove every stage_at, stage in only_marked.stages {
    every at, test in stage.tests {
      safety.misses_rarely_enough(only_marked.limits, test.retries, stage.retries)
    }
  } by {
    chosen = choice.stages[stage_at]
    safety.fewer_runs_are_safe(only_marked.limits, chosen.tests[at].retries, chosen.retries, 0, 0)
  }
}

// The fresh start keeps both limits if the marked retries alone do.
pub proof fn is_as_safe(start: Build, today: Build) {
  require is_fresh_start(start, today)

  spec only_marked = merits.with_only_marked(today)

  require merits.keeps_both_limits(only_marked)

  claim merits.keeps_both_limits(start)

  prove every full: Build {
    if is_full_start(full, today) and spares.is_fitted(start, full) {
      merits.keeps_both_limits(start)
    }
  } by {
    marks_are_left(full, today)
    spares.fitting_only_trims(start, full)
    prove every stage_at, stage in start.stages {
      every at, test in stage.tests {
        safety.misses_rarely_enough(start.limits, test.retries, stage.retries)
      }
    } by {
      most = full.stages[stage_at].tests[at].retries
      safety.fewer_runs_are_safe(start.limits, most, stage.retries, test.retries, stage.retries)
    }
  }
}

proof fn marks_are_left(full: Build, today: Build) {
  require is_full_start(full, today)
  claim merits.with_only_marked(full) == merits.with_only_marked(today)
}

// A test only starts with fewer retries than the miss limit allows once every slower one has none.
pub proof fn slower_ones_go_first(start: Build, today: Build, stage_at: Size, at: Size) {
  require is_fresh_start(start, today), merits.differs_only_in_retries(start, today)
  require stage_at < today.stages.size, at < today.stages[stage_at].tests.size

  spec test = today.stages[stage_at].tests[at]
  spec stage = start.stages[stage_at]
  spec left = stage.tests[at].retries

  require merits.is_unmarked_unknown(test), left < test.retries
  require safety.misses_rarely_enough(today.limits, left + 1, stage.retries)

  claim merits.slower_ones_have_none(start, test.seconds)

  prove every full: Build {
    if is_full_start(full, today) and spares.is_fitted(start, full) {
      merits.slower_ones_have_none(start, test.seconds)
    }
  } by {
    spares.fitting_only_trims(start, full)
    spares.slowest_go_first(start, full, stage_at, at)
  }
}

// Forbidding stage retries changes no count at the fresh start.

pub proof fn starts_alike(strict_start: Build, strict: Build, start: Build, today: Build) {
  require merits.forbids_stage_retries(strict, today), merits.has_stage_maximums_of_zero(strict)
  require is_fresh_start(strict_start, strict), is_fresh_start(start, today)
  claim merits.forbids_stage_retries(strict_start, start)

  prove every strict_full: Build, full: Build {
    if is_full_start(strict_full, strict)
        and spares.is_fitted(strict_start, strict_full)
        and is_full_start(full, today)
        and spares.is_fitted(start, full) {
      merits.forbids_stage_retries(strict_start, start)
    }
  } by {
    full_starts_alike(strict_full, strict, full, today)
    spares.fitted_alike(strict_start, strict_full, start, full)
  }
}

proof fn full_starts_alike(strict_start: Build, strict: Build, start: Build, today: Build) {
  require merits.forbids_stage_retries(strict, today), merits.has_stage_maximums_of_zero(strict)
  require is_full_start(strict_start, strict), is_full_start(start, today)
  claim merits.forbids_stage_retries(strict_start, start)

  prove every stage_at, stage in strict_start.stages {
    every at, test in stage.tests { test == start.stages[stage_at].tests[at] }
  } by {
    only_one_count_is_fresh(
      strict.limits,
      test,
      today.limits,
      start.stages[stage_at].tests[at],
      today.stages[stage_at].tests[at],
      stage.retries,
    )
  }
}

// Of the limits, only the bug rate and the miss limit decide what a test starts with.
proof fn only_one_count_is_fresh(
  limits: Limits,
  fresh: Test,
  other_limits: Limits,
  other: Test,
  today: Test,
  stage_retries: Retries,
) {
  require limits.bug_rate == other_limits.bug_rate, limits.miss_limit == other_limits.miss_limit
  require is_fresh_test(limits, fresh, today, stage_retries)
  require is_fresh_test(other_limits, other, today, stage_retries)
  claim fresh == other

  most = max(fresh.retries, other.retries)
  prove safety.misses_rarely_enough(limits, most, stage_retries)
    == safety.misses_rarely_enough(other_limits, most, stage_retries)
}

// If every test has a history, only the marks leave any retries, so none is spare.

pub proof fn rate_leaves_the_start(start: Build, today: Build, other_start: Build, other: Build) {
  require merits.differs_only_in_an_unused_rate(today, other)
  require is_fresh_start(start, today), is_fresh_start(other_start, other)
  claim merits.differs_only_in_an_unused_rate(start, other_start)

  known_tests_have_no_spares(start, today)
  known_tests_have_no_spares(other_start, other)
}

proof fn known_tests_have_no_spares(start: Build, today: Build) {
  require is_fresh_start(start, today), merits.has_every_history(today)
  claim is_full_start(start, today)
}
