// What follows from being the fresh start.
part of fresh_starts

spec fn has_only_marked_and_spare_retries(build: Build) -> Bool {
  every stage in build.stages {
    (stage.keep_retries or stage.retries == 0) and every test in stage.tests {
      test.keep_retries or merits.is_unmarked_unknown(test) or test.retries == 0
    }
  }
}

spec fn are_in_order(spares: [Spare]) -> Bool {
  every at, spare in spares {
    every later in at + 1..spares.size { not goes_before(spares[later], spare) }
  }
}

proof fn later_takes_more(full: Build, spare: Spare, later: Spare) {
  require not goes_before(later, spare)
  claim merits.is_trimmed(after_taking(full, later), after_taking(full, spare))
}

proof fn the_final_one_takes_all(full: Build, spares: [Spare]) {
  require has_only_marked_and_spare_retries(full), are_in_order(spares)
  require every spare: Spare { spares.has(spare) == is_spare(full, spare) }

  spec bare = if spares.last() is some(final) { after_taking(full, final) } else { full }
  claim merits.with_only_marked(full) == bare

  prove every stage_at, stage in full.stages {
    every at, test in stage.tests {
      test.keep_retries or bare.stages[stage_at].tests[at].retries == 0
    }
  } by {
    own = Spare { seconds: test.seconds, count: 1, stage: stage_at, test: at }
    prove test.keep_retries or test.retries == 0 or spares.has(own)
  }

  prove every stage_at, stage in merits.with_only_marked(full).stages {
    stage.tests == bare.stages[stage_at].tests
  }
}

proof fn leaner_keeps_the_budget(lean: Build, other: Build) {
  require merits.is_trimmed(lean, merits.without_stage_retries(other))
  claim if merits.is_within_budget(other) { merits.is_within_budget(lean) }

  budget = odds.in_seconds(lean.limits.budget_seconds)
  merits.leaner_build_is_quicker(lean, other)
  ratios.chain(odds.of_build(lean).seconds, odds.of_build(other).seconds, budget)
}

// Nothing has more retries than today, and what's marked has no fewer.
pub spec fn only_takes_away(start: Build, today: Build) -> Bool {
  merits.differs_only_in_retries(start, today) and every stage_at, stage in today.stages {
    own = start.stages[stage_at]
    own.retries <= stage.retries
      and (own.retries == stage.retries or not stage.keep_retries)
      and every at, test in stage.tests {
        own.tests[at].retries <= test.retries
          and (own.tests[at].retries == test.retries or not test.keep_retries)
      }
  }
}

pub proof fn adds_nothing(start: Build, today: Build) {
  require is_fresh_start(start, today)
  claim only_takes_away(start, today)
}

proof fn fitting_only_trims(start: Build, full: Build) {
  require is_fitted(start, full)
  claim only_takes_away(start, full) and merits.is_trimmed(start, full)
}

// If any choice of retries keeps both limits, so does having none.
pub proof fn none_is_as_safe(today: Build, choice: Build) {
  require merits.has_no_marks(today)
  require merits.differs_only_in_retries(choice, today), merits.keeps_both_limits(choice)

  spec bare = merits.with_only_marked(today)
  claim merits.keeps_both_limits(bare)

  leaner_keeps_the_budget(bare, choice)
  prove every stage_at, stage in bare.stages {
    every at, test in stage.tests {
      safety.misses_rarely_enough(bare.limits, test.retries, stage.retries)
    }
  } by {
    chosen = choice.stages[stage_at]
    safety.fewer_runs_are_safe(bare.limits, chosen.tests[at].retries, chosen.retries, 0, 0)
  }
}

// The fresh start keeps both limits if the marked retries alone do.
pub proof fn is_as_safe(start: Build, today: Build) {
  require is_fresh_start(start, today)

  spec bare = merits.with_only_marked(today)

  require merits.keeps_both_limits(bare)

  claim merits.keeps_both_limits(start)

  prove every full: Build {
    if is_full_start(full, today) and is_fitted(start, full) { merits.keeps_both_limits(start) }
  } by {
    marks_are_left(full, today)
    fitting_only_trims(start, full)
    prove every stage_at, stage in start.stages {
      every at, test in stage.tests {
        safety.misses_rarely_enough(start.limits, test.retries, stage.retries)
      }
    } by {
      most = full.stages[stage_at].tests[at].retries
      safety.fewer_runs_are_safe(start.limits, most, stage.retries, test.retries, stage.retries)
    }
  }
}

proof fn marks_are_left(full: Build, today: Build) {
  require is_full_start(full, today)
  claim merits.with_only_marked(full) == merits.with_only_marked(today)
}

// A test only starts with fewer retries than the miss limit allows once every slower one has none.
pub proof fn slower_ones_go_first(start: Build, today: Build, stage_at: Size, at: Size) {
  require is_fresh_start(start, today), merits.differs_only_in_retries(start, today)
  require stage_at < today.stages.size, at < today.stages[stage_at].tests.size

  spec test = today.stages[stage_at].tests[at]
  spec stage = start.stages[stage_at]
  spec left = stage.tests[at].retries

  require merits.is_unmarked_unknown(test), left < test.retries
  require safety.misses_rarely_enough(today.limits, left + 1, stage.retries)

  claim merits.slower_ones_have_none(start, test.seconds)

  prove every full: Build {
    if is_full_start(full, today) and is_fitted(start, full) {
      merits.slower_ones_have_none(start, test.seconds)
    }
  } by {
    fitting_only_trims(start, full)
    prove is_fresh_test(today.limits, full.stages[stage_at].tests[at], test, stage.retries)
    prove left < full.stages[stage_at].tests[at].retries
    prove every last: Spare {
      if start == after_taking(full, last) { merits.slower_ones_have_none(start, test.seconds) }
    } by {
      prove last.seconds <= test.seconds
    }
  }
}

// Forbidding stage retries changes no count at the fresh start.

pub proof fn starts_alike(strict_start: Build, strict: Build, start: Build, today: Build) {
  require merits.forbids_stage_retries(strict, today), merits.has_stage_maximums_of_zero(strict)
  require is_fresh_start(strict_start, strict), is_fresh_start(start, today)
  claim merits.forbids_stage_retries(strict_start, start)

  prove every strict_full: Build, full: Build {
    if is_full_start(strict_full, strict)
        and is_fitted(strict_start, strict_full)
        and is_full_start(full, today)
        and is_fitted(start, full) {
      merits.forbids_stage_retries(strict_start, start)
    }
  } by {
    full_starts_alike(strict_full, strict, full, today)
    fitted_alike(strict_start, strict_full, start, full)
  }
}

proof fn full_starts_alike(strict_start: Build, strict: Build, start: Build, today: Build) {
  require merits.forbids_stage_retries(strict, today), merits.has_stage_maximums_of_zero(strict)
  require is_full_start(strict_start, strict), is_full_start(start, today)
  claim merits.forbids_stage_retries(strict_start, start)

  prove every stage_at, stage in strict_start.stages {
    every at, test in stage.tests { test == start.stages[stage_at].tests[at] }
  } by {
    only_one_count_is_fresh(
      strict.limits,
      test,
      today.limits,
      start.stages[stage_at].tests[at],
      today.stages[stage_at].tests[at],
      stage.retries,
    )
  }
}

// Of the limits, only the bug rate and the miss limit decide what a test starts with.
proof fn only_one_count_is_fresh(
  limits: Limits,
  fresh: Test,
  other_limits: Limits,
  other: Test,
  today: Test,
  stage_retries: Retries,
) {
  require limits.bug_rate == other_limits.bug_rate, limits.miss_limit == other_limits.miss_limit
  require is_fresh_test(limits, fresh, today, stage_retries)
  require is_fresh_test(other_limits, other, today, stage_retries)
  claim fresh == other

  most = max(fresh.retries, other.retries)
  prove safety.misses_rarely_enough(limits, most, stage_retries)
    == safety.misses_rarely_enough(other_limits, most, stage_retries)
}

proof fn fitted_alike(strict_start: Build, strict: Build, start: Build, full: Build) {
  require merits.forbids_stage_retries(strict, full)
  require is_fitted(strict_start, strict), is_fitted(start, full)
  claim merits.forbids_stage_retries(strict_start, start)

  merits.maximums_leave_the_odds(strict, full)
  marked_alike(strict, full)
  prove every strict_last: Spare, last: Spare {
    if is_first_to_fit(strict, strict_last) and is_first_to_fit(full, last) {
      merits.forbids_stage_retries(after_taking(strict, strict_last), after_taking(full, last))
    }
  } by {
    taken_alike(strict, full, strict_last)
    taken_alike(strict, full, last)
  }
}

proof fn marked_alike(strict: Build, build: Build) {
  require merits.forbids_stage_retries(strict, build)
  claim odds.of_build(merits.with_only_marked(strict))
    == odds.of_build(merits.with_only_marked(build))

  assumed = build.limits.assumed_flake_rate
  prove every at, stage in merits.with_only_marked(strict).stages {
    odds.of_stage(stage, assumed)
      == odds.of_stage(merits.with_only_marked(build).stages[at], assumed)
  }
}

proof fn taken_alike(strict: Build, full: Build, last: Spare) {
  require merits.forbids_stage_retries(strict, full)
  claim merits.forbids_stage_retries(after_taking(strict, last), after_taking(full, last))
  claim fits_after(strict, last) == fits_after(full, last)
  claim is_spare(strict, last) == is_spare(full, last)

  merits.maximums_leave_the_odds(after_taking(strict, last), after_taking(full, last))
}

// If every test has a history, only the marks leave any retries, so none is spare.

pub proof fn rate_leaves_the_start(start: Build, today: Build, other_start: Build, other: Build) {
  require merits.differs_only_in_an_unused_rate(today, other)
  require is_fresh_start(start, today), is_fresh_start(other_start, other)
  claim merits.differs_only_in_an_unused_rate(start, other_start)

  known_tests_have_no_spares(start, today)
  known_tests_have_no_spares(other_start, other)
}

proof fn known_tests_have_no_spares(start: Build, today: Build) {
  require is_fresh_start(start, today), merits.has_every_history(today)
  claim is_full_start(start, today)
}
