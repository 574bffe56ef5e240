// What follows from the order that spare retries go in.
part of spares

spec fn are_in_order(spares: [Spare]) -> Bool {
  every at, spare in spares {
    every later in at + 1..spares.size { not goes_before(spares[later], spare) }
  }
}

proof fn later_takes_more(full: Build, spare: Spare, later: Spare) {
  require not goes_before(later, spare)
  claim merits.is_trimmed(after_taking(full, later), after_taking(full, spare))
}

proof fn the_last_takes_all(full: Build, spares: [Spare]) {
  require has_only_marked_and_spare_retries(full), are_in_order(spares)
  require every spare: Spare { spares.has(spare) == is_spare(full, spare) }

  spec after_all = if spares.last() is some(last) { after_taking(full, last) } else { full }
  claim merits.with_only_marked(full) == after_all

  prove every stage_at, stage in full.stages {
    every at, test in stage.tests {
      test.keep_retries or after_all.stages[stage_at].tests[at].retries == 0
    }
  } by {
    own = Spare { seconds: test.seconds, count: 1, stage: stage_at, test: at }
    prove test.keep_retries or test.retries == 0 or spares.has(own)
  }

  prove every stage_at, stage in merits.with_only_marked(full).stages {
    stage.tests == after_all.stages[stage_at].tests
  }
}

pub proof fn fitting_only_trims(start: Build, full: Build) {
  require is_fitted(start, full)
  claim merits.only_takes_away(start, full) and merits.is_trimmed(start, full)
}

// A test only loses a spare retry once every slower one has none.
pub proof fn slowest_go_first(start: Build, full: Build, stage_at: Size, at: Size) {
  require is_fitted(start, full), merits.is_trimmed(start, full)
  require stage_at < full.stages.size, at < full.stages[stage_at].tests.size

  spec test = full.stages[stage_at].tests[at]

  require start.stages[stage_at].tests[at].retries < test.retries

  claim merits.slower_ones_have_none(start, test.seconds)
}

// Forbidding stage retries doesn't change which spare retries go.

pub proof fn fitted_alike(strict_start: Build, strict: Build, start: Build, full: Build) {
  require merits.forbids_stage_retries(strict, full)
  require is_fitted(strict_start, strict), is_fitted(start, full)
  claim merits.forbids_stage_retries(strict_start, start)

  merits.maximums_leave_the_odds(strict, full)
  marked_alike(strict, full)
  prove every strict_cutoff: Spare, cutoff: Spare {
    if is_first_to_fit(strict, strict_cutoff) and is_first_to_fit(full, cutoff) {
      merits.forbids_stage_retries(after_taking(strict, strict_cutoff), after_taking(full, cutoff))
    }
  } by {
    taken_alike(strict, full, strict_cutoff)
    taken_alike(strict, full, cutoff)
  }
}

proof fn marked_alike(strict: Build, build: Build) {
  require merits.forbids_stage_retries(strict, build)
  claim odds.of_build(merits.with_only_marked(strict))
    == odds.of_build(merits.with_only_marked(build))

  assumed = build.limits.assumed_flake_rate
  prove every at, stage in merits.with_only_marked(strict).stages {
    odds.of_stage(stage, assumed)
      == odds.of_stage(merits.with_only_marked(build).stages[at], assumed)
  }
}

proof fn taken_alike(strict: Build, full: Build, cutoff: Spare) {
  require merits.forbids_stage_retries(strict, full)
  claim merits.forbids_stage_retries(after_taking(strict, cutoff), after_taking(full, cutoff))
  claim fits_after(strict, cutoff) == fits_after(full, cutoff)
  claim is_spare(strict, cutoff) == is_spare(full, cutoff)

  merits.maximums_leave_the_odds(after_taking(strict, cutoff), after_taking(full, cutoff))
}
