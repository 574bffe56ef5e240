// Takes retries from unknown tests, slowest first, where they'd keep a fresh start over its budget.
import ./builds { Build, Retries, Seconds, Stage, Test }
import ./forecasts
import ./merits
import ./odds
import ./ratios
import ./safety
import ./time_bounds

part proofs/spares

// A retry of an unknown test that isn't marked. It goes when its test has `count` left.
data Spare { seconds: Seconds, count: Retries, stage: Size, test: Size }

// `full` is a fresh start that still has all of its spare retries. At an assumed rate above 0 they
// take time, which no step could win back, so they mustn't be what keeps the plan over the budget.
pub fn fitted(full: Build) -> Build {
  proved require has_only_marked_and_spare_retries(full)
  claim is_fitted(result, full)

  if keeps_budget(full) { return full }
  spares = spares_in_order(full)
  proof the_last_takes_all(full, spares)
  last = spares.last() else return full
  if not keeps_budget(without(full, last)) { return full }

  // That showed that the last one fits, so the search leaves it out, and saves its forecast.
  cutoff = first_to_fit(full, spares[..spares.size - 1]) else last
  prove is_first_to_fit(full, cutoff)
  without(full, cutoff)
}

// The highest goes first.
fn Spare.rank(self) -> (Int, Retries, Size, Size) { (@seconds.units, @count, @stage, @test) }

fn spares_in_order(full: Build) -> List<Spare> {
  claim every spare: Spare { result.has(spare) == is_spare(full, spare) }
  claim are_in_order(result)

  var spares = List<Spare>()
  for stage_at, stage in full.stages {
    for at, test in stage.tests {
      invariant every spare: Spare {
        spares.has(spare)
          == (is_spare(full, spare)
            and (spare.stage < stage_at or (spare.stage == stage_at and spare.test < at)))
      }

      spares.append(spares_of(test, stage_at, at))
    }
  }

  spares.sort_with((spare, other) => spare.rank() > other.rank())
  spares
}

fn spares_of(test: Test, stage_at: Size, at: Size) -> List<Spare> {
  claim every spare: Spare {
    result.has(spare) == (spare.stage == stage_at and spare.test == at and is_spare_of(test, spare))
  }

  if test.keep_retries or not test.is_unknown() { return [] }
  List.filled_by(test.retries, fewer => Spare {
    seconds: test.seconds,
    count: fewer + 1,
    stage: stage_at,
    test: at,
  })
}

// Returns the first of the spares after which the budget is kept. In a stage that's retried, taking
// one away can add time, so the budget may be kept and then broken again, and a binary search could
// pass the first. A range is only passed over if no build in it could be quick enough.
fn first_to_fit(full: Build, spares: [Spare]) -> Spare? {
  proved require are_in_order(spares)
  claim if result is some(found) {
    spares.has(found) and fits_after(full, found) and every spare in spares {
      if goes_before(spare, found) { not fits_after(full, spare) }
    }
  } else {
    every spare in spares { not fits_after(full, spare) }
  }

  first = try spares.first()
  last = spares[spares.size - 1]
  lean = without(full, last)
  if spares.size == 1 {
    return if keeps_budget(lean) { first } else { none }
  }

  least = time_bounds.least_seconds(lean, without(full, first))
  if not safety.keeps_budget(full.limits, least) {
    prove every spare in spares { not fits_after(full, spare) } by {
      later_takes_more(full, first, spare)
      later_takes_more(full, spare, last)
      ratios.chain(
        least.value(),
        odds.of_build(after_taking(full, spare)).seconds,
        odds.in_seconds(full.limits.budget_seconds),
      )
    }

    return none
  }

  half = spares.size / 2
  first_to_fit(full, spares[..half]) else first_to_fit(full, spares[half..])
}

// Takes away the cutoff, and every spare retry that goes before it.
fn without(full: Build, cutoff: Spare) -> Build {
  claim result == after_taking(full, cutoff)

  stages = List.filled_by(full.stages.size, stage_at => {
    stage = full.stages[stage_at]
    Stage {
      ..stage,
      tests: List.filled_by(
        stage.tests.size,
        at => test_without(stage.tests[at], stage_at, at, cutoff),
      ),
    }
  })

  Build { ..full, stages }
}

fn test_without(test: Test, stage_at: Size, at: Size, cutoff: Spare) -> Test {
  claim result == Test { ..test, retries: retries_left(test, stage_at, at, cutoff) }

  if test.keep_retries or not test.is_unknown() { return test }
  retries = test.retries.partition_point(fewer => {
    Spare { seconds: test.seconds, count: fewer + 1, stage: stage_at, test: at }.rank()
      < cutoff.rank()
  })

  Test { ..test, retries }
}

fn keeps_budget(build: Build) -> Bool {
  claim result == merits.is_within_budget(build)

  safety.keeps_budget(build.limits, forecasts.forecast(build).seconds)
}

// What the claims above mean. None of this is run.

pub spec fn has_only_marked_and_spare_retries(build: Build) -> Bool {
  every stage in build.stages {
    (stage.keep_retries or stage.retries == 0) and every test in stage.tests {
      test.keep_retries or merits.is_unmarked_unknown(test) or test.retries == 0
    }
  }
}

// If spare retries are what breaks the budget, they go until the first time that it's kept.
pub spec fn is_fitted(start: Build, full: Build) -> Bool {
  if not has_too_many_spares(full) { return start == full }
  any cutoff: Spare {
    is_first_to_fit(full, cutoff) and start == after_taking(full, cutoff)
  }
}

spec fn has_too_many_spares(full: Build) -> Bool {
  not merits.is_within_budget(full) and merits.is_within_budget(merits.with_only_marked(full))
}

spec fn is_first_to_fit(full: Build, cutoff: Spare) -> Bool {
  is_spare(full, cutoff) and fits_after(full, cutoff) and every earlier: Spare {
    if is_spare(full, earlier) and goes_before(earlier, cutoff) { not fits_after(full, earlier) }
  }
}

spec fn is_spare(build: Build, spare: Spare) -> Bool {
  stage = build.stages.get(spare.stage) else return false
  stage.tests.get(spare.test) is some(test) and is_spare_of(test, spare)
}

spec fn is_spare_of(test: Test, spare: Spare) -> Bool {
  merits.is_unmarked_unknown(test)
    and spare.seconds == test.seconds
    and 1 <= spare.count <= test.retries
}

// The slowest test loses one first, then the test with the most left, and then the later test.
spec fn goes_before(spare: Spare, other: Spare) -> Bool {
  if spare.seconds != other.seconds { return spare.seconds > other.seconds }
  if spare.count != other.count { return spare.count > other.count }
  if spare.stage != other.stage { return spare.stage > other.stage }
  spare.test > other.test
}

spec fn fits_after(full: Build, cutoff: Spare) -> Bool {
  opaque
  merits.is_within_budget(after_taking(full, cutoff))
}

// The build without this spare retry, or any that goes before it.
spec fn after_taking(full: Build, cutoff: Spare) -> Build {
  opaque

  claim merits.is_trimmed(result, full)
  claim every stage_at, stage in full.stages {
    every at, test in stage.tests {
      result.stages[stage_at].tests[at].retries == retries_left(test, stage_at, at, cutoff)
    }
  }

  Build {
    ..full,
    stages: range_list(0, full.stages.size).map(stage_at => {
      stage = full.stages[stage_at]
      Stage {
        ..stage,
        tests: range_list(0, stage.tests.size).map(at => Test {
          ..stage.tests[at],
          retries: retries_left(stage.tests[at], stage_at, at, cutoff),
        }),
      }
    }),
  }
}

spec fn retries_left(test: Test, stage_at: Int, at: Int, cutoff: Spare) -> Retries {
  if not merits.is_unmarked_unknown(test) or test.seconds < cutoff.seconds { return test.retries }
  if test.seconds > cutoff.seconds { return 0 }
  is_earlier = stage_at < cutoff.stage or (stage_at == cutoff.stage and at < cutoff.test)
  min(test.retries, if is_earlier { cutoff.count } else { max(cutoff.count - 1, 0) })
}
