// Which retries a plan may take, written for claims to use. It's in terms of the engineer's limits
// and the build's odds, and says nothing of how the planner looks for them.
import ./builds { AssumedRate, Build, Limits, Retries, Seconds, Stage, Test }
import ./odds { Odds }
import ./ratios { Ratio, one, zero }
import ./retries { Order, Retry }
import ./safety

part proofs/merits

// The build has this test or stage, and one more retry keeps its maximum and the miss limit. A test
// with no history is allowed none of its own.
pub spec fn is_allowed(build: Build, retry: Retry) -> Bool {
  limits = build.limits
  stage = build.stages.get(retry.stage) else return false
  if retry.test is some(at) {
    test = stage.tests.get(at) else return false
    return odds.has_history(test)
      and test.retries < (test.max_retries else limits.max_test_retries)
      and safety.misses_rarely_enough(limits, test.retries + 1, stage.retries)
  }

  stage.retries < (stage.max_retries else limits.max_stage_retries) and every test in stage.tests {
    safety.misses_rarely_enough(limits, test.retries, stage.retries + 1)
  }
}

// The build has this test or stage, and its count of retries can go up.
pub spec fn has_room(build: Build, retry: Retry) -> Bool {
  stage = build.stages.get(retry.stage) else return false
  at = retry.test else return stage.retries < builds.most_retries
  at < stage.tests.size and stage.tests[at].retries < builds.most_retries
}

pub spec fn with_retry(build: Build, retry: Retry) -> Build {
  if not has_room(build, retry) { return build }
  var next = build
  if retry.test is some(at) {
    next.stages[retry.stage].tests[at].retries += 1
  } else {
    next.stages[retry.stage].retries += 1
  }

  next
}

pub spec fn false_failure(build: Build) -> Ratio { odds.of_build(build).pass.complement() }

pub spec fn helps(build: Build, retry: Retry) -> Bool {
  false_failure(with_retry(build, retry)).below(false_failure(build))
}

pub spec fn budget_covers(limits: Limits, seconds: Ratio) -> Bool {
  seconds.at_most(odds.in_seconds(limits.budget_seconds))
}

pub spec fn is_within_budget(build: Build) -> Bool {
  budget_covers(build.limits, odds.of_build(build).seconds)
}

pub spec fn is_quicker(build: Build, other: Build) -> Bool {
  odds.of_build(build).seconds.below(odds.of_build(other).seconds)
}

pub spec fn is_better(build: Build, other: Build) -> Bool {
  false_failure(build).below(false_failure(other))
    or (false_failure(build) == false_failure(other) and is_quicker(build, other))
}

pub spec fn tests_over_miss_limit(build: Build) -> Int {
  build.stages.sum(stage => stage.tests.count(test => {
    not safety.misses_rarely_enough(build.limits, test.retries, stage.retries)
  }))
}

// The two have the same limits, stages and tests, whatever their retries.
pub spec fn differs_only_in_retries(build: Build, other: Build) -> Bool {
  build.limits == other.limits
    and build.stages.size == other.stages.size
    and every at, stage in build.stages { stage_differs_only_in_retries(stage, other.stages[at]) }
}

pub spec fn stage_differs_only_in_retries(stage: Stage, other: Stage) -> Bool {
  stage == Stage { ..other, retries: stage.retries, tests: stage.tests }
    and stage.tests.size == other.tests.size
    and every at, test in stage.tests { test == Test { ..other.tests[at], retries: test.retries } }
}

// It's the other build, except that its tests may have fewer retries.
pub spec fn is_trimmed(build: Build, other: Build) -> Bool {
  build.limits == other.limits
    and build.stages.size == other.stages.size
    and every at, stage in build.stages { is_trimmed_stage(stage, other.stages[at]) }
}

pub spec fn is_trimmed_stage(stage: Stage, other: Stage) -> Bool {
  stage_differs_only_in_retries(stage, other)
    and stage.retries == other.retries
    and every at, test in stage.tests { test.retries <= other.tests[at].retries }
}

pub spec fn keeps_both_limits(build: Build) -> Bool {
  is_within_budget(build) and every stage in build.stages {
    every test in stage.tests {
      safety.misses_rarely_enough(build.limits, test.retries, stage.retries)
    }
  }
}

pub spec fn total_retries(build: Build) -> Int {
  build.stages.sum(stage => stage.retries + stage.tests.sum(test => test.retries))
}

pub spec fn has_broken_test(build: Build) -> Bool {
  any stage in build.stages {
    any test in stage.tests {
      test.history is some(runs) and runs.passes == 0 and runs.fails > 0
    }
  }
}

pub spec fn has_no_marks(build: Build) -> Bool {
  every stage in build.stages {
    not stage.keep_retries and every test in stage.tests { not test.keep_retries }
  }
}

// The build with only the retries of the tests and stages that have `keep_retries`.
pub spec fn with_only_marked(build: Build) -> Build {
  Build {
    ..build,
    stages: build.stages.map(stage => Stage {
      ..stage,
      retries: if stage.keep_retries { stage.retries } else { 0 },
      tests: stage.tests.map(test => if test.keep_retries {
        test
      } else {
        Test { ..test, retries: 0 }
      }),
    }),
  }
}

// Nothing has more retries than today, and what's marked has no fewer.
pub spec fn only_takes_away(start: Build, today: Build) -> Bool {
  differs_only_in_retries(start, today) and every stage_at, stage in today.stages {
    own = start.stages[stage_at]
    own.retries <= stage.retries
      and (own.retries == stage.retries or not stage.keep_retries)
      and every at, test in stage.tests {
        own.tests[at].retries <= test.retries
          and (own.tests[at].retries == test.retries or not test.keep_retries)
      }
  }
}

pub spec fn is_unmarked_unknown(test: Test) -> Bool {
  not test.keep_retries and not odds.has_history(test)
}

// No unmarked unknown test that takes longer than this has a retry.
pub spec fn slower_ones_have_none(build: Build, seconds: Seconds) -> Bool {
  every stage in build.stages {
    every test in stage.tests {
      if is_unmarked_unknown(test) and test.seconds > seconds { test.retries == 0 }
    }
  }
}

// Whether rebalancing keeps the fresh plan, given the builds that the two plans end with.
pub spec fn is_worth_rebalancing(fresh: Build, ordinary: Build) -> Bool {
  opaque
  if not is_within_budget(fresh) and is_quicker(ordinary, fresh) { return false }
  if tests_over_miss_limit(fresh) != tests_over_miss_limit(ordinary) {
    return tests_over_miss_limit(fresh) < tests_over_miss_limit(ordinary)
  }

  if is_within_budget(fresh) != is_within_budget(ordinary) { return is_within_budget(fresh) }
  is_better(fresh, ordinary)
    or (not is_better(ordinary, fresh) and total_retries(fresh) < total_retries(ordinary))
}

pub spec fn fits_budget(build: Build, retry: Retry) -> Bool {
  is_within_budget(with_retry(build, retry)) or is_quicker(with_retry(build, retry), build)
}

pub spec fn is_eligible(build: Build, retry: Retry) -> Bool {
  is_allowed(build, retry) and helps(build, retry) and fits_budget(build, retry)
}

pub spec fn helps_as_much(build: Build, retry: Retry, other: Retry) -> Bool {
  opaque
  false_failure(with_retry(build, retry)).at_most(false_failure(with_retry(build, other)))
}

// How long the retry's test runs, or none if it's a whole stage's.
pub spec fn length_of(build: Build, retry: Retry) -> Seconds? {
  (try build.stages.get(retry.stage)).tests.get(try retry.test)?.seconds
}

// A test beats a stage, then the shorter test wins, and then whichever is earlier in the file.
pub spec fn wins_a_tie(build: Build, retry: Retry, other: Retry) -> Bool {
  if (retry.test is none) != (other.test is none) { return other.test is none }
  seconds = length_of(build, retry) else 0
  other_seconds = length_of(build, other) else 0
  if seconds != other_seconds { return seconds < other_seconds }
  if retry.stage != other.stage { return retry.stage < other.stage }
  (retry.test else 0) <= (other.test else 0)
}

// It helps more than the other, or it helps equally and wins the tie.
pub spec fn outranks(build: Build, retry: Retry, other: Retry) -> Bool {
  opaque
  helps_as_much(build, retry, other)
    and (not helps_as_much(build, other, retry) or wins_a_tie(build, retry, other))
}

pub spec fn can_pass(build: Build) -> Bool { odds.of_build(build).pass != zero() }

pub spec fn may_take(build: Build, retry: Retry, order: Order) -> Bool {
  is_eligible(build, retry)
    and (order == :best_first or retry.test is not none or has_no_test_left(build))
}

pub spec fn helps_most(build: Build, retry: Retry, order: Order) -> Bool {
  may_take(build, retry, order) and every other: Retry {
    if may_take(build, other, order) { outranks(build, retry, other) }
  }
}

pub spec fn has_no_test_left(build: Build) -> Bool {
  every retry: Retry { retry.test is none or not is_eligible(build, retry) }
}

pub spec fn has_none_left(build: Build) -> Bool {
  every retry: Retry { not is_eligible(build, retry) }
}

// `strict` is the same build, except that its maximums let no stage have another retry.
pub spec fn forbids_stage_retries(strict: Build, build: Build) -> Bool {
  most = strict.limits.max_stage_retries
  strict.limits == Limits { ..build.limits, max_stage_retries: most }
    and strict.stages.size == build.stages.size
    and every at, stage in strict.stages {
      stage == Stage { ..build.stages[at], max_retries: stage.max_retries }
        and (stage.max_retries else most) <= stage.retries
    }
}

pub spec fn has_stage_maximums_of_zero(build: Build) -> Bool {
  every stage in build.stages { (stage.max_retries else build.limits.max_stage_retries) == 0 }
}

// Every test has a history, and the two builds are the same but for their assumed flake rates.
pub spec fn differs_only_in_an_unused_rate(build: Build, other: Build) -> Bool {
  build.limits == Limits { ..other.limits, assumed_flake_rate: build.limits.assumed_flake_rate }
    and build.stages == other.stages
    and has_every_history(build)
}

pub spec fn has_every_history(build: Build) -> Bool {
  every stage in build.stages {
    every test in stage.tests { odds.has_history(test) }
  }
}

// The test, or some test of the stage, can fail, and none has failed every time.
pub spec fn is_flaky(build: Build, retry: Retry) -> Bool {
  assumed = build.limits.assumed_flake_rate
  stage = build.stages.get(retry.stage) else return false
  if retry.test is some(at) {
    test = stage.tests.get(at) else return false
    return test.can_fail(assumed) and not test.is_broken()
  }

  stage.tests.any(test => test.can_fail(assumed)) and not stage.tests.any(test => test.is_broken())
}

// One more retry multiplies the test's chance of passing by `factor`.
pub spec fn is_pass_factor(test: Test, factor: Ratio, assumed: AssumedRate) -> Bool {
  odds.of_test(test, assumed).pass.times(factor)
    == odds.retried(odds.of_run(test, assumed), test.retries + 1).pass
}

// One more retry adds `seconds` to the test's expected time.
pub spec fn is_added_time(test: Test, seconds: Ratio, assumed: AssumedRate) -> Bool {
  odds.of_test(test, assumed).seconds.plus(seconds)
    == odds.retried(odds.of_run(test, assumed), test.retries + 1).seconds
}

// The retry multiplies its test's chance of passing by `factor`. For a whole stage, that's one.
pub spec fn has_own_factor(build: Build, retry: Retry, factor: Ratio) -> Bool {
  opaque

  claim if result { has_room(build, retry) }

  if not has_room(build, retry) { return false }
  at = retry.test else return factor == one()
  is_pass_factor(build.stages[retry.stage].tests[at], factor, build.limits.assumed_flake_rate)
}

// The retry multiplies the whole build's chance of passing by `factor`.
pub spec fn has_factor(build: Build, retry: Retry, factor: Ratio) -> Bool {
  opaque
  odds.of_build(build).pass.times(factor) == odds.of_build(with_retry(build, retry)).pass
}
