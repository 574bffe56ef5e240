// One more retry: whether the engineer's rules allow it, and the build that it makes.
import ./builds { Build, Limits, Retries, Stage, Test }
import ./merits
import ./safety

// These are positions in the build. With no test, it's a retry of the whole stage.
pub data Retry { stage: Size, test: Size? }

pub spec fn Retry.is_in(self, build: Build) -> Bool {
  @stage < build.stages.size and if @test is some(at) { at < build.stages[@stage].tests.size }
}

// Each step of a plan takes the best retry that its order allows. `tests_first` only allows a
// stage's when no test's can be taken.
pub type Order = best_first | tests_first

// Why something doesn't get another retry.
pub table Obstacle | words: Str {
  no_history       | "no history"
  never_fails      | "never fails"
  never_passes     | "never passes"
  max_retries      | "max retries"
  miss_limit       | "miss limit"
  budget           | "budget"
  broken_build     | "broken build"
}

// This and `stage_obstacle` leave out the last two obstacles, which depend on the whole build.
pub fn test_obstacle(limits: Limits, stage: Stage, test: Test) -> Obstacle? {
  if test.is_unknown() { return :no_history }
  if not test.has_failed() { return :never_fails }
  if test.is_broken() { return :never_passes }
  if test.retries >= (test.max_retries else limits.max_test_retries) { return :max_retries }
  if not safety.keeps_miss_limit(limits, test.retries + 1, stage.retries) { return :miss_limit }
  none
}

pub fn stage_obstacle(limits: Limits, stage: Stage) -> Obstacle? {
  if stage.tests.any(test => test.is_broken()) { return :never_passes }
  if not stage.tests.any(test => test.can_fail(limits.assumed_flake_rate)) {
    return if stage.tests.any(test => test.is_unknown()) { :no_history } else { :never_fails }
  }

  if stage.retries >= (stage.max_retries else limits.max_stage_retries) { return :max_retries }

  // A bug could be in any test, including one that's steady or has no history.
  if not stage.tests.all(test => safety.keeps_miss_limit(limits, test.retries, stage.retries + 1)) {
    return :miss_limit
  }

  none
}

pub fn obstacle(build: Build, retry: Retry) -> Obstacle? {
  claim (result is none) == (merits.is_allowed(build, retry) and merits.is_flaky(build, retry))
  claim result is not some(:budget | :broken_build)

  stage = build.stages[retry.stage]
  at = retry.test else return stage_obstacle(build.limits, stage)
  test_obstacle(build.limits, stage, stage.tests[at])
}

// Lists each stage's tests in order, and then the stage itself.
pub fn all(build: Build) -> List<Retry> {
  claim every retry: Retry { result.has(retry) == retry.is_in(build) }

  var found = List<Retry>()
  for stage_at, stage in build.stages {
    for test_at in 0..stage.tests.size {
      invariant every retry: Retry {
        found.has(retry)
          == (retry.is_in(build)
            and (retry.stage < stage_at
              or (retry.stage == stage_at and retry.test is some(at) and at < test_at)))
      }

      found.push(Retry { stage: stage_at, test: test_at })
    }

    found.push(Retry { stage: stage_at, test: none })
  }

  found
}

pub fn added(take build: Build, retry: Retry) -> Build {
  claim result == merits.with_retry(old build, retry)

  var next = build
  edit stage = next.stages[retry.stage]
  if retry.test is some(at) { stage.tests[at].retries += 1 } else { stage.retries += 1 }
  next
}

// Returns how many retries the test or the stage has.
pub fn count(build: Build, retry: Retry) -> Retries {
  stage = build.stages[retry.stage]
  if retry.test is some(at) { stage.tests[at].retries } else { stage.retries }
}
