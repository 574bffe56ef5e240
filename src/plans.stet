// A plan in the making. Every retry comes in through `try_add`, so the claims on Plan hold after
// each one, however the planner chose it.
import ./builds { Build, Limits, Retries, Stage, Test }
import ./forecasts { Forecast }
import ./fraction { Fraction }
import ./merits
import ./odds
import ./ratios
import ./retries { Retry }
import ./safety

part proofs/plans

// A retry that was added, how many its test or stage then had, and the build's figures after it.
// Those are shortened, since thousands of exact ones could fill the memory.
pub data Step { retry: Retry, retries: Retries, false_failure: Fraction, seconds: Fraction }

spec fn Step.describes(self, after: Build) -> Bool {
  stage = after.stages.get(@retry.stage) else return false
  count = if @retry.test is some(at) { stage.tests.get(at)?.retries } else { stage.retries }
  count == @retries
    and @false_failure.value().is_near(merits.false_failure(after))
    and @seconds.value().is_near(odds.of_build(after).seconds)
}

// `start` is the build before the first step. That's today's, or rebalancing's fresh start.
pub type Plan {
  pub readonly start: Build,
  pub readonly build: Build,
  pub readonly forecast: Forecast,
  pub readonly steps: List<Step>,
}
  claim only_adds_safe_retries(@start, @build)
  claim @forecast.describes(@build)

  // The steps are the whole difference from the start. Each one, when it was taken, kept the
  // limits and lowered the chance of a false failure.
  claim @build == after_steps(@start, @steps)
  claim every at, step in @steps {
    merits.is_eligible(after_steps(@start, @steps[..at]), step.retry)
  }

  // What a step records is true of the build just after it.
  claim every at, step in @steps { step.describes(after_steps(@start, @steps[..at + 1])) }

  // No proposed retry takes the build over its budget, and while it's over, each one saves time.
  claim every at, step in @steps { spends_safely(after_steps(@start, @steps[..at]), step.retry) }

  // So a plan that adds anything only ends over the budget if the build began further over it.
  claim if @steps.is_empty() {
    @build == @start
  } else {
    merits.is_within_budget(@build) or merits.is_quicker(@build, @start)
  }

spec fn spends_safely(before: Build, retry: Retry) -> Bool {
  after = merits.with_retry(before, retry)
  if merits.is_within_budget(before) {
    merits.is_within_budget(after)
  } else {
    merits.is_quicker(after, before)
  }
}

pub spec fn after_steps(start: Build, steps: [Step]) -> Build {
  last = steps.last() else return start
  merits.with_retry(after_steps(start, steps[..steps.size - 1]), last.retry)
}

pub spec fn only_adds_safe_retries(before: Build, after: Build) -> Bool {
  after.limits == before.limits
    and after.stages.size == before.stages.size
    and every at, stage in before.stages { is_safe_stage(before.limits, stage, after.stages[at]) }
}

spec fn is_safe_stage(limits: Limits, before: Stage, after: Stage) -> Bool {
  most = before.max_retries else limits.max_stage_retries
  after == Stage { ..before, retries: after.retries, tests: after.tests }
    and (after.retries == before.retries or before.retries < after.retries <= most)
    and after.tests.size == before.tests.size
    and every at, test in before.tests {
      is_safe_test(limits, test, after.tests[at], before.retries, after.retries)
    }
}

spec fn is_safe_test(
  limits: Limits,
  before: Test,
  after: Test,
  stage_before: Retries,
  stage_after: Retries,
) -> Bool {
  most = before.max_retries else limits.max_test_retries
  is_same = after.retries == before.retries
  has_flaked = before.history is some(runs) and runs.passes > 0 and runs.fails > 0
  after == Test { ..before, retries: after.retries }
    // Only a test that has both passed and failed is given retries, and no more than its maximum.
    and (is_same or (has_flaked and before.retries < after.retries <= most))
    // A test that may now run more often, through its own retries or its stage's, keeps the limit.
    and ((is_same and stage_after == stage_before)
      or safety.misses_rarely_enough(limits, after.retries, stage_after))
}

pub fn Plan.new(build: Build) -> Plan {
  claim result.start == build and result.steps.is_empty()

  Plan { start: build, build, forecast: forecasts.forecast(build), steps: [] }
}

// Adds the retry and returns true, unless it wouldn't help or would break a limit.
pub fn Plan.try_add(edit self, retry: Retry) -> Bool {
  claim result == merits.is_eligible(old @build, retry)
  claim @start == old @start
  claim if result {
    @build == merits.with_retry(old @build, retry)
      and @steps.size == old @steps.size + 1
      and @steps[..@steps.size - 1] == old @steps
      and @steps[@steps.size - 1].retry == retry
  } else {
    self == old self
  }

  proof if merits.is_allowed(@build, retry) { merits.when_a_retry_helps(@build, retry) }
  if retries.obstacle(@build, retry) is not none or @forecast.pass.is_zero() { return false }
  build = retries.added(@build, retry)
  forecast = forecasts.forecast(build)
  if not safety.fits_budget(build.limits, @forecast.seconds, forecast.seconds) { return false }

  proof fitting_is_safe(@build, retry)
  proof savings_add_up(@start, @build, build)
  @steps.push(Step {
    retry,
    retries: retries.count(build, retry),
    false_failure: forecast.false_failure.shortened(),
    seconds: forecast.seconds.shortened(),
  })

  @build = build
  @forecast = forecast
  true
}
