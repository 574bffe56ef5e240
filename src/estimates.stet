// A quick lower bound on the time with one more retry. Near the budget, most retries don't fit, and
// an exact forecast for each would take nearly all of the planner's time. The bound is worked out
// from short fractions that are all rounded down, so it can't rule out a retry that fits.
import ./builds { Build, Retries }
import ./forecasts { Forecast, Outlook }
import ./fraction { Fraction }
import ./merits
import ./odds { Odds }
import ./ratios
import ./retries { Retry }
import ./safety

// Lower bounds on the odds of one attempt, and on its chance of failing.
data Attempt { outlook: Outlook, failure: Fraction }

spec fn Attempt.bounds(self, exact: Odds) -> Bool {
  exact.pass.is_chance()
    and @outlook.value().up_to(exact)
    and @failure.value().up_to(exact.pass.complement())
}

// Each list has a lower bound for every stage: on an attempt at it, on all the stages before it,
// and on all those after it.
pub type Estimator {
  attempts: List<Attempt>,
  before: List<Outlook>,
  after: List<Outlook>,
  budget: Fraction,

  // The exact time from each stage to the end, which a retry has to beat. A build that's within its
  // budget doesn't need them.
  times_to_beat: List<Fraction>?,
}

pub spec fn Estimator.describes(self, build: Build) -> Bool {
  stages = odds.of_stages(build)
  @budget.value() == odds.in_seconds(build.limits.budget_seconds)
    and if @times_to_beat is some(times) {
      are_times_from_each(times, stages)
    } else {
      merits.is_within_budget(build)
    }
    and @attempts.size == stages.size
    and @before.size == stages.size
    and @after.size == stages.size
    and every at, stage in build.stages {
      @attempts[at].bounds(odds.of_attempt(stage, build.limits.assumed_flake_rate))
        and @before[at].value().up_to(odds.in_order(stages[..at]))
        and @after[at].value().up_to(odds.in_order(stages[at + 1..]))
    }
}

pub fn Estimator.new(build: Build, forecast: Forecast) -> Estimator {
  proved require forecast.describes(build)
  claim result.describes(build)

  assumed = build.limits.assumed_flake_rate
  prove every stage in build.stages { odds.of_attempt(stage, assumed).pass.is_chance() } by {
    odds.stage_chance(stage, assumed)
  }

  stages = forecast.stages.map(stage => rounded_down(stage.overall))
  exact: ProofOnly<List<Odds>> = proof_only(odds.of_stages(build))
  attempts = forecast.stages.map(stage => Attempt {
    outlook: rounded_down(stage.attempt),
    failure: stage.attempt.pass.complement().rounded_down(),
  })

  Estimator {
    attempts,
    before: before_each(stages, exact),
    after: after_each(stages, exact),
    budget: builds.exact_seconds(build.limits.budget_seconds),
    times_to_beat: if safety.keeps_budget(build.limits, forecast.seconds) {
      none
    } else {
      times_from_each(build, forecast)
    },
  }
}

// If the retry is of a test, that has to be flaky.
pub fn Estimator.rules_out(self, build: Build, retry: Retry) -> Bool {
  proved require @describes(build), merits.has_room(build, retry)
  claim if result { not merits.fits_budget(build, retry) }

  spec seconds = odds.of_build(merits.with_retry(build, retry)).seconds
  least = @least_seconds(build, retry)
  proof ratios.chain(least.whole.value(), seconds, @budget.value())
  if least.whole.compare(@budget) <= 0 { return false }
  proof ratios.chain(seconds, odds.of_build(build).seconds, @budget.value())
  times_to_beat = @times_to_beat else return true
  proof merits.when_time_is_saved(build, retry)
  proof ratios.chain(
    merits.time_from(build, retry.stage),
    least.from_stage.value(),
    merits.time_from(merits.with_retry(build, retry), retry.stage),
  )

  // No bound can settle a change of nothing, or nearly nothing. But a retry can only save time by
  // sparing its stage an attempt. And a stage that's seldom reached changes the whole very little,
  // so the comparison starts at the stage.
  retry.test is none
    or build.stages[retry.stage].retries == 0
    or least.from_stage.compare(times_to_beat[retry.stage]) >= 0
}

// Lower bounds on the time of the whole build, and on that from the retry's stage to the end.
data Least { whole: Fraction, from_stage: Fraction }

fn Estimator.least_seconds(self, build: Build, retry: Retry) -> Least {
  proved require @describes(build), merits.has_room(build, retry)
  claim result.whole.value().at_most(odds.of_build(merits.with_retry(build, retry)).seconds)
  claim result.from_stage.value()
    .at_most(merits.time_from(merits.with_retry(build, retry), retry.stage))

  assumed = build.limits.assumed_flake_rate
  stage = build.stages[retry.stage]
  spec changed = merits.with_retry(build, retry).stages[retry.stage]
  exact: ProofOnly<Odds> = proof_only(odds.of_attempt(changed, assumed))
  proof merits.changes_one_part(build, retry)
  overall = if retry.test is some(at) {
    change = forecasts.test_change(stage.tests[at], assumed)
    proof merits.changes_the_attempt(build, retry, change.value())
    proof odds.stage_chance(changed, assumed)
    retried(
      changed_by(@attempts[retry.stage], change, proof_only(odds.of_attempt(stage, assumed))),
      stage.retries,
      exact,
    )
  } else {
    retried(@attempts[retry.stage], stage.retries + 1, exact)
  }

  proof {
    parts = odds.of_stages(build)
    later = odds.in_order(parts[retry.stage + 1..])
    odds.in_order_around(parts, retry.stage, odds.of_stage(changed, assumed))
    odds.bounds_combine(
      overall.value(),
      odds.of_stage(changed, assumed),
      @after[retry.stage].value(),
      later,
    )
    odds.bounds_combine(
      @before[retry.stage].value(),
      odds.in_order(parts[..retry.stage]),
      odds.and_then(overall.value(), @after[retry.stage].value()),
      odds.and_then(odds.of_stage(changed, assumed), later),
    )
  }

  // The time from the stage on is that of the changed stage, and then of those after it.
  proof merits.time_from_a_stage(build, retry)
  rest = overall.and_then(@after[retry.stage])
  Least { whole: @before[retry.stage].and_then(rest).seconds, from_stage: rest.seconds }
}

fn changed_by(attempt: Attempt, change: Outlook, exact: ProofOnly<Odds>) -> Attempt {
  spec changed = odds.both(exact, change.value())
  proved require attempt.bounds(exact), changed.pass.is_chance()
  claim result.bounds(changed)

  most_pass = attempt.failure.complement().mul(change.pass)
  proof {
    gain = change.pass.value()
    ratios.ordered(gain, gain)
    odds.bounds_combine(attempt.outlook.value(), exact, change.value(), change.value())
    ratios.complements(exact.pass)
    ratios.bounds_multiply(exact.pass, attempt.failure.value().complement(), gain, gain)
    ratios.complement_reverses_order(changed.pass, most_pass.value())
  }

  failure = if most_pass.compare(fraction.one()) <= 0 {
    most_pass.complement()
  } else {
    fraction.zero()
  }

  Attempt { outlook: attempt.outlook.both(change), failure }
}

// Each attempt that's made takes its time, and has its chance of passing.
fn retried(attempt: Attempt, count: Retries, exact: ProofOnly<Odds>) -> Outlook {
  proved require attempt.bounds(exact)
  claim result.value().up_to(odds.retried(exact, count))

  spec failure = exact.pass.complement()
  var made = fraction.one()
  for done in 0..count {
    invariant made.value().up_to(failure.sum_of_powers(done))

    later = attempt.failure.mul(made)
    proof ratios.bounds_add(
      ratios.one(),
      ratios.one(),
      later.value(),
      failure.times(failure.sum_of_powers(done)),
    )
    made = fraction.one().add(later).rounded_down()
    proof ratios.chain(
      made.value(),
      ratios.one().plus(later.value()),
      failure.sum_of_powers(done + 1),
    )
  }

  proof {
    odds.retried_in_closed_form(exact, count)
    odds.chance_by_runs(exact, count)
    ratios.bounds_multiply(
      attempt.outlook.seconds.value(),
      exact.seconds,
      made.value(),
      failure.sum_of_powers(count),
    )
  }

  Outlook { pass: attempt.outlook.pass.mul(made), seconds: attempt.outlook.seconds.mul(made) }
}

fn rounded_down(outlook: Outlook) -> Outlook {
  claim result.value().up_to(outlook.value())

  Outlook { pass: outlook.pass.rounded_down(), seconds: outlook.seconds.rounded_down() }
}

spec fn bound_each(outlooks: [Outlook], exact: [Odds]) -> Bool {
  outlooks.size == exact.size and every at, outlook in outlooks { outlook.value().up_to(exact[at]) }
}

fn before_each(stages: [Outlook], exact: ProofOnly<List<Odds>>) -> List<Outlook> {
  proved require bound_each(stages, exact)
  claim result.size == stages.size
  claim every at, before in result { before.value().up_to(odds.in_order(exact[..at])) }

  proof odds.nothing_bounds_itself()
  var found = List<Outlook>(), so_far = forecasts.nothing()
  for at, stage in stages {
    // `so_far` is a bound on the stages before this one.
    invariant found.size == at and so_far.value().up_to(odds.in_order(exact[..at]))

    found.push(so_far)
    next = so_far.and_then(stage)
    proof odds.bounds_combine(so_far.value(), odds.in_order(exact[..at]), stage.value(), exact[at])
    proof odds.in_order_grows(exact, at)
    so_far = rounded_down(next)
    proof odds.bounds_chain(so_far.value(), next.value(), odds.in_order(exact[..at + 1]))
  }

  found
}

fn after_each(stages: [Outlook], exact: ProofOnly<List<Odds>>) -> List<Outlook> {
  proved require bound_each(stages, exact)
  claim result.size == stages.size
  claim every at, after in result { after.value().up_to(odds.in_order(exact[at + 1..])) }

  proof odds.nothing_bounds_itself()
  var found = List.filled(stages.size, forecasts.nothing()), so_far = forecasts.nothing()
  for at, stage in reverse stages {
    // `so_far` is a bound on the stages that are done.
    invariant found.size == stages.size and so_far.value().up_to(odds.in_order(exact[at..]))

    found[at] = so_far
    next = stage.and_then(so_far)
    proof odds.bounds_combine(
      stage.value(),
      exact[at],
      so_far.value(),
      odds.in_order(exact[at + 1..]),
    )
    so_far = rounded_down(next)
  }

  found
}

spec fn are_times_from_each(times: [Fraction], exact: [Odds]) -> Bool {
  times.size == exact.size
    and every at, time in times { time.value() == odds.in_order(exact[at..]).seconds }
}

fn times_from_each(build: Build, forecast: Forecast) -> List<Fraction> {
  proved require forecast.describes(build)
  claim are_times_from_each(result, odds.of_stages(build))

  spec exact = odds.of_stages(build)
  var found = List.filled(build.stages.size, fraction.zero()), so_far = fraction.zero()
  for at, stage in reverse forecast.stages {
    invariant found.size == exact.size and so_far.value() == odds.in_order(exact[at..]).seconds
    invariant every done in at..exact.size {
      found[done].value() == odds.in_order(exact[done..]).seconds
    }

    prove stage.overall.value() == exact[at]
    so_far = stage.overall.seconds.add(stage.overall.pass.mul(so_far))
    prove so_far.value() == odds.in_order(exact[at..]).seconds
    found[at] = so_far
  }

  found
}
