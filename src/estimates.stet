// A quick way to see that one more retry doesn't fit the budget. Near the budget or over it, most
// retries don't, and an exact forecast for each would take nearly all of the planner's time.
//
// A retry can change the time by far too little to show in a short estimate of the whole. So this
// only estimates the change, as what the retry spends and what it saves. Both are sums of products,
// which intervals bound closely at any size.
import ./builds { Build, Retries }
import ./extra_runs { ExtraRun }
import ./forecasts { Forecast }
import ./fraction { Fraction }
import ./intervals { Interval }
import ./merits
import ./odds { Odds }
import ./ratios { Ratio }
import ./retries { Retry }

// The odds of one attempt at a stage.
data Attempt { pass: Interval, failure: Interval, seconds: Interval }

spec fn Attempt.value(self) -> Odds { Odds { pass: @pass.value(), seconds: @seconds.value() } }

spec fn Attempt.is_consistent(self) -> Bool {
  @pass.value().is_chance() and @failure.value() == @pass.value().complement()
}

// For each stage, the lists have an attempt at it, the chance of reaching it, and the time that the
// stages after it take if it passes.
pub type Estimator {
  attempts: List<Attempt>,
  reached: List<Interval>,
  later_seconds: List<Interval>,
  seconds_left: Interval?,  // This is none if the build is over its budget.
  bits: Size,
}

pub spec fn Estimator.describes(self, build: Build) -> Bool {
  stages = odds.of_stages(build)
  budget = odds.in_seconds(build.limits.budget_seconds)
  (@seconds_left is not none) == merits.is_within_budget(build)
    and if @seconds_left is some(left) { odds.of_build(build).seconds.plus(left.value()) == budget }
    and @attempts.size == stages.size
    and @reached.size == stages.size
    and @later_seconds.size == stages.size
    and every at, stage in build.stages {
      @attempts[at].value() == odds.of_attempt(stage, build.limits.assumed_flake_rate)
        and @attempts[at].is_consistent()
        and @reached[at].value() == odds.in_order(stages[..at]).pass
        and @later_seconds[at].value() == odds.in_order(stages[at + 1..]).seconds
    }
}

// It works to about this many significant bits.
pub fn Estimator.new(build: Build, forecast: Forecast, bits: Size) -> Estimator {
  proved require forecast.describes(build)
  claim result.describes(build)

  assumed = build.limits.assumed_flake_rate
  prove every stage in build.stages { odds.of_attempt(stage, assumed).pass.is_chance() } by {
    odds.stage_chance(stage, assumed)
  }

  attempts = forecast.stages.map(stage => Attempt {
    pass: Interval(stage.attempt.pass, bits),
    failure: Interval(stage.attempt.pass.complement(), bits),
    seconds: Interval(stage.attempt.seconds, bits),
  })

  passes = forecast.stages.map(stage => Interval(stage.overall.pass, bits))
  times = forecast.stages.map(stage => Interval(stage.overall.seconds, bits))
  exact: ProofOnly<List<Odds>> = proof_only(odds.of_stages(build))
  prove every at, stage in forecast.stages { stage.overall.value() == exact[at] } by {
    prove stage.describes(build.stages[at], assumed)
  }

  left = builds.exact_seconds(build.limits.budget_seconds).checked_sub(forecast.seconds)
  Estimator {
    attempts,
    reached: reaching_each(passes, bits, exact),
    later_seconds: after_each(passes, times, bits, exact),
    seconds_left: left.map(seconds => Interval(seconds, bits)),
    bits,
  }
}

// If the retry is of a test, that has to be flaky.
pub fn Estimator.rules_out(self, build: Build, retry: Retry) -> Bool {
  proved require @describes(build), merits.has_room(build, retry)
  claim if result { not merits.fits_budget(build, retry) }

  spec before = odds.of_build(build).seconds
  spec after = odds.of_build(merits.with_retry(build, retry)).seconds
  spec budget = odds.in_seconds(build.limits.budget_seconds)
  cost = @cost_of(build, retry)
  proof ratios.balance(before, cost.spent.value(), after, cost.saved.value())
  if @seconds_left is some(left) {
    proof ratios.balance_with(before, cost.spent.value(), after, cost.saved.value(), left.value())
    cost.saved.add(left).is_surely_below(cost.spent)
  } else {
    proof ratios.chain(before, after, budget)
    cost.saved.is_surely_at_most(cost.spent)
  }
}

// An expected time goes up by `spent`, and down by `saved`.
data Cost { spent: Interval, saved: Interval }

spec fn Cost.leads(self, before: Ratio, after: Ratio) -> Bool {
  before.plus(@spent.value()) == after.plus(@saved.value())
}

// What a retry adds to its stage's chance of passing, and does to the stage's own time.
data Change { gain: Interval, cost: Cost }

spec fn Change.leads(self, before: Odds, after: Odds) -> Bool {
  before.pass.plus(@gain.value()) == after.pass and @cost.leads(before.seconds, after.seconds)
}

fn Estimator.cost_of(self, build: Build, retry: Retry) -> Cost {
  proved require @describes(build), merits.has_room(build, retry)
  claim result.leads(
    odds.of_build(build).seconds,
    odds.of_build(merits.with_retry(build, retry)).seconds,
  )

  assumed = build.limits.assumed_flake_rate
  stage = build.stages[retry.stage]
  attempt = @attempts[retry.stage]
  spec changed = merits.with_retry(build, retry).stages[retry.stage]
  spec parts = odds.of_stages(build)
  proof merits.changes_one_part(build, retry)
  prove attempt.value() == odds.of_attempt(stage, assumed)
  prove parts[retry.stage] == odds.retried(attempt.value(), stage.retries)
  change = if retry.test is some(at) {
    run = ExtraRun(stage.tests[at], assumed)
    factor = run.pass_factor()
    added = run.added_seconds()
    proof merits.changes_the_attempt(build, retry, factor.value(), added.value())
    proof odds.stage_chance(changed, assumed)
    of_test_retry(attempt, stage.retries, factor, added, @bits)
  } else {
    of_stage_retry(attempt, stage.retries, @bits)
  }

  // A stage that passes more often sends more builds on to the later ones.
  spent = change.cost.spent.add(change.gain.mul(@later_seconds[retry.stage]))
  reached = @reached[retry.stage]
  proof {
    odds.one_part_changes(
      parts,
      retry.stage,
      odds.of_stage(changed, assumed),
      change.gain.value(),
      change.cost.spent.value(),
      change.cost.saved.value(),
    )
  }

  Cost { spent: reached.mul(spent), saved: reached.mul(change.cost.saved) }
}

// The test's retry multiplies each attempt's chance of passing by `factor`, and makes it longer by
// `added`. That spares the stage some attempts.
fn of_test_retry(
  attempt: Attempt,
  count: Retries,
  factor: Fraction,
  added: Fraction,
  bits: Size,
) -> Change {
  spec changed = attempt.value().raised(factor.value(), added.value())
  proved require attempt.is_consistent(), changed.pass.is_chance()
  claim result.leads(odds.retried(attempt.value(), count), odds.retried(changed, count))

  excess = factor.checked_sub(fraction.one()) else panic("a retry doesn't lower a chance")
  gain = attempt.pass.mul(Interval(excess, bits))
  proof ratios.distributes(attempt.pass.value(), ratios.one(), excess.value())
  proof ratios.zero_and_one(attempt.pass.value())
  proof ratios.complement_of_sum(attempt.pass.value(), gain.value())
  failure = Lowered { after: attempt.pass.add(gain).complement(), drop: gain }

  one = Interval(fraction.one(), bits)
  var fail_all = failure
  var attempts = Lowered { after: one, drop: Interval(fraction.zero(), bits) }
  proof ratios.zero_and_one(failure.before())
  proof ratios.zero_and_one(failure.after.value())
  proof ratios.zero_and_one(ratios.one())
  for done in 0..count {
    invariant fail_all.before() == failure.before().power(done + 1)
    invariant fail_all.after.value() == failure.after.value().power(done + 1)
    invariant attempts.before() == failure.before().sum_of_powers(done)
    invariant attempts.after.value() == failure.after.value().sum_of_powers(done)

    fail_all = failure.mul(fail_all)
    later = failure.mul(attempts)
    proof ratios.sums_regroup(ratios.one(), later.after.value(), later.drop.value())
    attempts = Lowered { ..later, after: one.add(later.after) }
  }

  proof {
    odds.retried_in_closed_form(attempt.value(), count)
    odds.retried_in_closed_form(changed, count)
    ratios.complement_of_sum(fail_all.after.value(), fail_all.drop.value())
    ratios.one_grows_and_one_shrinks(
      attempt.seconds.value(),
      added.value(),
      attempts.after.value(),
      attempts.drop.value(),
    )
  }

  Change {
    gain: fail_all.drop,
    cost: Cost {
      spent: Interval(added, bits).mul(attempts.after),
      saved: attempt.seconds.mul(attempts.drop),
    },
  }
}

// A number that the retry lowers. Keeping the drop apart means that it's never found by
// subtracting.
data Lowered { after: Interval, drop: Interval }

spec fn Lowered.before(self) -> Ratio { @after.value().plus(@drop.value()) }

fn Lowered.mul(self, other: Lowered) -> Lowered {
  claim result.after.value() == @after.value().times(other.after.value())
  claim result.before() == @before().times(other.before()) by {
    ratios.product_of_sums(@after.value(), @drop.value(), other.after.value(), other.drop.value())
  }

  Lowered {
    after: @after.mul(other.after),
    drop: @after.mul(other.drop).add(@drop.mul(other.after.add(other.drop))),
  }
}

// The new attempt is only made if all of the others fail.
fn of_stage_retry(attempt: Attempt, count: Retries, bits: Size) -> Change {
  proved require attempt.is_consistent()
  claim result.leads(
    odds.retried(attempt.value(), count),
    odds.retried(attempt.value(), count + 1),
  ) by {
    odds.one_more_run(attempt.value(), count)
    ratios.zero_and_one(odds.retried(attempt.value(), count + 1).seconds)
  }

  var fail_all = attempt.failure
  proof ratios.zero_and_one(attempt.failure.value())
  for done in 0..count {
    invariant fail_all.value() == attempt.failure.value().power(done + 1)

    fail_all = attempt.failure.mul(fail_all)
  }

  Change {
    gain: attempt.pass.mul(fail_all),
    cost: Cost { spent: attempt.seconds.mul(fail_all), saved: Interval(fraction.zero(), bits) },
  }
}

fn reaching_each(passes: [Interval], bits: Size, exact: ProofOnly<List<Odds>>) -> List<Interval> {
  proved require passes.size == exact.size
  proved require every at, pass in passes { pass.value() == exact[at].pass }
  claim result.size == passes.size
  claim every at, reached in result { reached.value() == odds.in_order(exact[..at]).pass }

  var found = List<Interval>(), so_far = Interval(fraction.one(), bits)
  for at, pass in passes {
    invariant found.size == at and so_far.value() == odds.in_order(exact[..at]).pass

    found.push(so_far)
    proof odds.in_order_grows(exact, at)
    so_far = so_far.mul(pass)
  }

  found
}

fn after_each(
  passes: [Interval],
  times: [Interval],
  bits: Size,
  exact: ProofOnly<List<Odds>>,
) -> List<Interval> {
  proved require passes.size == exact.size, times.size == exact.size
  proved require every at, stage in exact {
    passes[at].value() == stage.pass and times[at].value() == stage.seconds
  }

  claim result.size == passes.size
  claim every at, later in result { later.value() == odds.in_order(exact[at + 1..]).seconds }

  var so_far = Interval(fraction.zero(), bits)
  var found = List.filled(passes.size, so_far)
  for at, pass in reverse passes {
    invariant found.size == passes.size and so_far.value() == odds.in_order(exact[at..]).seconds

    found[at] = so_far
    so_far = times[at].add(pass.mul(so_far))
  }

  found
}
