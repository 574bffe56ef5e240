// Adds retries one at a time, each where it most lowers the chance of a false failure.
import ./builds { Build, Seconds }
import ./estimates { Estimator }
import ./forecasts { Forecast }
import ./fraction { Fraction }
import ./merits
import ./plans { Plan }
import ./retries { Obstacle, Retry }

pub fn plan(build: Build) -> Plan {
  claim result.original == build

  // The plan only stops when no retry is left that would help and keep the limits.
  claim merits.has_none_left(result.build)

  var plan = Plan(build)

  // With a broken test, the build fails whatever is retried.
  if plan.forecast.pass.is_zero() {
    prove every retry: Retry {
      if merits.is_allowed(build, retry) { not merits.helps(build, retry) }
    } by {
      if merits.is_allowed(build, retry) { merits.when_a_retry_helps(build, retry) }
    }

    return plan
  }

  while add_best_retry(edit plan) {}
  plan
}

// Says why a finished plan doesn't have this retry too.
pub fn stopped_by(plan: Plan, retry: Retry) -> Obstacle {
  claim (result == :budget)
    == (merits.is_allowed(plan.build, retry) and merits.helps(plan.build, retry))
  claim if result == :budget and merits.has_none_left(plan.build) {
    not merits.is_within_budget(merits.with_retry(plan.build, retry))
  }

  proof if merits.is_allowed(plan.build, retry) { merits.when_a_retry_helps(plan.build, retry) }
  if retries.obstacle(plan.build, retry) is some(obstacle) { return obstacle }
  if plan.forecast.pass.is_zero() { :broken_build } else { :budget }
}

// A retry that didn't fit the budget is considered again on the next call, since retrying a test
// can save time that its stage would have spent on starting over.
fn add_best_retry(edit plan: Plan) -> Bool {
  claim plan.original == old plan.original
  claim result or merits.has_none_left(plan.build)

  var offers = open_offers(plan.build)
  while best_retry(plan.build, plan.forecast, offers) is some(retry) {
    invariant every offer in offers { merits.is_allowed(plan.build, offer.retry) }
    invariant has_every_eligible(offers, plan.build)

    if plan.try_add(retry) { return true }
    drop_over_budget(edit offers, plan, retry)
  }

  false
}

// Where one retry has been refused, many others may not fit.
fn drop_over_budget(edit offers: List<Offer>, plan: Plan, refused: Retry) {
  proved require every offer in offers { merits.is_allowed(plan.build, offer.retry) }
  proved require has_every_eligible(offers, plan.build), not merits.is_eligible(plan.build, refused)
  claim every offer in offers { (old offers).has(offer) }
  claim has_every_eligible(offers, plan.build)

  estimator = Estimator(plan.build, plan.forecast)
  offers.retain(
    offer => offer.retry != refused and not estimator.rules_out(plan.build, offer.retry)
  )
  prove every offer in old offers {
    if merits.is_eligible(plan.build, offer.retry) { offers.has(offer) }
  }
}

// A retry multiplies a chance of passing by its `gain`. `seconds` is how long its test runs, and
// is none for a stage.
data Offer { retry: Retry, gain: Fraction, seconds: Seconds? }

spec fn has_every_eligible(offers: [Offer], build: Build) -> Bool {
  every retry: Retry {
    if merits.is_eligible(build, retry) {
      any offer in offers { offer.retry == retry }
    }
  }
}

// Of two equal gains, a test beats a stage, and a shorter test beats a longer one.
fn Offer.beats(self, other: Offer) -> Bool {
  order = @gain.compare(other.gain)
  if order != 0 { return order > 0 }
  seconds = @seconds else return false
  other.seconds is not some(other_seconds) or seconds < other_seconds
}

// Returns the first of the offers that no other beats.
fn best_of(offers: [Offer]) -> Offer? {
  claim (result is none) == offers.is_empty()

  if offers.is_empty() { return none }
  var best = 0
  for at in 1..offers.size {
    if offers[at].beats(offers[best]) { best = at }
  }

  offers[best]
}

// Returns the retries that have no obstacle. A test's gain is for that test alone, which is a small
// number, and a stage's is filled in by `for_whole_build`.
fn open_offers(build: Build) -> List<Offer> {
  claim every offer in result { merits.is_allowed(build, offer.retry) }
  claim has_every_eligible(result, build)

  prove every retry: Retry {
    if merits.is_eligible(build, retry) { merits.is_flaky(build, retry) }
  } by {
    if merits.is_allowed(build, retry) { merits.when_a_retry_helps(build, retry) }
  }

  retries.all(build).filter(retry => retries.obstacle(build, retry) is none).map(retry => {
    at = retry.test else return Offer { retry, gain: fraction.one(), seconds: none }
    test = build.stages[retry.stage].tests[at]
    Offer { retry, gain: forecasts.test_gain(test), seconds: test.seconds }
  })
}

// Within a stage, the test with the best gain of its own also does the most for the build. So only
// that one is worked out for the whole build, where the numbers are long.
fn best_retry(build: Build, forecast: Forecast, offers: [Offer]) -> Retry? {
  claim (result is none) == offers.is_empty()

  groups = offers.chunks_by(offer => (offer.retry.stage, offer.retry.test is none))
  leaders = groups.filter_map(group => best_of(group))
  best_of(leaders.map(offer => for_whole_build(build, forecast, offer)))?.retry
}

// The build's chance of passing is the product of its stages', so it gains what the stage does.
fn for_whole_build(build: Build, forecast: Forecast, offer: Offer) -> Offer {
  now = forecast.stages[offer.retry.stage]
  stage_retries = build.stages[offer.retry.stage].retries
    + if offer.retry.test is none { 1 } else { 0 }
  pass = forecasts.pass_with_retries(now.attempt.pass.mul(offer.gain), stage_retries)
  Offer { ..offer, gain: pass.div(now.overall.pass) }
}
