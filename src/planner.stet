// Adds retries one at a time, each where it most lowers the chance of a false failure.
import ./builds { Build, Seconds }
import ./estimates { Estimator }
import ./forecasts { Forecast }
import ./fraction { Fraction }
import ./merits
import ./plans { Plan }
import ./retries { Obstacle, Retry }

pub fn plan(build: Build) -> Plan {
  claim result.original == build

  var plan = Plan(build)

  // With a broken test, the build fails whatever is retried.
  if plan.forecast.pass.is_zero() { return plan }
  while add_best_retry(edit plan) {}
  plan
}

// Says why a finished plan doesn't have this retry too.
pub fn stopped_by(plan: Plan, retry: Retry) -> Obstacle {
  if retries.obstacle(plan.build, retry) is some(obstacle) { return obstacle }
  if plan.forecast.pass.is_zero() { :broken_build } else { :budget }
}

// A retry that didn't fit the budget is considered again on the next call, since retrying a test
// can save time that its stage would have spent on starting over.
fn add_best_retry(edit plan: Plan) -> Bool {
  claim plan.original == old plan.original

  var offers = open_offers(plan.build)
  while best_retry(plan.build, plan.forecast, offers) is some(retry) {
    invariant every offer in offers { merits.is_allowed(plan.build, offer.retry) }

    if plan.try_add(retry) { return true }

    // Where one retry doesn't fit, many others may not.
    estimator = Estimator(plan.build, plan.forecast)
    offers.retain(
      offer => offer.retry != retry and not estimator.rules_out(plan.build, offer.retry)
    )
  }

  false
}

// A retry multiplies a chance of passing by its `gain`. `seconds` is how long its test runs, and
// is none for a stage.
data Offer { retry: Retry, gain: Fraction, seconds: Seconds? }

// Of two equal gains, a test beats a stage, and a shorter test beats a longer one.
fn Offer.beats(self, other: Offer) -> Bool {
  order = @gain.compare(other.gain)
  if order != 0 { return order > 0 }
  seconds = @seconds else return false
  other.seconds is not some(other_seconds) or seconds < other_seconds
}

// Returns the first of the offers that no other beats.
fn best_of(offers: [Offer]) -> Offer? {
  if offers.is_empty() { return none }
  var best = 0
  for at in 1..offers.size {
    if offers[at].beats(offers[best]) { best = at }
  }

  offers[best]
}

// Returns the retries that have no obstacle. A test's gain is for that test alone, which is a small
// number, and a stage's is filled in by `for_whole_build`.
fn open_offers(build: Build) -> List<Offer> {
  claim every offer in result { merits.is_allowed(build, offer.retry) }

  retries.all(build).filter(retry => retries.obstacle(build, retry) is none).map(retry => {
    at = retry.test else return Offer { retry, gain: fraction.one(), seconds: none }
    test = build.stages[retry.stage].tests[at]
    Offer { retry, gain: forecasts.test_gain(test), seconds: test.seconds }
  })
}

// Within a stage, the test with the best gain of its own also does the most for the build. So only
// that one is worked out for the whole build, where the numbers are long.
fn best_retry(build: Build, forecast: Forecast, offers: [Offer]) -> Retry? {
  groups = offers.chunks_by(offer => (offer.retry.stage, offer.retry.test is none))
  leaders = groups.filter_map(group => best_of(group))
  best_of(leaders.map(offer => for_whole_build(build, forecast, offer)))?.retry
}

// The build's chance of passing is the product of its stages', so it gains what the stage does.
fn for_whole_build(build: Build, forecast: Forecast, offer: Offer) -> Offer {
  now = forecast.stages[offer.retry.stage]
  stage_retries = build.stages[offer.retry.stage].retries
    + if offer.retry.test is none { 1 } else { 0 }
  pass = forecasts.pass_with_retries(now.attempt.pass.mul(offer.gain), stage_retries)
  Offer { ..offer, gain: pass.div(now.overall.pass) }
}
