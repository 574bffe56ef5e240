// Adds retries one at a time, each where it most lowers the chance of a false failure. It does that
// in two orders, and keeps the better plan.
import ./builds { Build, Seconds }
import ./estimates { Estimator }
import ./extra_runs { ExtraRun }
import ./forecasts { Forecast }
import ./fraction { Fraction }
import ./merits
import ./odds
import ./plans { Plan }
import ./ratios
import ./retries { Obstacle, Order, Retry }
import ./safety

part proofs/planner

pub fn plan(build: Build) -> Plan {
  claim result.start == build

  // No other retry that kept the limits and the order would have helped more, at any step.
  claim takes_the_best(result, :best_first) or takes_the_best(result, :tests_first)

  // The plan only stops when no retry is left that would help and keep the limits.
  claim merits.has_none_left(result.build)

  claim is_the_better_plan(result)

  first = plan_in_order(build, :best_first)
  if first.steps.all(step => step.retry.test is not none) {
    // The best retry was always a test's, so the second order would take the same steps.
    prove is_plan_of(build, :tests_first, first)
    return first
  }

  second = plan_in_order(build, :tests_first)
  if is_better(second, first) { second } else { first }
}

// Allowing stage retries never gives a higher chance of a false failure than forbidding them all.
pub proof fn allowing_more_is_never_worse(build: Build, strict: Build) {
  require merits.forbids_stage_retries(strict, build)
  claim if plan(build) returns kept {
    if plan(strict) returns rival {
      merits.false_failure(kept.build).at_most(merits.false_failure(rival.build))
    }
  }

  if plan(build) returns kept {
    if plan(strict) returns rival { kept_is_never_worse(kept, rival) }
  }
}

// If every test has a history, the assumed flake rate changes no figure and no retry.
pub proof fn unused_rate_changes_nothing(build: Build, other: Build) {
  require merits.differs_only_in_an_unused_rate(build, other)
  claim if plan(build) returns kept {
    if plan(other) returns rival { are_alike(kept, rival) }
  }

  if plan(build) returns kept {
    if plan(other) returns rival { rate_leaves_the_better_plan(kept, rival) }
  }
}

// They take the same steps, and have the same retries and odds at the start and after each one.
pub spec fn are_alike(plan: Plan, other: Plan) -> Bool {
  opaque
  plan.steps.size == other.steps.size
    and every at, step in plan.steps { step.retry == other.steps[at].retry }
    and every count in 0..plan.steps.size + 1 {
      partway(plan, count).stages == partway(other, count).stages
        and odds.of_build(partway(plan, count)) == odds.of_build(partway(other, count))
    }
}

// It's the first order's plan, unless the second order's is better.
pub spec fn is_the_better_plan(kept: Plan) -> Bool {
  any first: Plan {
    is_plan_of(kept.start, :best_first, first) and any second: Plan {
      is_plan_of(kept.start, :tests_first, second)
        and kept == if merits.is_better(second.build, first.build) { second } else { first }
    }
  }
}

fn is_better(plan: Plan, other: Plan) -> Bool {
  claim result == merits.is_better(plan.build, other.build)

  proof ratios.ordered(merits.false_failure(plan.build), merits.false_failure(other.build))
  by_chance = plan.forecast.false_failure.compare(other.forecast.false_failure)
  by_chance < 0 or (by_chance == 0 and plan.forecast.seconds.compare(other.forecast.seconds) < 0)
}

pub spec fn is_plan_of(build: Build, order: Order, plan: Plan) -> Bool {
  plan.start == build and takes_the_best(plan, order) and merits.has_none_left(plan.build)
}

fn plan_in_order(build: Build, order: Order) -> Plan {
  claim is_plan_of(build, order, result)

  var plan = Plan(build)
  while add_next_retry(edit plan, order) {}
  plan
}

fn add_next_retry(edit plan: Plan, order: Order) -> Bool {
  claim plan.start == old plan.start
  claim result or merits.has_none_left(plan.build)
  claim if takes_the_best(old plan, order) { takes_the_best(plan, order) }

  if order == :tests_first and add_best_retry(edit plan, tests_only: true) { return true }
  add_best_retry(edit plan, tests_only: false)
}

pub spec fn takes_the_best(plan: Plan, order: Order) -> Bool {
  every at, step in plan.steps {
    merits.helps_most(plans.after_steps(plan.start, plan.steps[..at]), step.retry, order)
  }
}

// Says why a finished plan doesn't have this retry too.
pub fn stopped_by(plan: Plan, retry: Retry) -> Obstacle {
  claim (result == :budget)
    == (merits.is_allowed(plan.build, retry) and merits.helps(plan.build, retry))
  claim if result == :budget and merits.has_none_left(plan.build) {
    not merits.fits_budget(plan.build, retry)
  }

  // A test is said to have no history just when it has never run.
  claim if retry.is_in(plan.build) and retry.test is some(at) {
    (result == :no_history) == not odds.has_history(plan.build.stages[retry.stage].tests[at])
  }

  proof if merits.is_allowed(plan.build, retry) { merits.when_a_retry_helps(plan.build, retry) }
  if retries.obstacle(plan.build, retry) is some(obstacle) { return obstacle }
  if plan.forecast.pass.is_zero() { :broken_build } else { :budget }
}

// The precision of the estimates. It only affects the speed, since what they can't rule out gets an
// exact forecast.
const fewest_bits = 64
const most_bits = 65_536

// A retry that didn't fit the budget is considered again on the next call, since retrying a test
// can save time that its stage would have spent on starting over.
fn add_best_retry(edit plan: Plan, tests_only: Bool) -> Bool {
  claim plan.start == old plan.start
  claim if result {
    plan.steps.size == old plan.steps.size + 1
      and plan.steps[..plan.steps.size - 1] == old plan.steps
      and is_best_of_its_kind(old plan.build, plan.steps[plan.steps.size - 1].retry, tests_only)
  } else {
    plan == old plan and has_every_eligible([], plan.build, tests_only)
  }

  // With a broken test, the build fails whatever is retried.
  if plan.forecast.pass.is_zero() {
    prove every retry: Retry {
      if merits.is_allowed(plan.build, retry) { not merits.helps(plan.build, retry) }
    } by {
      if merits.is_allowed(plan.build, retry) { merits.when_a_retry_helps(plan.build, retry) }
    }

    return false
  }

  var offers = open_offers(plan.build, tests_only), bits: Size = fewest_bits
  while best_retry(plan.build, plan.forecast, offers) is some(retry) {
    invariant every offer in offers { not (tests_only and offer.retry.test is none) }

    if plan.try_add(retry) { return true }
    drop_over_budget(edit offers, plan, retry, bits, proof_only(tests_only))

    // If another is refused, what it spends and what it saves were too close to tell apart.
    bits = min(2 * bits, most_bits)
  }

  false
}

// Where one retry has been refused, many others may not fit.
fn drop_over_budget(
  edit offers: List<Offer>,
  plan: Plan,
  refused: Retry,
  bits: Size,
  tests_only: ProofOnly<Bool>,
) {
  proved require every offer in offers { offer.is_open_in(plan.build) }
  proved require has_every_eligible(offers, plan.build, tests_only)
  proved require not merits.is_eligible(plan.build, refused)
  claim every offer in offers { (old offers).has(offer) }
  claim has_every_eligible(offers, plan.build, tests_only)

  estimator = Estimator(plan.build, plan.forecast, bits)
  offers.retain(
    offer => offer.retry != refused and not estimator.rules_out(plan.build, offer.retry)
  )
  prove every offer in old offers {
    if merits.is_eligible(plan.build, offer.retry) { offers.has(offer) }
  }
}

// A retry multiplies a chance of passing by its `factor`. `seconds` is how long its test runs, and
// is none for a stage.
data Offer { retry: Retry, factor: Fraction, seconds: Seconds? }

spec fn Offer.is_open_in(self, build: Build) -> Bool {
  merits.has_own_factor(build, @retry, @factor.value())
    and @seconds == merits.length_of(build, @retry)
}

spec fn is_candidate(build: Build, retry: Retry, tests_only: Bool) -> Bool {
  merits.is_eligible(build, retry) and not (tests_only and retry.test is none)
}

spec fn is_best_of_its_kind(build: Build, retry: Retry, tests_only: Bool) -> Bool {
  is_candidate(build, retry, tests_only) and every other: Retry {
    if is_candidate(build, other, tests_only) { merits.outranks(build, retry, other) }
  }
}

spec fn has_every_eligible(offers: [Offer], build: Build, tests_only: Bool) -> Bool {
  every retry: Retry {
    if is_candidate(build, retry, tests_only) {
      any offer in offers { offer.retry == retry }
    }
  }
}

// Of two equal factors, a test beats a stage, then the shorter test wins, and then the earlier.
fn Offer.beats(self, other: Offer) -> Bool {
  claim result == not other.is_as_good_as(self)

  order = @factor.compare(other.factor)
  if order != 0 { order > 0 } else { @tie_breaker() < other.tie_breaker() }
}

fn Offer.tie_breaker(self) -> (Bool, Int, Size, Size) {
  (@retry.test is none, (@seconds else 0).units, @retry.stage, @retry.test else 0)
}

spec fn Offer.is_as_good_as(self, other: Offer) -> Bool {
  opaque
  other.factor.value().at_most(@factor.value())
    and (other.factor.value().below(@factor.value()) or @tie_breaker() <= other.tie_breaker())
}

// Returns the offer that no other beats.
fn best_of(offers: [Offer]) -> Offer? {
  claim (result is none) == offers.is_empty()
  claim if result is some(chosen) {
    offers.has(chosen) and every offer in offers { chosen.is_as_good_as(offer) }
  }

  if offers.is_empty() { return none }
  var best = 0
  for at in 1..offers.size {
    invariant 0 <= best < at and every offer in offers[..at] { offers[best].is_as_good_as(offer) }

    proof offers_are_ordered(offers[at], offers[at], offers[at])
    prove every offer in offers[..at] {
      if not offers[best].is_as_good_as(offers[at]) { offers[at].is_as_good_as(offer) }
    } by {
      offers_are_ordered(offers[at], offers[best], offer)
    }

    if offers[at].beats(offers[best]) { best = at }
  }

  offers[best]
}

// Returns the retries that have no obstacle. A test's factor is for that test alone, which is a
// small number, and a stage's is filled in by `for_whole_build`.
fn open_offers(build: Build, tests_only: Bool) -> List<Offer> {
  claim every offer in result { offer.is_open_in(build) }
  claim if tests_only {
    every offer in result { offer.retry.test is not none }
  }

  claim has_every_eligible(result, build, tests_only)

  prove every retry: Retry {
    if merits.is_eligible(build, retry) { merits.is_flaky(build, retry) }
  } by {
    if merits.is_allowed(build, retry) { merits.when_a_retry_helps(build, retry) }
  }

  open = retries.all(build).filter(retry => {
    not (tests_only and retry.test is none) and retries.obstacle(build, retry) is none
  })

  open.map(retry => offer_of(build, retry))
}

fn offer_of(build: Build, retry: Retry) -> Offer {
  proved require merits.has_room(build, retry)
  claim result.retry == retry and result.is_open_in(build)

  at = retry.test else return Offer { retry, factor: fraction.one(), seconds: none }
  test = build.stages[retry.stage].tests[at]
  run = ExtraRun(test, build.limits.assumed_flake_rate)
  Offer { retry, factor: run.pass_factor(), seconds: test.seconds }
}

// Within a stage, the test with the largest factor of its own also does the most for the build. So
// only that one is worked out for the whole build, where the numbers are long.
fn best_retry(build: Build, forecast: Forecast, offers: [Offer]) -> Retry? {
  proved require forecast.describes(build), every offer in offers { offer.is_open_in(build) }
  proved require merits.can_pass(build)
  claim (result is none) == offers.is_empty()
  claim if result is some(retry) {
    offers.any(offer => offer.retry == retry)
      and every offer in offers { merits.outranks(build, retry, offer.retry) }
  }

  groups = offers.chunks_by(offer => (offer.retry.stage, offer.retry.test is none))
  leaders = groups.map(group => leader_of(build, forecast, group))

  // No offer is left out of the comparison.
  prove every offer in offers {
    any group in groups { group.has(offer) }
  }

  // Stating this first keeps the rest of the proof quick.
  prove every at, leader in leaders { leader.leads(build, groups[at]) }
  best = try best_of(leaders)
  prove every leader in leaders { merits.outranks(build, best.retry, leader.retry) } by {
    leaders_rank(build, best, leader)
  }

  prove every at, group in groups {
    every offer in group { merits.outranks(build, best.retry, offer.retry) }
  } by {
    prove merits.outranks(build, best.retry, leaders[at].retry)
  }

  best.retry
}

spec fn Offer.leads(self, build: Build, group: [Offer]) -> Bool {
  merits.has_factor(build, @retry, @factor.value())
    and @seconds == merits.length_of(build, @retry)
    and group.any(offer => offer.retry == @retry)
    and every offer in group { merits.outranks(build, @retry, offer.retry) }
}

// Returns the best of one stage's offers, with its factor for the whole build.
fn leader_of(build: Build, forecast: Forecast, group: [Offer]) -> Offer {
  proved require forecast.describes(build), every offer in group { offer.is_open_in(build) }
  proved require merits.can_pass(build)
  proved require every offer in group {
    offer.retry.stage == group[0].retry.stage
      and (offer.retry.test is none) == (group[0].retry.test is none)
  }

  claim result.leads(build, group)

  best = best_of(group) else panic("a group isn't empty")
  prove every offer in group { merits.outranks(build, best.retry, offer.retry) } by {
    neighbors_rank(build, best, offer)
  }

  for_whole_build(build, forecast, best)
}

// The build's chance of passing is the product of its stages', so it has the stage's factor.
fn for_whole_build(build: Build, forecast: Forecast, offer: Offer) -> Offer {
  proved require forecast.describes(build), offer.is_open_in(build)
  claim result.retry == offer.retry and result.seconds == offer.seconds
  claim merits.has_factor(build, offer.retry, result.factor.value()) by {
    changed = merits.with_retry(build, offer.retry).stages[offer.retry.stage]
    merits.attempt_has_its_tests_factor(build, offer.retry, offer.factor.value())
    odds.retried_in_closed_form(
      odds.of_attempt(changed, build.limits.assumed_flake_rate),
      changed.retries,
    )
    merits.build_has_its_stages_factor(build, offer.retry, result.factor.value())
  }

  now = forecast.stages[offer.retry.stage]
  stage_retries = build.stages[offer.retry.stage].retries
    + if offer.retry.test is none { 1 } else { 0 }
  pass = forecasts.pass_with_retries(now.attempt.pass.mul(offer.factor), stage_retries)
  Offer { ..offer, factor: pass.div(now.overall.pass) }
}
