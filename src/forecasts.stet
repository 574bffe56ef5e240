// What a healthy build's retries lead to: its exact chance of passing, and its expected time.
//
// Stages run in order, and the first to fail ends the build. An attempt at a stage runs all of its
// tests, each until it passes or has no retries left. Every run is independent of the others.
import ./builds { AssumedRate, Build, Retries, Stage, Test }
import ./fraction { Fraction }
import ./odds { Odds }
import ./ratios

// The chance of passing and the expected time, for something that has been reached.
pub data Outlook { pass: Fraction, seconds: Fraction }

pub spec fn Outlook.value(self) -> Odds { Odds { pass: @pass.value(), seconds: @seconds.value() } }

// The outlook for running nothing at all.
pub fn nothing() -> Outlook {
  claim result.value() == odds.steady(ratios.zero())

  Outlook { pass: fraction.one(), seconds: fraction.zero() }
}

// The outlook for running this and the other, whether or not either fails.
pub fn Outlook.both(self, other: Outlook) -> Outlook {
  claim result.value() == odds.both(@value(), other.value())

  Outlook { pass: @pass.mul(other.pass), seconds: @seconds.add(other.seconds) }
}

// The outlook for running this, and then `next` if this passes.
pub fn Outlook.and_then(self, next: Outlook) -> Outlook {
  claim result.value() == odds.and_then(@value(), next.value())

  Outlook { pass: @pass.mul(next.pass), seconds: @seconds.add(@pass.mul(next.seconds)) }
}

pub fn pass_with_retries(pass_once: Fraction, retries: Retries) -> Fraction {
  claim result.value() == pass_once.value().complement().power(retries + 1).complement()

  pass_once.complement().pow(retries + 1).complement()
}

// The outlook for running `once` until it passes, or has no retries left.
fn retried(once: Outlook, retries: Retries) -> Outlook {
  claim result.value() == odds.retried(once.value(), retries)

  proof odds.retried_in_closed_form(once.value(), retries)
  Outlook {
    pass: pass_with_retries(once.pass, retries),
    seconds: once.seconds.mul(once.pass.complement().sum_of_powers(retries)),
  }
}

pub fn pass_in_one_run(test: Test, assumed: AssumedRate) -> Fraction {
  claim result.value() == odds.of_run(test, assumed).pass

  flake_rate = test.flake_rate() else builds.exact_rate(builds.as_rate(assumed))

  // Either way, the rate is the definition's fraction, and passing is its complement.
  proof if odds.has_history(test) and test.history is some(runs) {
    total = runs.passes + runs.fails
    ratios.equal_fractions(flake_rate.top(), flake_rate.bottom(), runs.fails, total)
    ratios.complement_fraction(runs.fails, total)
  } else {
    ratios.equal_fractions(flake_rate.top(), flake_rate.bottom(), assumed.units, builds.rate_units)
    ratios.complement_fraction(assumed.units, builds.rate_units)
  }

  flake_rate.complement()
}

fn test_outlook(test: Test, assumed: AssumedRate) -> Outlook {
  claim result.value() == odds.of_test(test, assumed)

  one_run = Outlook {
    pass: pass_in_one_run(test, assumed),
    seconds: builds.exact_seconds(test.seconds),
  }

  retried(one_run, test.retries)
}

// Most tests have never failed, so they just add their time, which needs no fractions. So does a
// test with no history, if the assumed rate is 0.
pub fn attempt_outlook(stage: Stage, assumed: AssumedRate) -> Outlook {
  claim result.value() == odds.of_attempt(stage, assumed)

  spec setup = odds.steady(odds.in_seconds(stage.setup_seconds))
  var steady_units = i128(stage.setup_seconds.units), flaky = List<Outlook>()
  for at, test in stage.tests {
    spec done = odds.together(odds.of_tests(stage.tests[..at], assumed))
    spec flaky_done = odds.together(flaky.map(outlook => outlook.value()))
    spec steady_done = odds.steady(ratios.of(steady_units, builds.second_units))

    invariant odds.both(done, setup) == odds.both(flaky_done, steady_done)

    proof odds.both_swap(done, odds.of_test(test, assumed), setup)
    proof odds.together_grows(
      odds.of_tests(stage.tests[..at], assumed),
      odds.of_test(test, assumed),
    )
    prove odds.of_tests(stage.tests[..at + 1], assumed)
      == odds.of_tests(stage.tests[..at], assumed) + [odds.of_test(test, assumed)]
    if test.can_fail(assumed) {
      proof odds.both_swap(flaky_done, odds.of_test(test, assumed), steady_done)
      flaky.push(test_outlook(test, assumed))
    } else {
      proof odds.both_in_any_order(flaky_done, steady_done, odds.of_test(test, assumed))
      proof odds.steady_test_adds_its_time(steady_units, test, assumed)
      steady_units += test.seconds.units
    }
  }

  rest = all_of(flaky)
  proof ratios.zero_and_one(rest.pass.value())
  Outlook { ..rest, seconds: rest.seconds.add(Fraction.of_wide(steady_units, builds.second_units)) }
}

// The outlook for running all of the parts. Working by halves keeps most of the numbers short.
fn all_of(parts: [Outlook]) -> Outlook {
  spec values = parts.map(outlook => outlook.value())
  claim result.value() == odds.together(values)

  if parts.is_empty() { return nothing() }
  proof odds.together_alone(values[0])
  if parts.size == 1 { return parts[0] }
  proof odds.together_splits(values, parts.size / 2)
  all_of(parts[..parts.size / 2]).both(all_of(parts[parts.size / 2..]))
}

pub data StageForecast { attempt: Outlook, overall: Outlook }

pub spec fn StageForecast.describes(self, stage: Stage, assumed: AssumedRate) -> Bool {
  @attempt.value() == odds.of_attempt(stage, assumed)
    and @overall.value() == odds.of_stage(stage, assumed)
}

fn stage_forecast(stage: Stage, assumed: AssumedRate) -> StageForecast {
  claim result.describes(stage, assumed)

  attempt = attempt_outlook(stage, assumed)
  StageForecast { attempt, overall: retried(attempt, stage.retries) }
}

pub type Forecast {
  pub readonly pass: Fraction,
  pub readonly false_failure: Fraction,
  pub readonly seconds: Fraction,
  pub readonly stages: List<StageForecast>,
}
  // A build's chances of passing and of failing total exactly one.
  claim fraction.total_one(@pass, @false_failure)

// Every figure is exactly what src/odds.stet defines it to be.
pub spec fn Forecast.describes(self, build: Build) -> Bool {
  @pass.value() == odds.of_build(build).pass
    and @false_failure.value() == odds.of_build(build).pass.complement()
    and @seconds.value() == odds.of_build(build).seconds
    and @stages.size == build.stages.size
    and every at, stage in build.stages {
      @stages[at].describes(stage, build.limits.assumed_flake_rate)
    }
}

pub fn forecast(build: Build) -> Forecast {
  claim result.describes(build)

  assumed = build.limits.assumed_flake_rate
  stages = build.stages.map(stage => stage_forecast(stage, assumed))
  prove every at, stage in build.stages { stages[at].describes(stage, assumed) }
  overall = stages.map(stage => stage.overall)
  prove overall.map(outlook => outlook.value()) == odds.of_stages(build)
  whole = in_order(overall)
  Forecast {
    pass: whole.pass,
    false_failure: whole.pass.complement(),
    seconds: whole.seconds,
    stages,
  }
}

// The outlook for running each of the parts, until one fails.
pub fn in_order(parts: [Outlook]) -> Outlook {
  spec values = parts.map(outlook => outlook.value())
  claim result.value() == odds.in_order(values)

  var rest = nothing()
  for outlook in reverse parts { rest = outlook.and_then(rest) }

  rest
}
