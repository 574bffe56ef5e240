// What a healthy build's retries lead to, and what they let through.
//
// Stages run in order, and the first to fail ends the build. An attempt at a stage runs all of its
// tests, each until it passes or has no retries left. Every run is independent of the others.
import ./builds { Build, Rate, Retries, Stage, Test }
import ./fraction { Fraction }

// The chance of passing and the expected time, for something that has been reached.
pub data Outlook { pass: Fraction, seconds: Fraction }

pub fn pass_with_retries(pass_once: Fraction, retries: Retries) -> Fraction {
  pass_once.complement().pow(Int(retries) + 1).complement()
}

// The outlook for running `once` until it passes, or has no retries left.
fn retried(once: Outlook, retries: Retries) -> Outlook {
  Outlook {
    pass: pass_with_retries(once.pass, retries),
    seconds: once.seconds.mul(once.pass.complement().sum_of_powers(retries)),
  }
}

fn pass_in_one_run(test: Test) -> Fraction {
  flake_rate = test.flake_rate() else panic("only a test with a history is worked out alone")
  flake_rate.complement()
}

fn test_outlook(test: Test) -> Outlook {
  one_run = Outlook { pass: pass_in_one_run(test), seconds: builds.exact_seconds(test.seconds) }
  retried(one_run, test.retries)
}

// Returns what one more retry multiplies a test's chance of passing by. The test has to be flaky.
pub fn test_gain(test: Test) -> Fraction {
  once = pass_in_one_run(test)
  pass_with_retries(once, test.retries + 1).div(pass_with_retries(once, test.retries))
}

// Returns what one more retry adds to a test's expected time. The test has to be flaky.
pub fn test_cost(test: Test) -> Fraction {
  chance_of_need = pass_with_retries(pass_in_one_run(test), test.retries).complement()
  builds.exact_seconds(test.seconds).mul(chance_of_need)
}

// Most tests have never failed, so they just add their time, which needs no fractions. So does a
// test with no history, which counts as passing on its first run.
fn attempt_outlook(stage: Stage) -> Outlook {
  var steady_units = i128(stage.setup_seconds.units), flaky = List<Outlook>()
  for test in stage.tests {
    if test.has_failed() {
      flaky.push(test_outlook(test))
    } else {
      steady_units += test.seconds.units
    }
  }

  rest = all_of(flaky)
  Outlook { ..rest, seconds: rest.seconds.add(Fraction.of_wide(steady_units, builds.second_units)) }
}

// The outlook for running all of the parts. Working by halves keeps most of the numbers short.
fn all_of(parts: [Outlook]) -> Outlook {
  if parts.is_empty() {
    return Outlook { pass: fraction.one(), seconds: fraction.zero() }
  }

  if parts.size == 1 { return parts[0] }
  left = all_of(parts[..parts.size / 2])
  right = all_of(parts[parts.size / 2..])
  Outlook { pass: left.pass.mul(right.pass), seconds: left.seconds.add(right.seconds) }
}

pub data StageForecast { attempt: Outlook, overall: Outlook }

fn stage_forecast(stage: Stage) -> StageForecast {
  attempt = attempt_outlook(stage)
  StageForecast { attempt, overall: retried(attempt, stage.retries) }
}

pub type Forecast {
  pub readonly pass: Fraction,
  pub readonly false_failure: Fraction,
  pub readonly seconds: Fraction,
  pub readonly stages: List<StageForecast>,
}
  // A build's chances of passing and of failing total exactly one.
  claim fraction.total_one(@pass, @false_failure)

pub fn forecast(build: Build) -> Forecast {
  stages = build.stages.map(stage => stage_forecast(stage))
  var pass = fraction.one(), seconds = fraction.zero()
  for stage in reverse stages {
    // The later stages only take time if this one passes.
    seconds = stage.overall.seconds.add(stage.overall.pass.mul(seconds))
    pass = stage.overall.pass.mul(pass)
  }

  Forecast { pass, false_failure: pass.complement(), seconds, stages }
}

// Returns the chance that a bug gets past a test. It's only caught if it appears on every run, in
// every attempt at the stage. A flake that happens to fail the test isn't counted as catching it.
pub fn miss_chance(bug_rate: Rate, test_retries: Retries, stage_retries: Retries) -> Fraction {
  // With a bug rate of b, and n runs in all, it's 1 - b^n.
  spec runs = (test_retries + 1) * (stage_retries + 1)
  spec outcomes = builds.rate_units.power(runs)
  claim result.top() * outcomes == (outcomes - bug_rate.units.power(runs)) * result.bottom()

  rate = builds.exact_rate(bug_rate)
  caught = rate.pow(Int(test_retries) + 1).pow(Int(stage_retries) + 1)
  proof power_of_power(rate.top(), test_retries + 1, stage_retries + 1)
  proof power_of_power(rate.bottom(), test_retries + 1, stage_retries + 1)
  proof power_of_product(rate.top(), builds.rate_units, runs)
  proof power_of_product(bug_rate.units, rate.bottom(), runs)
  caught.complement()
}
