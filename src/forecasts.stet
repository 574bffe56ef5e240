// What a healthy build's retries lead to, and what they let through.
//
// Stages run in order, and the first to fail ends the build. An attempt at a stage runs all of its
// tests, each until it passes or has no retries left. Every run is independent of the others.
import ./builds { Build, Rate, Retries, Stage, Test }
import ./fraction { Fraction }

// The chance of passing and the expected time, for something that has been reached.
pub data Outlook { pass: Fraction, seconds: Fraction }

pub fn pass_with_retries(pass_once: Fraction, retries: Retries) -> Fraction {
  pass_once.complement().pow(Int(retries) + 1).complement()
}

// The outlook for running `once` until it passes, or has no retries left.
fn retried(once: Outlook, retries: Retries) -> Outlook {
  Outlook {
    pass: pass_with_retries(once.pass, retries),
    seconds: once.seconds.mul(once.pass.complement().sum_of_powers(retries)),
  }
}

// A test with no history counts as passing on its first run.
fn pass_in_one_run(test: Test) -> Fraction { (test.flake_rate() else fraction.zero()).complement() }

fn test_outlook(test: Test) -> Outlook {
  one_run = Outlook { pass: pass_in_one_run(test), seconds: builds.exact_seconds(test.seconds) }
  retried(one_run, test.retries)
}

// Returns what one more retry multiplies a test's chance of passing by. The test can't be broken.
pub fn test_gain(test: Test) -> Fraction {
  once = pass_in_one_run(test)
  pass_with_retries(once, test.retries + 1).div(pass_with_retries(once, test.retries))
}

fn attempt_outlook(stage: Stage) -> Outlook {
  var pass = fraction.one(), seconds = builds.exact_seconds(stage.setup_seconds)
  for test in stage.tests {
    outlook = test_outlook(test)
    pass = pass.mul(outlook.pass)
    seconds = seconds.add(outlook.seconds)
  }

  Outlook { pass, seconds }
}

pub data StageForecast { attempt: Outlook, overall: Outlook }

fn stage_forecast(stage: Stage) -> StageForecast {
  attempt = attempt_outlook(stage)
  StageForecast { attempt, overall: retried(attempt, stage.retries) }
}

pub type Forecast {
  pub readonly pass: Fraction,
  pub readonly false_failure: Fraction,
  pub readonly seconds: Fraction,
  pub readonly stages: List<StageForecast>,
}
  // A build's chances of passing and of failing total exactly one.
  claim fraction.total_one(@pass, @false_failure)

pub fn forecast(build: Build) -> Forecast {
  stages = build.stages.map(stage => stage_forecast(stage))
  var pass = fraction.one(), seconds = fraction.zero()
  for stage in reverse stages {
    // The later stages only take time if this one passes.
    seconds = stage.overall.seconds.add(stage.overall.pass.mul(seconds))
    pass = stage.overall.pass.mul(pass)
  }

  Forecast { pass, false_failure: pass.complement(), seconds, stages }
}

// Returns the chance that a bug gets past a test. It's only caught if it appears on every run, in
// every attempt at the stage. A flake that happens to fail the test isn't counted as catching it.
pub fn miss_chance(bug_rate: Rate, test_retries: Retries, stage_retries: Retries) -> Fraction {
  // With a bug rate of b, and n runs in all, it's 1 - b^n.
  spec runs = (test_retries + 1) * (stage_retries + 1)
  spec outcomes = builds.rate_units.power(runs)
  claim result.top() * outcomes == (outcomes - bug_rate.units.power(runs)) * result.bottom()

  rate = builds.exact_rate(bug_rate)
  caught = rate.pow(Int(test_retries) + 1).pow(Int(stage_retries) + 1)
  proof power_of_power(rate.top(), test_retries + 1, stage_retries + 1)
  proof power_of_power(rate.bottom(), test_retries + 1, stage_retries + 1)
  proof power_of_product(rate.top(), builds.rate_units, runs)
  proof power_of_product(bug_rate.units, rate.bottom(), runs)
  prove caught.top() * outcomes == bug_rate.units.power(runs) * caught.bottom()
  caught.complement()
}
