// What a build's chance of passing and its expected time mean. This is README.md's "What it
// assumes", written for claims to use. It's never run, and shares no arithmetic with the forecasts.
import ./builds { AssumedRate, Build, History, Seconds, Stage, Test }
import ./ratios { Ratio, one, zero }

part proofs/odds

// The chance of passing and the expected time, for something that has been reached.
pub spec data Odds { pass: Ratio, seconds: Ratio }

// Neither figure is negative, or above the other's.
pub spec fn Odds.up_to(self, most: Odds) -> Bool {
  @pass.up_to(most.pass) and @seconds.up_to(most.seconds)
}

// The chance is multiplied by `factor`, and the time is longer by `added`.
pub spec fn Odds.raised(self, factor: Ratio, added: Ratio) -> Odds {
  Odds { pass: @pass.times(factor), seconds: @seconds.plus(added) }
}

pub spec fn in_seconds(time: Seconds) -> Ratio { ratios.of(time.units, builds.second_units) }

// Something that takes time, and can't fail.
pub spec fn steady(seconds: Ratio) -> Odds { Odds { pass: one(), seconds } }

// Both always run, and both have to pass.
pub spec fn both(a: Odds, b: Odds) -> Odds {
  Odds { pass: a.pass.times(b.pass), seconds: a.seconds.plus(b.seconds) }
}

// The second only runs if the first passes, and both have to pass.
pub spec fn and_then(first: Odds, second: Odds) -> Odds {
  Odds {
    pass: first.pass.times(second.pass),
    seconds: first.seconds.plus(first.pass.times(second.seconds)),
  }
}

// The second only runs if the first fails, and it's enough that either passes.
pub spec fn or_else(first: Odds, second: Odds) -> Odds {
  needed = first.pass.complement()
  Odds {
    pass: first.pass.plus(needed.times(second.pass)),
    seconds: first.seconds.plus(needed.times(second.seconds)),
  }
}

pub spec fn retried(once: Odds, retries: Int) -> Odds {
  if retries <= 0 { once } else { or_else(once, retried(once, retries - 1)) }
}

pub spec fn together(parts: [Odds]) -> Odds {
  last = parts.last() else return steady(zero())
  both(together(parts[..parts.size - 1]), last)
}

pub spec fn in_order(parts: [Odds]) -> Odds {
  first = parts.first() else return steady(zero())
  and_then(first, in_order(parts[1..]))
}

// The test has run at least once. Any other is unknown.
pub spec fn has_history(test: Test) -> Bool {
  test.history is some(runs) and runs.passes + runs.fails > 0
}

// A test with no history fails at the assumed rate.
pub spec fn of_run(test: Test, assumed: AssumedRate) -> Odds {
  pass = if has_history(test) and test.history is some(runs) {
    ratios.of(runs.passes, runs.passes + runs.fails)
  } else {
    ratios.of(builds.rate_units - assumed.units, builds.rate_units)
  }

  Odds { pass, seconds: in_seconds(test.seconds) }
}

pub spec fn of_test(test: Test, assumed: AssumedRate) -> Odds {
  retried(of_run(test, assumed), test.retries)
}

pub spec fn of_tests(tests: [Test], assumed: AssumedRate) -> [Odds] {
  tests.map(test => of_test(test, assumed))
}

pub spec fn of_attempt(stage: Stage, assumed: AssumedRate) -> Odds {
  both(together(of_tests(stage.tests, assumed)), steady(in_seconds(stage.setup_seconds)))
}

pub spec fn of_stage(stage: Stage, assumed: AssumedRate) -> Odds {
  retried(of_attempt(stage, assumed), stage.retries)
}

pub spec fn of_stages(build: Build) -> [Odds] {
  build.stages.map(stage => of_stage(stage, build.limits.assumed_flake_rate))
}

pub spec fn of_build(build: Build) -> Odds { in_order(of_stages(build)) }

// The odds are just what they would be if each unknown test really had a history with the assumed
// rate, whatever rate `real` assumes.
pub proof fn assumed_counts_as_real(build: Build, real: Build, runs: History) {
  spec assumed = build.limits.assumed_flake_rate

  require has_rate(runs, assumed), real.stages.size == build.stages.size
  require every at, stage in build.stages { is_filled_in(real.stages[at], stage, runs) }

  claim of_build(build) == of_build(real)

  other = real.limits.assumed_flake_rate
  prove every at, stage in build.stages {
    of_stage(stage, assumed) == of_stage(real.stages[at], other)
  } by {
    stage_counts_as_real(stage, assumed, real.stages[at], other, runs)
  }
}

spec fn has_rate(runs: History, rate: AssumedRate) -> Bool {
  runs.passes > 0 and runs.fails * builds.rate_units == rate.units * (runs.passes + runs.fails)
}

// `real` is the same stage, except that its unknown tests have these runs as their history.
spec fn is_filled_in(real: Stage, stage: Stage, runs: History) -> Bool {
  real == Stage { ..stage, tests: real.tests }
    and real.tests.size == stage.tests.size
    and every at, test in stage.tests {
      real.tests[at] == if has_history(test) { test } else { Test { ..test, history: runs } }
    }
}
