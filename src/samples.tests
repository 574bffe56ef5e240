// Small builds for tests to generate. Their numbers are few, so that ties and extremes are common.
import random { Rng }
import ./builds { AssumedRate, Build, History, Limits, Rate, Retries, Seconds, Stage, Test }
import ./measures

pub type Quarters = Int where 0 <= it <= 4
pub type FewerQuarters = Int where 0 <= it <= 3
pub type Few = u32 where it <= 2
pub type Short = Int where 0 <= it <= 9

// A test with no history has no `fails_of_four`.
pub data SmallTest { fails_of_four: Quarters?, seconds: Short, retries: Few }

pub data SmallStage { tests: List<SmallTest>, setup_seconds: Short, retries: Few }
  where tests.size <= 3

pub type SmallStages = List<SmallStage> where it.size <= 3

pub const no_limits = Limits {
  bug_rate: 1,
  miss_limit: 1,
  budget_seconds: 1_000_000,
  max_test_retries: 2,
}

// A test that fails half of its runs, and has no retries.
pub fn coin(seconds: Short) -> SmallTest { SmallTest { fails_of_four: 2, seconds, retries: 0 } }

pub fn seconds_of(whole: Int) -> Seconds { Seconds.units(whole * 1_000_000_000) }
pub fn rate_of(quarters: Quarters) -> Rate { Rate.units(quarters * 2_500_000_000_000_000) }

pub fn assumed_of(quarters: FewerQuarters) -> AssumedRate {
  AssumedRate.units(rate_of(quarters).units)
}

pub fn build_of(stages: [SmallStage], limits: Limits = no_limits) -> Build {
  Build { limits, stages: List.filled_by(stages.size, at => stage_of(stages[at], "stage{at}")) }
}

fn stage_of(stage: SmallStage, name: Str) -> Stage {
  Stage {
    name,
    setup_seconds: seconds_of(stage.setup_seconds),
    retries: stage.retries,
    tests: List.filled_by(stage.tests.size, at => test_of(stage.tests[at], "test{at}")),
  }
}

fn test_of(test: SmallTest, name: Str) -> Test {
  Test {
    name,
    seconds: seconds_of(test.seconds),
    retries: test.retries,
    history: test.fails_of_four.map(count => History { passes: u32(4 - count), fails: u32(count) }),
  }
}

// A build with all that small ones lack: long and empty histories, times to the nanosecond, rates
// to 16 places, and tests and stages with their own maximums. Its budget leaves room for any retry.
pub fn varied_build(edit rng: Rng, most_stages: Size, most_tests: Size) -> Build {
  limits = Limits {
    bug_rate: Rate.units(builds.rate_units - rng.below(builds.rate_units / 5)),
    miss_limit: Rate.units(builds.rate_units - rng.below(builds.rate_units * 4 / 5)),
    budget_seconds: 9_000_000_000,
    max_test_retries: u32(rng.below(4)),
    max_stage_retries: u32(rng.below(3)),
    assumed_flake_rate: varied_assumed_rate(edit rng),
  }

  stages = List.filled_by(1 + rng.below(most_stages), stage_at => Stage {
    name: "stage{stage_at}",
    setup_seconds: varied_seconds(edit rng),
    retries: varied_retries(edit rng),
    max_retries: varied_maximum(edit rng),
    tests: List.filled_by(rng.below(most_tests + 1), test_at => Test {
      name: "test{test_at}",
      seconds: varied_seconds(edit rng),
      history: varied_history(edit rng),
      retries: varied_retries(edit rng),
      max_retries: varied_maximum(edit rng),
    }),
  })

  Build { limits, stages }
}

// A varied build with more retries today, some of them marked to be kept. Its budget is near
// today's time, so that it often decides.
pub fn retried_build(edit rng: Rng, most_stages: Size, most_tests: Size) -> Build {
  var build = varied_build(edit rng, most_stages, most_tests)
  for edit stage in build.stages {
    stage.retries = rng.below(3)
    stage.keep_retries = rng.below(4) == 0
    for edit test in stage.tests {
      test.retries = rng.below(4)
      test.keep_retries = rng.below(4) == 0
    }
  }

  today = measures.least_budget(build)
  build.limits.budget_seconds = Seconds.units(today.units * (5 + rng.below(8)) / 10)
  build
}

fn varied_assumed_rate(edit rng: Rng) -> AssumedRate {
  match rng.below(8) {
    0..=3 => 0
    4 => 0.1  // This ties with some histories.
    5 => AssumedRate.units(if rng.below(2) == 0 { 1 } else { builds.rate_units - 1 })
    else => AssumedRate.units(rng.below(builds.rate_units))
  }
}

fn varied_seconds(edit rng: Rng) -> Seconds {
  match rng.below(4) {
    0 => Seconds.units(rng.below(3))
    1 => 1.5
    else => Seconds.units(rng.below(1_000 * builds.second_units))
  }
}

fn varied_retries(edit rng: Rng) -> Retries {
  if rng.below(3) == 0 { u32(rng.below(3)) } else { 0 }
}

fn varied_maximum(edit rng: Rng) -> Retries? {
  if rng.below(3) == 0 { u32(rng.below(5)) } else { none }
}

// None is broken, since one broken test leaves a whole build with nothing to plan.
fn varied_history(edit rng: Rng) -> History? {
  few = u32(1 + rng.below(3))
  match rng.below(10) {
    0 => none
    1 => History { passes: u32(rng.below(2)), fails: 0 }
    2 | 3 => History { passes: 9 * few, fails: few }          // These tie.
    4 => History { passes: u32.max_value() - few, fails: 1 }  // These differ by less than 1e-18.
    5 => History { passes: few, fails: u32.max_value() }
    else => History { passes: u32(1 + rng.below(1_000)), fails: u32(1 + rng.below(300)) }
  }
}
