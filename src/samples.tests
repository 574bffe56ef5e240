// Small builds for tests to generate. Their numbers are few, so that ties and extremes are common.
import ./builds { Build, History, Limits, Rate, Seconds, Stage, Test }

pub type Quarters = Int where 0 <= it <= 4
pub type Few = u32 where it <= 2
pub type Short = Int where 0 <= it <= 9

// A test with no history has no `fails_of_four`.
pub data SmallTest { fails_of_four: Quarters?, seconds: Short, retries: Few }

pub data SmallStage { tests: List<SmallTest>, setup_seconds: Short, retries: Few }
  where tests.size <= 3

pub type SmallStages = List<SmallStage> where it.size <= 3

pub const no_limits = Limits {
  bug_rate: 1,
  miss_limit: 1,
  budget_seconds: 1_000_000,
  max_test_retries: 2,
}

pub fn seconds_of(whole: Int) -> Seconds { Seconds.units(whole * 1_000_000_000) }
pub fn rate_of(quarters: Quarters) -> Rate { Rate.units(quarters * 2_500_000_000_000_000) }

pub fn build_of(stages: [SmallStage], limits: Limits = no_limits) -> Build {
  Build { limits, stages: List.filled_by(stages.size, at => stage_of(stages[at], "stage{at}")) }
}

fn stage_of(stage: SmallStage, name: Str) -> Stage {
  Stage {
    name,
    setup_seconds: seconds_of(stage.setup_seconds),
    retries: stage.retries,
    tests: List.filled_by(stage.tests.size, at => test_of(stage.tests[at], "test{at}")),
  }
}

fn test_of(test: SmallTest, name: Str) -> Test {
  Test {
    name,
    seconds: seconds_of(test.seconds),
    retries: test.retries,
    history: test.fails_of_four.map(count => History { passes: u32(4 - count), fails: u32(count) }),
  }
}
