// A build as its engineer describes it, and how that's read from JSON.
import json { Json }
import ./fraction { Fraction }
import ./merits
import ./odds
import ./ratios
import ./times { Measured }

// Sixteen places leave room to read a percentage such as 90, and to say what is wrong with it.
pub type Rate = Decimal(16) where 0 <= it <= 1, "must be from 0 to 1"
pub type AssumedRate = Decimal(16) where 0 <= it < 1, "must be at least 0 and less than 1"
pub type Seconds = Decimal(9) where it >= 0, "can't be negative"
pub type Name = Text where not it.is_blank(), "can't be blank"

// How many of a Rate's units make one, and how many of a Seconds' units make a second.
pub const rate_units = 10_000_000_000_000_000
pub const second_units = 1_000_000_000

// The code and its claims both read the input by these, so no other claim would notice a wrong one.
claim Rate(1).units == rate_units
claim Seconds(1).units == second_units

// How many more times something may run after it first fails. The cap catches a mistyped count,
// which would never finish.
pub const most_retries = 100
pub type Retries = Int where 0 <= it <= most_retries

// How a test's single runs ended, on code that was healthy.
pub data History { passes: u32, fails: u32 }

pub data Test {
  name: Name,
  seconds: Measured,
  history: History? = none,
  retries: Retries = 0,
  max_retries: Retries? = none,  // This overrides the build's `max_test_retries`.
  keep_retries: Bool = false,    // Rebalancing takes none of today's away.
}

pub data Stage {
  name: Name,
  setup_seconds: Measured = 0,  // Each attempt at the stage pays this again.
  retries: Retries = 0,
  max_retries: Retries? = none,  // This overrides the build's `max_stage_retries`.
  keep_retries: Bool = false,    // This doesn't cover the stage's tests.
  tests: List<Test>,
}

pub data Limits {
  bug_rate: Rate,
  miss_limit: Rate,
  budget_seconds: Seconds,
  max_test_retries: Retries,
  max_stage_retries: Retries = 0,
  assumed_flake_rate: AssumedRate = 0,  // How often a run of a test with no history fails.
}

pub data Build { limits: Limits, stages: List<Stage> }
pub Build is Json

pub fn as_rate(assumed: AssumedRate) -> Rate { Rate.units(assumed.units) }

pub fn exact_rate(rate: Rate) -> Fraction {
  claim result.top() * rate_units == rate.units * result.bottom()

  Fraction(rate.units, rate_units)
}

pub fn exact_seconds(seconds: Seconds) -> Fraction {
  claim result.top() * second_units == seconds.units * result.bottom()
  claim result.value() == ratios.of(seconds.units, second_units)

  Fraction(seconds.units, second_units)
}

// Returns the chance that one run fails on healthy code, or none if the test has never run.
pub fn Test.flake_rate(self) -> Fraction? {
  claim (result is none) == not odds.has_history(self)
  claim if result is some(rate) and @history is some(runs) {
    rate.top() * (runs.passes + runs.fails) == runs.fails * rate.bottom()
  }

  history = try @history
  runs = Int(history.passes) + history.fails
  if runs == 0 { none } else { Fraction(history.fails, runs) }
}

pub fn Test.is_unknown(self) -> Bool {
  claim result == not odds.has_history(self)

  not (@history is some(runs) and (runs.passes > 0 or runs.fails > 0))
}

pub fn Test.has_failed(self) -> Bool { @history is some(runs) and runs.fails > 0 }

// Whether the figures give a run of the test any chance of failing.
pub fn Test.can_fail(self, assumed: AssumedRate) -> Bool {
  if @is_unknown() { assumed > 0 } else { @has_failed() }
}

// A broken test has failed every time, so no retry can make it pass.
pub fn Test.is_broken(self) -> Bool {
  @history is some(runs) and runs.fails > 0 and runs.passes == 0
}

pub fn Build.count_tests(self, counts: fn(Stage, Test) -> Bool) -> Int {
  @stages.sum(stage => stage.tests.count(test => counts(stage, test)))
}

pub fn Build.unknown_tests(self) -> Int { @count_tests((_, test) => test.is_unknown()) }

pub fn Build.broken_tests(self) -> Int {
  claim (result > 0) == any stage in @stages {
    any test in stage.tests { test.is_broken() }
  }

  @count_tests((_, test) => test.is_broken())
}

pub fn Build.total_retries(self) -> Int {
  claim result == merits.total_retries(self)

  @stages.sum(stage => stage.retries + stage.tests.sum(test => test.retries))
}

// Says what's wrong with a build's description, in words for its author.
pub data Invalid { message: Text }

pub fn read(source: [u8]) -> Build {
  build = json.decode_strict<Build>(source) catch e { fail Invalid { message: explain(e) } }
  if first_repeat(build.stages.map(stage => stage.name)) is some(name) {
    fail Invalid { message: "two stages are named {json.quote(name)}" }
  }

  for stage in build.stages {
    if first_repeat(stage.tests.map(test => test.name)) is some(name) {
      fail Invalid {
        message: "two tests in stage {json.quote(stage.name)} are named {json.quote(name)}",
      }
    }
  }

  build
}

// The reader leaves out the range when a count isn't an Int at all, as with 1e9 or twenty digits.
fn explain(mistake: json.Error) -> Text {
  range = "must be 0 to {most_retries}"
  message = "{mistake}"
  is_count = mistake.cause == :invalid
    and mistake.path.ends_with("retries")
    and not mistake.path.ends_with("keep_retries")
  if is_count and not message.ends_with(range) { "{message}, and {range}" } else { message }
}

fn first_repeat(names: [Name]) -> Name? {
  var seen = Set<Name>()
  for name in names {
    if seen.has(name) { return name }
    seen.add(name)
  }

  none
}
