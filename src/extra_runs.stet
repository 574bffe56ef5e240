// What one more retry does to a flaky test. The planner ranks retries by it, and the estimator
// works out their cost from it.
import ./builds { AssumedRate, Seconds, Test }
import ./forecasts
import ./fraction { Fraction }
import ./merits
import ./odds

// The run that the retry adds. `needed` is the chance that it's made, since all of the others fail.
pub type ExtraRun { needed: Fraction, flake_rate: Fraction, seconds: Seconds }

pub spec fn ExtraRun.describes(self, test: Test, assumed: AssumedRate) -> Bool {
  @flake_rate.value() == odds.of_run(test, assumed).pass.complement()
    and @needed.value() == @flake_rate.value().power(test.retries + 1)
    and @seconds == test.seconds
}

pub fn ExtraRun.new(test: Test, assumed: AssumedRate) -> ExtraRun {
  claim result.describes(test, assumed)

  flake_rate = forecasts.pass_in_one_run(test, assumed).complement()
  ExtraRun { needed: flake_rate.pow(test.retries + 1), flake_rate, seconds: test.seconds }
}

// Returns what the run multiplies the test's chance of passing by, which is more than one.
pub fn ExtraRun.pass_factor(self) -> Fraction {
  claim every test: Test, assumed: AssumedRate {
    if @describes(test, assumed) { merits.is_pass_factor(test, result.value(), assumed) }
  } by {
    odds.retried_in_closed_form(odds.of_run(test, assumed), test.retries)
    odds.retried_in_closed_form(odds.of_run(test, assumed), test.retries + 1)
  }

  @flake_rate.mul(@needed).complement().div(@needed.complement())
}

// Returns what the run adds to the test's expected time.
pub fn ExtraRun.added_seconds(self) -> Fraction {
  claim every test: Test, assumed: AssumedRate {
    if @describes(test, assumed) { merits.is_added_time(test, result.value(), assumed) }
  } by {
    odds.one_more_run(odds.of_run(test, assumed), test.retries)
  }

  builds.exact_seconds(@seconds).mul(@needed)
}
