// A lower bound on the expected time of a whole range of builds, which spares the fresh start a
// forecast of each.
import ./builds { AssumedRate, Build, Stage }
import ./forecasts { Outlook }
import ./fraction { Fraction }
import ./merits
import ./odds

// Returns a lower bound on the time of every build whose tests' retries are between these two's.
pub fn least_seconds(lean: Build, rich: Build) -> Fraction {
  proved require lean.stages.size == rich.stages.size
  claim every build: Build {
    if merits.is_trimmed(lean, build) and merits.is_trimmed(build, rich) {
      result.value().at_most(odds.of_build(build).seconds)
    }
  }

  assumed = lean.limits.assumed_flake_rate
  stages =
    List.filled_by(lean.stages.size, at => least_outlook(lean.stages[at], rich.stages[at], assumed))
  spec bounds = stages.map(outlook => outlook.value())
  prove every build: Build {
    if merits.is_trimmed(lean, build) and merits.is_trimmed(build, rich) {
      odds.in_order(bounds).up_to(odds.of_build(build))
    }
  } by {
    odds.parts_bound_the_whole(bounds, odds.of_stages(build))
  }

  forecasts.in_order(stages).seconds
}

// With fewer retries, an attempt is quicker and passes less often. With more, fewer attempts are
// made.
fn least_outlook(lean: Stage, rich: Stage, assumed: AssumedRate) -> Outlook {
  claim every stage: Stage {
    if merits.is_trimmed_stage(lean, stage) and merits.is_trimmed_stage(stage, rich) {
      result.value().up_to(odds.of_stage(stage, assumed))
    }
  } by {
    least = odds.of_attempt(lean, assumed)
    merits.leaner_attempt_is_quicker(lean, stage, assumed)
    odds.retried_in_closed_form(least, lean.retries)
    odds.retried_between(
      least,
      odds.of_attempt(stage, assumed),
      odds.of_attempt(rich, assumed),
      lean.retries,
    )
  }

  attempt = forecasts.attempt_outlook(lean, assumed)
  if lean.retries == 0 { return attempt }
  attempts = forecasts.attempt_outlook(rich, assumed).pass.complement().sum_of_powers(lean.retries)
  Outlook {
    pass: forecasts.pass_with_retries(attempt.pass, lean.retries),
    seconds: attempt.seconds.mul(attempts),
  }
}
