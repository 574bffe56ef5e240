// A quick estimate of the time with one more retry, in floats. Near the budget, most retries don't
// fit, and an exact forecast for each would take nearly all of the planner's time. The estimate
// only rules out those that are clearly over. It never lets a retry in.
import ./builds { Build }
import ./forecasts { Forecast }
import ./retries { Retry }

// An estimate is sums and products of numbers that aren't negative, so each operation adds a
// relative error of about 1e-16. The margin covers millions of them.
const margin = 1e-9

// One attempt at a stage, and how many more it may have.
data Attempt { pass: F64, seconds: F64, retries: Int }

pub type Estimator { stages: List<Attempt>, budget: F64 }

pub fn Estimator.new(build: Build, forecast: Forecast) -> Estimator {
  stages = List.filled_by(build.stages.size, at => {
    attempt = forecast.stages[at].attempt
    Attempt {
      pass: attempt.pass.to_float(),
      seconds: attempt.seconds.to_float(),
      retries: build.stages[at].retries,
    }
  })

  Estimator { stages, budget: builds.exact_seconds(build.limits.budget_seconds).to_float() }
}

// `build` is the one that the estimator was made from, and the retry has no obstacle there.
pub fn Estimator.rules_out(self, build: Build, retry: Retry) -> Bool {
  @seconds_with(build, retry) > @budget * (1.0 + margin)
}

fn Estimator.seconds_with(self, build: Build, retry: Retry) -> F64 {
  var seconds = 0.0
  for at, stage in reverse @stages {
    attempt = if at == retry.stage { with_retry(stage, build, retry) } else { stage }
    var attempts = 1.0
    for _ in 0..attempt.retries { attempts = 1.0 + (1.0 - attempt.pass) * attempts }

    // Each attempt takes its own time, and if it passes, that of the later stages.
    seconds = attempts * (attempt.seconds + attempt.pass * seconds)
  }

  seconds
}

fn with_retry(attempt: Attempt, build: Build, retry: Retry) -> Attempt {
  at = retry.test else return Attempt { ..attempt, retries: attempt.retries + 1 }
  test = build.stages[retry.stage].tests[at]
  Attempt {
    ..attempt,
    pass: attempt.pass * forecasts.test_gain(test).to_float(),
    seconds: attempt.seconds + forecasts.test_cost(test).to_float(),
  }
}
