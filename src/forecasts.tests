import big { Nat }
import ./safety
import ./samples { Quarters, SmallStage, SmallStages, SmallTest }

// The model uses no formulas. It follows a build one run at a time, through every way that each run
// can end, and keeps a weight for each place that the build can be in.
type Status = running | test_done | stage_done | red
data Place { status: Status, attempt_failed: Bool, seconds: Int }

// A small build has at most 81 runs, and each one splits a weight into quarters.
fn certain() -> Nat { Nat.from_u64(4).pow(81) }

// `next` says where a place leads, for each of the four equally likely ways that a run can go.
fn split(places: Map<Place, Nat>, next: fn(Place, Int) -> Place) -> Map<Place, Nat> {
  var after = Map<Place, Nat>()
  for place, weight in places {
    for quarter in 0..4 {
      edit total = after.get_or_insert(next(place, quarter), Nat.zero())
      total = total.add(weight.shr(2))
    }
  }

  after
}

fn advance(places: Map<Place, Nat>, next: fn(Place) -> Place) -> Map<Place, Nat> {
  var after = Map<Place, Nat>()
  for place, weight in places {
    edit total = after.get_or_insert(next(place), Nat.zero())
    total = total.add(weight)
  }

  after
}

fn play_test(take before: Map<Place, Nat>, test: SmallTest) -> Map<Place, Nat> {
  var places = before
  for _ in 0..=test.retries {
    places = split(places, (place, quarter) => {
      if place.status is not :running { return place }
      status: Status = if quarter < (test.fails_of_four else 0) { :running } else { :test_done }
      Place { ..place, status, seconds: place.seconds + test.seconds }
    })
  }

  advance(places, place => match place.status {
    :running => Place { ..place, attempt_failed: true }
    :test_done => Place { ..place, status: :running }
    else => place
  })
}

fn play_stage(take before: Map<Place, Nat>, stage: SmallStage) -> Map<Place, Nat> {
  var places = before
  for _ in 0..=stage.retries {
    places = advance(places, place => {
      if place.status is not :running { return place }
      Place { ..place, attempt_failed: false, seconds: place.seconds + stage.setup_seconds }
    })

    for test in stage.tests { places = play_test(places, test) }
    places = advance(places, place => {
      passed = place.status is :running and not place.attempt_failed
      if passed { Place { ..place, status: :stage_done } } else { place }
    })
  }

  advance(places, place => {
    Place { ..place, status: if place.status is :stage_done { :running } else { :red } }
  })
}

data Totals { green: Nat, red: Nat, seconds: Nat }

fn play(stages: [SmallStage]) -> Totals {
  var places = Map<Place, Nat>()
  places[Place { status: :running, attempt_failed: false, seconds: 0 }] = certain()
  for stage in stages { places = play_stage(places, stage) }

  var green = Nat.zero(), red = Nat.zero(), seconds = Nat.zero()
  for place, weight in places {
    if place.status is :red { red = red.add(weight) } else { green = green.add(weight) }
    seconds = seconds.add(weight.mul(Nat.from_u64(u64(place.seconds))))
  }

  Totals { green, red, seconds }
}

fn compare_to_weight(value: Fraction, weight: Nat) -> Int {
  value.numerator.mul(certain()).compare(weight.mul(value.denominator))
}

test "a forecast equals what playing out every run gives" (stages: SmallStages) {
  found = forecast(samples.build_of(stages))
  played = play(stages)
  expect compare_to_weight(found.pass, played.green) == 0
  expect compare_to_weight(found.false_failure, played.red) == 0
  expect compare_to_weight(found.seconds, played.seconds) == 0
}

test "tests with no history count as if they really flaked at the assumed rate" (
  stages: SmallStages,
  assumed: samples.FewerQuarters,
) {
  var build = samples.build_of(stages), real = copy stages
  build.limits.assumed_flake_rate = samples.assumed_of(assumed)
  for edit stage in real {
    for edit test in stage.tests { test.fails_of_four = test.fails_of_four else assumed }
  }

  found = forecast(build)
  played = play(real)
  expect compare_to_weight(found.pass, played.green) == 0
  expect compare_to_weight(found.false_failure, played.red) == 0
  expect compare_to_weight(found.seconds, played.seconds) == 0
}

test "the miss chance is how often a bug goes green, and flakes only lower that" (
  stage: SmallStage,
  bug_rate: Quarters,
  retries: samples.Few,
) {
  miss = safety.miss_chance(samples.rate_of(bug_rate), retries, stage.retries)
  buggy = SmallTest { fails_of_four: bug_rate, seconds: 1, retries }
  expect compare_to_weight(miss, play([SmallStage { ..stage, tests: [buggy] }]).green) == 0

  var tests = copy stage.tests.first_items(2)
  tests.push(buggy)
  expect compare_to_weight(miss, play([SmallStage { ..stage, tests }]).green) >= 0
}

test "two stages, worked out by hand" {
  half = SmallTest { fails_of_four: 2, seconds: 4, retries: 1 }
  quarter = SmallTest { fails_of_four: 1, seconds: 8, retries: 0 }
  found = forecast(samples.build_of([
    SmallStage { tests: [half], setup_seconds: 2, retries: 1 },
    SmallStage { tests: [quarter], setup_seconds: 0, retries: 0 },
  ]))

  // An attempt at the first stage takes 2 + 4 * 3/2 seconds, and fails one time in four.
  expect found.pass.exact_text() == "45/64"  // 15/16 * 3/4
  expect found.false_failure.exact_text() == "19/64"
  expect found.seconds.exact_text() == "35/2"  // 8 * 5/4 + 15/16 * 8
}
