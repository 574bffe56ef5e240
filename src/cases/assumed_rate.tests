// Tests with no history, and the flake rate that's assumed for them.
import server/scenarios { CommandResult }
import ../main { run }

with scenarios

test "unknown tests fail at the assumed rate, which is at least 0 and below 1" {
  input = `
    {"limits": {"bug_rate": 0.9, "miss_limit": 0.3, "budget_seconds": 1000, "max_test_retries": 2,
                "assumed_flake_rate": 0.05},
     "stages": [
       {"name": "api", "tests": [
         {"name": "pay", "seconds": 10, "history": {"passes": 90, "fails": 10}},
         {"name": "coupons", "seconds": 4, "max_retries": 0}]},
       {"name": "ui", "setup_seconds": 20, "tests": [
         {"name": "login", "seconds": 30, "history": {"passes": 1, "fails": 0}}]}]}
    `
  stdout = """
                              Today   Planned
    Healthy build fails    14.5000%   5.0950%
    Healthy build passes   85.5000%  94.9050%
    Expected machine time  56.750 s  62.552 s

    Unknown: 1 test with no history, counted above as failing 5.0000% of runs.

    Step  Add a retry to  Retries  Build fails      Time
       1  api / pay             1      5.9500%  62.025 s
       2  api / pay             2      5.0950%  62.552 s

    Stage and test  Flake rate  Retries            Misses bug  Stopped by
    api                               0                        max retries
      pay             10.0000%   0 -> 2  10.0000% -> 27.1000%  max retries
      coupons          unknown        0              10.0000%  no history
    ui                                0                        never fails
      login                 0%        0              10.0000%  never fails

    """
  at_zero = """
                              Today   Planned
    Healthy build fails    10.0000%   0.1000%
    Healthy build passes   90.0000%  99.9000%
    Expected machine time  59.000 s  65.050 s

    Unknown: 1 test with no history, counted above as passing first time.

    Step  Add a retry to  Retries  Build fails      Time
       1  api / pay             1      1.0000%  64.500 s
       2  api / pay             2      0.1000%  65.050 s

    Stage and test  Flake rate  Retries            Misses bug  Stopped by
    api                               0                        max retries
      pay             10.0000%   0 -> 2  10.0000% -> 27.1000%  max retries
      coupons          unknown        0              10.0000%  no history
    ui                                0                        never fails
      login                 0%        0              10.0000%  never fails

    """
  stderr = "retry-planner: \"limits.assumed_flake_rate\": must be at least 0 and less than 1\n"
  expect run("", input) == CommandResult { stdout }
  expect run("", input.replace("0.05", "0")) == CommandResult { stdout: at_zero }
  expect run("", input.replace("0.05", "1")) == CommandResult { exit_code: 2, stderr }

  // It gets no retry of its own, even where its maximum would allow one.
  expect run("", input.replace(`, "max_retries": 0`, "")) == CommandResult { stdout }
}

test "a stage that only unknown tests make flaky is retried" {
  input = `
    {"limits": {"bug_rate": 0.9, "miss_limit": 0.3, "budget_seconds": 1000, "max_test_retries": 0,
                "max_stage_retries": 1, "assumed_flake_rate": 0.1},
     "stages": [{"name": "fresh", "setup_seconds": 10, "tests": [
       {"name": "a", "seconds": 4},
       {"name": "b", "seconds": 6, "history": {"passes": 0, "fails": 0}}]}]}
    `
  stdout = """
                              Today   Planned
    Healthy build fails    19.0000%   3.6100%
    Healthy build passes   81.0000%  96.3900%
    Expected machine time  20.000 s  23.800 s

    Unknown: 2 tests with no history, counted above as failing 10.0000% of runs.

    Step  Add a retry to       Retries  Build fails      Time
       1  fresh (whole stage)        1      3.6100%  23.800 s

    Stage and test  Flake rate  Retries            Misses bug  Stopped by
    fresh                        0 -> 1                        max retries
      a                unknown        0  10.0000% -> 19.0000%  no history
      b                unknown        0  10.0000% -> 19.0000%  no history

    """
  expect run("", input) == CommandResult { stdout }
}

test "the assumed rate counts against the budget, and is quoted unrounded" {
  input = `
    {"limits": {"bug_rate": 0.9, "miss_limit": 0.3, "budget_seconds": 110, "max_test_retries": 2,
                "assumed_flake_rate": 0.1234567},
     "stages": [{"name": "api", "tests": [{"name": "new", "seconds": 100, "retries": 2}]}]}
    `
  stdout = """
                               Today    Planned
    Healthy build fails      0.1882%    0.1882%
    Healthy build passes    99.8118%   99.8118%
    Expected machine time  113.870 s  113.870 s

    Unknown: 1 test with no history, counted above as failing 12.34567% of runs.
    Over the budget: the expected time is more than 110.000 s.

    No retry can be added.

    Stage and test  Flake rate  Retries  Misses bug  Stopped by
    api                               0              max retries
      new              unknown        2    27.1000%  no history

    """
  expect run("", input) == CommandResult { exit_code: 1, stdout }
  expect run("", input.replace("0.1234567", "1e-16")).stdout
    .contains("failing 0.00000000000001% of runs.\n")
  expect run("", input.replace("0.1234567", "0.9999999999999999")).stdout
    .contains("failing 99.99999999999999% of runs.\n")
}

test "rebalancing counts the assumed rate too" {
  input = `
    {"limits": {"bug_rate": 0.9, "miss_limit": 0.3, "budget_seconds": 1000, "max_test_retries": 2,
                "assumed_flake_rate": 0.02},
     "stages": [{"name": "api", "setup_seconds": 5, "retries": 3, "tests": [
       {"name": "pay", "seconds": 10, "history": {"passes": 80, "fails": 20}, "retries": 1},
       {"name": "new", "seconds": 5, "max_retries": 0}]}]}
    `
  stdout = """
                              Today   Planned
    Healthy build fails     0.0012%   2.7840%
    Healthy build passes   99.9988%  97.2160%
    Expected machine time  23.384 s  22.400 s

    Unknown: 1 test with no history, counted above as failing 2.0000% of runs.

    First take away 4 retries, which leaves 21.6000% false failures and 20.000 s.

    Step  Add a retry to  Retries  Build fails      Time
       1  api / pay             1      5.9200%  22.000 s
       2  api / pay             2      2.7840%  22.400 s

    Stage and test  Flake rate  Retries                   Misses bug  Stopped by
    api                          3 -> 0                               max retries
      pay             20.0000%   1 -> 2  (over) 56.9533% -> 27.1000%  max retries
      new              unknown        0  (over) 34.3900% -> 10.0000%  no history

    """
  expect run("--rebalance", input) == CommandResult { stdout }
}

// README.md's warning quotes these figures.
test "an assumed rate that's too high can overspend the budget" {
  new_tests = List.filled_by(10, at => "\{\"name\": \"new{at}\", \"seconds\": 1}").join(", ")
  input = `
    {"limits": {"bug_rate": 0.9, "miss_limit": 0.3, "budget_seconds": 1000, "max_test_retries": 2,
                "assumed_flake_rate": 0.1},
     "stages": [{"name": "quick", "tests": [NEW]}, {"name": "slow", "tests": [
       {"name": "long", "seconds": 1000, "history": {"passes": 4, "fails": 1}, "retries": 0}]}]}
    `.replace("NEW", new_tests)
  planned = run("", input)
  expect planned.exit_code == 0
  expect planned.stdout.contains("Expected machine time  358.678 s  442.361 s\n")
  expect planned.stdout.contains("0 -> 2")

  really = run("", input.replace("0.1}", "0.01}").replace(`"retries": 0`, `"retries": 2`))
  expect really.exit_code == 1
  expect really.stdout.contains("Expected machine time  1131.434 s  1131.434 s\n")
}
