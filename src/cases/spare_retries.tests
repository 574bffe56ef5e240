// Which retries --rebalance takes from unknown tests, to keep the budget.
import server/scenarios { CommandResult }
import ../main { printed, run }

with scenarios

test "quick new tests keep their retries when a slow one's pay for the budget" {
  input = `
    {"limits": {"bug_rate": 0.9, "miss_limit": 0.3, "budget_seconds": 115, "max_test_retries": 2,
                "assumed_flake_rate": 0.1},
     "stages": [{"name": "a", "tests": [
       {"name": "slow", "seconds": 100, "retries": 2}, {"name": "q0", "seconds": 1, "retries": 2},
       {"name": "q1", "seconds": 1, "retries": 2}, {"name": "q2", "seconds": 1, "retries": 2},
       {"name": "q3", "seconds": 1, "retries": 2}, {"name": "q4", "seconds": 1, "retries": 2},
       {"name": "q5", "seconds": 1, "retries": 2}, {"name": "q6", "seconds": 1, "retries": 2},
       {"name": "q7", "seconds": 1, "retries": 2}, {"name": "q8", "seconds": 1, "retries": 2},
       {"name": "q9", "seconds": 1, "retries": 2}]}]}
    `
  stdout = """
                               Today    Planned
    Healthy build fails      1.0945%   10.8960%
    Healthy build passes    98.9055%   89.1040%
    Expected machine time  122.100 s  111.100 s

    Unknown: 11 tests with no history, counted above as failing 10.0000% of runs.

    First take away 2 retries, which leaves 10.8960% false failures and 111.100 s.

    No retry can be added.

    Stage and test  Flake rate  Retries            Misses bug  Stopped by
    a                                 0                        max retries
      slow             unknown   2 -> 0  27.1000% -> 10.0000%  no history
      q0               unknown        2              27.1000%  no history
      q1               unknown        2              27.1000%  no history
      q2               unknown        2              27.1000%  no history
      q3               unknown        2              27.1000%  no history
      q4               unknown        2              27.1000%  no history
      q5               unknown        2              27.1000%  no history
      q6               unknown        2              27.1000%  no history
      q7               unknown        2              27.1000%  no history
      q8               unknown        2              27.1000%  no history
      q9               unknown        2              27.1000%  no history

    """
  expect run("--rebalance", input) == CommandResult { stdout }
}

test "the slowest unknown test loses a retry first, in any stage" {
  input = `
    {"limits": {"bug_rate": 0.9, "miss_limit": 0.5, "budget_seconds": 415, "max_test_retries": 2,
                "assumed_flake_rate": 0.1},
     "stages": [
       {"name": "lint", "tests": [
         {"name": "quick", "seconds": 1, "retries": 1}]},
       {"name": "api", "setup_seconds": 300, "retries": 1, "keep_retries": true, "tests": [
         {"name": "middle", "seconds": 10, "retries": 1}]},
       {"name": "browser", "tests": [
         {"name": "slow", "seconds": 100, "retries": 1}]}]}
    `
  stdout = """
                               Today    Planned
    Healthy build fails      1.9998%   10.9089%
    Healthy build passes    98.0002%   89.0911%
    Expected machine time  420.958 s  411.059 s

    Unknown: 3 tests with no history, counted above as failing 10.0000% of runs.

    First take away 1 retry, which leaves 10.9089% false failures and 411.059 s.

    No retry can be added.

    Stage and test  Flake rate  Retries            Misses bug  Stopped by
    lint                              0                        max retries
      quick            unknown        1              19.0000%  no history
    api                               1                        max retries
      middle           unknown        1              34.3900%  no history
    browser                           0                        max retries
      slow             unknown   1 -> 0  19.0000% -> 10.0000%  no history

    """
  expect run("--rebalance", input) == CommandResult { stdout }
}

test "of tests that take as long, the later of those with the most retries loses one" {
  input = `
    {"limits": {"bug_rate": 0.9, "miss_limit": 0.3, "budget_seconds": 44.1, "max_test_retries": 2,
                "assumed_flake_rate": 0.1},
     "stages": [{"name": "a", "tests": [
       {"name": "first", "seconds": 10, "retries": 2},
       {"name": "second", "seconds": 10, "retries": 1},
       {"name": "third", "seconds": 10, "retries": 2},
       {"name": "fourth", "seconds": 10, "retries": 1}]}]}
    `
  report = `
    {"today": {"false_failure": {"exact": "218592199/10000000000", "rounded": 0.0218592199},
               "pass": {"exact": "9781407801/10000000000", "rounded": 0.9781407801},
               "seconds": {"exact": "221/5", "rounded": 44.2}},
     "planned": {"false_failure": {"exact": "30671299/1000000000", "rounded": 0.030671299},
                 "pass": {"exact": "969328701/1000000000", "rounded": 0.969328701},
                 "seconds": {"exact": "441/10", "rounded": 44.1}},
     "start": {"false_failure": {"exact": "30671299/1000000000", "rounded": 0.030671299},
               "pass": {"exact": "969328701/1000000000", "rounded": 0.969328701},
               "seconds": {"exact": "441/10", "rounded": 44.1},
               "retries_removed": 1},
     "unknown_tests": 4,
     "assumed_flake_rate": {"exact": "1/10", "rounded": 0.1},
     "tests_over_miss_limit": 0,
     "is_over_budget": false,
     "steps": [],
     "stages": [
       {"name": "a", "retries": {"today": 0, "planned": 0}, "stopped_by": "max_retries",
        "tests": [
         {"name": "first", "flake_rate": null, "retries": {"today": 2, "planned": 2},
          "miss_chance": {"today": {"exact": "271/1000", "rounded": 0.271},
                          "planned": {"exact": "271/1000", "rounded": 0.271}},
          "is_over_miss_limit": false, "stopped_by": "no_history"},
         {"name": "second", "flake_rate": null, "retries": {"today": 1, "planned": 1},
          "miss_chance": {"today": {"exact": "19/100", "rounded": 0.19},
                          "planned": {"exact": "19/100", "rounded": 0.19}},
          "is_over_miss_limit": false, "stopped_by": "no_history"},
         {"name": "third", "flake_rate": null, "retries": {"today": 2, "planned": 1},
          "miss_chance": {"today": {"exact": "271/1000", "rounded": 0.271},
                          "planned": {"exact": "19/100", "rounded": 0.19}},
          "is_over_miss_limit": false, "stopped_by": "no_history"},
         {"name": "fourth", "flake_rate": null, "retries": {"today": 1, "planned": 1},
          "miss_chance": {"today": {"exact": "19/100", "rounded": 0.19},
                          "planned": {"exact": "19/100", "rounded": 0.19}},
          "is_over_miss_limit": false, "stopped_by": "no_history"}]}]}
    `
  expect run("--json --rebalance", input) == CommandResult { stdout: printed(report) }
}

test "a marked unknown test keeps its retries, and the next slowest loses one" {
  input = `
    {"limits": {"bug_rate": 0.9, "miss_limit": 0.3, "budget_seconds": 167.5, "max_test_retries": 2,
                "assumed_flake_rate": 0.1},
     "stages": [{"name": "a", "tests": [
       {"name": "marked", "seconds": 100, "retries": 2, "keep_retries": true},
       {"name": "middle", "seconds": 50, "retries": 2},
       {"name": "quick", "seconds": 1, "retries": 2}]}]}
    `
  stdout = """
                               Today    Planned
    Healthy build fails      0.2997%    1.1979%
    Healthy build passes    99.7003%   98.8021%
    Expected machine time  167.610 s  167.110 s

    Unknown: 3 tests with no history, counted above as failing 10.0000% of runs.

    First take away 1 retry, which leaves 1.1979% false failures and 167.110 s.

    No retry can be added.

    Stage and test  Flake rate  Retries            Misses bug  Stopped by
    a                                 0                        max retries
      marked           unknown        2              27.1000%  no history
      middle           unknown   2 -> 1  27.1000% -> 19.0000%  no history
      quick            unknown        2              27.1000%  no history

    """
  expect run("--rebalance", input) == CommandResult { stdout }
}

test "an unrelated mark doesn't leave the build over its budget" {
  input = `
    {"limits": {"bug_rate": 0.9, "miss_limit": 0.3, "budget_seconds": 105, "max_test_retries": 2,
                "assumed_flake_rate": 0.1},
     "stages": [{"name": "a", "tests": [
       {"name": "new", "seconds": 100, "retries": 2},
       {"name": "steady", "seconds": 1, "keep_retries": true, "history": {"passes": 9, "fails": 0}}]}]}
    `
  stdout = """
                               Today    Planned
    Healthy build fails      0.1000%   10.0000%
    Healthy build passes    99.9000%   90.0000%
    Expected machine time  112.000 s  101.000 s

    Unknown: 1 test with no history, counted above as failing 10.0000% of runs.

    First take away 2 retries, which leaves 10.0000% false failures and 101.000 s.

    No retry can be added.

    Stage and test  Flake rate  Retries            Misses bug  Stopped by
    a                                 0                        max retries
      new              unknown   2 -> 0  27.1000% -> 10.0000%  no history
      steady                0%        0              10.0000%  never fails

    """
  expect run("--rebalance", input) == CommandResult { stdout }
}

test "no spare retry is taken if the budget would be broken without any" {
  input = `
    {"limits": {"bug_rate": 0.9, "miss_limit": 0.3, "budget_seconds": 105, "max_test_retries": 2,
                "assumed_flake_rate": 0.1},
     "stages": [{"name": "a", "tests": [
       {"name": "marked", "seconds": 100, "retries": 2, "keep_retries": true},
       {"name": "quick", "seconds": 1, "retries": 2}]}]}
    `
  stdout = """
                               Today    Planned
    Healthy build fails      0.1999%    0.1999%
    Healthy build passes    99.8001%   99.8001%
    Expected machine time  112.110 s  112.110 s

    Unknown: 2 tests with no history, counted above as failing 10.0000% of runs.
    Over the budget: the expected time is more than 105.000 s.

    No retry is taken away.

    No retry can be added.

    Stage and test  Flake rate  Retries  Misses bug  Stopped by
    a                                 0              max retries
      marked           unknown        2    27.1000%  no history
      quick            unknown        2    27.1000%  no history

    """
  expect run("--rebalance", input) == CommandResult { exit_code: 1, stdout }
}

test "spare retries stop going at the first fit, though the next would add time" {
  input = `
    {"limits": {"bug_rate": 0.9, "miss_limit": 0.5, "budget_seconds": 200, "max_test_retries": 2,
                "assumed_flake_rate": 0.5},
     "stages": [
       {"name": "first", "setup_seconds": 100, "retries": 1, "keep_retries": true, "tests": [
         {"name": "a", "seconds": 9, "retries": 1}]},
       {"name": "later", "tests": [
         {"name": "b", "seconds": 10, "retries": 1}, {"name": "c", "seconds": 8, "retries": 1},
         {"name": "d", "seconds": 8, "retries": 1}, {"name": "e", "seconds": 8, "retries": 1},
         {"name": "f", "seconds": 8, "retries": 1}]}]}
    `
  stdout = """
                               Today    Planned
    Healthy build fails     77.7527%   85.1685%
    Healthy build passes    22.2473%   14.8315%
    Expected machine time  200.938 s  196.250 s

    Unknown: 6 tests with no history, counted above as failing 50.0000% of runs.

    First take away 1 retry, which leaves 85.1685% false failures and 196.250 s.

    No retry can be added.

    Stage and test  Flake rate  Retries            Misses bug  Stopped by
    first                             1                        max retries
      a                unknown        1              34.3900%  no history
    later                             0                        max retries
      b                unknown   1 -> 0  19.0000% -> 10.0000%  no history
      c                unknown        1              19.0000%  no history
      d                unknown        1              19.0000%  no history
      e                unknown        1              19.0000%  no history
      f                unknown        1              19.0000%  no history

    """
  expect run("--rebalance", input) == CommandResult { stdout }
}
