// What --rebalance takes away, and which of its two plans it keeps.
import server/scenarios { CommandResult }
import ../main { run }

with scenarios

test "rebalancing takes away retries that hide bugs, and plans from there" {
  input = `
    {"limits": {"bug_rate": 0.9, "miss_limit": 0.3, "budget_seconds": 1000,
                "max_test_retries": 3, "max_stage_retries": 1},
     "stages": [
       {"name": "unit", "retries": 1, "tests": [
         {"name": "cart", "seconds": 10, "history": {"passes": 100, "fails": 0}, "retries": 2},
         {"name": "clock", "seconds": 2, "history": {"passes": 90, "fails": 10}, "retries": 2}]},
       {"name": "ui", "setup_seconds": 20, "retries": 1, "tests": [
         {"name": "login", "seconds": 40, "history": {"passes": 80, "fails": 20}, "retries": 2}]}]}
    `
  stdout = """
                              Today   Planned
    Healthy build fails     0.0065%   0.8992%
    Healthy build passes   99.9935%  99.1008%
    Expected machine time  82.389 s  81.750 s

    First take away 8 retries, which leaves 28.0000% false failures and 66.000 s.

    Step  Add a retry to  Retries  Build fails      Time
       1  ui / login            1     13.6000%  73.200 s
       2  unit / clock          1      4.9600%  79.520 s
       3  ui / login            2      1.7920%  81.104 s
       4  unit / clock          2      0.8992%  81.750 s

    Stage and test  Flake rate  Retries                   Misses bug  Stopped by
    unit                         1 -> 0                               miss limit
      cart                  0%   2 -> 0  (over) 46.8559% -> 10.0000%  never fails
      clock           10.0000%        2  (over) 46.8559% -> 27.1000%  miss limit
    ui                           1 -> 0                               miss limit
      login           20.0000%        2  (over) 46.8559% -> 27.1000%  miss limit

    """
  expect run("--rebalance", input) == CommandResult { stdout }
}

test "marks and unknown tests keep retries, and only matter when rebalancing" {
  input = `
    {"limits": {"bug_rate": 0.9, "miss_limit": 0.3, "budget_seconds": 1000, "max_test_retries": 3},
     "stages": [{"name": "api", "retries": 1, "tests": [
       {"name": "new", "seconds": 4, "retries": 3},
       {"name": "pay", "seconds": 10, "history": {"passes": 90, "fails": 10}, "retries": 3,
        "keep_retries": true},
       {"name": "mail", "seconds": 5, "history": {"passes": 80, "fails": 20}, "retries": 1,
        "keep_retries": true},
       {"name": "list", "seconds": 2, "history": {"passes": 50, "fails": 0}, "retries": 1,
        "keep_retries": false}]}]}
    `
  rebalanced = """
                              Today   Planned
    Healthy build fails     0.1608%   0.8099%
    Healthy build passes   99.8392%  99.1901%
    Expected machine time  24.037 s  23.310 s

    Unknown: 1 test with no history, counted above as passing first time.
    Over the limit: 1 test would miss the bug more than 30.0000% of the time.

    First take away 3 retries, which leaves 4.0096% false failures and 23.110 s.

    Step  Add a retry to  Retries  Build fails      Time
       1  api / mail            2      0.8099%  23.310 s

    Stage and test  Flake rate  Retries                          Misses bug  Stopped by
    api                          1 -> 0                                      max retries
      new              unknown   3 -> 2         (over) 56.9533% -> 27.1000%  no history
      pay             10.0000%        3  (over) 56.9533% -> (over) 34.3900%  max retries
      mail            20.0000%   1 -> 2         (over) 34.3900% -> 27.1000%  miss limit
      list                  0%   1 -> 0         (over) 34.3900% -> 10.0000%  never fails

    """
  ordinary = """
                              Today   Planned
    Healthy build fails     0.1608%   0.1608%
    Healthy build passes   99.8392%  99.8392%
    Expected machine time  24.037 s  24.037 s

    Unknown: 1 test with no history, counted above as passing first time.
    Over the limit: 4 tests would miss the bug more than 30.0000% of the time.

    No retry can be added.

    Stage and test  Flake rate  Retries       Misses bug  Stopped by
    api                               1                   max retries
      new              unknown        3  (over) 56.9533%  no history
      pay             10.0000%        3  (over) 56.9533%  max retries
      mail            20.0000%        1  (over) 34.3900%  miss limit
      list                  0%        1  (over) 34.3900%  never fails

    """
  expect run("--rebalance", input) == CommandResult { exit_code: 1, stdout: rebalanced }
  expect run("", input) == CommandResult { exit_code: 1, stdout: ordinary }
}

test "rebalancing gets within the budget, even with more false failures" {
  input = `
    {"limits": {"bug_rate": 0.9, "miss_limit": 0.3, "budget_seconds": 115, "max_test_retries": 3},
     "stages": [{"name": "ui", "tests": [
       {"name": "slow", "seconds": 100, "history": {"passes": 80, "fails": 20}, "retries": 1},
       {"name": "quick", "seconds": 10, "history": {"passes": 90, "fails": 10}}]}]}
    `
  stdout = """
                               Today    Planned
    Healthy build fails     13.6000%   20.0800%
    Healthy build passes    86.4000%   79.9200%
    Expected machine time  130.000 s  111.100 s

    First take away 1 retry, which leaves 28.0000% false failures and 110.000 s.

    Step  Add a retry to  Retries  Build fails       Time
       1  ui / quick            1     20.8000%  111.000 s
       2  ui / quick            2     20.0800%  111.100 s

    Stage and test  Flake rate  Retries            Misses bug  Stopped by
    ui                                0                        max retries
      slow            20.0000%   1 -> 0  19.0000% -> 10.0000%  budget
      quick           10.0000%   0 -> 2  10.0000% -> 27.1000%  miss limit

    """
  expect run("--rebalance", input) == CommandResult { stdout }
}

test "the ordinary plan is kept when it has fewer false failures" {
  input = `
    {"limits": {"bug_rate": 0.9, "miss_limit": 0.3, "budget_seconds": 1000, "max_test_retries": 1},
     "stages": [{"name": "ui", "tests": [
       {"name": "a", "seconds": 10, "history": {"passes": 50, "fails": 50}, "retries": 2},
       {"name": "b", "seconds": 10, "history": {"passes": 90, "fails": 10}}]}]}
    `
  stdout = """
                              Today   Planned
    Healthy build fails    21.2500%  13.3750%
    Healthy build passes   78.7500%  86.6250%
    Expected machine time  27.500 s  28.500 s

    No retry is taken away.

    Step  Add a retry to  Retries  Build fails      Time
       1  ui / b                1     13.3750%  28.500 s

    Stage and test  Flake rate  Retries            Misses bug  Stopped by
    ui                                0                        max retries
      a               50.0000%        2              27.1000%  max retries
      b               10.0000%   0 -> 1  10.0000% -> 19.0000%  max retries

    """
  expect run("--rebalance", input) == CommandResult { stdout }
}

test "the ordinary plan is kept when the fresh one is over the budget and slower" {
  input = `
    {"limits": {"bug_rate": 0.9, "miss_limit": 0.35, "budget_seconds": 120, "max_test_retries": 3},
     "stages": [{"name": "api", "setup_seconds": 100, "retries": 1, "keep_retries": true, "tests": [
       {"name": "a", "seconds": 1, "history": {"passes": 1, "fails": 1}, "retries": 2}]}]}
    `
  stdout = """
                               Today    Planned
    Healthy build fails      1.5625%    1.5625%
    Healthy build passes    98.4375%   98.4375%
    Expected machine time  114.469 s  114.469 s

    Over the limit: 1 test would miss the bug more than 35.0000% of the time.

    No retry is taken away.

    No retry can be added.

    Stage and test  Flake rate  Retries       Misses bug  Stopped by
    api                               1                   max retries
      a               50.0000%        2  (over) 46.8559%  miss limit

    """
  expect run("--rebalance", input) == CommandResult { exit_code: 1, stdout }
}

test "a stage of unknown tests, and a test that passed once, lose their retries" {
  input = `
    {"limits": {"bug_rate": 0.9, "miss_limit": 0.3, "budget_seconds": 1000,
                "max_test_retries": 2, "max_stage_retries": 1},
     "stages": [
       {"name": "new", "retries": 1, "tests": [{"name": "a", "seconds": 4}]},
       {"name": "old", "tests": [
         {"name": "ran once", "seconds": 5, "history": {"passes": 1, "fails": 0}, "retries": 2},
         {"name": "never ran", "seconds": 6, "retries": 2}]}]}
    `
  stdout = """
                              Today   Planned
    Healthy build fails          0%        0%
    Healthy build passes       100%      100%
    Expected machine time  15.000 s  15.000 s

    Unknown: 2 tests with no history, counted above as passing first time.

    First take away 3 retries, which leaves 0% false failures and 15.000 s.

    No retry can be added.

    Stage and test  Flake rate  Retries            Misses bug  Stopped by
    new                          1 -> 0                        no history
      a                unknown        0  19.0000% -> 10.0000%  no history
    old                               0                        no history
      ran once              0%   2 -> 0  27.1000% -> 10.0000%  never fails
      never ran        unknown        2              27.1000%  no history

    """
  expect run("--rebalance", input) == CommandResult { stdout }
}

test "rebalancing gets no closer to a miss limit that's out of reach" {
  input = `
    {"limits": {"bug_rate": 0.5, "miss_limit": 0.3, "budget_seconds": 1000, "max_test_retries": 2},
     "stages": [{"name": "api", "retries": 1, "tests": [
       {"name": "pay", "seconds": 10, "history": {"passes": 9, "fails": 1}, "retries": 2}]}]}
    `
  stdout = """
                              Today   Planned
    Healthy build fails     0.0001%   0.0001%
    Healthy build passes   99.9999%  99.9999%
    Expected machine time  11.111 s  11.111 s

    Over the limit: 1 test would miss the bug more than 30.0000% of the time.

    No retry is taken away.

    No retry can be added.

    Stage and test  Flake rate  Retries       Misses bug  Stopped by
    api                               1                   max retries
      pay             10.0000%        2  (over) 98.4375%  max retries

    """
  expect run("--rebalance", input) == CommandResult { exit_code: 1, stdout }
}
