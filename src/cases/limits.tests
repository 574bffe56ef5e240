// Builds that already break the miss limit or the budget.
import server/scenarios { CommandResult }
import ../main { run, shop }

with scenarios

test "a limit that's already broken is reported, and exits with 1" {
  strict = run("", shop.replace("0.3", "0.15"))
  expect strict.exit_code == 1
  expect strict.stdout.contains("1 test would miss the bug more than 15.0000% of the time.\n")
  expect strict.stdout.contains("(over) 19.0000%")

  poor = run("", shop.replace("720", "600"))
  expect poor.exit_code == 1
  expect poor.stdout.contains("Over the budget: the expected time is more than 600.000 s.\n")
}

test "a warning doesn't round the limit that was broken" {
  // Today, login misses the bug exactly 19% of the time, and the build takes 673.78 seconds.
  expect run("", shop.replace("0.3", "0.1899999")).stdout
    .contains("1 test would miss the bug more than 18.99999% of the time.\n")
  expect run("", shop.replace("0.3", "0.0000001")).stdout
    .contains("6 tests would miss the bug more than 0.00001% of the time.\n")
  expect run("", shop.replace("720", "673.7799")).stdout
    .contains("the expected time is more than 673.7799 s.\n")
}

test "a build that's over its budget is brought within, by retries that save time" {
  input = `
    {"limits": {"bug_rate": 0.9, "miss_limit": 0.6, "budget_seconds": 160, "max_test_retries": 3},
     "stages": [{"name": "api", "setup_seconds": 100, "retries": 1, "tests": [
       {"name": "a", "seconds": 1, "history": {"passes": 1, "fails": 1}},
       {"name": "b", "seconds": 1, "history": {"passes": 1, "fails": 1}}]}]}
    `
  stdout = """
                               Today    Planned
    Healthy build fails     56.2500%    1.4664%
    Healthy build passes    43.7500%   98.5336%
    Expected machine time  178.500 s  116.313 s

    Step  Add a retry to  Retries  Build fails       Time
       1  api / a               1     39.0625%  166.562 s
       2  api / b               1     19.1406%  148.062 s
       3  api / a               2     11.8164%  138.742 s
       4  api / b               2      5.4932%  127.758 s
       5  api / a               3      3.2288%  122.245 s
       6  api / b               3      1.4664%  116.313 s

    Stage and test  Flake rate  Retries            Misses bug  Stopped by
    api                               1                        max retries
      a               50.0000%   0 -> 3  19.0000% -> 56.9533%  max retries
      b               50.0000%   0 -> 3  19.0000% -> 56.9533%  max retries

    """
  expect run("", input) == CommandResult { stdout }
}

test "a plan that saves time but ends over the budget warns, and exits with 1" {
  input = `
    {"limits": {"bug_rate": 0.9, "miss_limit": 0.6, "budget_seconds": 100, "max_test_retries": 2},
     "stages": [
       {"name": "api", "setup_seconds": 100, "retries": 1, "tests": [
         {"name": "a", "seconds": 1, "history": {"passes": 1, "fails": 1}},
         {"name": "b", "seconds": 1, "history": {"passes": 1, "fails": 1}}]},
       {"name": "ui", "tests": [
         {"name": "c", "seconds": 10, "history": {"passes": 90, "fails": 10}}]}]}
    `
  stdout = """
                               Today    Planned
    Healthy build fails     60.6250%   14.9438%
    Healthy build passes    39.3750%   85.0562%
    Expected machine time  182.875 s  137.208 s

    Over the budget: the expected time is more than 100.000 s.

    Step  Add a retry to  Retries  Build fails       Time
       1  api / a               1     45.1562%  172.656 s
       2  api / b               1     27.2266%  156.148 s
       3  api / a               2     20.6348%  147.561 s
       4  api / b               2     14.9438%  137.208 s

    Stage and test  Flake rate  Retries            Misses bug  Stopped by
    api                               1                        max retries
      a               50.0000%   0 -> 2  19.0000% -> 46.8559%  max retries
      b               50.0000%   0 -> 2  19.0000% -> 46.8559%  max retries
    ui                                0                        max retries
      c               10.0000%        0              10.0000%  budget

    """
  expect run("", input) == CommandResult { exit_code: 1, stdout }
}

test "over the budget, tests of 0 seconds get the retries that save time" {
  input = `
    {"limits": {"bug_rate": 0.9, "miss_limit": 0.5, "budget_seconds": 100, "max_test_retries": 2,
                "assumed_flake_rate": 0.1},
     "stages": [
       {"name": "a", "retries": 1, "tests": [
         {"name": "instant", "seconds": 0, "history": {"passes": 9, "fails": 1}},
         {"name": "new", "seconds": 100}]},
       {"name": "b", "retries": 1, "tests": [
         {"name": "instant", "seconds": 0, "history": {"passes": 4, "fails": 1}},
         {"name": "steady", "seconds": 50, "history": {"passes": 9, "fails": 0}}]}]}
    `
  stdout = """
                               Today    Planned
    Healthy build fails      7.4656%    1.0244%
    Healthy build passes    92.5344%   98.9756%
    Expected machine time  176.834 s  159.977 s

    Unknown: 1 test with no history, counted above as failing 10.0000% of runs.
    Over the budget: the expected time is more than 100.000 s.

    Step  Add a retry to  Retries  Build fails       Time
       1  b / instant           1      3.7642%  169.123 s
       2  a / instant           1      1.3462%  162.282 s
       3  a / instant           2      1.1765%  161.561 s
       4  b / instant           2      1.0244%  159.977 s

    Stage and test  Flake rate  Retries            Misses bug  Stopped by
    a                                 1                        max retries
      instant         10.0000%   0 -> 2  19.0000% -> 46.8559%  max retries
      new              unknown        0              19.0000%  no history
    b                                 1                        max retries
      instant         20.0000%   0 -> 2  19.0000% -> 46.8559%  max retries
      steady                0%        0              19.0000%  never fails

    """
  expect run("", input) == CommandResult { exit_code: 1, stdout }
}
