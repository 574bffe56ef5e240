// These tests run the real main on a simulated machine.
import json
import server/scenarios { CommandResult, run_command }

const shop: Str = embed "../examples/shop.json"
const shop_report: Str = embed "../examples/shop.txt"

with scenarios

// Runs the command once, on a new machine that has only these files.
fn run(arguments: Str, input: Str = "", files: [(Str, [u8])] = []) -> CommandResult {
  var result: CommandResult? = none
  scenarios.run(main, autostart: false, files: files, () => {
    result = run_command(arguments, input: input)
  })

  result else panic("the command ran")
}

test "the example, from a file or from standard input" {
  expect run("shop.json", files: [("shop.json", shop)]) == CommandResult { stdout: shop_report }
  expect run("", shop) == CommandResult { stdout: shop_report }
  expect run("-", shop) == CommandResult { stdout: shop_report }
}

test "a limit that's already broken is reported, and exits with 1" {
  strict = run("", shop.replace("0.3", "0.15"))
  expect strict.exit_code == 1
  expect strict.stdout.contains("1 test would miss the bug more than 15.0000% of the time.\n")
  expect strict.stdout.contains("(over) 19.0000%")

  poor = run("", shop.replace("720", "600"))
  expect poor.exit_code == 1
  expect poor.stdout.contains("Over the budget: the expected time is more than 600.000 s.\n")
}

test "a build that's over its budget is brought within, by retries that save time" {
  input = `
    {"limits": {"bug_rate": 0.9, "miss_limit": 0.6, "budget_seconds": 160, "max_test_retries": 3},
     "stages": [{"name": "api", "setup_seconds": 100, "retries": 1, "tests": [
       {"name": "a", "seconds": 1, "history": {"passes": 1, "fails": 1}},
       {"name": "b", "seconds": 1, "history": {"passes": 1, "fails": 1}}]}]}
    `
  stdout = """
                               Today    Planned
    Healthy build fails     56.2500%    1.4664%
    Healthy build passes    43.7500%   98.5336%
    Expected machine time  178.500 s  116.313 s

    Step  Add a retry to  Retries  Build fails       Time
       1  api / a               1     39.0625%  166.562 s
       2  api / b               1     19.1406%  148.062 s
       3  api / a               2     11.8164%  138.742 s
       4  api / b               2      5.4932%  127.758 s
       5  api / a               3      3.2288%  122.245 s
       6  api / b               3      1.4664%  116.313 s

    Stage and test  Flake rate  Retries            Misses bug  Stopped by
    api                               1                        max retries
      a               50.0000%   0 -> 3  19.0000% -> 56.9533%  max retries
      b               50.0000%   0 -> 3  19.0000% -> 56.9533%  max retries

    """
  expect run("", input) == CommandResult { stdout }
}

test "a plan that saves time but ends over the budget warns, and exits with 1" {
  input = `
    {"limits": {"bug_rate": 0.9, "miss_limit": 0.6, "budget_seconds": 100, "max_test_retries": 2},
     "stages": [
       {"name": "api", "setup_seconds": 100, "retries": 1, "tests": [
         {"name": "a", "seconds": 1, "history": {"passes": 1, "fails": 1}},
         {"name": "b", "seconds": 1, "history": {"passes": 1, "fails": 1}}]},
       {"name": "ui", "tests": [
         {"name": "c", "seconds": 10, "history": {"passes": 90, "fails": 10}}]}]}
    `
  stdout = """
                               Today    Planned
    Healthy build fails     60.6250%   14.9438%
    Healthy build passes    39.3750%   85.0562%
    Expected machine time  182.875 s  137.208 s

    Over the budget: the expected time is more than 100.000 s.

    Step  Add a retry to  Retries  Build fails       Time
       1  api / a               1     45.1562%  172.656 s
       2  api / b               1     27.2266%  156.148 s
       3  api / a               2     20.6348%  147.561 s
       4  api / b               2     14.9438%  137.208 s

    Stage and test  Flake rate  Retries            Misses bug  Stopped by
    api                               1                        max retries
      a               50.0000%   0 -> 2  19.0000% -> 46.8559%  max retries
      b               50.0000%   0 -> 2  19.0000% -> 46.8559%  max retries
    ui                                0                        max retries
      c               10.0000%        0              10.0000%  budget

    """
  expect run("", input) == CommandResult { exit_code: 1, stdout }
}

test "a warning doesn't round the limit that was broken" {
  // Today, login misses the bug exactly 19% of the time, and the build takes 673.78 seconds.
  expect run("", shop.replace("0.3", "0.1899999")).stdout
    .contains("1 test would miss the bug more than 18.99999% of the time.\n")
  expect run("", shop.replace("0.3", "0.0000001")).stdout
    .contains("6 tests would miss the bug more than 0.00001% of the time.\n")
  expect run("", shop.replace("720", "673.7799")).stdout
    .contains("the expected time is more than 673.7799 s.\n")
}

test "a test that never passed is called broken" {
  report = run("", shop.replace("480", "0")).stdout
  expect report.contains("Broken: 1 test never passed, so no retry can help.\n")
  expect report.contains("No retry can be added.\n") and report.contains("broken build\n")
}

test "a broken test exits with 4 after either report, even over a limit" {
  input = `
    {"limits": {"bug_rate": 0.9, "miss_limit": 0.3, "budget_seconds": 2, "max_test_retries": 3},
     "stages": [{"name": "unit", "tests": [
       {"name": "old", "seconds": 2, "history": {"passes": 90, "fails": 10}},
       {"name": "new", "seconds": 1, "history": {"passes": 0, "fails": 1}}]}]}
    `
  stdout = """
                             Today  Planned
    Healthy build fails       100%     100%
    Healthy build passes        0%       0%
    Expected machine time  3.000 s  3.000 s

    Broken: 1 test never passed, so no retry can help.
    Over the budget: the expected time is more than 2.000 s.

    No retry can be added.

    Stage and test  Flake rate  Retries  Misses bug  Stopped by
    unit                              0              never passes
      old             10.0000%        0    10.0000%  broken build
      new                 100%        0    10.0000%  never passes

    """
  expect run("", input) == CommandResult { exit_code: 4, stdout }

  within_limits = run("--json", shop.replace("480", "0"))
  expect within_limits.exit_code == 4
  expect not json.parse(within_limits.stdout).at("is_over_budget").bool()

  // A test that has never run isn't broken.
  expect run("", shop.replace("500", "0")).exit_code == 0
}

test "a whole stage is retried when its tests may not be" {
  input = shop.replace(`"max_test_retries": 3`, `"max_test_retries": 0`).replace("720", "900")
  expect run("", input.replace("0.3", "0.35")).stdout
    .contains("   1  browser (whole stage)        1      6.0370%  ")
}

test "tests are retried in place of their stage, when that ends better" {
  input = `
    {"limits": {"bug_rate": 0.9, "miss_limit": 0.3, "budget_seconds": 1000,
                "max_test_retries": 3, "max_stage_retries": 1},
     "stages": [{"name": "ui", "tests": [
       {"name": "a", "seconds": 10, "history": {"passes": 90, "fails": 10}},
       {"name": "b", "seconds": 10, "history": {"passes": 90, "fails": 10}},
       {"name": "c", "seconds": 10, "history": {"passes": 90, "fails": 10}},
       {"name": "d", "seconds": 10, "history": {"passes": 90, "fails": 10}},
       {"name": "e", "seconds": 10, "history": {"passes": 90, "fails": 10}}]}]}
    `
  stdout = """
                              Today   Planned
    Healthy build fails    40.9510%   0.4990%
    Healthy build passes   59.0490%  99.5010%
    Expected machine time  50.000 s  55.500 s

    Step  Add a retry to  Retries  Build fails      Time
       1  ui / a                1     35.0461%  51.000 s
       2  ui / b                1     28.5507%  52.000 s
       3  ui / c                1     21.4058%  53.000 s
       4  ui / d                1     13.5464%  54.000 s
       5  ui / e                1      4.9010%  55.000 s
       6  ui / a                2      4.0365%  55.100 s
       7  ui / b                2      3.1641%  55.200 s
       8  ui / c                2      2.2837%  55.300 s
       9  ui / d                2      1.3954%  55.400 s
      10  ui / e                2      0.4990%  55.500 s

    Stage and test  Flake rate  Retries            Misses bug  Stopped by
    ui                                0                        miss limit
      a               10.0000%   0 -> 2  10.0000% -> 27.1000%  miss limit
      b               10.0000%   0 -> 2  10.0000% -> 27.1000%  miss limit
      c               10.0000%   0 -> 2  10.0000% -> 27.1000%  miss limit
      d               10.0000%   0 -> 2  10.0000% -> 27.1000%  miss limit
      e               10.0000%   0 -> 2  10.0000% -> 27.1000%  miss limit

    """
  expect run("", input) == CommandResult { stdout }
}

test "a stage is retried in place of its tests, when that ends better" {
  input = `
    {"limits": {"bug_rate": 0.9, "miss_limit": 0.3, "budget_seconds": 1000,
                "max_test_retries": 3, "max_stage_retries": 1},
     "stages": [{"name": "ui", "setup_seconds": 5, "tests": [
       {"name": "a", "seconds": 10, "history": {"passes": 99, "fails": 1}},
       {"name": "b", "seconds": 10, "history": {"passes": 80, "fails": 20}, "max_retries": 0}]}]}
    `
  stdout = """
                              Today   Planned
    Healthy build fails    20.8000%   4.3264%
    Healthy build passes   79.2000%  95.6736%
    Expected machine time  25.000 s  30.200 s

    Step  Add a retry to    Retries  Build fails      Time
       1  ui (whole stage)        1      4.3264%  30.200 s

    Stage and test  Flake rate  Retries            Misses bug  Stopped by
    ui                           0 -> 1                        max retries
      a                1.0000%        0  10.0000% -> 19.0000%  miss limit
      b               20.0000%        0  10.0000% -> 19.0000%  max retries

    """
  expect run("", input) == CommandResult { stdout }
}

test "the second order retries a stage once no test's retry is left" {
  input = `
    {"limits": {"bug_rate": 0.9, "miss_limit": 0.3, "budget_seconds": 1000,
                "max_test_retries": 3, "max_stage_retries": 1},
     "stages": [
       {"name": "ui", "tests": [
         {"name": "a", "seconds": 10, "history": {"passes": 90, "fails": 10}},
         {"name": "b", "seconds": 10, "history": {"passes": 90, "fails": 10}},
         {"name": "c", "seconds": 10, "history": {"passes": 90, "fails": 10}}]},
       {"name": "deploy", "setup_seconds": 30, "tests": [
         {"name": "smoke", "seconds": 20, "history": {"passes": 95, "fails": 5},
          "max_retries": 0}]}]}
    `
  stdout = """
                              Today   Planned
    Healthy build fails    30.7450%   0.5490%
    Healthy build passes   69.2550%  99.4510%
    Expected machine time  66.450 s  85.643 s

    Step  Add a retry to        Retries  Build fails      Time
       1  ui / a                      1     23.8195%  71.095 s
       2  ui / b                      1     16.2014%  76.104 s
       3  ui / c                      1      7.8216%  81.515 s
       4  ui / a                      2      6.9836%  82.056 s
       5  ui / b                      2      6.1380%  82.601 s
       6  ui / c                      2      5.2847%  83.150 s
       7  deploy (whole stage)        1      0.5490%  85.643 s

    Stage and test  Flake rate  Retries            Misses bug  Stopped by
    ui                                0                        miss limit
      a               10.0000%   0 -> 2  10.0000% -> 27.1000%  miss limit
      b               10.0000%   0 -> 2  10.0000% -> 27.1000%  miss limit
      c               10.0000%   0 -> 2  10.0000% -> 27.1000%  miss limit
    deploy                       0 -> 1                        max retries
      smoke            5.0000%        0  10.0000% -> 19.0000%  max retries

    """
  expect run("", input) == CommandResult { stdout }
}

test "a name can't send escape codes to the terminal" {
  report = run("", shop.replace("clock", `\u001b[2J`)).stdout
  expect report.contains("[2J") and not report.bytes.has(27)
}

test "bad input exits with 2, and prints no report" {
  expect run("x")
    == CommandResult { exit_code: 2, stderr: "retry-planner: \"x\": no such file or folder\n" }
  expect run("", shop.replace("0.9", "90")) == CommandResult {
    exit_code: 2,
    stderr: "retry-planner: \"limits.bug_rate\": must be from 0 to 1\n",
  }

  expect run("--fast").exit_code == 2
}

test "measured times are rounded, so a retry can meet the budget exactly" {
  input = `
    {"limits": {"bug_rate": 0.9, "miss_limit": 0.3, "budget_seconds": 1.03,
                "max_test_retries": 100},
     "stages": [{"name": "unit", "setup_seconds": 0.7000000005, "tests": [
       {"name": "a", "seconds": 0.30000000000000004, "history": {"passes": 9, "fails": 1}}]}]}
    `
  stdout = """
                              Today   Planned
    Healthy build fails    10.0000%   1.0000%
    Healthy build passes   90.0000%  99.0000%
    Expected machine time   1.000 s   1.030 s

    Step  Add a retry to  Retries  Build fails     Time
       1  unit / a              1      1.0000%  1.030 s

    Stage and test  Flake rate  Retries            Misses bug  Stopped by
    unit                              0                        max retries
      a               10.0000%   0 -> 1  10.0000% -> 19.0000%  budget

    """
  expect run("", input) == CommandResult { stdout }
}

test "more than 100 retries is bad input" {
  input = `
    {"limits": {"bug_rate": 0.9, "miss_limit": 0.3, "budget_seconds": 1000, "max_test_retries": 3},
     "stages": [{"name": "unit", "tests": [
       {"name": "a", "seconds": 1, "history": {"passes": 9, "fails": 1}, "retries": 101}]}]}
    `
  expect run("", input) == CommandResult {
    exit_code: 2,
    stderr: "retry-planner: \"stages[0].tests[0].retries\": must be 0 to 100\n",
  }
}

test "--json has the exact fractions, and null for what's unknown" {
  report = json.parse(run("shop.json --json", files: [("shop.json", shop)]).stdout)

  // 0.96 * (1 - 0.15 * 0.15) * 0.92 * 0.95 is 0.8201616.
  expect report.at("today").at("pass").json() == `{"exact":"512601/625000","rounded":0.8201616}`
  expect report.at("steps").item(0).json()
    == `{"stage":"browser","test":"search","retries":1,`
      + `"false_failure":0.114225472,"seconds":682.996}`

  expect not report.root().json().contains(`"start"`)

  coupons = report.at("stages").item(0).at("tests").item(2)
  expect coupons.at("flake_rate").json() == "null"
  expect coupons.at("stopped_by").text() == "no_history"
}

test "rebalancing takes away retries that hide bugs, and plans from there" {
  input = `
    {"limits": {"bug_rate": 0.9, "miss_limit": 0.3, "budget_seconds": 1000,
                "max_test_retries": 3, "max_stage_retries": 1},
     "stages": [
       {"name": "unit", "retries": 1, "tests": [
         {"name": "cart", "seconds": 10, "history": {"passes": 100, "fails": 0}, "retries": 2},
         {"name": "clock", "seconds": 2, "history": {"passes": 90, "fails": 10}, "retries": 2}]},
       {"name": "ui", "setup_seconds": 20, "retries": 1, "tests": [
         {"name": "login", "seconds": 40, "history": {"passes": 80, "fails": 20}, "retries": 2}]}]}
    `
  stdout = """
                              Today   Planned
    Healthy build fails     0.0065%   0.8992%
    Healthy build passes   99.9935%  99.1008%
    Expected machine time  82.389 s  81.750 s

    First take away 8 retries, which leaves 28.0000% false failures and 66.000 s.

    Step  Add a retry to  Retries  Build fails      Time
       1  ui / login            1     13.6000%  73.200 s
       2  unit / clock          1      4.9600%  79.520 s
       3  ui / login            2      1.7920%  81.104 s
       4  unit / clock          2      0.8992%  81.750 s

    Stage and test  Flake rate  Retries                   Misses bug  Stopped by
    unit                         1 -> 0                               miss limit
      cart                  0%   2 -> 0  (over) 46.8559% -> 10.0000%  never fails
      clock           10.0000%        2  (over) 46.8559% -> 27.1000%  miss limit
    ui                           1 -> 0                               miss limit
      login           20.0000%        2  (over) 46.8559% -> 27.1000%  miss limit

    """
  expect run("--rebalance", input) == CommandResult { stdout }
}

test "marks and unknown tests keep retries, and only matter when rebalancing" {
  input = `
    {"limits": {"bug_rate": 0.9, "miss_limit": 0.3, "budget_seconds": 1000, "max_test_retries": 3},
     "stages": [{"name": "api", "retries": 1, "tests": [
       {"name": "new", "seconds": 4, "retries": 3},
       {"name": "pay", "seconds": 10, "history": {"passes": 90, "fails": 10}, "retries": 3,
        "keep_retries": true},
       {"name": "mail", "seconds": 5, "history": {"passes": 80, "fails": 20}, "retries": 1,
        "keep_retries": true},
       {"name": "list", "seconds": 2, "history": {"passes": 50, "fails": 0}, "retries": 1,
        "keep_retries": false}]}]}
    `
  rebalanced = """
                              Today   Planned
    Healthy build fails     0.1608%   0.8099%
    Healthy build passes   99.8392%  99.1901%
    Expected machine time  24.037 s  23.310 s

    Unknown: 1 test with no history, counted above as passing first time.
    Over the limit: 1 test would miss the bug more than 30.0000% of the time.

    First take away 3 retries, which leaves 4.0096% false failures and 23.110 s.

    Step  Add a retry to  Retries  Build fails      Time
       1  api / mail            2      0.8099%  23.310 s

    Stage and test  Flake rate  Retries                          Misses bug  Stopped by
    api                          1 -> 0                                      max retries
      new              unknown   3 -> 2         (over) 56.9533% -> 27.1000%  no history
      pay             10.0000%        3  (over) 56.9533% -> (over) 34.3900%  max retries
      mail            20.0000%   1 -> 2         (over) 34.3900% -> 27.1000%  miss limit
      list                  0%   1 -> 0         (over) 34.3900% -> 10.0000%  never fails

    """
  ordinary = """
                              Today   Planned
    Healthy build fails     0.1608%   0.1608%
    Healthy build passes   99.8392%  99.8392%
    Expected machine time  24.037 s  24.037 s

    Unknown: 1 test with no history, counted above as passing first time.
    Over the limit: 4 tests would miss the bug more than 30.0000% of the time.

    No retry can be added.

    Stage and test  Flake rate  Retries       Misses bug  Stopped by
    api                               1                   max retries
      new              unknown        3  (over) 56.9533%  no history
      pay             10.0000%        3  (over) 56.9533%  max retries
      mail            20.0000%        1  (over) 34.3900%  miss limit
      list                  0%        1  (over) 34.3900%  never fails

    """
  expect run("--rebalance", input) == CommandResult { exit_code: 1, stdout: rebalanced }
  expect run("", input) == CommandResult { exit_code: 1, stdout: ordinary }
}

test "rebalancing gets within the budget, even with more false failures" {
  input = `
    {"limits": {"bug_rate": 0.9, "miss_limit": 0.3, "budget_seconds": 115, "max_test_retries": 3},
     "stages": [{"name": "ui", "tests": [
       {"name": "slow", "seconds": 100, "history": {"passes": 80, "fails": 20}, "retries": 1},
       {"name": "quick", "seconds": 10, "history": {"passes": 90, "fails": 10}}]}]}
    `
  stdout = """
                               Today    Planned
    Healthy build fails     13.6000%   20.0800%
    Healthy build passes    86.4000%   79.9200%
    Expected machine time  130.000 s  111.100 s

    First take away 1 retry, which leaves 28.0000% false failures and 110.000 s.

    Step  Add a retry to  Retries  Build fails       Time
       1  ui / quick            1     20.8000%  111.000 s
       2  ui / quick            2     20.0800%  111.100 s

    Stage and test  Flake rate  Retries            Misses bug  Stopped by
    ui                                0                        max retries
      slow            20.0000%   1 -> 0  19.0000% -> 10.0000%  budget
      quick           10.0000%   0 -> 2  10.0000% -> 27.1000%  miss limit

    """
  expect run("--rebalance", input) == CommandResult { stdout }
}

test "the ordinary plan is kept when it has fewer false failures" {
  input = `
    {"limits": {"bug_rate": 0.9, "miss_limit": 0.3, "budget_seconds": 1000, "max_test_retries": 1},
     "stages": [{"name": "ui", "tests": [
       {"name": "a", "seconds": 10, "history": {"passes": 50, "fails": 50}, "retries": 2},
       {"name": "b", "seconds": 10, "history": {"passes": 90, "fails": 10}}]}]}
    `
  stdout = """
                              Today   Planned
    Healthy build fails    21.2500%  13.3750%
    Healthy build passes   78.7500%  86.6250%
    Expected machine time  27.500 s  28.500 s

    No retry is taken away.

    Step  Add a retry to  Retries  Build fails      Time
       1  ui / b                1     13.3750%  28.500 s

    Stage and test  Flake rate  Retries            Misses bug  Stopped by
    ui                                0                        max retries
      a               50.0000%        2              27.1000%  max retries
      b               10.0000%   0 -> 1  10.0000% -> 19.0000%  max retries

    """
  expect run("--rebalance", input) == CommandResult { stdout }
}

test "the ordinary plan is kept when the fresh one is over the budget and slower" {
  input = `
    {"limits": {"bug_rate": 0.9, "miss_limit": 0.35, "budget_seconds": 120, "max_test_retries": 3},
     "stages": [{"name": "api", "setup_seconds": 100, "retries": 1, "keep_retries": true, "tests": [
       {"name": "a", "seconds": 1, "history": {"passes": 1, "fails": 1}, "retries": 2}]}]}
    `
  stdout = """
                               Today    Planned
    Healthy build fails      1.5625%    1.5625%
    Healthy build passes    98.4375%   98.4375%
    Expected machine time  114.469 s  114.469 s

    Over the limit: 1 test would miss the bug more than 35.0000% of the time.

    No retry is taken away.

    No retry can be added.

    Stage and test  Flake rate  Retries       Misses bug  Stopped by
    api                               1                   max retries
      a               50.0000%        2  (over) 46.8559%  miss limit

    """
  expect run("--rebalance", input) == CommandResult { exit_code: 1, stdout }
}

fn printed(report: Str) -> Text { "{json.pretty(json.parse(report).root().json())}\n" }

test "--json gives a fresh plan's start, just after the planned figures" {
  input = `
    {"limits": {"bug_rate": 0.9, "miss_limit": 0.3, "budget_seconds": 1000, "max_test_retries": 3},
     "stages": [{"name": "unit", "tests": [
       {"name": "steady", "seconds": 2, "history": {"passes": 10, "fails": 0}, "retries": 1}]}]}
    `
  report = `
    {"today": {"false_failure": {"exact": "0", "rounded": 0},
               "pass": {"exact": "1", "rounded": 1},
               "seconds": {"exact": "2", "rounded": 2}},
     "planned": {"false_failure": {"exact": "0", "rounded": 0},
                 "pass": {"exact": "1", "rounded": 1},
                 "seconds": {"exact": "2", "rounded": 2}},
     "start": {"false_failure": {"exact": "0", "rounded": 0},
               "pass": {"exact": "1", "rounded": 1},
               "seconds": {"exact": "2", "rounded": 2}, "retries_removed": 1},
     "unknown_tests": 0,
     "tests_over_miss_limit": 0,
     "is_over_budget": false,
     "steps": [],
     "stages": [
       {"name": "unit", "retries": {"today": 0, "planned": 0}, "stopped_by": "never_fails",
        "tests": [
         {"name": "steady", "flake_rate": {"exact": "0", "rounded": 0},
          "retries": {"today": 1, "planned": 0},
          "miss_chance": {"today": {"exact": "19/100", "rounded": 0.19},
                          "planned": {"exact": "1/10", "rounded": 0.1}},
          "is_over_miss_limit": false, "stopped_by": "never_fails"}]}]}
    `
  expect run("--rebalance --json", input) == CommandResult { stdout: printed(report) }
}

test "a broken build isn't rebalanced, so its start is null" {
  input = `
    {"limits": {"bug_rate": 0.9, "miss_limit": 0.3, "budget_seconds": 1000, "max_test_retries": 3},
     "stages": [{"name": "unit", "tests": [
       {"name": "dead", "seconds": 2, "history": {"passes": 0, "fails": 3}, "retries": 3}]}]}
    `
  report = `
    {"today": {"false_failure": {"exact": "1", "rounded": 1},
               "pass": {"exact": "0", "rounded": 0},
               "seconds": {"exact": "8", "rounded": 8}},
     "planned": {"false_failure": {"exact": "1", "rounded": 1},
                 "pass": {"exact": "0", "rounded": 0},
                 "seconds": {"exact": "8", "rounded": 8}},
     "start": null,
     "unknown_tests": 0,
     "tests_over_miss_limit": 1,
     "is_over_budget": false,
     "steps": [],
     "stages": [
       {"name": "unit", "retries": {"today": 0, "planned": 0}, "stopped_by": "never_passes",
        "tests": [
         {"name": "dead", "flake_rate": {"exact": "1", "rounded": 1},
          "retries": {"today": 3, "planned": 3},
          "miss_chance": {"today": {"exact": "3439/10000", "rounded": 0.3439},
                          "planned": {"exact": "3439/10000", "rounded": 0.3439}},
          "is_over_miss_limit": true, "stopped_by": "never_passes"}]}]}
    `
  expect run("--rebalance --json", input) == CommandResult { exit_code: 4, stdout: printed(report) }
}

test "unknown tests fail at the assumed rate, which is at least 0 and below 1" {
  input = `
    {"limits": {"bug_rate": 0.9, "miss_limit": 0.3, "budget_seconds": 1000, "max_test_retries": 2,
                "assumed_flake_rate": 0.05},
     "stages": [
       {"name": "api", "tests": [
         {"name": "pay", "seconds": 10, "history": {"passes": 90, "fails": 10}},
         {"name": "coupons", "seconds": 4, "max_retries": 0}]},
       {"name": "ui", "setup_seconds": 20, "tests": [
         {"name": "login", "seconds": 30, "history": {"passes": 1, "fails": 0}}]}]}
    `
  stdout = """
                              Today   Planned
    Healthy build fails    14.5000%   5.0950%
    Healthy build passes   85.5000%  94.9050%
    Expected machine time  56.750 s  62.552 s

    Unknown: 1 test with no history, counted above as failing 5.0000% of runs.

    Step  Add a retry to  Retries  Build fails      Time
       1  api / pay             1      5.9500%  62.025 s
       2  api / pay             2      5.0950%  62.552 s

    Stage and test  Flake rate  Retries            Misses bug  Stopped by
    api                               0                        max retries
      pay             10.0000%   0 -> 2  10.0000% -> 27.1000%  max retries
      coupons          unknown        0              10.0000%  no history
    ui                                0                        never fails
      login                 0%        0              10.0000%  never fails

    """
  at_zero = """
                              Today   Planned
    Healthy build fails    10.0000%   0.1000%
    Healthy build passes   90.0000%  99.9000%
    Expected machine time  59.000 s  65.050 s

    Unknown: 1 test with no history, counted above as passing first time.

    Step  Add a retry to  Retries  Build fails      Time
       1  api / pay             1      1.0000%  64.500 s
       2  api / pay             2      0.1000%  65.050 s

    Stage and test  Flake rate  Retries            Misses bug  Stopped by
    api                               0                        max retries
      pay             10.0000%   0 -> 2  10.0000% -> 27.1000%  max retries
      coupons          unknown        0              10.0000%  no history
    ui                                0                        never fails
      login                 0%        0              10.0000%  never fails

    """
  stderr = "retry-planner: \"limits.assumed_flake_rate\": must be at least 0 and less than 1\n"
  expect run("", input) == CommandResult { stdout }
  expect run("", input.replace("0.05", "0")) == CommandResult { stdout: at_zero }
  expect run("", input.replace("0.05", "1")) == CommandResult { exit_code: 2, stderr }

  // It gets no retry of its own, even where its maximum would allow one.
  expect run("", input.replace(`, "max_retries": 0`, "")) == CommandResult { stdout }
}

test "a stage that only unknown tests make flaky is retried" {
  input = `
    {"limits": {"bug_rate": 0.9, "miss_limit": 0.3, "budget_seconds": 1000, "max_test_retries": 0,
                "max_stage_retries": 1, "assumed_flake_rate": 0.1},
     "stages": [{"name": "fresh", "setup_seconds": 10, "tests": [
       {"name": "a", "seconds": 4},
       {"name": "b", "seconds": 6, "history": {"passes": 0, "fails": 0}}]}]}
    `
  stdout = """
                              Today   Planned
    Healthy build fails    19.0000%   3.6100%
    Healthy build passes   81.0000%  96.3900%
    Expected machine time  20.000 s  23.800 s

    Unknown: 2 tests with no history, counted above as failing 10.0000% of runs.

    Step  Add a retry to       Retries  Build fails      Time
       1  fresh (whole stage)        1      3.6100%  23.800 s

    Stage and test  Flake rate  Retries            Misses bug  Stopped by
    fresh                        0 -> 1                        max retries
      a                unknown        0  10.0000% -> 19.0000%  no history
      b                unknown        0  10.0000% -> 19.0000%  no history

    """
  expect run("", input) == CommandResult { stdout }
}

test "the assumed rate counts against the budget, and is quoted unrounded" {
  input = `
    {"limits": {"bug_rate": 0.9, "miss_limit": 0.3, "budget_seconds": 110, "max_test_retries": 2,
                "assumed_flake_rate": 0.1234567},
     "stages": [{"name": "api", "tests": [{"name": "new", "seconds": 100, "retries": 2}]}]}
    `
  stdout = """
                               Today    Planned
    Healthy build fails      0.1882%    0.1882%
    Healthy build passes    99.8118%   99.8118%
    Expected machine time  113.870 s  113.870 s

    Unknown: 1 test with no history, counted above as failing 12.34567% of runs.
    Over the budget: the expected time is more than 110.000 s.

    No retry can be added.

    Stage and test  Flake rate  Retries  Misses bug  Stopped by
    api                               0              max retries
      new              unknown        2    27.1000%  no history

    """
  expect run("", input) == CommandResult { exit_code: 1, stdout }
  expect run("", input.replace("0.1234567", "1e-16")).stdout
    .contains("failing 0.00000000000001% of runs.\n")
  expect run("", input.replace("0.1234567", "0.9999999999999999")).stdout
    .contains("failing 99.99999999999999% of runs.\n")
}

test "rebalancing counts the assumed rate too" {
  input = `
    {"limits": {"bug_rate": 0.9, "miss_limit": 0.3, "budget_seconds": 1000, "max_test_retries": 2,
                "assumed_flake_rate": 0.02},
     "stages": [{"name": "api", "setup_seconds": 5, "retries": 3, "tests": [
       {"name": "pay", "seconds": 10, "history": {"passes": 80, "fails": 20}, "retries": 1},
       {"name": "new", "seconds": 5, "max_retries": 0}]}]}
    `
  stdout = """
                              Today   Planned
    Healthy build fails     0.0012%   2.7840%
    Healthy build passes   99.9988%  97.2160%
    Expected machine time  23.384 s  22.400 s

    Unknown: 1 test with no history, counted above as failing 2.0000% of runs.

    First take away 4 retries, which leaves 21.6000% false failures and 20.000 s.

    Step  Add a retry to  Retries  Build fails      Time
       1  api / pay             1      5.9200%  22.000 s
       2  api / pay             2      2.7840%  22.400 s

    Stage and test  Flake rate  Retries                   Misses bug  Stopped by
    api                          3 -> 0                               max retries
      pay             20.0000%   1 -> 2  (over) 56.9533% -> 27.1000%  max retries
      new              unknown        0  (over) 34.3900% -> 10.0000%  no history

    """
  expect run("--rebalance", input) == CommandResult { stdout }
}

test "--json gives the assumed rate, just after the count of unknown tests" {
  input = `
    {"limits": {"bug_rate": 0.9, "miss_limit": 0.3, "budget_seconds": 1000, "max_test_retries": 2,
                "assumed_flake_rate": 0.25},
     "stages": [{"name": "api", "tests": [
       {"name": "new", "seconds": 8, "retries": 2},
       {"name": "pay", "seconds": 10, "history": {"passes": 4, "fails": 1}, "max_retries": 1}]}]}
    `
  report = `
    {"today": {"false_failure": {"exact": "17/80", "rounded": 0.2125},
               "pass": {"exact": "63/80", "rounded": 0.7875},
               "seconds": {"exact": "41/2", "rounded": 20.5}},
     "planned": {"false_failure": {"exact": "11/200", "rounded": 0.055},
                 "pass": {"exact": "189/200", "rounded": 0.945},
                 "seconds": {"exact": "45/2", "rounded": 22.5}},
     "unknown_tests": 1,
     "assumed_flake_rate": {"exact": "1/4", "rounded": 0.25},
     "tests_over_miss_limit": 0,
     "is_over_budget": false,
     "steps": [
       {"stage": "api", "test": "pay", "retries": 1, "false_failure": 0.055, "seconds": 22.5}],
     "stages": [
       {"name": "api", "retries": {"today": 0, "planned": 0}, "stopped_by": "max_retries",
        "tests": [
         {"name": "new", "flake_rate": null,
          "retries": {"today": 2, "planned": 2},
          "miss_chance": {"today": {"exact": "271/1000", "rounded": 0.271},
                          "planned": {"exact": "271/1000", "rounded": 0.271}},
          "is_over_miss_limit": false, "stopped_by": "no_history"},
         {"name": "pay", "flake_rate": {"exact": "1/5", "rounded": 0.2},
          "retries": {"today": 0, "planned": 1},
          "miss_chance": {"today": {"exact": "1/10", "rounded": 0.1},
                          "planned": {"exact": "19/100", "rounded": 0.19}},
          "is_over_miss_limit": false, "stopped_by": "max_retries"}]}]}
    `
  expect run("--json", input) == CommandResult { stdout: printed(report) }
}

test "--json gives the assumed rate even if every test has a history" {
  input = `
    {"limits": {"bug_rate": 0.9, "miss_limit": 0.3, "budget_seconds": 1000, "max_test_retries": 2,
                "assumed_flake_rate": 0.5},
     "stages": [{"name": "unit", "tests": [
       {"name": "cart", "seconds": 3, "history": {"passes": 1, "fails": 0}}]}]}
    `
  report = `
    {"today": {"false_failure": {"exact": "0", "rounded": 0},
               "pass": {"exact": "1", "rounded": 1},
               "seconds": {"exact": "3", "rounded": 3}},
     "planned": {"false_failure": {"exact": "0", "rounded": 0},
                 "pass": {"exact": "1", "rounded": 1},
                 "seconds": {"exact": "3", "rounded": 3}},
     "unknown_tests": 0,
     "assumed_flake_rate": {"exact": "1/2", "rounded": 0.5},
     "tests_over_miss_limit": 0,
     "is_over_budget": false,
     "steps": [],
     "stages": [
       {"name": "unit", "retries": {"today": 0, "planned": 0}, "stopped_by": "never_fails",
        "tests": [
         {"name": "cart", "flake_rate": {"exact": "0", "rounded": 0},
          "retries": {"today": 0, "planned": 0},
          "miss_chance": {"today": {"exact": "1/10", "rounded": 0.1},
                          "planned": {"exact": "1/10", "rounded": 0.1}},
          "is_over_miss_limit": false, "stopped_by": "never_fails"}]}]}
    `
  expect run("--json", input) == CommandResult { stdout: printed(report) }
}

test "quick new tests keep their retries when a slow one's pay for the budget" {
  input = `
    {"limits": {"bug_rate": 0.9, "miss_limit": 0.3, "budget_seconds": 115, "max_test_retries": 2,
                "assumed_flake_rate": 0.1},
     "stages": [{"name": "a", "tests": [
       {"name": "slow", "seconds": 100, "retries": 2}, {"name": "q0", "seconds": 1, "retries": 2},
       {"name": "q1", "seconds": 1, "retries": 2}, {"name": "q2", "seconds": 1, "retries": 2},
       {"name": "q3", "seconds": 1, "retries": 2}, {"name": "q4", "seconds": 1, "retries": 2},
       {"name": "q5", "seconds": 1, "retries": 2}, {"name": "q6", "seconds": 1, "retries": 2},
       {"name": "q7", "seconds": 1, "retries": 2}, {"name": "q8", "seconds": 1, "retries": 2},
       {"name": "q9", "seconds": 1, "retries": 2}]}]}
    `
  stdout = """
                               Today    Planned
    Healthy build fails      1.0945%   10.8960%
    Healthy build passes    98.9055%   89.1040%
    Expected machine time  122.100 s  111.100 s

    Unknown: 11 tests with no history, counted above as failing 10.0000% of runs.

    First take away 2 retries, which leaves 10.8960% false failures and 111.100 s.

    No retry can be added.

    Stage and test  Flake rate  Retries            Misses bug  Stopped by
    a                                 0                        max retries
      slow             unknown   2 -> 0  27.1000% -> 10.0000%  no history
      q0               unknown        2              27.1000%  no history
      q1               unknown        2              27.1000%  no history
      q2               unknown        2              27.1000%  no history
      q3               unknown        2              27.1000%  no history
      q4               unknown        2              27.1000%  no history
      q5               unknown        2              27.1000%  no history
      q6               unknown        2              27.1000%  no history
      q7               unknown        2              27.1000%  no history
      q8               unknown        2              27.1000%  no history
      q9               unknown        2              27.1000%  no history

    """
  expect run("--rebalance", input) == CommandResult { stdout }
}

test "an unrelated mark doesn't leave the build over its budget" {
  input = `
    {"limits": {"bug_rate": 0.9, "miss_limit": 0.3, "budget_seconds": 105, "max_test_retries": 2,
                "assumed_flake_rate": 0.1},
     "stages": [{"name": "a", "tests": [
       {"name": "new", "seconds": 100, "retries": 2},
       {"name": "steady", "seconds": 1, "keep_retries": true, "history": {"passes": 9, "fails": 0}}]}]}
    `
  stdout = """
                               Today    Planned
    Healthy build fails      0.1000%   10.0000%
    Healthy build passes    99.9000%   90.0000%
    Expected machine time  112.000 s  101.000 s

    Unknown: 1 test with no history, counted above as failing 10.0000% of runs.

    First take away 2 retries, which leaves 10.0000% false failures and 101.000 s.

    No retry can be added.

    Stage and test  Flake rate  Retries            Misses bug  Stopped by
    a                                 0                        max retries
      new              unknown   2 -> 0  27.1000% -> 10.0000%  no history
      steady                0%        0              10.0000%  never fails

    """
  expect run("--rebalance", input) == CommandResult { stdout }
}

test "of tests that take as long, the later of those with the most retries loses one" {
  input = `
    {"limits": {"bug_rate": 0.9, "miss_limit": 0.3, "budget_seconds": 44.1, "max_test_retries": 2,
                "assumed_flake_rate": 0.1},
     "stages": [{"name": "a", "tests": [
       {"name": "first", "seconds": 10, "retries": 2},
       {"name": "second", "seconds": 10, "retries": 1},
       {"name": "third", "seconds": 10, "retries": 2},
       {"name": "fourth", "seconds": 10, "retries": 1}]}]}
    `
  report = `
    {"today": {"false_failure": {"exact": "218592199/10000000000", "rounded": 0.0218592199},
               "pass": {"exact": "9781407801/10000000000", "rounded": 0.9781407801},
               "seconds": {"exact": "221/5", "rounded": 44.2}},
     "planned": {"false_failure": {"exact": "30671299/1000000000", "rounded": 0.030671299},
                 "pass": {"exact": "969328701/1000000000", "rounded": 0.969328701},
                 "seconds": {"exact": "441/10", "rounded": 44.1}},
     "start": {"false_failure": {"exact": "30671299/1000000000", "rounded": 0.030671299},
               "pass": {"exact": "969328701/1000000000", "rounded": 0.969328701},
               "seconds": {"exact": "441/10", "rounded": 44.1},
               "retries_removed": 1},
     "unknown_tests": 4,
     "assumed_flake_rate": {"exact": "1/10", "rounded": 0.1},
     "tests_over_miss_limit": 0,
     "is_over_budget": false,
     "steps": [],
     "stages": [
       {"name": "a", "retries": {"today": 0, "planned": 0}, "stopped_by": "max_retries",
        "tests": [
         {"name": "first", "flake_rate": null, "retries": {"today": 2, "planned": 2},
          "miss_chance": {"today": {"exact": "271/1000", "rounded": 0.271},
                          "planned": {"exact": "271/1000", "rounded": 0.271}},
          "is_over_miss_limit": false, "stopped_by": "no_history"},
         {"name": "second", "flake_rate": null, "retries": {"today": 1, "planned": 1},
          "miss_chance": {"today": {"exact": "19/100", "rounded": 0.19},
                          "planned": {"exact": "19/100", "rounded": 0.19}},
          "is_over_miss_limit": false, "stopped_by": "no_history"},
         {"name": "third", "flake_rate": null, "retries": {"today": 2, "planned": 1},
          "miss_chance": {"today": {"exact": "271/1000", "rounded": 0.271},
                          "planned": {"exact": "19/100", "rounded": 0.19}},
          "is_over_miss_limit": false, "stopped_by": "no_history"},
         {"name": "fourth", "flake_rate": null, "retries": {"today": 1, "planned": 1},
          "miss_chance": {"today": {"exact": "19/100", "rounded": 0.19},
                          "planned": {"exact": "19/100", "rounded": 0.19}},
          "is_over_miss_limit": false, "stopped_by": "no_history"}]}]}
    `
  expect run("--json --rebalance", input) == CommandResult { stdout: printed(report) }
}

test "a marked unknown test keeps its retries, and the next slowest loses one" {
  input = `
    {"limits": {"bug_rate": 0.9, "miss_limit": 0.3, "budget_seconds": 167.5, "max_test_retries": 2,
                "assumed_flake_rate": 0.1},
     "stages": [{"name": "a", "tests": [
       {"name": "marked", "seconds": 100, "retries": 2, "keep_retries": true},
       {"name": "middle", "seconds": 50, "retries": 2},
       {"name": "quick", "seconds": 1, "retries": 2}]}]}
    `
  stdout = """
                               Today    Planned
    Healthy build fails      0.2997%    1.1979%
    Healthy build passes    99.7003%   98.8021%
    Expected machine time  167.610 s  167.110 s

    Unknown: 3 tests with no history, counted above as failing 10.0000% of runs.

    First take away 1 retry, which leaves 1.1979% false failures and 167.110 s.

    No retry can be added.

    Stage and test  Flake rate  Retries            Misses bug  Stopped by
    a                                 0                        max retries
      marked           unknown        2              27.1000%  no history
      middle           unknown   2 -> 1  27.1000% -> 19.0000%  no history
      quick            unknown        2              27.1000%  no history

    """
  expect run("--rebalance", input) == CommandResult { stdout }
}

test "no spare retry is taken if the budget would be broken without any" {
  input = `
    {"limits": {"bug_rate": 0.9, "miss_limit": 0.3, "budget_seconds": 105, "max_test_retries": 2,
                "assumed_flake_rate": 0.1},
     "stages": [{"name": "a", "tests": [
       {"name": "marked", "seconds": 100, "retries": 2, "keep_retries": true},
       {"name": "quick", "seconds": 1, "retries": 2}]}]}
    `
  stdout = """
                               Today    Planned
    Healthy build fails      0.1999%    0.1999%
    Healthy build passes    99.8001%   99.8001%
    Expected machine time  112.110 s  112.110 s

    Unknown: 2 tests with no history, counted above as failing 10.0000% of runs.
    Over the budget: the expected time is more than 105.000 s.

    No retry is taken away.

    No retry can be added.

    Stage and test  Flake rate  Retries  Misses bug  Stopped by
    a                                 0              max retries
      marked           unknown        2    27.1000%  no history
      quick            unknown        2    27.1000%  no history

    """
  expect run("--rebalance", input) == CommandResult { exit_code: 1, stdout }
}

test "the slowest unknown test loses a retry first, in any stage" {
  input = `
    {"limits": {"bug_rate": 0.9, "miss_limit": 0.5, "budget_seconds": 415, "max_test_retries": 2,
                "assumed_flake_rate": 0.1},
     "stages": [
       {"name": "lint", "tests": [
         {"name": "quick", "seconds": 1, "retries": 1}]},
       {"name": "api", "setup_seconds": 300, "retries": 1, "keep_retries": true, "tests": [
         {"name": "middle", "seconds": 10, "retries": 1}]},
       {"name": "browser", "tests": [
         {"name": "slow", "seconds": 100, "retries": 1}]}]}
    `
  stdout = """
                               Today    Planned
    Healthy build fails      1.9998%   10.9089%
    Healthy build passes    98.0002%   89.0911%
    Expected machine time  420.958 s  411.059 s

    Unknown: 3 tests with no history, counted above as failing 10.0000% of runs.

    First take away 1 retry, which leaves 10.9089% false failures and 411.059 s.

    No retry can be added.

    Stage and test  Flake rate  Retries            Misses bug  Stopped by
    lint                              0                        max retries
      quick            unknown        1              19.0000%  no history
    api                               1                        max retries
      middle           unknown        1              34.3900%  no history
    browser                           0                        max retries
      slow             unknown   1 -> 0  19.0000% -> 10.0000%  no history

    """
  expect run("--rebalance", input) == CommandResult { stdout }
}

test "over the budget, tests of 0 seconds get the retries that save time" {
  input = `
    {"limits": {"bug_rate": 0.9, "miss_limit": 0.5, "budget_seconds": 100, "max_test_retries": 2,
                "assumed_flake_rate": 0.1},
     "stages": [
       {"name": "a", "retries": 1, "tests": [
         {"name": "instant", "seconds": 0, "history": {"passes": 9, "fails": 1}},
         {"name": "new", "seconds": 100}]},
       {"name": "b", "retries": 1, "tests": [
         {"name": "instant", "seconds": 0, "history": {"passes": 4, "fails": 1}},
         {"name": "steady", "seconds": 50, "history": {"passes": 9, "fails": 0}}]}]}
    `
  stdout = """
                               Today    Planned
    Healthy build fails      7.4656%    1.0244%
    Healthy build passes    92.5344%   98.9756%
    Expected machine time  176.834 s  159.977 s

    Unknown: 1 test with no history, counted above as failing 10.0000% of runs.
    Over the budget: the expected time is more than 100.000 s.

    Step  Add a retry to  Retries  Build fails       Time
       1  b / instant           1      3.7642%  169.123 s
       2  a / instant           1      1.3462%  162.282 s
       3  a / instant           2      1.1765%  161.561 s
       4  b / instant           2      1.0244%  159.977 s

    Stage and test  Flake rate  Retries            Misses bug  Stopped by
    a                                 1                        max retries
      instant         10.0000%   0 -> 2  19.0000% -> 46.8559%  max retries
      new              unknown        0              19.0000%  no history
    b                                 1                        max retries
      instant         20.0000%   0 -> 2  19.0000% -> 46.8559%  max retries
      steady                0%        0              19.0000%  never fails

    """
  expect run("", input) == CommandResult { exit_code: 1, stdout }
}

// README.md's warning quotes these figures.
test "an assumed rate that's too high can overspend the budget" {
  new_tests = List.filled_by(10, at => "\{\"name\": \"new{at}\", \"seconds\": 1}").join(", ")
  input = `
    {"limits": {"bug_rate": 0.9, "miss_limit": 0.3, "budget_seconds": 1000, "max_test_retries": 2,
                "assumed_flake_rate": 0.1},
     "stages": [{"name": "quick", "tests": [NEW]}, {"name": "slow", "tests": [
       {"name": "long", "seconds": 1000, "history": {"passes": 4, "fails": 1}, "retries": 0}]}]}
    `.replace("NEW", new_tests)
  planned = run("", input)
  expect planned.exit_code == 0
  expect planned.stdout.contains("Expected machine time  358.678 s  442.361 s\n")
  expect planned.stdout.contains("0 -> 2")

  really = run("", input.replace("0.1}", "0.01}").replace(`"retries": 0`, `"retries": 2`))
  expect really.exit_code == 1
  expect really.stdout.contains("Expected machine time  1131.434 s  1131.434 s\n")
}
