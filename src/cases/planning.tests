// Which retries the ordinary plan adds, and in what order.
import server/scenarios { CommandResult }
import ../main { run, shop }

with scenarios

test "a whole stage is retried when its tests may not be" {
  input = shop.replace(`"max_test_retries": 3`, `"max_test_retries": 0`).replace("720", "900")
  expect run("", input.replace("0.3", "0.35")).stdout
    .contains("   1  browser (whole stage)        1      6.0370%  ")
}

test "tests are retried in place of their stage, when that ends better" {
  input = `
    {"limits": {"bug_rate": 0.9, "miss_limit": 0.3, "budget_seconds": 1000,
                "max_test_retries": 3, "max_stage_retries": 1},
     "stages": [{"name": "ui", "tests": [
       {"name": "a", "seconds": 10, "history": {"passes": 90, "fails": 10}},
       {"name": "b", "seconds": 10, "history": {"passes": 90, "fails": 10}},
       {"name": "c", "seconds": 10, "history": {"passes": 90, "fails": 10}},
       {"name": "d", "seconds": 10, "history": {"passes": 90, "fails": 10}},
       {"name": "e", "seconds": 10, "history": {"passes": 90, "fails": 10}}]}]}
    `
  stdout = """
                              Today   Planned
    Healthy build fails    40.9510%   0.4990%
    Healthy build passes   59.0490%  99.5010%
    Expected machine time  50.000 s  55.500 s

    Step  Add a retry to  Retries  Build fails      Time
       1  ui / a                1     35.0461%  51.000 s
       2  ui / b                1     28.5507%  52.000 s
       3  ui / c                1     21.4058%  53.000 s
       4  ui / d                1     13.5464%  54.000 s
       5  ui / e                1      4.9010%  55.000 s
       6  ui / a                2      4.0365%  55.100 s
       7  ui / b                2      3.1641%  55.200 s
       8  ui / c                2      2.2837%  55.300 s
       9  ui / d                2      1.3954%  55.400 s
      10  ui / e                2      0.4990%  55.500 s

    Stage and test  Flake rate  Retries            Misses bug  Stopped by
    ui                                0                        miss limit
      a               10.0000%   0 -> 2  10.0000% -> 27.1000%  miss limit
      b               10.0000%   0 -> 2  10.0000% -> 27.1000%  miss limit
      c               10.0000%   0 -> 2  10.0000% -> 27.1000%  miss limit
      d               10.0000%   0 -> 2  10.0000% -> 27.1000%  miss limit
      e               10.0000%   0 -> 2  10.0000% -> 27.1000%  miss limit

    """
  expect run("", input) == CommandResult { stdout }
}

test "a stage is retried in place of its tests, when that ends better" {
  input = `
    {"limits": {"bug_rate": 0.9, "miss_limit": 0.3, "budget_seconds": 1000,
                "max_test_retries": 3, "max_stage_retries": 1},
     "stages": [{"name": "ui", "setup_seconds": 5, "tests": [
       {"name": "a", "seconds": 10, "history": {"passes": 99, "fails": 1}},
       {"name": "b", "seconds": 10, "history": {"passes": 80, "fails": 20}, "max_retries": 0}]}]}
    `
  stdout = """
                              Today   Planned
    Healthy build fails    20.8000%   4.3264%
    Healthy build passes   79.2000%  95.6736%
    Expected machine time  25.000 s  30.200 s

    Step  Add a retry to    Retries  Build fails      Time
       1  ui (whole stage)        1      4.3264%  30.200 s

    Stage and test  Flake rate  Retries            Misses bug  Stopped by
    ui                           0 -> 1                        max retries
      a                1.0000%        0  10.0000% -> 19.0000%  miss limit
      b               20.0000%        0  10.0000% -> 19.0000%  max retries

    """
  expect run("", input) == CommandResult { stdout }
}

test "the second order retries a stage once no test's retry is left" {
  input = `
    {"limits": {"bug_rate": 0.9, "miss_limit": 0.3, "budget_seconds": 1000,
                "max_test_retries": 3, "max_stage_retries": 1},
     "stages": [
       {"name": "ui", "tests": [
         {"name": "a", "seconds": 10, "history": {"passes": 90, "fails": 10}},
         {"name": "b", "seconds": 10, "history": {"passes": 90, "fails": 10}},
         {"name": "c", "seconds": 10, "history": {"passes": 90, "fails": 10}}]},
       {"name": "deploy", "setup_seconds": 30, "tests": [
         {"name": "smoke", "seconds": 20, "history": {"passes": 95, "fails": 5},
          "max_retries": 0}]}]}
    `
  stdout = """
                              Today   Planned
    Healthy build fails    30.7450%   0.5490%
    Healthy build passes   69.2550%  99.4510%
    Expected machine time  66.450 s  85.643 s

    Step  Add a retry to        Retries  Build fails      Time
       1  ui / a                      1     23.8195%  71.095 s
       2  ui / b                      1     16.2014%  76.104 s
       3  ui / c                      1      7.8216%  81.515 s
       4  ui / a                      2      6.9836%  82.056 s
       5  ui / b                      2      6.1380%  82.601 s
       6  ui / c                      2      5.2847%  83.150 s
       7  deploy (whole stage)        1      0.5490%  85.643 s

    Stage and test  Flake rate  Retries            Misses bug  Stopped by
    ui                                0                        miss limit
      a               10.0000%   0 -> 2  10.0000% -> 27.1000%  miss limit
      b               10.0000%   0 -> 2  10.0000% -> 27.1000%  miss limit
      c               10.0000%   0 -> 2  10.0000% -> 27.1000%  miss limit
    deploy                       0 -> 1                        max retries
      smoke            5.0000%        0  10.0000% -> 19.0000%  max retries

    """
  expect run("", input) == CommandResult { stdout }
}

test "a tie goes to a test before a stage, then to the shorter, then to the earlier" {
  input = `
    {"limits": {"bug_rate": 0.9, "miss_limit": 0.3, "budget_seconds": 1000,
                "max_test_retries": 1, "max_stage_retries": 1},
     "stages": [
       {"name": "smoke", "tests": [
         {"name": "ping", "seconds": 1, "history": {"passes": 9, "fails": 1}, "max_retries": 0}]},
       {"name": "unit", "max_retries": 0, "tests": [
         {"name": "long", "seconds": 20, "history": {"passes": 9, "fails": 1}},
         {"name": "first", "seconds": 5, "history": {"passes": 18, "fails": 2}},
         {"name": "second", "seconds": 5, "history": {"passes": 90, "fails": 10}}]}]}
    `
  stdout = """
                              Today   Planned
    Healthy build fails    34.3900%   3.9404%
    Healthy build passes   65.6100%  96.0596%
    Expected machine time  28.000 s  33.770 s

    Step  Add a retry to       Retries  Build fails      Time
       1  unit / first               1     27.8290%  28.450 s
       2  unit / second              1     20.6119%  28.900 s
       3  unit / long                1     12.6731%  30.700 s
       4  smoke (whole stage)        1      3.9404%  33.770 s

    Stage and test  Flake rate  Retries            Misses bug  Stopped by
    smoke                        0 -> 1                        max retries
      ping            10.0000%        0  10.0000% -> 19.0000%  max retries
    unit                              0                        max retries
      long            10.0000%   0 -> 1  10.0000% -> 19.0000%  max retries
      first           10.0000%   0 -> 1  10.0000% -> 19.0000%  max retries
      second          10.0000%   0 -> 1  10.0000% -> 19.0000%  max retries

    """
  expect run("build.json", files: [("build.json", input)]) == CommandResult { stdout }
}

test "a very small chance still gets a retry, and isn't shown as 0%" {
  input = `
    {"limits": {"bug_rate": 0.9, "miss_limit": 0.3, "budget_seconds": 1000, "max_test_retries": 2},
     "stages": [
       {"name": "checkout", "setup_seconds": 7, "tests": []},
       {"name": "linux", "tests": [
         {"name": "login", "seconds": 2, "history": {"passes": 999, "fails": 1}}]},
       {"name": "mac", "tests": [
         {"name": "login", "seconds": 3, "history": {"passes": 5000000, "fails": 1},
          "max_retries": 1}]}]}
    `
  stdout = """
                              Today    Planned
    Healthy build fails     0.1000%   <0.0001%
    Healthy build passes   99.9000%  >99.9999%
    Expected machine time  11.997 s   12.002 s

    Step  Add a retry to  Retries  Build fails      Time
       1  linux / login         1      0.0001%  12.002 s
       2  linux / login         2     <0.0001%  12.002 s
       3  mac / login           1     <0.0001%  12.002 s

    Stage and test  Flake rate  Retries            Misses bug  Stopped by
    checkout                          0                        never fails
    linux                             0                        max retries
      login            0.1000%   0 -> 2  10.0000% -> 27.1000%  max retries
    mac                               0                        max retries
      login           <0.0001%   0 -> 1  10.0000% -> 19.0000%  max retries

    """
  expect run("-", input) == CommandResult { stdout }
}
