// Builds with a test that has never passed.
import json
import server/scenarios { CommandResult }
import ../main { printed, run, shop }

with scenarios

test "a test that never passed is called broken" {
  report = run("", shop.replace("480", "0")).stdout
  expect report.contains("Broken: 1 test never passed, so no retry can help.\n")
  expect report.contains("No retry can be added.\n") and report.contains("broken build\n")
}

test "a broken test exits with 4 after either report, even over a limit" {
  input = `
    {"limits": {"bug_rate": 0.9, "miss_limit": 0.3, "budget_seconds": 2, "max_test_retries": 3},
     "stages": [{"name": "unit", "tests": [
       {"name": "old", "seconds": 2, "history": {"passes": 90, "fails": 10}},
       {"name": "new", "seconds": 1, "history": {"passes": 0, "fails": 1}}]}]}
    `
  stdout = """
                             Today  Planned
    Healthy build fails       100%     100%
    Healthy build passes        0%       0%
    Expected machine time  3.000 s  3.000 s

    Broken: 1 test never passed, so no retry can help.
    Over the budget: the expected time is more than 2.000 s.

    No retry can be added.

    Stage and test  Flake rate  Retries  Misses bug  Stopped by
    unit                              0              never passes
      old             10.0000%        0    10.0000%  broken build
      new                 100%        0    10.0000%  never passes

    """
  expect run("", input) == CommandResult { exit_code: 4, stdout }

  within_limits = run("--json", shop.replace("480", "0"))
  expect within_limits.exit_code == 4
  expect not json.parse(within_limits.stdout).at("is_over_budget").bool()

  // A test that has never run isn't broken.
  expect run("", shop.replace("500", "0")).exit_code == 0
}

test "a broken build isn't rebalanced, so its start is null" {
  input = `
    {"limits": {"bug_rate": 0.9, "miss_limit": 0.3, "budget_seconds": 1000, "max_test_retries": 3},
     "stages": [{"name": "unit", "tests": [
       {"name": "dead", "seconds": 2, "history": {"passes": 0, "fails": 3}, "retries": 3}]}]}
    `
  report = `
    {"today": {"false_failure": {"exact": "1", "rounded": 1},
               "pass": {"exact": "0", "rounded": 0},
               "seconds": {"exact": "8", "rounded": 8}},
     "planned": {"false_failure": {"exact": "1", "rounded": 1},
                 "pass": {"exact": "0", "rounded": 0},
                 "seconds": {"exact": "8", "rounded": 8}},
     "start": null,
     "unknown_tests": 0,
     "tests_over_miss_limit": 1,
     "is_over_budget": false,
     "steps": [],
     "stages": [
       {"name": "unit", "retries": {"today": 0, "planned": 0}, "stopped_by": "never_passes",
        "tests": [
         {"name": "dead", "flake_rate": {"exact": "1", "rounded": 1},
          "retries": {"today": 3, "planned": 3},
          "miss_chance": {"today": {"exact": "3439/10000", "rounded": 0.3439},
                          "planned": {"exact": "3439/10000", "rounded": 0.3439}},
          "is_over_miss_limit": true, "stopped_by": "never_passes"}]}]}
    `
  expect run("--rebalance --json", input) == CommandResult { exit_code: 4, stdout: printed(report) }
}
