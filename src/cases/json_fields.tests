// What --json prints.
import json
import server/scenarios { CommandResult }
import ../main { printed, run, shop }

with scenarios

test "--json has the exact fractions, and null for what's unknown" {
  report = json.parse(run("shop.json --json", files: [("shop.json", shop)]).stdout)

  // 0.96 * (1 - 0.15 * 0.15) * 0.92 * 0.95 is 0.8201616.
  expect report.at("today").at("pass").json() == `{"exact":"512601/625000","rounded":0.8201616}`
  expect report.at("steps").item(0).json()
    == `{"stage":"browser","test":"search","retries":1,`
      + `"false_failure":0.114225472,"seconds":682.996}`

  expect not report.root().json().contains(`"start"`)

  coupons = report.at("stages").item(0).at("tests").item(2)
  expect coupons.at("flake_rate").json() == "null"
  expect coupons.at("stopped_by").text() == "no_history"
}

test "--json gives a fresh plan's start, just after the planned figures" {
  input = `
    {"limits": {"bug_rate": 0.9, "miss_limit": 0.3, "budget_seconds": 1000, "max_test_retries": 3},
     "stages": [{"name": "unit", "tests": [
       {"name": "steady", "seconds": 2, "history": {"passes": 10, "fails": 0}, "retries": 1}]}]}
    `
  report = `
    {"today": {"false_failure": {"exact": "0", "rounded": 0},
               "pass": {"exact": "1", "rounded": 1},
               "seconds": {"exact": "2", "rounded": 2}},
     "planned": {"false_failure": {"exact": "0", "rounded": 0},
                 "pass": {"exact": "1", "rounded": 1},
                 "seconds": {"exact": "2", "rounded": 2}},
     "start": {"false_failure": {"exact": "0", "rounded": 0},
               "pass": {"exact": "1", "rounded": 1},
               "seconds": {"exact": "2", "rounded": 2}, "retries_removed": 1},
     "unknown_tests": 0,
     "tests_over_miss_limit": 0,
     "is_over_budget": false,
     "steps": [],
     "stages": [
       {"name": "unit", "retries": {"today": 0, "planned": 0}, "stopped_by": "never_fails",
        "tests": [
         {"name": "steady", "flake_rate": {"exact": "0", "rounded": 0},
          "retries": {"today": 1, "planned": 0},
          "miss_chance": {"today": {"exact": "19/100", "rounded": 0.19},
                          "planned": {"exact": "1/10", "rounded": 0.1}},
          "is_over_miss_limit": false, "stopped_by": "never_fails"}]}]}
    `
  expect run("--rebalance --json", input) == CommandResult { stdout: printed(report) }
}

test "--json gives the assumed rate, just after the count of unknown tests" {
  input = `
    {"limits": {"bug_rate": 0.9, "miss_limit": 0.3, "budget_seconds": 1000, "max_test_retries": 2,
                "assumed_flake_rate": 0.25},
     "stages": [{"name": "api", "tests": [
       {"name": "new", "seconds": 8, "retries": 2},
       {"name": "pay", "seconds": 10, "history": {"passes": 4, "fails": 1}, "max_retries": 1}]}]}
    `
  report = `
    {"today": {"false_failure": {"exact": "17/80", "rounded": 0.2125},
               "pass": {"exact": "63/80", "rounded": 0.7875},
               "seconds": {"exact": "41/2", "rounded": 20.5}},
     "planned": {"false_failure": {"exact": "11/200", "rounded": 0.055},
                 "pass": {"exact": "189/200", "rounded": 0.945},
                 "seconds": {"exact": "45/2", "rounded": 22.5}},
     "unknown_tests": 1,
     "assumed_flake_rate": {"exact": "1/4", "rounded": 0.25},
     "tests_over_miss_limit": 0,
     "is_over_budget": false,
     "steps": [
       {"stage": "api", "test": "pay", "retries": 1, "false_failure": 0.055, "seconds": 22.5}],
     "stages": [
       {"name": "api", "retries": {"today": 0, "planned": 0}, "stopped_by": "max_retries",
        "tests": [
         {"name": "new", "flake_rate": null,
          "retries": {"today": 2, "planned": 2},
          "miss_chance": {"today": {"exact": "271/1000", "rounded": 0.271},
                          "planned": {"exact": "271/1000", "rounded": 0.271}},
          "is_over_miss_limit": false, "stopped_by": "no_history"},
         {"name": "pay", "flake_rate": {"exact": "1/5", "rounded": 0.2},
          "retries": {"today": 0, "planned": 1},
          "miss_chance": {"today": {"exact": "1/10", "rounded": 0.1},
                          "planned": {"exact": "19/100", "rounded": 0.19}},
          "is_over_miss_limit": false, "stopped_by": "max_retries"}]}]}
    `
  expect run("--json", input) == CommandResult { stdout: printed(report) }
}

test "--json gives the assumed rate even if every test has a history" {
  input = `
    {"limits": {"bug_rate": 0.9, "miss_limit": 0.3, "budget_seconds": 1000, "max_test_retries": 2,
                "assumed_flake_rate": 0.5},
     "stages": [{"name": "unit", "tests": [
       {"name": "cart", "seconds": 3, "history": {"passes": 1, "fails": 0}}]}]}
    `
  report = `
    {"today": {"false_failure": {"exact": "0", "rounded": 0},
               "pass": {"exact": "1", "rounded": 1},
               "seconds": {"exact": "3", "rounded": 3}},
     "planned": {"false_failure": {"exact": "0", "rounded": 0},
                 "pass": {"exact": "1", "rounded": 1},
                 "seconds": {"exact": "3", "rounded": 3}},
     "unknown_tests": 0,
     "assumed_flake_rate": {"exact": "1/2", "rounded": 0.5},
     "tests_over_miss_limit": 0,
     "is_over_budget": false,
     "steps": [],
     "stages": [
       {"name": "unit", "retries": {"today": 0, "planned": 0}, "stopped_by": "never_fails",
        "tests": [
         {"name": "cart", "flake_rate": {"exact": "0", "rounded": 0},
          "retries": {"today": 0, "planned": 0},
          "miss_chance": {"today": {"exact": "1/10", "rounded": 0.1},
                          "planned": {"exact": "1/10", "rounded": 0.1}},
          "is_over_miss_limit": false, "stopped_by": "never_fails"}]}]}
    `
  expect run("--json", input) == CommandResult { stdout: printed(report) }
}

test "--json gives null as the test of a whole stage's step" {
  input = `
    {"limits": {"bug_rate": 0.9, "miss_limit": 0.3, "budget_seconds": 25,
                "max_test_retries": 0, "max_stage_retries": 2},
     "stages": [{"name": "ui", "setup_seconds": 10, "tests": [
       {"name": "a", "seconds": 10, "history": {"passes": 3, "fails": 1}}]}]}
    `
  report = `
    {"today": {"false_failure": {"exact": "1/4", "rounded": 0.25},
               "pass": {"exact": "3/4", "rounded": 0.75},
               "seconds": {"exact": "20", "rounded": 20}},
     "planned": {"false_failure": {"exact": "1/16", "rounded": 0.0625},
                 "pass": {"exact": "15/16", "rounded": 0.9375},
                 "seconds": {"exact": "25", "rounded": 25}},
     "unknown_tests": 0,
     "tests_over_miss_limit": 0,
     "is_over_budget": false,
     "steps": [
       {"stage": "ui", "test": null, "retries": 1, "false_failure": 0.0625, "seconds": 25}],
     "stages": [
       {"name": "ui", "retries": {"today": 0, "planned": 1}, "stopped_by": "budget",
        "tests": [
         {"name": "a", "flake_rate": {"exact": "1/4", "rounded": 0.25},
          "retries": {"today": 0, "planned": 0},
          "miss_chance": {"today": {"exact": "1/10", "rounded": 0.1},
                          "planned": {"exact": "19/100", "rounded": 0.19}},
          "is_over_miss_limit": false, "stopped_by": "max_retries"}]}]}
    `
  expect run("--json", input) == CommandResult { stdout: printed(report) }
}
