// Where the build is read from, and what's refused.
import server/scenarios { CommandResult }
import ../main { run, shop }

const shop_report: Str = embed "../../examples/shop.txt"

with scenarios

test "the example, from a file or from standard input" {
  expect run("shop.json", files: [("shop.json", shop)]) == CommandResult { stdout: shop_report }
  expect run("", shop) == CommandResult { stdout: shop_report }
  expect run("-", shop) == CommandResult { stdout: shop_report }
}

test "bad input exits with 2, and prints no report" {
  expect run("x")
    == CommandResult { exit_code: 2, stderr: "retry-planner: \"x\": no such file or folder\n" }
  expect run("", shop.replace("0.9", "90")) == CommandResult {
    exit_code: 2,
    stderr: "retry-planner: \"limits.bug_rate\": must be from 0 to 1\n",
  }

  expect run("--fast").exit_code == 2
}

test "more than 100 retries is bad input" {
  input = `
    {"limits": {"bug_rate": 0.9, "miss_limit": 0.3, "budget_seconds": 1000, "max_test_retries": 3},
     "stages": [{"name": "unit", "tests": [
       {"name": "a", "seconds": 1, "history": {"passes": 9, "fails": 1}, "retries": 101}]}]}
    `
  expect run("", input) == CommandResult {
    exit_code: 2,
    stderr: "retry-planner: \"stages[0].tests[0].retries\": must be 0 to 100\n",
  }
}

test "measured times are rounded, so a retry can meet the budget exactly" {
  input = `
    {"limits": {"bug_rate": 0.9, "miss_limit": 0.3, "budget_seconds": 1.03,
                "max_test_retries": 100},
     "stages": [{"name": "unit", "setup_seconds": 0.7000000005, "tests": [
       {"name": "a", "seconds": 0.30000000000000004, "history": {"passes": 9, "fails": 1}}]}]}
    `
  stdout = """
                              Today   Planned
    Healthy build fails    10.0000%   1.0000%
    Healthy build passes   90.0000%  99.0000%
    Expected machine time   1.000 s   1.030 s

    Step  Add a retry to  Retries  Build fails     Time
       1  unit / a              1      1.0000%  1.030 s

    Stage and test  Flake rate  Retries            Misses bug  Stopped by
    unit                              0                        max retries
      a               10.0000%   0 -> 1  10.0000% -> 19.0000%  budget

    """
  expect run("", input) == CommandResult { stdout }
}

test "a name can't send escape codes to the terminal" {
  report = run("", shop.replace("clock", `\u001b[2J`)).stdout
  expect report.contains("[2J") and not report.bytes.has(27)
}

test "a name that's repeated within a stage is bad input" {
  input = `
    {"limits": {"bug_rate": 0.9, "miss_limit": 0.3, "budget_seconds": 1000, "max_test_retries": 2},
     "stages": [{"name": "unit", "tests": [
       {"name": "cart", "seconds": 1}, {"name": "cart", "seconds": 2}]}]}
    `
  stderr = "retry-planner: two tests in stage \"unit\" are named \"cart\"\n"
  expect run("", input) == CommandResult { exit_code: 2, stderr }
}
