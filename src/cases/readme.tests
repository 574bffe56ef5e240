// README.md's examples run as they're shown.
import server/scenarios { CommandResult }
import ../main { run, shop }

const readme: Str = embed "../../README.md"
const over_retried: Str = embed "../../examples/over_retried.json"

with scenarios

test "README.md shows the example's input, and the report that it gives" {
  expect readme.contains("```json\n{shop}```")
  expect readme.contains("```text\n{run("", shop).stdout}```")
}

test "README.md shows the report of rebalancing a build with too many retries" {
  CommandResult { exit_code, stdout, .. } = run("--rebalance", over_retried)
  expect exit_code == 0 and readme.contains("```text\n{stdout}```")
  expect run("", over_retried).stdout.contains("Over the limit: 3 tests")
}
