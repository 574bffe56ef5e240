// Runs the real main on a simulated machine, for the tests in cases/.
import json
import server/scenarios { CommandResult, run_command }

pub const shop: Str = embed "../examples/shop.json"

// Runs the command once, on a new machine that has only these files.
pub fn run(arguments: Str, input: Str = "", files: [(Str, [u8])] = []) -> CommandResult {
  var result: CommandResult? = none
  scenarios.run(main, autostart: false, files: files, () => {
    result = run_command(arguments, input: input)
  })

  result else panic("the command ran")
}

// Lays out a JSON report as the command does, so that a case can write it more tightly.
pub fn printed(report: Str) -> Text { "{json.pretty(json.parse(report).root().json())}\n" }
