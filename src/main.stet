// retry-planner [FILE] [--json] [--rebalance]
import cli
import io
import system
import ./builds
import ./findings { Findings }
import ./json_report
import ./planner
import ./rebalancer
import ./safety
import ./text_report

// Works out how often flaky tests turn a healthy build red, and where to add retries.
data Options {
  file: cli.FileOrDash?,  // the build, in JSON (standard input if there's none)
  json: Bool,             // print JSON, with the exact fractions
  rebalance: Bool,        // also take away retries that hide bugs or waste time
}

Options is cli.Cli { file as "FILE" }

const over_a_limit: u8 = 1
const bad_input: u8 = 2
const output_lost: u8 = 3
const broken_test: u8 = 4

fn report_error(exit_code: u8, message: Str) -> u8 {
  io.report(exit_code, "retry-planner: {system.unquoted_line(message)}")
}

fn main() -> u8 {
  options = cli.read<Options>("retry-planner") catch e { return cli.report(e) }
  source = io.reader_or_stdin(options.file?.path()).read_all() catch e {
    return report_error(bad_input, "{e}")
  }

  build = builds.read(source) catch e { return report_error(bad_input, e.message) }
  plan = if options.rebalance { rebalancer.plan(build) } else { planner.plan(build) }
  found = Findings(build, plan, was_asked_to_rebalance: options.rebalance)
  report = if options.json { json_report.render(found) } else { text_report.render(found) }
  io.with_stdout(add => add(report)) catch e {
    return report_error(output_lost, "the output is incomplete: {e}")
  }

  if found.broken_tests > 0 { return broken_test }
  if safety.keeps_both_limits(plan.build, plan.forecast) { 0 } else { over_a_limit }
}
