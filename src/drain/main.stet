// drain [--json] [FILE]
//
// Reads a scenario from the named file, or from standard input if there's none, and prints its
// plan.
import cli
import drain { District }
import io
import json
import system

// Drafts hourly releases for flood basins that share a channel, from a scenario in JSON.
data Options {
  file: cli.File?,
  as_json: Bool,  // print the whole plan as JSON
}

Options is cli.Cli { file as "FILE", as_json as "--json" }

fn read_input(file: cli.File?) -> List<u8> {
  reader = io.reader_or_stdin(file?.path())
  reader.read_all()
}

// Prints the message on standard error, with any control characters escaped, and returns the code.
fn report_error(exit_code: u8, message: Str) -> u8 {
  io.report(exit_code, "drain: {system.unquoted_line(message)}")
}

fn main() -> u8 {
  options = cli.read<Options>("drain") catch e { return cli.report(e) }
  input = read_input(options.file) catch e { return report_error(2, "{e}") }
  district = District(drain.read_scenario(input)) catch e { return report_error(1, "{e}") }
  plan = drain.plan(district)
  output = if options.as_json { json.encode(plan) + "\n" } else { drain.tables(district, plan) }
  io.with_stdout(print => print(output)) catch e {
    return report_error(3, "the output is incomplete: {e}")
  }

  0
}
