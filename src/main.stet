// The command that drives the library. It's the only module that reads or writes anything.
import cli
import io
import json
import system
import ./change_pay
import ./input
import ./report

// Works out the premiums owed for short-notice changes to a posted roster.
data Options {
  file: cli.FileOrDash,  // the agreement, staff and versions as JSON, or - for standard input
  json: Bool,            // print the statement as JSON
  run: Text?,            // print the pay run with this id, instead of the whole statement
}

Options is cli.Cli { file as "FILE", run as "--run ID" }

fn render(source: [u8], run: Str?, as_json: Bool) -> Text {
  given = input.parse(source)
  statement = if run is some(id) {
    change_pay.calculate_run(given, id)
  } else {
    change_pay.calculate(given)
  }

  if as_json { "{json.pretty(json.encode(statement))}\n" } else { report.text(statement) }
}

fn complain(exit_code: u8, message: Str) -> u8 {
  io.report(exit_code, "change-pay: {system.unquoted_line(message)}")
}

fn main() -> u8 {
  options = cli.read<Options>("change-pay") catch e { return cli.report(e) }
  source = io.reader_or_stdin(options.file.path()).read_all() catch e { return complain(2, "{e}") }
  output = render(source, options.run, options.json) catch e { return complain(1, "{e}") }
  io.with_stdout(add => add(output)) catch e { return complain(3, "output was lost: {e}") }
  0
}
