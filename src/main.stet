// The `panes` command. Only this module reads files or prints.
import cli
import io
import system
import ./layout { max_pixels }
import ./parser
import ./plan { Plan }
import ./report

// Compiles a window layout into formulas for each range of screen sizes.
data Options { command: Command }

type Command =
  | table(file: cli.FileOrDash)  // print the ranges of screen sizes, and their formulas

Options is cli.Cli { command as "COMMAND" }

// The ways that a run can fail. Each one holds the message for the user.
type Failure = bad_layout(Text) | read_failed(Text) | write_failed(Text)

fn load(file: cli.FileOrDash) -> Plan {
  bytes = io.reader_or_stdin(file.path()).read_all() catch e { fail Failure.read_failed("{e}") }
  text = bytes.utf8() else fail Failure.bad_layout("{file.text()}: the file isn't UTF-8")
  root = parser.parse(text) catch e {
    fail Failure.bad_layout("{file.text()}:{e.line}:{e.column}: {e.message}")
  }

  compiled = plan.compile(root)
  if compiled.regions.is_empty() {
    needs = "it needs {compiled.smallest_screen().text()}"
    fail Failure.bad_layout("{file.text()}: {needs}, and no screen is over {max_pixels} pixels")
  }

  compiled
}

fn run(command: Command) {
  match command {
    :table(file) => {
      compiled = load(file)
      io.with_stdout(add => report.write_table(compiled, text => add(text)))
    }
  } catch io.Error(e) {
    fail Failure.write_failed("the output is incomplete: {e.text()}")
  }
}

// Prints the message on standard error, with any control characters escaped, and returns the code.
fn report_error(exit_code: u8, message: Str) -> u8 {
  io.report(exit_code, "panes: {system.unquoted_line(message)}")
}

fn main() -> u8 {
  options = cli.read<Options>("panes") catch e { return cli.report(e) }
  run(options.command) catch failure {
    return match failure {
      :bad_layout(message) => report_error(1, message)
      :read_failed(message) => report_error(2, message)
      :write_failed(message) => report_error(3, message)
    }
  }

  0
}
