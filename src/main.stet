// The `panes` command. Only this module reads files or prints.
import cli
import io
import system
import ./collapse
import ./desk { Desk }
import ./drawing
import ./layout { Node, has_distinct_names, max_pixels }
import ./monitor { Monitor }
import ./parser
import ./plan { Plan }
import ./regions { Screen }
import ./report
import ./spots
import ./spreading { Share, Solution, are_sound }
import ./warnings

// Compiles a window layout into formulas for each range of screen sizes.
data Options { command: Command }

type Command =
  // print the ranges of screen sizes and their formulas, or each share's on a desk
  | table(file: cli.FileOrDash, monitors: List<Text>)
  // draw it on each monitor, such as laptop=1440x900, or spread it over a desk
  | draw(file: cli.FileOrDash, monitors: Monitors)
  // list where each pane goes on a desk of monitors, such as left=1080x1920-1080+0
  | place(file: cli.FileOrDash, monitors: Monitors)

type Monitors = List<Text> where it.size > 0

Options is cli.Cli { command as "COMMAND" }

// The ways that a run can fail. Each one holds the message for the user.
type Failure =
  | bad_layout(Text)
  | too_small(Text)
  | bad_monitor(Text)
  | read_failed(Text)
  | write_failed(Text)

// Reads a layout that some screen can hold, and warns of its overruled maximums.
fn load(file: cli.FileOrDash) -> Node {
  claim if succeeds { has_distinct_names(result) }

  bytes = io.reader_or_stdin(file.path()).read_all() catch e { fail Failure.read_failed("{e}") }
  text = bytes.utf8() else fail Failure.bad_layout("{file.text()}: the file isn't UTF-8")
  root = parser.parse(text) catch e {
    fail Failure.bad_layout("{file.text()}:{e.line}:{e.column}: {e.message}")
  }

  need = collapse.need_when_collapsed(root)
  if need.width > max_pixels or need.height > max_pixels {
    needs = "it needs {need.text()}"
    fail Failure.bad_layout("{file.text()}: {needs}, and no screen is over {max_pixels} pixels")
  }

  // These come last, so that a layout that's refused gets its error alone.
  for warning in warnings.about(root) { io.print_error("panes: warning: {warning}") }

  root
}

fn parse_monitor(text: Str) -> Monitor {
  monitor.parse(text) else fail Failure.bad_monitor(
    "{text}: expected a monitor such as 1920x1080 or laptop=1440x900, with sizes from 1 to {max_pixels}"
  )
}

fn parse_desk(words: [Text]) -> Desk {
  desk.parse(words) catch e { fail Failure.bad_monitor(e.message) }
}

fn misfit_failure(need: Screen, titles: Str) -> Failure {
  :too_small("the layout needs {need.text()}, and doesn't fit {titles}")
}

// Returns the whole layout and each monitor's share of it, and warns of the monitors that are
// dropped and the panes that move.
fn load_shares(file: cli.FileOrDash, words: [Text]) -> (Node, List<Share>) {
  claim if succeeds { has_distinct_names(result.0) and are_sound(result.1) }

  given = parse_desk(words)
  root = load(file)
  spread = spreading.spread(root, given)
  for each in spread.dropped {
    reason = "is too small for its panes, which need {each.need.text()}"
    io.print_error("panes: warning: {each.monitor.title()} {reason}")
  }

  for pane, name in spread.moved {
    reason = "doesn't fit {given.monitors[0].title()}"
    io.print_error("panes: warning: {pane} {reason}, and goes to {name}")
  }

  match take spread.outcome {
    :placed(shares) => (root, shares)
    :refused(misfit) => fail misfit_failure(misfit.need, misfit.monitor.title())
  }
}

// `print_one` is given the title and the solution of each monitor that has panes.
fn print_shares(shares: [Share], print_one: fn(Str, Solution) fails io.Error) {
  for index, share in shares {
    if index > 0 { io.write_stdout("\n") }
    match share.solution {
      some(solution) => print_one(share.monitor.title(), solution)
      none => io.write_stdout("{share.monitor.title()} has no panes\n")
    }
  }
}

fn print_table(whole: Node, compiled: Plan) {
  io.with_stdout(add => report.write_table(whole, compiled, text => add(text)))
}

// A monitor that's too small doesn't stop the others from being drawn.
fn print_drawings(compiled: Plan, monitors: [Monitor]) {
  var drawings = List<Text>(), too_small = List<Text>()
  for each in monitors {
    match compiled.desktop(each.screen) {
      some(desktop) => drawings.push(drawing.draw(each.title(), desktop))
      none => too_small.push(each.title())
    }
  }

  io.with_stdout(add => add(drawings.join("\n")))
  if not too_small.is_empty() {
    fail misfit_failure(compiled.smallest_screen(), too_small.join(", "))
  }
}

fn run(command: Command) {
  {
    match command {
      :table(file, words) if words.is_empty() => {
        whole = load(file)
        print_table(whole, plan.compile(whole))
      }
      :table(file, words) => {
        (whole, shares) = load_shares(file, words)
        print_shares(shares, (title, each) => {
          io.write_stdout(drawing.heading(title, each.desktop))
          print_table(whole, each.plan)
        })
      }
      :draw(file, words) if words.any(word => desk.has_position(word)) => {
        (_, shares) = load_shares(file, words)
        print_shares(shares, (title, each) => io.write_stdout(drawing.draw(title, each.desktop)))
      }
      :draw(file, words) => {
        monitors = words.map(word => parse_monitor(word))
        print_drawings(plan.compile(load(file)), monitors)
      }
      :place(file, words) => {
        (whole, shares) = load_shares(file, words)
        io.write_stdout(spots.locate(whole, shares).map(spot => spot.line()).join(""))
      }
    }
  } catch io.Error(e) {
    fail Failure.write_failed("the output is incomplete: {e.text()}")
  }
}

// Prints the message on standard error, with any control characters escaped, and returns the code.
fn report_error(exit_code: u8, message: Str) -> u8 {
  io.report(exit_code, "panes: {system.unquoted_line(message)}")
}

fn main() -> u8 {
  options = cli.read<Options>("panes") catch e { return cli.report(e) }
  run(options.command) catch failure {
    return match failure {
      :bad_layout(message) | :too_small(message) => report_error(1, message)
      :bad_monitor(message) | :read_failed(message) => report_error(2, message)
      :write_failed(message) => report_error(3, message)
    }
  }

  0
}
