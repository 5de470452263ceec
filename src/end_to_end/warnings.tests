// The warnings about rows and columns whose own maximums are overruled.
import server/scenarios { CommandResult, run_command }
import ../generators { Variety, random_layout }
import ../main { with_tool }
import ../model { expected_warnings }
import ../parser

const overruled = `
  row {
    row width=300 gap=10 {
      pane a min-width=200
      pane b min-width=200 priority=1
    }
    pane c
  }
  `

const overruled_warning =
  "panes: warning: the row on line 2 needs a width of 410, over its maximum of 300\n"

test "a row's overruled width gets one warning, from table and from draw" with scenarios {
  with_tool(() => {
    table = """
      The smallest supported screen is 301x1.
      W and H are the screen's width and height. Division rounds down.

      region  width       height    tabs
      1       411 and up  1 and up  none
      2       301 to 410  1 and up  b in a

      Region 1: width 411 and up, height 1 and up

        width 411 and up
          pane  left  right
          a     0     200
          b     210   410
          c     410   W

        height 1 and up
          pane  top  bottom
          a     0    H
          b     0    H
          c     0    H

      Region 2: width 301 to 410, height 1 and up

        width 301 to 410
          pane  left  right
          a     0     300
          c     300   W

        height 1 and up
          pane  top  bottom
          a     0    H
          c     0    H

      """
    expect run_command("table -", input: overruled)
      == CommandResult { stdout: table, stderr: overruled_warning }
    drawn = run_command("draw - 800x600 301x600 1920x1080", input: overruled)
    expect (drawn.exit_code, drawn.stderr) == (0, overruled_warning)
  })
}

test "a monitor that's too small is reported after the warnings" with scenarios {
  with_tool(() => {
    expect run_command("draw - 300x600", input: overruled) == CommandResult {
      exit_code: 1,
      stderr: overruled_warning + "panes: the layout needs 301x1, and doesn't fit 300x600\n",
    }
  })
}

test "a layout or a command line that's refused gets its error alone" with scenarios {
  with_tool(() => {
    expect run_command("table -", input: `row width=9 { pane a width=2147483647 pane b }`).stderr
      == "panes: -: it needs 2147483648x1, and no screen is over 2147483647 pixels\n"
    expect run_command("table -", input: `row { row width=1 { pane a pane b } pain c }`).stderr
      == "panes: -:1:37: expected row, column or pane\n"
    for command in ["draw - 800x600 wide", "draw -", "table - 800x600"] {
      result = run_command(command, input: overruled)
      expect result.exit_code == 2 and not result.stderr.contains("warning")
    }
  })
}

test "every overruled maximum is warned of, in order, and nothing else is" (seed: u32)
    with scenarios {
  with_tool(() => {
    for variety in [Variety.usual, :tight] {
      layout = random_layout(seed, variety)
      lines = expected_warnings(parser.parse(layout)).map(warning => "panes: warning: {warning}\n")
      for command in ["table -", "draw - 3000x900 4000x900"] {
        result = run_command(command, input: layout)
        expect (result.exit_code, result.stderr) == (0, lines.join(""))
      }
    }
  })
}
