// The command line, the files that it names and the exit codes. The command's other tests are in
// end_to_end/, by subject.
import server/scenarios { CommandResult, run_command, start_command }

pub const notes: Str = embed "../examples/notes.layout"
const monitors_layout: Str = embed "../examples/monitors.layout"

// Runs the real main on a simulated machine, which has two of the examples as files.
pub fn with_tool(scene: fn()) {
  scenarios.run(
    main,
    autostart: false,
    files: [("notes", notes), ("monitors", monitors_layout)],
    scene,
  )
}

test "the table is printed, from a file or from standard input" with scenarios {
  with_tool(() => {
    table = """
      The smallest supported screen is 600x1.
      W and H are the screen's width and height. Division rounds down.

      region  width        height    tabs
      1       1010 and up  1 and up  none
      2       600 to 1009  1 and up  notes in editor

      Region 1: width 1010 and up, height 1 and up

        width 1010 to 1209
          * notes stays at its minimum of 400
          pane    left     right
          editor  0        W - 410
          notes   W - 400  W

        width 1210 to 1509
          * notes grows from its minimum of 400
          pane    left         right
          editor  0            (2W - 20)/3
          notes   (2W + 10)/3  W

        width 1510 and up
          * notes stays at its maximum of 500
          pane    left     right
          editor  0        W - 510
          notes   W - 500  W

        height 1 and up
          pane    top  bottom
          editor  0    H
          notes   0    H

      Region 2: width 600 to 1009, height 1 and up

        width 600 to 1009
          pane    left  right
          editor  0     W

        height 1 and up
          pane    top  bottom
          editor  0    H

      """
    expect run_command("table notes") == CommandResult { stdout: table }
    expect run_command("table -", input: notes) == CommandResult { stdout: table }
  })
}

test "a bad layout exits with 1, and a file that can't be read with 2" with scenarios {
  with_tool(() => {
    expect run_command("table -", input: "row \{\n  pain a\n}").stderr
      .starts_with("panes: -:2:3: expected row, column or pane")
    expect run_command("table -", input: "").exit_code == 1
    expect run_command("table -", input: `row { pane a width=2147483647 pane b }`)
      == CommandResult {
        exit_code: 1,
        stderr: "panes: -: it needs 2147483648x1, and no screen is over 2147483647 pixels\n",
      }

    expect run_command("table x")
      == CommandResult { exit_code: 2, stderr: "panes: \"x\": no such file or folder\n" }
    expect run_command("--help").stdout.contains("usage")
  })
}

test "a layout is refused just when it needs more than the largest screen" with scenarios {
  with_tool(() => {
    (group, size, need) =
      each(("row", "width", "2147483648x1"), ("column", "height", "1x2147483648"))
    layout = "{group} \{ pane a {size}=2147483646 pane b pane c PRIORITY }"
    expect run_command("table -", input: layout.replace("PRIORITY", "priority=1")).exit_code == 0
    expect run_command("table -", input: layout.replace("PRIORITY", "")) == CommandResult {
      exit_code: 1,
      stderr: "panes: -: it needs {need}, and no screen is over 2147483647 pixels\n",
    }
  })
}

test "a reader that goes away ends the tool with 141" with scenarios {
  with_tool(() => {
    process = start_command("table notes")
    process.close_output()
    expect process.wait_for_exit(1m) == 141
  })
}

test "each monitor's rectangles are drawn and listed" with scenarios {
  with_tool(() => {
    result = run_command("draw notes desk=1300x800 800x600")
    expect result.exit_code == 0
    expect result.stdout.starts_with("desk (1300x800) is in region 1\n┌─")
    expect result.stdout.contains(" 430x800 ") and result.stdout.contains(" [notes] ")
    expect result.stdout.contains("""
      pane    x    y  width  height
      editor  0    0  860    800
      notes   870  0  430    800

      800x600 is in region 2
      """)
    expect result.stdout.ends_with("editor  0  0  800    600     tabs: notes\n")
  })
}

test "a monitor that's too small is reported, and the others are drawn" with scenarios {
  with_tool(() => {
    expect run_command("draw notes phone=599x900 600x1") == CommandResult {
      exit_code: 1,
      stdout: run_command("draw notes 600x1").stdout,
      stderr: "panes: the layout needs 600x1, and doesn't fit phone (599x900)\n",
    }
  })
}

test "a monitor whose name has a space is drawn, after one that's too small" with scenarios {
  with_tool(() => {
    layout = `
      row gap=10 {
        pane editor min-width=600 max-width=900
        pane notes min-width=300 max-width=400 max-height=200 priority=1
      }
      `
    picture = """
      left side (1920x300) is in region 1
      ┌────────────────────────────────────────────────┬────────────────────────────┐
      │                                                │                            │
      │                     editor                     │           notes            │
      │                    1205x300                    │          705x300           │
      │                                                │                            │
      │                                                │                            │
      └────────────────────────────────────────────────┴────────────────────────────┘
      pane    x     y  width  height
      editor  0     0  1205   300     over its maximum width
      notes   1215  0  705    300     over its maximum width; over its maximum height

      """
    expect run_command("draw - phone=599x900 'left side=1920x300'", input: layout)
      == CommandResult {
        exit_code: 1,
        stdout: picture,
        stderr: "panes: the layout needs 600x1, and doesn't fit phone (599x900)\n",
      }
  })
}

test "a missing or misspelled monitor exits with 2" with scenarios {
  with_tool(() => {
    expect run_command("draw notes").exit_code == 2
    result = run_command("draw notes 800x600 wide")
    expect result.exit_code == 2 and result.stdout == ""
    expect result.stderr.starts_with("panes: wide: expected a monitor such as")
  })
}

test "without a position, a monitor's name can be anything, and it gets every pane" with scenarios {
  with_tool(() => {
    result = run_command("draw notes 8x6+0+0=800x600 DP-1=800x600 DP-1=800x600")
    expect result.exit_code == 0 and result.stdout.count("tabs: notes") == 3
  })
}
