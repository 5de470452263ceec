// These tests run the real main on a simulated machine.
import server/scenarios { CommandResult, run_command, start_command }

const notes: Str = embed "../examples/notes.layout"
const notes_table: Str = embed "../test/notes.table"
const monitors_layout: Str = embed "../examples/monitors.layout"
const desk_drawing: Str = embed "../test/desk.drawing"
const desk_table: Str = embed "../test/desk.table"

// Runs the real main on a simulated machine, which has two of the examples as files.
pub fn with_tool(scene: fn()) {
  scenarios.run(main, autostart: false, files: [("notes", notes), ("desk", monitors_layout)], scene)
}

test "the table is printed, from a file or from standard input" with scenarios {
  with_tool(() => {
    expect run_command("table notes") == CommandResult { stdout: notes_table }
    expect run_command("table -", input: notes) == CommandResult { stdout: notes_table }
  })
}

test "a bad layout exits with 1, and a file that can't be read with 2" with scenarios {
  with_tool(() => {
    expect run_command("table -", input: "row \{\n  pain a\n}").stderr
      .starts_with("panes: -:2:3: expected row, column or pane")
    expect run_command("table -", input: "").exit_code == 1
    expect run_command("table -", input: `row { pane a width=2147483647 pane b }`)
      == CommandResult {
        exit_code: 1,
        stderr: "panes: -: it needs 2147483648x1, and no screen is over 2147483647 pixels\n",
      }

    expect run_command("table x")
      == CommandResult { exit_code: 2, stderr: "panes: \"x\": no such file or folder\n" }
    expect run_command("--help").stdout.contains("usage")
  })
}

test "a reader that goes away ends the tool with 141" with scenarios {
  with_tool(() => {
    process = start_command("table notes")
    process.close_output()
    expect process.wait_for_exit(1m) == 141
  })
}

test "each monitor's rectangles are drawn and listed" with scenarios {
  with_tool(() => {
    result = run_command("draw notes desk=1300x800 800x600")
    expect result.exit_code == 0
    expect result.stdout.starts_with("desk (1300x800) is in region 1\n┌─")
    expect result.stdout.contains(" 430x800 ") and result.stdout.contains(" [notes] ")
    expect result.stdout.contains("""
      pane    x    y  width  height
      editor  0    0  860    800
      notes   870  0  430    800

      800x600 is in region 2
      """)
    expect result.stdout.ends_with("editor  0  0  800    600     tabs: notes\n")
  })
}

test "a monitor that's too small is reported, and the others are drawn" with scenarios {
  with_tool(() => {
    expect run_command("draw notes phone=599x900 600x1") == CommandResult {
      exit_code: 1,
      stdout: run_command("draw notes 600x1").stdout,
      stderr: "panes: the layout needs 600x1, and doesn't fit phone (599x900)\n",
    }
  })
}

test "a missing or misspelled monitor exits with 2" with scenarios {
  with_tool(() => {
    expect run_command("draw notes").exit_code == 2
    result = run_command("draw notes 800x600 wide")
    expect result.exit_code == 2 and result.stdout == ""
    expect result.stderr.starts_with("panes: wide: expected a monitor such as")
  })
}

test "on a desk, each monitor's share is drawn from its own corner" with scenarios {
  with_tool(() => {
    expect run_command("draw desk main=3840x1080+0+0 tv=1920x1080+0-1080 right=1920x480+3840+600")
      == CommandResult { stdout: desk_drawing }
  })
}

test "without a position, a monitor's name can be anything, and it gets every pane" with scenarios {
  with_tool(() => {
    result = run_command("draw notes 8x6+0+0=800x600 DP-1=800x600 DP-1=800x600")
    expect result.exit_code == 0 and result.stdout.count("tabs: notes") == 3
  })
}

const beamer = `
  row gap=10 max-width=5 {
    pane editor min-width=900
    pane slides min-width=1000 monitor=beamer
  }
  `

const beamer_warnings = """
  panes: warning: the row on line 1 needs a width of 1910, over its maximum of 5
  panes: warning: beamer (800x600) is too small for its panes, which need 1000x1

  """

test "a dropped monitor has no panes, and its warning follows the layout's" with scenarios {
  with_tool(() => {
    alone = run_command("draw - main=1920x200", input: beamer).stdout
    expect run_command("draw - main=1920x200+0+0 beamer=800x600+1920+0", input: beamer)
      == CommandResult {
        stdout: alone + "\nbeamer (800x600) has no panes\n",
        stderr: beamer_warnings,
      }
  })
}

test "nothing is printed if the main monitor is too small for its final share" with scenarios {
  with_tool(() => {
    command = each("draw", "table", "place")
    expect run_command("{command} - laptop=1440x900+0+0 beamer=800x600+1440+0", input: beamer)
      == CommandResult {
        exit_code: 1,
        stderr: beamer_warnings
          + "panes: the layout needs 1910x1, and doesn't fit laptop (1440x900)\n",
      }

    result = run_command("{command} - laptop=800x900+0+0 beamer=1000x600+1440+0", input: beamer)
    expect (result.exit_code, result.stdout) == (1, "")
    expect result.stderr.ends_with("the layout needs 900x1, and doesn't fit laptop (800x900)\n")
  })
}

test "a desk that's refused exits with 2, and gets its error alone" with scenarios {
  with_tool(() => {
    start = "{each("draw", "table", "place")} - laptop=1440x900+0+0"
    expect run_command("{start} right=1920x1080+1439+899", input: beamer) == CommandResult {
      exit_code: 2,
      stderr: "panes: laptop (1440x900) and right (1920x1080) overlap\n",
    }

    for other in ["laptop=8x6+1440+0", "8x6+1440+0", "right=8x6", "8x6", "right=8x6+1440"] {
      result = run_command("{start} {other}", input: beamer)
      expect (result.exit_code, result.stdout, result.stderr.lines().size) == (2, "", 1)
    }
  })
}

test "a layout that no one screen could hold is refused on a desk too" with scenarios {
  with_tool(() => {
    layout = `row { pane a width=2147483647 pane b monitor=b }`
    command = each("draw", "table", "place")
    expect run_command("{command} - a=2147483647x1+0+0 b=1x1+0+1", input: layout)
      == run_command("table -", input: layout)
  })
}

test "each share has its own table, with the whole layout's names for its groups" with scenarios {
  with_tool(() => {
    layout = """
      row gap=10 \{
        column \{ pane editor min-width=600 } column min-width=400 monitor=side \{ pane call }
        pane notes min-width=300 priority=1 monitor=side
      }
      """
    expect run_command("table - main=1440x900+0+0 side=600x1024+1440+0", input: layout)
      == CommandResult { stdout: desk_table }
  })
}

test "an empty monitor gets one line in place of a table, even the main one" with scenarios {
  with_tool(() => {
    layout = notes.replace("row ", "row monitor=b ")
    heading = "a (1x1) has no panes\n\nb (800x600) is in region 2\n"
    expect run_command("table - a=1x1+0+0 b=800x600+1+0 c=9x9-9+0", input: layout)
      == CommandResult { stdout: heading + notes_table + "\nc (9x9) has no panes\n" }
  })
}

test "place lists the panes in the file's order, with their monitors' positions" with scenarios {
  with_tool(() => {
    lines = """
      files main 0 0 360 1416
      editor main 368 0 2192 1416
      terminal left -1080 -240 552 1920
      call right 2560 180 1920 1080
      chat left -520 -240 520 1920
      status main 0 1416 2560 24

      """
    expect run_command(
      "place desk main=2560x1440+0+0 left=1080x1920-1080-240 right=1920x1080+2560+180"
    ) == CommandResult { stdout: lines }
  })
}

test "the panes gather on the laptop when the other monitors are unplugged" with scenarios {
  with_tool(() => {
    lines = """
      files laptop 0 0 220 876
      editor laptop 228 0 724 651
      terminal laptop 228 659 724 217
      call laptop 960 0 480 876
      chat laptop 228 0 724 651 tab editor
      status laptop 0 876 1440 24

      """
    expect run_command("place desk laptop=1440x900+0+0") == CommandResult { stdout: lines }
  })
}

test "a pane falls back on its second monitor, and a tab has its host's figures" with scenarios {
  with_tool(() => {
    lines = """
      files laptop 0 500 286 876
      editor laptop 294 500 1146 876
      terminal right 80 0 792 500
      call right 880 0 480 500
      chat right 880 0 480 500 tab call
      status laptop 0 1376 1440 24

      """
    expect run_command("place desk laptop=1440x900+0+500 right=1280x500+80+0")
      == CommandResult { stdout: lines }
  })
}

test "a dropped monitor's pane can make another monitor fit" with scenarios {
  with_tool(() => {
    layout = `
      row gap=10 {
        pane editor min-width=600
        pane mail min-width=900 priority=1 monitor=DP-1
        pane chat min-width=700 min-height=300 priority=2 monitor=DP-2,DP-1
      }
      `
    lines = """
      editor eDP-1 0 0 1440 900
      mail DP-1 1440 0 800 600 tab chat
      chat DP-1 1440 0 800 600

      """
    command = "place - eDP-1=1440x900+0+0 DP-1=800x600+1440+0 DP-2=640x480+2240+0"
    expect run_command(command, input: layout) == CommandResult {
      stdout: lines,
      stderr: "panes: warning: DP-2 (640x480) is too small for its panes, which need 700x300\n",
    }
  })
}

test "a window's position can be past the largest number that's given" with scenarios {
  with_tool(() => {
    most = "2147483647"
    expect run_command(
      "place - m={most}x{most}+{most}-{most}",
      input: `row { pane a pane b width=1 }`,
    ).stdout == "a m {most} -{most} 2147483646 {most}\nb m 4294967293 -{most} 1 {most}\n"
  })
}

test "place needs a desk" with scenarios {
  with_tool(() => {
    result = run_command(each("place notes", "place notes 800x600", "place notes a=800x600"))
    expect (result.exit_code, result.stdout) == (2, "")
  })
}
