// Layouts that are spread over a desk, and the monitors and desks that are dropped or refused.
import server/scenarios { CommandResult, run_command }
import ../main { notes, with_tool }

test "place lists the panes in the file's order, with their monitors' positions" with scenarios {
  with_tool(() => {
    lines = """
      files main 0 0 360 1416
      editor main 368 0 2192 1416
      terminal left -1080 -240 552 1920
      call right 2560 180 1920 1080
      chat left -520 -240 520 1920
      status main 0 1416 2560 24

      """
    expect run_command(
      "place monitors main=2560x1440+0+0 left=1080x1920-1080-240 right=1920x1080+2560+180"
    ) == CommandResult { stdout: lines }
  })
}

test "the panes gather on the laptop when the other monitors are unplugged" with scenarios {
  with_tool(() => {
    lines = """
      files laptop 0 0 220 876
      editor laptop 228 0 724 651
      terminal laptop 228 659 724 217
      call laptop 960 0 480 876
      chat laptop 228 0 724 651 tab editor
      status laptop 0 876 1440 24

      """
    expect run_command("place monitors laptop=1440x900+0+0") == CommandResult { stdout: lines }
  })
}

test "a pane falls back on its second monitor, and a tab has its host's figures" with scenarios {
  with_tool(() => {
    lines = """
      files laptop 0 500 286 876
      editor laptop 294 500 1146 876
      terminal right 80 0 792 500
      call right 880 0 480 500
      chat right 880 0 480 500 tab call
      status laptop 0 1376 1440 24

      """
    expect run_command("place monitors laptop=1440x900+0+500 right=1280x500+80+0")
      == CommandResult { stdout: lines }
  })
}

test "a list's names are case-sensitive, and may be repeated, unplugged or a keyword"
    with scenarios {
  with_tool(() => {
    layout = `
      row {
        pane editor
        pane chat monitor=row
        pane mail monitor=hdmi-1
        pane notes monitor=gone,gone,HDMI-1
      }
      `
    lines = """
      editor laptop 0 0 720 900
      chat row -800 0 800 600
      mail laptop 720 0 720 900
      notes HDMI-1 1440 0 1920 1080

      """
    command = "place - laptop=1440x900+0+0 row=800x600-800+0 HDMI-1=1920x1080+1440+0"
    expect run_command(command, input: layout) == CommandResult { stdout: lines }
  })
}

test "a window's position can be past the largest number that's given" with scenarios {
  with_tool(() => {
    most = "2147483647"
    expect run_command(
      "place - m={most}x{most}+{most}-{most}",
      input: `row { pane a pane b width=1 }`,
    ).stdout == "a m {most} -{most} 2147483646 {most}\nb m 4294967293 -{most} 1 {most}\n"
  })
}

test "on a desk, each monitor's share is drawn from its own corner" with scenarios {
  with_tool(() => {
    picture = """
      main (3840x1080) is in region 1
      ┌───────┬─────────────────────────────────────────────────────────────────────┐
      │       │                                                                     │
      │       │                                                                     │
      │       │                                                                     │
      │ files │                               editor                                │
      │       │                              3472x1056                              │
      │       │                                                                     │
      │       │                                                                     │
      │       │                                                                     │
      ├───────┴─────────────────────────────────────────────────────────────────────┤
      │                                   status                                    │
      └─────────────────────────────────────────────────────────────────────────────┘
      pane    x    y     width  height
      files   0    0     360    1056
      editor  368  0     3472   1056
      status  0    1056  3840   24

      tv (1920x1080) has no panes

      right (1920x480) is in region 3
      ┌───────────────────────────────────────────────────┬─────────────────────────┐
      │                                                   │                         │
      │                                                   │                         │
      │                                                   │          call           │
      │                     terminal                      │         638x480         │
      │                     1274x480                      │         [chat]          │
      │                                                   │                         │
      │                                                   │                         │
      │                                                   │                         │
      └───────────────────────────────────────────────────┴─────────────────────────┘
      pane      x     y  width  height
      terminal  0     0  1274   480     over its maximum height
      call      1282  0  638    480     tabs: chat; over its maximum height

      """
    expect run_command(
      "draw monitors main=3840x1080+0+0 tv=1920x1080+0-1080 right=1920x480+3840+600"
    ) == CommandResult { stdout: picture }
  })
}

test "each share has its own table, with the whole layout's names for its groups" with scenarios {
  with_tool(() => {
    layout = """
      row gap=10 \{
        column \{ pane editor min-width=600 } column min-width=400 monitor=side \{ pane call }
        pane notes min-width=300 priority=1 monitor=side
      }
      """
    table = """
      main (1440x900) is in region 1
      The smallest supported screen is 600x1.
      W and H are the screen's width and height. Division rounds down.

      region  width       height    tabs
      1       600 and up  1 and up  none

      Region 1: width 600 and up, height 1 and up

        width 600 and up
          pane    left  right
          editor  0     W

        height 1 and up
          pane    top  bottom
          editor  0    H

      side (600x1024) is in region 2
      The smallest supported screen is 400x1.
      W and H are the screen's width and height. Division rounds down.

      region  width       height    tabs
      1       710 and up  1 and up  none
      2       400 to 709  1 and up  notes in call

      Region 1: width 710 and up, height 1 and up

        width 710 to 809
          * the 2nd column on line 2 stays at its minimum of 400
          pane   left  right
          call   0     400
          notes  410   W

        width 810 and up
          * the 2nd column on line 2 grows from its minimum of 400
          pane   left        right
          call   0           (W - 10)/2
          notes  (W + 10)/2  W

        height 1 and up
          pane   top  bottom
          call   0    H
          notes  0    H

      Region 2: width 400 to 709, height 1 and up

        width 400 to 709
          pane  left  right
          call  0     W

        height 1 and up
          pane  top  bottom
          call  0    H

      """
    expect run_command("table - main=1440x900+0+0 side=600x1024+1440+0", input: layout)
      == CommandResult { stdout: table }
  })
}

test "an empty monitor gets one line in place of a table, even the main one" with scenarios {
  with_tool(() => {
    layout = notes.replace("row ", "row monitor=b ")
    alone = run_command("table notes").stdout
    heading = "a (1x1) has no panes\n\nb (800x600) is in region 2\n"
    expect run_command("table - a=1x1+0+0 b=800x600+1+0 c=9x9-9+0", input: layout)
      == CommandResult { stdout: heading + alone + "\nc (9x9) has no panes\n" }
  })
}

const beamer = `
  row gap=10 max-width=5 {
    pane editor min-width=900
    pane slides min-width=1000 monitor=beamer
  }
  `

const beamer_warnings = """
  panes: warning: the row on line 1 needs a width of 1910, over its maximum of 5
  panes: warning: beamer (800x600) is too small for its panes, which need 1000x1

  """

test "a dropped monitor has no panes, and its warning follows the layout's" with scenarios {
  with_tool(() => {
    alone = run_command("draw - main=1920x200", input: beamer).stdout
    expect run_command("draw - main=1920x200+0+0 beamer=800x600+1920+0", input: beamer)
      == CommandResult {
        stdout: alone + "\nbeamer (800x600) has no panes\n",
        stderr: beamer_warnings,
      }
  })
}

test "a dropped monitor's pane can make another monitor fit" with scenarios {
  with_tool(() => {
    layout = `
      row gap=10 {
        pane editor min-width=600
        pane mail min-width=900 priority=1 monitor=DP-1
        pane chat min-width=700 min-height=300 priority=2 monitor=DP-2,DP-1
      }
      `
    lines = """
      editor eDP-1 0 0 1440 900
      mail DP-1 1440 0 800 600 tab chat
      chat DP-1 1440 0 800 600

      """
    command = "place - eDP-1=1440x900+0+0 DP-1=800x600+1440+0 DP-2=640x480+2240+0"
    expect run_command(command, input: layout) == CommandResult {
      stdout: lines,
      stderr: "panes: warning: DP-2 (640x480) is too small for its panes, which need 700x300\n",
    }
  })
}

test "a dropped monitor stays dropped, though it would fit once another has gone" with scenarios {
  with_tool(() => {
    layout = `
      row {
        pane editor min-width=600
        pane video min-width=1600 priority=1 monitor=side
        pane chat min-width=300 monitor=tiny,side
      }
      `
    lines = """
      editor laptop 0 0 720 900
      video laptop 720 0 720 900 tab chat
      chat laptop 720 0 720 900

      """
    warnings = """
      panes: warning: side (1280x1024) is too small for its panes, which need 1600x1
      panes: warning: tiny (200x200) is too small for its panes, which need 300x1

      """
    command = "place - laptop=1440x900+0+0 tiny=200x200+0+900 side=1280x1024+1440+0"
    expect run_command(command, input: layout) == CommandResult { stdout: lines, stderr: warnings }
  })
}

test "nothing is printed if the main monitor is too small for its final share" with scenarios {
  with_tool(() => {
    command = each("draw", "table", "place")
    expect run_command("{command} - laptop=1440x900+0+0 beamer=800x600+1440+0", input: beamer)
      == CommandResult {
        exit_code: 1,
        stderr: beamer_warnings
          + "panes: the layout needs 1910x1, and doesn't fit laptop (1440x900)\n",
      }

    result = run_command("{command} - laptop=800x900+0+0 beamer=1000x600+1440+0", input: beamer)
    expect (result.exit_code, result.stdout) == (1, "")
    expect result.stderr.ends_with("the layout needs 900x1, and doesn't fit laptop (800x900)\n")
  })
}

test "a desk that's refused exits with 2, and gets its error alone" with scenarios {
  with_tool(() => {
    start = "{each("draw", "table", "place")} - laptop=1440x900+0+0"
    expect run_command("{start} right=1920x1080+1439+899", input: beamer) == CommandResult {
      exit_code: 2,
      stderr: "panes: laptop (1440x900) and right (1920x1080) overlap\n",
    }

    for other in ["laptop=8x6+1440+0", "8x6+1440+0", "right=8x6", "8x6", "right=8x6+1440"] {
      result = run_command("{start} {other}", input: beamer)
      expect (result.exit_code, result.stdout, result.stderr.lines().size) == (2, "", 1)
    }
  })
}

test "a layout that no one screen could hold is refused on a desk too" with scenarios {
  with_tool(() => {
    layout = `row { pane a width=2147483647 pane b monitor=b }`
    command = each("draw", "table", "place")
    expect run_command("{command} - a=2147483647x1+0+0 b=1x1+0+1", input: layout)
      == run_command("table -", input: layout)
  })
}

test "a layout that no one screen could hold is refused, though each share would fit"
    with scenarios {
  with_tool(() => {
    layout = `
      row {
        pane wall width=2147483647
        pane chat monitor=b
      }
      `
    expect run_command("place - a=2147483647x900+0+0 b=800x600+0+900", input: layout)
      == CommandResult {
        exit_code: 1,
        stderr: "panes: -: it needs 2147483648x1, and no screen is over 2147483647 pixels\n",
      }
  })
}

test "a list of monitors that's left out doesn't swallow the row after it" with scenarios {
  with_tool(() => {
    layout = `
      row {
        pane editor monitor=
        row { pane chat }
      }
      `
    expect run_command("table -", input: layout) == CommandResult {
      exit_code: 1,
      stderr: "panes: -:2:23: monitor has an empty name (write it as left or left,right)\n",
    }
  })
}

test "place needs a desk" with scenarios {
  with_tool(() => {
    result = run_command(each("place notes", "place notes 800x600", "place notes a=800x600"))
    expect (result.exit_code, result.stdout) == (2, "")
  })
}
