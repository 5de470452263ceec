// Which pane each tab is in, with and without `host=`, in what the commands print.
import server/scenarios { CommandResult, run_command }
import ../main { with_tool }

test "a collapsed terminal is a tab of the editor, and not of a 30-pixel bar" with scenarios {
  with_tool(() => {
    layout = `
      column {
        pane bar height=30
        pane editor min-height=600
        pane terminal min-height=300 priority=1
      }
      `
    picture = """
      laptop (1440x900) is in region 2
      ┌─────────────────────────────────────────────────────────────────────┐
      │                                 bar                                 │
      ├─────────────────────────────────────────────────────────────────────┤
      │                                                                     │
      │                                                                     │
      │                                                                     │
      │                                                                     │
      │                                                                     │
      │                                                                     │
      │                                                                     │
      │                                                                     │
      │                               editor                                │
      │                              1440x870                               │
      │                             [terminal]                              │
      │                                                                     │
      │                                                                     │
      │                                                                     │
      │                                                                     │
      │                                                                     │
      │                                                                     │
      │                                                                     │
      │                                                                     │
      └─────────────────────────────────────────────────────────────────────┘
      pane    x  y   width  height
      bar     0  0   1440   30
      editor  0  30  1440   870     tabs: terminal

      """
    expect run_command("draw - laptop=1440x900", input: layout) == CommandResult { stdout: picture }
  })
}

test "a collapsed chat is a tab of the editor, and not of a 64-pixel dock" with scenarios {
  with_tool(() => {
    layout = `
      row {
        pane dock width=64
        pane editor min-width=900
        pane chat min-width=500 priority=1
      }
      `
    table = """
      The smallest supported screen is 964x1.
      W and H are the screen's width and height. Division rounds down.

      region  width        height    tabs
      1       1464 and up  1 and up  none
      2       964 to 1463  1 and up  chat in editor

      Region 1: width 1464 and up, height 1 and up

        width 1464 to 1863
          * editor stays at its minimum of 900
          pane    left  right
          dock    0     64
          editor  64    964
          chat    964   W

        width 1864 and up
          * editor grows from its minimum of 900
          pane    left        right
          dock    0           64
          editor  64          (W + 64)/2
          chat    (W + 64)/2  W

        height 1 and up
          pane    top  bottom
          dock    0    H
          editor  0    H
          chat    0    H

      Region 2: width 964 to 1463, height 1 and up

        width 964 to 1463
          pane    left  right
          dock    0     64
          editor  64    W

        height 1 and up
          pane    top  bottom
          dock    0    H
          editor  0    H

      """
    expect run_command("table -", input: layout) == CommandResult { stdout: table }
  })
}

const work = """
  row gap=10 \{
    pane editor weight=2 min-width=600
    pane browser min-width=500 priority=2
    pane chat min-width=300 priority=1 host=browser
  }
  """

test "table, draw and place all show chat as a tab of the browser that it names" with scenarios {
  with_tool(() => {
    lines = """
      editor laptop 0 0 770 800
      browser laptop 780 0 500 800
      chat laptop 780 0 500 800 tab browser

      """
    expect run_command("place - laptop=1280x800+0+0", input: work)
      == CommandResult { stdout: lines }
    table = """
      The smallest supported screen is 600x1.
      W and H are the screen's width and height. Division rounds down.

      region  width         height    tabs
      1       1420 and up   1 and up  none
      2       1110 to 1419  1 and up  chat in browser
      3       600 to 1109   1 and up  chat in editor, browser in editor

      Region 1: width 1420 and up, height 1 and up

        width 1420 to 2019
          * browser stays at its minimum of 500
          pane     left           right
          editor   0              (2W - 1040)/3
          browser  (2W - 1010)/3  (2W + 490)/3
          chat     (2W + 520)/3   W

        width 2020 and up
          * browser grows from its minimum of 500
          pane     left         right
          editor   0            (W - 20)/2
          browser  W/2          (3W - 20)/4
          chat     (3W + 20)/4  W

        height 1 and up
          pane     top  bottom
          editor   0    H
          browser  0    H
          chat     0    H

      Region 2: width 1110 to 1419, height 1 and up

        width 1110 to 1419
          * browser stays at its minimum of 500
          pane     left     right
          editor   0        W - 510
          browser  W - 500  W

        height 1 and up
          pane     top  bottom
          editor   0    H
          browser  0    H

      Region 3: width 600 to 1109, height 1 and up

        width 600 to 1109
          pane    left  right
          editor  0     W

        height 1 and up
          pane    top  bottom
          editor  0    H

      """
    expect run_command("table -", input: work) == CommandResult { stdout: table }
    picture = """
      laptop (1280x200) is in region 2
      ┌──────────────────────────────────────────────┬──────────────────────────────┐
      │                                              │                              │
      │                    editor                    │           browser            │
      │                   770x200                    │           500x200            │
      │                                              │            [chat]            │
      │                                              │                              │
      └──────────────────────────────────────────────┴──────────────────────────────┘
      pane     x    y  width  height
      editor   0    0  770    200
      browser  780  0  500    200     tabs: chat

      """
    expect run_command("draw - laptop=1280x200{each("", "+0+0")}", input: work)
      == CommandResult { stdout: picture }
  })
}

test "a mistake in host= exits with 1, even if nothing would collapse" with scenarios {
  with_tool(() => {
    command = each("place - laptop=2560x1440+0+0", "table -", "draw - 1440x900")
    expect run_command(command, input: work.replace("=browser", "=brwoser")) == CommandResult {
      exit_code: 1,
      stderr: "panes: -:4:43: there's no pane named brwoser to be the host\n",
    }

    expect run_command(command, input: work.replace("=browser", "=chat"))
      == CommandResult { exit_code: 1, stderr: "panes: -:4:43: chat can't be its own host\n" }
    on_column = `row { pane editor column host=editor { pane chat priority=1 } }`
    result = run_command(command, input: on_column)
    expect (result.exit_code, result.stdout) == (1, "")
    expect result.stderr.starts_with("panes: -:1:26: a column has no setting host")
  })
}

test "a wish for a pane on another monitor is passed over without a message" with scenarios {
  with_tool(() => {
    layout = work.replace("priority=2", "priority=2 monitor=left")
    lines = """
      editor small 0 0 800 600
      browser left -1080 -240 1080 1920
      chat small 0 0 800 600 tab editor

      """
    expect run_command("place - small=800x600+0+0 left=1080x1920-1080-240", input: layout)
      == CommandResult { stdout: lines }
  })
}

test "several panes may name one host, and a visible pane's wish does nothing" with scenarios {
  with_tool(() => {
    layout = `
      column {
        row {
          pane notes min-width=300 priority=1 host=terminal
          pane editor min-width=800 min-height=400 host=terminal
          pane mail min-width=400 priority=2 host=terminal
        }
        pane terminal height=200 priority=3 host=mail
      }
      `
    lines = """
      notes laptop 0 668 1024 200 tab terminal
      editor laptop 0 100 1024 568
      mail laptop 0 668 1024 200 tab terminal
      terminal laptop 0 668 1024 200

      """
    expect run_command("place - laptop=1024x768+0+100", input: layout)
      == CommandResult { stdout: lines }
  })
}

test "chat is a tab of the browser that it names, and not of a wider status bar" with scenarios {
  with_tool(() => {
    layout = `
      column {
        row {
          pane editor min-width=500
          pane browser min-width=400
          pane mail min-width=400
          pane chat min-width=700 priority=1 host=browser
        }
        pane status height=24
      }
      `
    lines = """
      editor laptop 0 0 500 876
      browser laptop 500 0 470 876
      mail laptop 970 0 470 876
      chat laptop 500 0 470 876 tab browser
      status laptop 0 876 1440 24

      """
    expect run_command("place - laptop=1440x900+0+0", input: layout)
      == CommandResult { stdout: lines }
  })
}

test "the table has a tab in the pane that it names, though only another has room" with scenarios {
  with_tool(() => {
    layout = `
      row {
        pane editor min-width=600
        pane browser weight=2 min-width=700 max-width=780
        pane chat min-width=800 priority=1 host=browser
      }
      `
    table = """
      The smallest supported screen is 1300x1.
      W and H are the screen's width and height. Division rounds down.

      region  width         height    tabs
      1       2100 and up   1 and up  none
      2       1300 to 2099  1 and up  chat in browser

      Region 1: width 2100 and up, height 1 and up

        width 2100 to 2179
          * editor stays at its minimum of 600
          * chat stays at its minimum of 800
          pane     left     right
          editor   0        600
          browser  600      W - 800
          chat     W - 800  W

        width 2180 to 2379
          * editor grows from its minimum of 600
          * browser stays at its maximum of 780
          pane     left      right
          editor   0         W - 1580
          browser  W - 1580  W - 800
          chat     W - 800   W

        width 2380 and up
          * chat grows from its minimum of 800
          pane     left         right
          editor   0            (W - 780)/2
          browser  (W - 780)/2  (W + 780)/2
          chat     (W + 780)/2  W

        height 1 and up
          pane     top  bottom
          editor   0    H
          browser  0    H
          chat     0    H

      Region 2: width 1300 to 2099, height 1 and up

        width 1300 to 1379
          * editor stays at its minimum of 600
          pane     left  right
          editor   0     600
          browser  600   W

        width 1380 to 2099
          * editor grows from its minimum of 600
          * browser stays at its maximum of 780
          pane     left     right
          editor   0        W - 780
          browser  W - 780  W

        height 1 and up
          pane     top  bottom
          editor   0    H
          browser  0    H

      """
    expect run_command("table -", input: layout) == CommandResult { stdout: table }
  })
}

test "a tab can ask for a dock, and the other tabs still go where there's room" with scenarios {
  with_tool(() => {
    layout = `
      row {
        pane dock width=64
        pane editor min-width=1200
        pane timer min-width=300 priority=3 host=dock
        pane chat min-width=300 priority=2 host=timer
        pane mail min-width=300 priority=1
      }
      `
    lines = """
      dock laptop 0 0 64 900
      editor laptop 64 0 1376 900
      timer laptop 0 0 64 900 tab dock
      chat laptop 64 0 1376 900 tab editor
      mail laptop 64 0 1376 900 tab editor

      """
    expect run_command("place - laptop=1440x900+0+0", input: layout)
      == CommandResult { stdout: lines }
  })
}
