// What `table` and `draw` print when something has to stretch past its maximum.
import server/scenarios { CommandResult, run_command }
import ../main { with_tool }

test "the table says where a pane has to pass its maximum" with scenarios {
  with_tool(() => {
    expect run_command("table -", input: `row { pane a max-height=300 pane b }`).stdout.contains("""
      height 300 and up
          * the row on line 1 stretches from its maximum of 300, to fill the space
          * a stretches from its maximum of 300, to fill the space
      """)
  })
}

test "a pane that's over its maximum is pointed out" with scenarios {
  with_tool(() => {
    pane = "pane a max-width=100 max-height=50"
    expect not run_command("draw - 100x50", input: pane).stdout.contains("over")
    expect run_command("draw - 101x51", input: pane).stdout
      .ends_with("over its maximum width; over its maximum height\n")
  })
}

test "a status bar keeps its 24 pixels below a row that's only partly fixed" with scenarios {
  with_tool(() => {
    layout = `column { row { pane video height=300 pane editor } pane status height=24 }`
    picture = """
      main (2560x1440) is in region 1
      ┌──────────────────────────────────────┬──────────────────────────────────────┐
      │                                      │                                      │
      │                                      │                                      │
      │                                      │                                      │
      │                                      │                                      │
      │                                      │                                      │
      │                                      │                                      │
      │                                      │                                      │
      │                                      │                                      │
      │                video                 │                editor                │
      │              1280x1416               │              1280x1416               │
      │                                      │                                      │
      │                                      │                                      │
      │                                      │                                      │
      │                                      │                                      │
      │                                      │                                      │
      │                                      │                                      │
      │                                      │                                      │
      │                                      │                                      │
      │                                      │                                      │
      ├──────────────────────────────────────┴──────────────────────────────────────┤
      │                                   status                                    │
      └─────────────────────────────────────────────────────────────────────────────┘
      pane    x     y     width  height
      video   0     0     1280   1416    over its maximum height
      editor  1280  0     1280   1416
      status  0     1416  2560   24

      """
    expect run_command("draw - main=2560x1440", input: layout) == CommandResult { stdout: picture }
  })
}

test "a partly fixed row is wholly fixed once its other pane has collapsed" with scenarios {
  with_tool(() => {
    layout = `
      column {
        row {
          pane video height=300
          pane editor min-width=800 priority=1
        }
        pane status height=24
      }
      `
    table = """
      The smallest supported screen is 1x324.
      W and H are the screen's width and height. Division rounds down.

      region  width       height      tabs
      1       801 and up  324 and up  none
      2       1 to 800    324 and up  editor in video

      Region 1: width 801 and up, height 324 and up

        width 801 to 1599
          * editor stays at its minimum of 800
          pane    left     right
          video   0        W - 800
          editor  W - 800  W
          status  0        W

        width 1600 and up
          * editor grows from its minimum of 800
          pane    left  right
          video   0     W/2
          editor  W/2   W
          status  0     W

        height 324 and up
          * the column on line 1 stretches from its maximum of 324, to fill the space
          * the row on line 2 stretches from its maximum of 300, to fill the space
          * video stretches from its maximum of 300, to fill the space
          pane    top     bottom
          video   0       H - 24
          editor  0       H - 24
          status  H - 24  H

      Region 2: width 1 to 800, height 324 and up

        width 1 to 800
          pane    left  right
          video   0     W
          status  0     W

        height 324 and up
          * the column on line 1 stretches from its maximum of 324, to fill the space
          * the row on line 2 stretches from its maximum of 300, to fill the space
          * video stretches from its maximum of 300, to fill the space
          * status stretches from its maximum of 24, to fill the space
          pane    top          bottom
          video   0            (H + 276)/2
          status  (H + 276)/2  H

      """
    expect run_command("table -", input: layout) == CommandResult { stdout: table }
  })
}

test "partly fixed columns share what's left by weight, and a dock gets none" with scenarios {
  with_tool(() => {
    layout = `
      row {
        pane dock width=64
        column weight=2 {
          pane clock width=200
          pane editor
        }
        column {
          pane video width=400
          pane chat
        }
      }
      `
    table = """
      The smallest supported screen is 664x2.
      W and H are the screen's width and height. Division rounds down.

      region  width       height    tabs
      1       664 and up  2 and up  none

      Region 1: width 664 and up, height 2 and up

        width 664 and up
          * the row on line 1 stretches from its maximum of 664, to fill the space
          * the column on line 3 stretches from its maximum of 200, to fill the space
          * clock stretches from its maximum of 200, to fill the space
          * the column on line 7 stretches from its maximum of 400, to fill the space
          * video stretches from its maximum of 400, to fill the space
          pane    left          right
          dock    0             64
          clock   64            (2W - 536)/3
          editor  64            (2W - 536)/3
          video   (2W - 536)/3  W
          chat    (2W - 536)/3  W

        height 2 and up
          pane    top  bottom
          dock    0    H
          clock   0    H/2
          editor  H/2  H
          video   0    H/2
          chat    H/2  H

      """
    expect run_command("table -", input: layout) == CommandResult { stdout: table }
  })
}

test "a partly fixed bar stays a bar while something that isn't fixed can stretch" with scenarios {
  with_tool(() => {
    layout = `
      column {
        row { pane menu height=30 pane clock }
        pane editor max-height=400
        pane status height=24
      }
      `
    picture = """
      strip (1920x600) is in region 1
      ┌──────────────────────────────────────┬──────────────────────────────────────┐
      │                 menu                 │                clock                 │
      ├──────────────────────────────────────┴──────────────────────────────────────┤
      │                                                                             │
      │                                                                             │
      │                                                                             │
      │                                   editor                                    │
      │                                  1920x546                                   │
      │                                                                             │
      │                                                                             │
      │                                                                             │
      ├─────────────────────────────────────────────────────────────────────────────┤
      │                                   status                                    │
      └─────────────────────────────────────────────────────────────────────────────┘
      pane    x    y    width  height
      menu    0    0    960    30
      clock   960  0    960    30
      editor  0    30   1920   546     over its maximum height
      status  0    576  1920   24

      """
    expect run_command("draw - strip=1920x600", input: layout) == CommandResult { stdout: picture }
  })
}

test "a row that declares its height is wholly fixed, though its panes aren't" with scenarios {
  with_tool(() => {
    layout = `
      column {
        row height=30 { pane menu pane clock }
        row { pane video height=300 pane editor }
      }
      `
    picture = """
      strip (1920x600) is in region 1
      ┌──────────────────────────────────────┬──────────────────────────────────────┐
      │                 menu                 │                clock                 │
      ├──────────────────────────────────────┼──────────────────────────────────────┤
      │                                      │                                      │
      │                                      │                                      │
      │                                      │                                      │
      │                video                 │                editor                │
      │               960x570                │               960x570                │
      │                                      │                                      │
      │                                      │                                      │
      │                                      │                                      │
      │                                      │                                      │
      └──────────────────────────────────────┴──────────────────────────────────────┘
      pane    x    y   width  height
      menu    0    0   960    30
      clock   960  0   960    30
      video   0    30  960    570     over its maximum height
      editor  960  30  960    570

      """
    expect run_command("draw - strip=1920x600", input: layout) == CommandResult { stdout: picture }
  })
}
