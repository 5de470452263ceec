// Panes that leave a desk's main monitor, because it's too small for them.
import server/scenarios { CommandResult, run_command }
import ../main { with_tool }

const video = """
  row \{
    pane editor min-width=600 monitor=ext
    pane video min-width=1600 priority=1
  }
  """

const video_on_ext = "editor ext 1440 0 960 1440\nvideo ext 2400 0 1600 1440\n"
const video_warning = "panes: warning: video doesn't fit laptop (1440x900), and goes to ext\n"

test "a pane that doesn't fit the main monitor moves, in place, draw and table" with scenarios {
  with_tool(() => {
    expect run_command("place - laptop=1440x900+0+0 ext=2560x1440+1440+0", input: video)
      == CommandResult { stdout: video_on_ext, stderr: video_warning }
    monitors = "laptop=1440x900+0+0 ext=2560x480+1440+0"
    picture = """
      laptop (1440x900) has no panes

      ext (2560x480) is in region 1
      ┌────────────────────────────┬────────────────────────────────────────────────┐
      │                            │                                                │
      │                            │                                                │
      │           editor           │                     video                      │
      │          960x480           │                    1600x480                    │
      │                            │                                                │
      │                            │                                                │
      └────────────────────────────┴────────────────────────────────────────────────┘
      pane    x    y  width  height
      editor  0    0  960    480
      video   960  0  1600   480

      """
    expect run_command("draw - {monitors}", input: video)
      == CommandResult { stdout: picture, stderr: video_warning }
    heading = "laptop (1440x900) has no panes\n\next (2560x480) is in region 1\n"
    expect run_command("table - {monitors}", input: video) == CommandResult {
      stdout: heading + run_command("table -", input: video).stdout,
      stderr: video_warning,
    }
  })
}

test "panes move to the most important pane's monitor, until the rest fit" with scenarios {
  with_tool(() => {
    layout = `
      row {
        pane mail min-width=400 priority=4 monitor=ext
        pane editor min-width=600 monitor=left
        pane slides min-height=1000 min-width=400 priority=2 monitor=laptop
        pane video min-width=1600 priority=3
        pane chat min-width=300 priority=1
      }
      `
    lines = """
      mail ext 1440 0 2560 1440
      editor left -1080 -240 1080 1920
      slides left -1080 -240 1080 1920 tab editor
      video left -1080 -240 1080 1920 tab editor
      chat laptop 0 0 1440 900

      """
    moves = """
      panes: warning: video doesn't fit laptop (1440x900), and goes to left
      panes: warning: slides doesn't fit laptop (1440x900), and goes to left

      """
    command = "place - laptop=1440x900+0+0 ext=2560x1440+1440+0 left=1080x1920-1080-240"
    expect run_command(command, input: layout) == CommandResult { stdout: lines, stderr: moves }
  })
}

test "moved panes become tabs by the usual rules, and a smaller one stays" with scenarios {
  with_tool(() => {
    layout = `
      row {
        pane video min-width=1600 priority=2 host=browser
        column monitor=ext {
          pane editor min-width=600
          pane browser min-width=500
        }
        pane slides min-width=1500 priority=2
        pane chat min-width=300 priority=1
      }
      `
    lines = """
      video ext 1440 360 1920 540 tab browser
      editor ext 1440 -180 1920 540
      browser ext 1440 360 1920 540
      slides ext 1440 -180 1920 540 tab editor
      chat laptop 0 0 1440 900

      """
    warnings = """
      panes: warning: video doesn't fit laptop (1440x900), and goes to ext
      panes: warning: slides doesn't fit laptop (1440x900), and goes to ext

      """
    command = "place - laptop=1440x900+0+0 ext=1920x1080+1440-180"
    expect run_command(command, input: layout) == CommandResult { stdout: lines, stderr: warnings }
  })
}

test "a dropped monitor's pane can move on, and is warned of after the monitor" with scenarios {
  with_tool(() => {
    layout = `
      row {
        pane editor min-width=600 priority=2 monitor=ext
        pane video min-width=1600 priority=2 monitor=beamer
      }
      `
    drop = "panes: warning: beamer (800x600) is too small for its panes, which need 1600x1\n"
    command = "place - laptop=1440x900+0+0 ext=2560x1440+1440+0 beamer=800x600+0+900"
    expect run_command(command, input: layout)
      == CommandResult { stdout: video_on_ext, stderr: drop + video_warning }
  })
}

test "nothing moves if the main monitor has a pane without a priority" with scenarios {
  with_tool(() => {
    layout = `
      row {
        pane editor min-width=600 monitor=ext
        pane video min-width=1600
        pane chat min-width=300 priority=1
      }
      `
    expect run_command("place - laptop=1440x900+0+0 ext=2560x1440+1440+0", input: layout)
      == CommandResult {
        exit_code: 1,
        stderr: "panes: the layout needs 1600x1, and doesn't fit laptop (1440x900)\n",
      }
  })
}
