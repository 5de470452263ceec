// How `draw` fits the panes' names into its pictures.
import server/scenarios { CommandResult, run_command }
import ../main { with_tool }

test "names that would put the picture out of scale are cut short, and listed in full"
    with scenarios {
  with_tool(() => {
    layout = `
      column {
        row height=24 {
          pane workspaces width=120
          pane notifications width=40
          pane bluetooth width=40
          pane network width=40
          pane battery width=40
          pane title
        }
        row {
          pane editor
          pane browser
        }
      }
      `
    picture = """
      laptop (1440x900) is in region 1
      ┌─────┬──┬──┬──┬──┬───────────────────────────────────────────────────────────┐
      │works│no│bl│ne│ba│                           title                           │
      ├─────┴──┴──┴──┴──┴────────────────────┬──────────────────────────────────────┤
      │                                      │                                      │
      │                                      │                                      │
      │                                      │                                      │
      │                                      │                                      │
      │                                      │                                      │
      │                                      │                                      │
      │                                      │                                      │
      │                                      │                                      │
      │                editor                │               browser                │
      │               720x876                │               720x876                │
      │                                      │                                      │
      │                                      │                                      │
      │                                      │                                      │
      │                                      │                                      │
      │                                      │                                      │
      │                                      │                                      │
      │                                      │                                      │
      │                                      │                                      │
      │                                      │                                      │
      └──────────────────────────────────────┴──────────────────────────────────────┘
      pane           x    y   width  height
      workspaces     0    0   120    24
      notifications  120  0   40     24
      bluetooth      160  0   40     24
      network        200  0   40     24
      battery        240  0   40     24
      title          280  0   1160   24
      editor         0    24  720    876
      browser        720  24  720    876

      """
    expect run_command("draw - laptop=1440x900", input: layout) == CommandResult { stdout: picture }
  })
}

test "a picture that's to scale may pass 79 characters, and one that isn't is widened"
    with scenarios {
  with_tool(() => {
    layout = `
      row {
        pane editor
        pane dock width=48
      }
      `
    picture = """
      main (1920x1080) is in region 1
      ┌───────────────────────────────────────────────────────────────────────────┬──────┐
      │                                                                           │      │
      │                                                                           │      │
      │                                                                           │      │
      │                                                                           │      │
      │                                                                           │      │
      │                                                                           │      │
      │                                                                           │      │
      │                                                                           │      │
      │                                                                           │      │
      │                                  editor                                   │ dock │
      │                                 1872x1080                                 │      │
      │                                                                           │      │
      │                                                                           │      │
      │                                                                           │      │
      │                                                                           │      │
      │                                                                           │      │
      │                                                                           │      │
      │                                                                           │      │
      │                                                                           │      │
      │                                                                           │      │
      └───────────────────────────────────────────────────────────────────────────┴──────┘
      pane    x     y  width  height
      editor  0     0  1872   1080
      dock    1872  0  48     1080

      portrait (1080x1920) is in region 1
      ┌───────────────────────────────────────────────────────┬──────┐
      │                                                       │      │
      │                                                       │      │
      │                                                       │      │
      │                                                       │      │
      │                                                       │      │
      │                                                       │      │
      │                                                       │      │
      │                                                       │      │
      │                                                       │      │
      │                        editor                         │      │
      │                       1032x1920                       │ dock │
      │                                                       │      │
      │                                                       │      │
      │                                                       │      │
      │                                                       │      │
      │                                                       │      │
      │                                                       │      │
      │                                                       │      │
      │                                                       │      │
      │                                                       │      │
      │                                                       │      │
      └───────────────────────────────────────────────────────┴──────┘
      pane    x     y  width  height
      editor  0     0  1032   1920
      dock    1032  0  48     1920

      """
    expect run_command("draw - main=1920x1080 portrait=1080x1920", input: layout)
      == CommandResult { stdout: picture }
  })
}
