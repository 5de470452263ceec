// These tests run the real main on a simulated machine.
import server/scenarios { CommandResult, run_command, start_command }

const notes: Str = embed "../examples/notes.layout"
const notes_table: Str = embed "../test/notes.table"

fn with_tool(scene: fn()) {
  scenarios.run(main, autostart: false, files: [("notes", notes)], scene)
}

test "the table is printed, from a file or from standard input" with scenarios {
  with_tool(() => {
    expect run_command("table notes") == CommandResult { stdout: notes_table }
    expect run_command("table -", input: notes) == CommandResult { stdout: notes_table }
  })
}

test "the table says where a pane has to pass its maximum" with scenarios {
  with_tool(() => {
    expect run_command("table -", input: `row { pane a max-height=300 pane b }`).stdout.contains("""
      height 300 and up
          * the row on line 1 stretches from its maximum of 300, to fill the space
          * a stretches from its maximum of 300, to fill the space
      """)
  })
}

test "a bad layout exits with 1, and a file that can't be read with 2" with scenarios {
  with_tool(() => {
    expect run_command("table -", input: "row \{\n  pain a\n}").stderr
      .starts_with("panes: -:2:3: expected row, column or pane")
    expect run_command("table -", input: "").exit_code == 1
    expect run_command("table -", input: `row { pane a width=2147483647 pane b }`)
      == CommandResult {
        exit_code: 1,
        stderr: "panes: -: it needs 2147483648x1, and no screen is over 2147483647 pixels\n",
      }

    expect run_command("table x")
      == CommandResult { exit_code: 2, stderr: "panes: \"x\": no such file or folder\n" }
    expect run_command("--help").stdout.contains("usage")
  })
}

test "a reader that goes away ends the tool with 141" with scenarios {
  with_tool(() => {
    process = start_command("table notes")
    process.close_output()
    expect process.wait_for_exit(1m) == 141
  })
}
