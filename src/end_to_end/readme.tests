// The runs that README.md shows.
import server/scenarios { CommandResult, run_command }
import ../main { notes, with_tool }

const readme: Str = embed "../../README.md"

test "README.md's examples print just what it shows" with scenarios {
  with_tool(() => {
    expect readme.contains(notes)
    runs = readme.split_text("```\n").filter_map(block => block.strip_prefix("$ out/panes "))
    expect runs.size == 3
    for run in runs {
      (command, some(stdout)) = run.cut('\n') else panic("a run has output")
      expect run_command(command.replace("examples/", "").replace(".layout", ""))
        == CommandResult { stdout }
    }
  })
}
