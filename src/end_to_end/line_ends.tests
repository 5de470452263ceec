// Layouts whose lines end with LF, CR LF, CR or a mix.
import random
import server/scenarios { run_command }
import ../generators { random_desk_layout, with_wishes }
import ../main { with_tool }

test "a lone CR ends a comment, so the pane on the next line isn't lost" with scenarios {
  with_tool(() => {
    result = run_command("table -", input: "row \{\n  pane editor # my work\r  pane chat\n}\n")
    expect result.stdout.contains("    chat    W/2   W\n")
    expect result == run_command("table -", input: `row { pane editor pane chat }`)
  })
}

test "a lone CR counts as one line in a message, and so does CR LF" with scenarios {
  with_tool(() => {
    result = run_command("table -", input: "row \{\r\n  pane editor\r  pane chat colour=1\r}\r")
    expect (result.exit_code, result.stdout) == (1, "")
    expect result.stderr.starts_with("panes: -:3:13: a pane has no setting colour")
  })
}

// A random layout's lines, with comments and empty lines among them.
fn commented_lines(seed: u32) -> List<Text> {
  var rng = random.new(seed), lines = List<Text>()
  for line in with_wishes(random_desk_layout(seed), seed).lines() {
    lines.push(if rng.chance(0.3) { "{line} # pane ghost" } else { "{line}" })
    while rng.chance(0.3) {
      lines.push(if rng.chance(0.5) { "" } else { "#" })
    }
  }

  lines
}

fn with_mixed_ends(lines: [Text], seed: u32) -> Text {
  var rng = random.new(seed), file = ""
  for line in lines {
    file.add(line)

    // An LF straight after a CR wouldn't end a line of its own.
    file.add(["\r", "\r\n", "\n"][rng.below(if file.ends_with("\r") { 2 } else { 3 })])
  }

  file
}

test "line ends change nothing that's printed, for a sound, cut or misspelled layout" (
  seed: u32,
  position: u8,
) with scenarios {
  with_tool(() => {
    sound = commented_lines(seed)
    cut = copy sound[..Int(position) % sound.size]
    for lines in [sound, cut, cut + ["  pain x"]] {
      for command in ["table -", "draw - 3000x900 1x1", "place - a=3000x900+0+0 b=20x20-20+0"] {
        expected = run_command(command, input: lines.map(line => "{line}\n").join(""))
        files = ["\r\n", "\r"].map(end => lines.map(line => "{line}{end}").join(""))
        for file in files + [with_mixed_ends(lines, seed)] {
          expect run_command(command, input: file) == expected
        }
      }
    }
  })
}
