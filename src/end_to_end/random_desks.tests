// Random layouts on random desks, compared with the model and from one command to another.
import server/scenarios { CommandResult, run_command }
import ../generators {
  random_desk, random_desk_layout, random_layout, with_tight_main, with_wishes,
}
import ../layout { Node }
import ../main { with_tool }
import ../model { Display, expected_places, expected_warnings, wish_of }
import ../parser
import ../readers { look_up, read_drawn_edges, read_drawn_tabs, read_regions, read_sections }

fn arguments(monitors: [Display]) -> Text {
  words = monitors.map(each => "{each.name}={each.width}x{each.height}+{each.x}+{each.y}")
  words.join(" ").replace("+-", "-")
}

test "place prints what the model does, on random desks" (seed: u32) with scenarios {
  with_tool(() => {
    plain = random_desk_layout(seed)
    layout = each(plain, with_wishes(plain, seed))
    root = parser.parse(layout)
    monitors = each(random_desk(seed), with_tight_main(random_desk(seed), root))
    (lines, errors) = expected_places(root, monitors)
    first = expected_warnings(root).map(warning => "panes: warning: {warning}\n").join("")
    expect run_command("place - {arguments(monitors)}", input: layout) == CommandResult {
      exit_code: if lines == "" { 1 } else { 0 },
      stdout: lines,
      stderr: first + errors,
    }
  })
}

test "a layout that fits the main monitor alone is placed on any desk" (seed: u32) with scenarios {
  with_tool(() => {
    layout = random_desk_layout(seed)
    monitors = with_tight_main(random_desk(seed), parser.parse(layout))
    expect run_command("place - {arguments(monitors[..1])}", input: layout).exit_code == 0
    for command in ["place", "draw", "table"] {
      expect run_command("{command} - {arguments(monitors)}", input: layout).exit_code == 0
    }
  })
}

test "a desk of one monitor gives what the layout does without monitor=" (seed: u32)
    with scenarios {
  with_tool(() => {
    (layout, plain, only) = (random_desk_layout(seed), random_layout(seed), random_desk(seed)[0])
    (size, table) = ("{only.name}={only.width}x{only.height}", run_command("table -", input: plain))
    drawn = run_command("draw - {size}", input: plain)
    expect run_command("draw - {size}", input: layout) == drawn
    expect run_command("draw - {arguments([only])}", input: layout) == drawn
    expect run_command("table -", input: layout) == table
    stdout = if drawn.exit_code == 0 { "{drawn.stdout.lines()[0]}\n{table.stdout}" } else { "" }
    expect run_command("table - {arguments([only])}", input: layout)
      == CommandResult { ..drawn, stdout }
  })
}

// The lines that `place` should have for these windows and tabs.
fn moved_lines(monitor: Display, edges: Map<Text, List<Int>>, tabs: [(Text, Text)]) -> List<Text> {
  figures = Map.of(edges.keys(), pane => {
    [left, right, top, bottom] = edges[pane] else panic("it has four edges")
    corner = "{monitor.x + left} {monitor.y + top}"
    (copy pane, "{monitor.name} {corner} {right - left} {bottom - top}")
  })

  figures.map((pane, text) => "{pane} {text}")
    + tabs.map(((pane, host)) => "{pane} {figures[host]} tab {host}")
}

test "place gives the windows of the printed tables and drawings, moved" (seed: u32)
    with scenarios {
  with_tool(() => {
    (plain, monitors) = (random_desk_layout(seed), random_desk(seed))
    layout = each(plain, with_wishes(plain, seed))
    placed = run_command("place - {arguments(monitors)}", input: layout)
    tabled = run_command("table - {arguments(monitors)}", input: layout)
    drawn = run_command("draw - {arguments(monitors)}", input: layout)
    if placed.exit_code != 0 {
      expect tabled == placed and drawn == placed
      return
    }

    expect tabled.stderr == placed.stderr and drawn.stderr == placed.stderr
    (tables, drawings) =
      (read_sections(tabled.stdout, monitors), read_sections(drawn.stdout, monitors))
    for index, each in monitors {
      (table, picture) = (tables[index], drawings[index])
      lines = placed.stdout.lines()
        .filter(line => line.words().get(1) == each.name)
        .map(line => "{line}")
        .sorted()
      if lines.is_empty() {
        expect table == "{each.title()} has no panes\n" and picture == table
        continue
      }

      regions = read_regions(table)
      at = regions.find_where(
        region => region.widths.has(each.width) and region.heights.has(each.height)
      ) else panic("it's in the table")
      expect [table, picture].all(
        text => text.starts_with("{each.title()} is in region {at + 1}\n")
      )
      edges = look_up(regions, each.width, each.height) else panic("it's in the table")
      expect moved_lines(each, edges, regions[at].tabs).sorted() == lines
      expect moved_lines(each, read_drawn_edges(picture), read_drawn_tabs(picture)).sorted()
        == lines
    }
  })
}

// The output of `table` or `place`, less the hosts and figures of the tabs that have a wish in
// `root`.
fn without_wished_hosts(output: Str, root: Node) -> List<Text> {
  output.lines().map(line => {
    var words = line.replace(",", "").words().map(word => "{word}")
    if words is [pane, monitor, _, _, _, _, "tab", _] and wish_of(root, pane) is not none {
      return "{pane} {monitor} tab"
    }

    for at in 1..words.size {
      is_tab = words[at] == "in" and words[at - 1].starts_with("p")
      if is_tab and wish_of(root, words[at - 1]) is not none { words[at + 1] = "?" }
    }

    words.join(" ")
  })
}

test "host= changes nothing but the hosts of the panes that have it" (seed: u32) with scenarios {
  with_tool(() => {
    (plain, monitors) = (random_desk_layout(seed), arguments(random_desk(seed)))
    wishing = with_wishes(plain, seed)
    root = parser.parse(wishing)
    for command in ["table -", "table - {monitors}", "place - {monitors}"] {
      (before, after) = (run_command(command, input: plain), run_command(command, input: wishing))
      expect (after.exit_code, after.stderr) == (before.exit_code, before.stderr)
      expect without_wished_hosts(after.stdout, root) == without_wished_hosts(before.stdout, root)
    }
  })
}
