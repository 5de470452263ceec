fn problem(text: Str) -> Text {
  _ = parse(text) catch e { return "{e.line}:{e.column}: {e.message}" }
  "accepted"
}

const sample = """
  # A comment
  row gap=8 max-height=900 \{
    pane files weight=2 min-width=200 max-width=300 priority=0
    column \{ pane bar height = 24 }  # Another
  }
  """

test "every setting lands in its place" {
  files = Node {
    weight: 2,
    width: Limits { min: 200, max: 300 },
    content: :pane(Pane { name: "files", priority: 0 }),
  }

  bar = Node { height: Limits { min: 24, max: 24 }, content: :pane(Pane { name: "bar" }) }
  column = Node {
    content: :group(Group { axis: :vertical, gap: 0, line: 4, offset: 102, children: [bar] }),
  }

  expect parse(sample) == Node {
    height: Limits { max: 900 },
    content: :group(Group {
      axis: :horizontal,
      gap: 8,
      line: 2,
      offset: 12,
      children: [files, column],
    }),
  }
}

test "limits and weights are read alike on a pane, a row and a column" {
  (start, end) = each(("pane a", ""), ("row", `{ pane a }`), ("column", `{ pane a }`))
  ranged = parse("{start} weight=7 min-width=2 max-width=3 min-height=4 max-height=5 {end}")
  expect (ranged.weight, ranged.width, ranged.height)
    == (7, Limits { min: 2, max: 3 }, Limits { min: 4, max: 5 })
  fixed = parse("{start} width=2 height=3 {end}")
  expect (fixed.weight, fixed.width, fixed.height)
    == (1, Limits { min: 2, max: 2 }, Limits { min: 3, max: 3 })
}

test "a list of monitors is read alike on a pane, a row and a column" {
  (start, end) = each(("pane a", ""), ("row", `{ pane a }`), ("column", `{ pane a }`))
  expect parse("{start} {end}").monitors.is_empty()
  expect parse("{start} monitor = left {end}").monitors == ["left"]
  expect parse("{start} monitor=row {end}").monitors == ["row"]
  listed = parse("{start} monitor=DP-1,pane,0._,DP-1 weight=2 {end}")
  expect listed.monitors == ["DP-1", "pane", "0._", "DP-1"] and listed.weight == 2
}

test "an empty name in a list of monitors is a mistake" {
  list =
    each("", ",", "a,", ",a", "a,,b", "a, b", " weight=2", "\npane b", ` row { pane b }`, "#a\n")
  expect problem("row \{ pane a monitor={list} }")
    == "1:22: monitor has an empty name (write it as left or left,right)"
}

test "a list of monitors has no spaces, and comes once" {
  expect problem(`row { pane a monitor=b ,c }`) == "1:24: expected row, column or pane"
  expect problem("pane a monitor=b monitor=c") == "1:18: monitor is given twice"
}

fn wishes(text: Str) -> Text {
  parse(text).panes().filter_map(pane => "{pane.name}>{try pane.wish?.value}").join(" ")
}

test "a host may be earlier or later, in any group, shared or mutual" {
  expect wishes(`row { pane a host=c column { pane b host = c pane c host=a} pane d }`)
    == "a>c b>c c>a"
  expect wishes("row \{ pane host host=DP-1._#note\n weight=2 pane DP-1._ host=host }")
    == "host>DP-1._ DP-1._>host"
}

test "the first host that's no pane's name is repeated in full" {
  name = each("c", "B", "bb", "b/c", "bé", `"b"`)
  expect problem("row \{\n pane a host={name}\n pane b host=d }")
    == "2:14: there's no pane named {name} to be the host"
}

test "a host is one other pane" {
  expect problem(`row { pane a host=a pane b }`) == "1:19: a can't be its own host"
  expect problem(
    "row \{ pane a host={each("b,c", "b, c", "b ,c", "b,b", "b,", ",")} pane b pane c }"
  ) == "1:19: host takes one pane's name, and not a list"
}

test "a host that's left out doesn't swallow what follows" {
  expect problem("row \{ pane b pane a host={each("", " }", "}", "#b\n}", "=b }")}")
    == "1:26: host has an empty name"
  (rest, word) = each(
    ("\npane b", "pane"),
    (` row { pane b }`, "row"),
    ("column", "column"),
    (" weight=2", "weight"),
  )
  expect problem("row \{ pane weight pane a host={rest} }")
    == "1:31: expected a pane's name after host=, and not {word}"
}

test "host is given once, and only on a pane" {
  expect problem(`row { pane a host=b host=b pane b }`) == "1:21: host is given twice"
  group = each("row", "column")
  expect problem("{group}\nhost=a \{ pane a }").starts_with("2:1: a {group} has no setting host")
}

test "a file from Windows is read" {
  expect parse("\u{feff}row \{\r\n  pane a\r\n}\r\n") == parse("row \{ pane a }")
}

test "a mistake in the structure is reported at its place" {
  expect problem("") == "1:1: expected row, column or pane"
  expect problem(`row { }`) == "1:1: this row is empty"
  expect problem("column \{\n  row \{ pane a") == "2:3: this row has no closing }"
  expect problem("row pane a") == `1:5: expected a setting such as gap=8, or {`
  expect problem("pane weight=2") == "1:6: expected the pane's name"
  expect problem(`row { pane pane a }`) == "1:12: expected the pane's name"
  expect problem(`row { pane a pane a }`) == "1:19: there's already a pane named a"
  expect problem("pane a pane b")
    == "1:8: expected the end of the file, after the outermost row, column or pane"
  expect problem(`row { `.repeat(500)).ends_with("rows and columns are nested too deeply")
}

test "a mistake in a setting is reported at its place" {
  expect problem("pane a gap=1").starts_with("1:8: a pane has no setting gap (it has weight, ")
  expect problem(`row priority=1 { pane a }`).starts_with("1:5: a row has no setting priority")
  expect problem("pane a weight 2") == "1:15: expected = after weight"
  expect problem("pane a weight=1 weight=1") == "1:17: weight is given twice"
  expect problem("pane a min-height=9 max-height=8") == "1:1: min-height is above max-height"
  expect problem("pane a width=9 max-width=9")
    == "1:1: width can't be used with min-width or max-width"
  expect problem("pane a weight={each("0", "-1", "1.5", "2147483648", "9".repeat(30), "")}")
    == "1:15: weight must be a whole number from 1 to 2147483647"
}

test "a damaged file is accepted or refused, with no panic" (position: u16, new_byte: u8?) {
  var input = copy sample.bytes
  index = Int(position) % input.size
  if new_byte is some(byte) { input[index] = byte } else { input.truncate(index) }
  _ = problem(input.utf8_lossy())
}

type Step = pane | open(Axis) | close

// A file with no settings, in which each step adds a pane, or opens or closes a group.
fn file_of(steps: [Step]) -> Text {
  var file = "row \{ pane first", depth = 1
  for index, step in steps {
    match step {
      :pane => file.add(" pane p{index}")
      :open(axis) => if depth < 199 {
        file.add(" {axis.group_word} \{ pane p{index}")
        depth += 1
      }
      :close => if depth > 1 {
        file.add(" }")
        depth -= 1
      }
    }
  }

  file + " }".repeat(depth)
}

fn written_out(node: Node) -> Text {
  match node.content {
    :pane(pane) => "pane {pane.name}"
    :group(group) =>
      "{group.axis.group_word} \{ {group.children.map(child => written_out(child)).join(" ")} }"
  }
}

test "the tree has all of the file's panes and groups, each in its place" (steps: List<Step>) {
  file = file_of(steps)
  expect written_out(parse(file)) == file
}
