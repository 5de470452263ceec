// These tests read the printed table as a person would, and work its formulas out from their text.
import random
import ./drawing
import ./generators { Variety, random_layout, with_wishes }
import ./model {
  Placed, expected_nodes, expected_tabs, expected_windows, minimum_of, whole, wish_of,
}
import ./parser { parse }
import ./readers {
  PrintedRange, PrintedRegion, look_up, number, read_drawn_edges, read_drawn_tabs, read_regions,
}
import ./regions { Screen }

fn table_text(root: Node) -> Text {
  var text = ""
  write_table(root, plan.compile(root), piece => text.add(piece))
  text
}

fn read_table(root: Node) -> List<PrintedRegion> { read_regions(table_text(root)) }

test "the printed formulas agree with the model, on both sides of every boundary" (seed: u32) {
  root = parse(random_layout(seed))
  table = read_table(root)
  for region in table {
    for range in region.ranges {
      last = min(range.sizes.last, 10_000)
      for size in [range.sizes.first - 1, range.sizes.first, (range.sizes.first + last) / 2, last] {
        (width, height) = if range.dimension == "width" {
          (size, region.heights.first)
        } else {
          (region.widths.first, size)
        }

        expect look_up(table, width, height) == expected_windows(root, width, height)
      }
    }
  }
}

test "the printed smallest screen fits, and one pixel less doesn't" (seed: u32) {
  root = parse(random_layout(seed))
  text = table_text(root)
  size = text.cut('.').0.strip_prefix("The smallest supported screen is ") else panic("no size")
  [width, height] = size.split('x').map(digits => number(digits)) else panic("not a size: {size}")
  expect expected_windows(root, width, height) is not none
  expect expected_windows(root, width - 1, max_pixels) is none
  expect expected_windows(root, max_pixels, height - 1) is none
}

test "every range after the first says which limit starts it" (seed: u32) {
  for region in Variety.all.flat_map(variety => read_table(parse(random_layout(seed, variety)))) {
    for range in region.ranges {
      sizes = if range.dimension == "width" { region.widths } else { region.heights }
      expect range.sizes.first == sizes.first or not range.notes.is_empty()
    }
  }
}

// What the starred lines say of each node. A line stands until there's another about the same node.
fn read_notes(range: PrintedRange, nodes: [Placed]) -> Map<Text, Text> {
  notes = Map.of_pairs(nodes.filter_map(node => {
    line = try range.notes.first_where(each => each.starts_with("* {node.label} "))
    (copy node.label, "{line.trim_prefix("* {node.label} ")}")
  }))

  expect notes.size == range.notes.size
  notes
}

// `first` and `last` are the node on a range's first and last screens, and `second` is on the size
// after the first, if the region has one.
fn check_note(note: Str, first: Placed, second: Placed?, last: Placed) {
  if note == "stays at its minimum of {first.least}" {
    expect first.size == whole(first.least) and last.size == first.size
  } else if note == "stays at its maximum of {first.most}" {
    expect first.size == whole(first.most) and last.size == first.size
  } else if note == "stretches from its maximum of {first.most}, to fill the space" {
    expect first.size == whole(first.most) or first.size.is_above(first.most)
    if second is some(next) { expect next.size.is_above(first.most) }
  } else {
    expect note is "" or note == "grows from its minimum of {first.least}"
    expect not last.size.is_above(first.most)
    if note != "" and second is some(next) { expect next.size.is_above(first.least) }

    // If it's held back while its neighbors grow, a line has to say why.
    expect last.size != first.size or last.room == first.room or first.least == first.most
  }
}

fn check_starred_lines(root: Node) {
  for region in read_table(root) {
    for axis in Axis.all {
      sizes = if axis == :horizontal { region.widths } else { region.heights }
      var standing = Map<Text, Text>()
      for range in region.ranges.filter(each => each.dimension == axis.dimension) {
        first = nodes_at(root, region, axis, range.sizes.first)
        second = nodes_at(root, region, axis, min(range.sizes.first + 1, sizes.last))
        last = nodes_at(root, region, axis, min(range.sizes.last, 10_000))
        for label, note in read_notes(range, first) {
          before = standing.put(label, note) else ""
          expect note != before
          if note.starts_with("grows") { expect before.starts_with("stays at its minimum") }
        }

        for i, node in first {
          next = if range.sizes.first < sizes.last { some(second[i]) } else { none }
          check_note(standing.get(node.label) else "", node, next, last[i])
        }
      }
    }
  }
}

fn nodes_at(root: Node, region: PrintedRegion, axis: Axis, size: Int) -> List<Placed> {
  (width, height) = if axis == :horizontal {
    (size, region.heights.first)
  } else {
    (region.widths.first, size)
  }

  expected_nodes(root, axis, width, height) else panic("it's in the table")
}

test "each starred line is true of the model's sizes, and none is missing" (seed: u32) {
  for variety in [Variety.usual, :tight] {
    check_starred_lines(parse(random_layout(seed, variety)))
  }
}

test "a pane that's released from its minimum isn't said to grow until it does" {
  root =
    parse("row \{\n row max-width=100 \{ pane a pane b min-width=50 }\n pane c max-width=150 }")
  expect read_table(root)[0].ranges[2..4].map(range => (range.sizes.first, copy range.notes)) == [
    (200, ["* the row on line 2 stays at its maximum of 100"]),
    (
      250,
      [
        "* the row on line 1 stretches from its maximum of 250, to fill the space",
        "* the row on line 2 stretches from its maximum of 100, to fill the space",
        "* b grows from its minimum of 50",
        "* c stretches from its maximum of 150, to fill the space",
      ],
    ),
  ]
  check_starred_lines(root)
  check_starred_lines(parse(random_layout(210_490)))
}

test "two columns on one line of the file have different names" {
  root = parse(`row { column { pane a min-width=300 } column { pane b max-width=100 } pane c }`)
  expect read_table(root)[0].ranges[..3].map(range => copy range.notes) == [
    ["* the 1st column on line 1 stays at its minimum of 300"],
    ["* the 2nd column on line 1 stays at its maximum of 100"],
    ["* the 1st column on line 1 grows from its minimum of 300"],
  ]
}

// The rows or columns of this file that a reader could take a name to mean. Each is given as its
// position among all of the file's words.
fn groups_meant(name: Str, file: Str) -> List<Int> {
  (ordinal, keyword, line) = match name.words().list() {
    ["the", word, "on", "line", digits] => ("", word, number(digits))
    ["the", nth, word, "on", "line", digits] => (nth, word, number(digits))
    else => panic("not a group: {name}")
  }

  lines = file.lines()
  earlier = lines[..line - 1].sum(each => each.words().count())
  var found = List<Int>()
  for index, word in lines[line - 1].words().list() {
    if word == keyword { found.push(earlier + index) }
  }

  if ordinal == "" { found } else { [found[number(ordinal[..ordinal.size - 2]) - 1]] }
}

// The table's lines. Each group's name is checked to mean just one group, and is replaced by it.
fn table_as_understood(file: Str) -> List<Text> {
  table_text(parse(file)).lines().map(line => {
    note = line.strip_prefix("    * the ") else return "{line}"
    words = note.words().list()
    name_size = (words.find("line") else panic("no line: {note}")) + 2
    groups = groups_meant("the {words[..name_size].join(" ")}", file)
    expect groups.size == 1
    "{groups[0]} {words[name_size..].join(" ")}"
  })
}

test "a starred line means just one group, the same wherever the file's lines break" (seed: u32) {
  file = random_layout(seed)
  var rng = random.new(seed), reflowed = ""
  for word in file.words() {
    reflowed.add(if rng.chance(0.05) { "{word}\n" } else { "{word} " })
  }

  expect table_as_understood(reflowed) == table_as_understood(file)
  expect table_as_understood(file.replace("\n", " ")) == table_as_understood(file)
}

test "a pane is only over its maximum where the table calls it stretched" (seed: u32) {
  compiled = plan.compile(parse(random_layout(seed)))
  for region in compiled.regions {
    for axis in Axis.all {
      for range in compiled.ranges(region, axis) {
        for entry in entries(compiled.arrangement(region).root, range.root) {
          largest = entry.node.limits(axis).max else continue
          if entry.node.content is :group(_) { continue }
          size = entry.placement.end.at(range.screens.last)
            - entry.placement.start.at(range.screens.last)
          expect size <= largest or entry.placement.state is :stretched(_)
        }
      }
    }
  }
}

fn with_and_without_wishes(seed: u32) -> Node {
  layout = random_layout(seed)
  parse(each(layout, with_wishes(layout, seed)))
}

test "a tab has its wish, or else room on its region's largest screen if it can" (seed: u32) {
  root = with_and_without_wishes(seed)
  table = read_table(root)
  for region in table {
    edges = look_up(table, region.widths.last, region.heights.last) else panic("it's in the table")
    for (name, host) in region.tabs {
      if wish_of(root, name) is some(wish) and edges.has(wish) {
        expect host == wish
        continue
      }

      (width, height) = minimum_of(root, name)
      roomy = edges.keys().filter(pane => {
        edges[pane][1] - edges[pane][0] >= width and edges[pane][3] - edges[pane][2] >= height
      })

      expect roomy.is_empty() or roomy.has(host)
    }
  }
}

test "the table's tabs and their hosts are the model's" (seed: u32) {
  root = with_and_without_wishes(seed)
  for region in read_table(root) {
    expect region.tabs == expected_tabs(root, region.widths.last, region.heights.last)
  }
}

test "the drawing has the table's tabs, at each corner of a region" (seed: u32) {
  root = with_and_without_wishes(seed)
  compiled = plan.compile(root)
  for region in read_table(root) {
    for width in [region.widths.first, region.widths.last] {
      for height in [region.heights.first, region.heights.last] {
        desktop = compiled.desktop(Screen { width, height }) else panic("it's in the table")
        expect read_drawn_tabs(drawing.draw("", desktop)).sorted() == region.tabs.sorted()
      }
    }
  }
}

test "the drawing lists what the printed formulas give, at both ends of every range" (
  seed: u32,
  variety: Variety,
) {
  root = parse(random_layout(seed, variety))
  compiled = plan.compile(root)
  table = read_table(root)
  for index, region in table {
    for range in region.ranges {
      for size in [range.sizes.first, range.sizes.last] {
        screen = if range.dimension == "width" {
          Screen { width: size, height: region.heights.last }
        } else {
          Screen { width: region.widths.first, height: size }
        }

        text = drawing.draw("it", compiled.desktop(screen) else panic("it's in the table"))
        expect text.starts_with("it is in region {index + 1}\n")
        expect read_drawn_edges(text) == look_up(table, screen.width, screen.height)
      }
    }
  }
}
