// These tests read the printed table as a person would, and work its formulas out from their text.
import ./model { expected_windows, random_layout }
import ./parser { parse }

data PrintedRange { dimension: Text, sizes: Interval, notes: List<Text>, rows: List<List<Text>> }
data PrintedRegion { widths: Interval, heights: Interval, ranges: List<PrintedRange> }

fn number(text: Str) -> Int { text.to_int() else panic("not a number: {text}") }

fn read_sizes(text: Str) -> Interval {
  match text.words().list() {
    [first, "to", last] => Interval { first: number(first), last: number(last) }
    [first, "and", "up"] => Interval { first: number(first), last: max_pixels }
    else => Interval { first: number(text), last: number(text) }
  }
}

fn read_table(root: Node) -> List<PrintedRegion> {
  var text = ""
  write_table(plan.compile(root), piece => text.add(piece))
  text.split_text("\nRegion ").list()[1..].map(section => {
    blocks = section.split_text("\n\n").list()
    sizes = blocks[0].split_text(": width ").list()[1].split_text(", height ").list()
    ranges = blocks[1..].map(block => read_range(block))
    PrintedRegion { widths: read_sizes(sizes[0]), heights: read_sizes(sizes[1]), ranges }
  })
}

fn read_range(block: Str) -> PrintedRange {
  lines = block.lines().map(line => line.trim())
  (dimension, some(sizes)) = lines[0].cut(' ') else panic("no sizes")
  notes = lines.filter(line => line.starts_with("*")).map(line => "{line}")
  rows = lines[notes.size + 2..].map(line => {
    line.split_text("  ").filter(cell => not cell.is_blank()).map(cell => "{cell.trim()}")
  })

  PrintedRange { dimension, sizes: read_sizes(sizes), notes, rows }
}

fn work_out(formula: Str, size: Int) -> Int {
  (sum, divisor) = formula.cut('/')
  plain = sum.replace("(", "").replace(")", "").replace(" ", "").replace("H", "W")
  (slope, some(offset)) = plain.cut('W') else return number(formula)
  total = (if slope == "" { 1 } else { number(slope) }) * size
    + (if offset == "" { 0 } else { number(offset) })
  total.floor_div(number(divisor else "1"))
}

fn look_up(table: [PrintedRegion], width: Int, height: Int) -> Map<Text, List<Int>>? {
  regions = table.filter(region => region.widths.has(width) and region.heights.has(height))
  expect regions.size <= 1
  region = try regions.first()
  var edges = Map<Text, List<Int>>()
  for (dimension, size) in [("width", width), ("height", height)] {
    ranges = region.ranges.filter(range => range.dimension == dimension and range.sizes.has(size))
    expect ranges.size == 1
    for row in ranges[0].rows {
      edges.get_or_insert(row[0], []).extend([work_out(row[1], size), work_out(row[2], size)])
    }
  }

  edges
}

test "the printed formulas agree with the model, on both sides of every boundary" (seed: u32) {
  root = parse(random_layout(seed))
  table = read_table(root)
  for region in table {
    for range in region.ranges {
      last = min(range.sizes.last, 10_000)
      for size in [range.sizes.first - 1, range.sizes.first, (range.sizes.first + last) / 2, last] {
        (width, height) = if range.dimension == "width" {
          (size, region.heights.first)
        } else {
          (region.widths.first, size)
        }

        expect look_up(table, width, height) == expected_windows(root, width, height)
      }
    }
  }
}

test "every range after the first says which limit starts it" (seed: u32) {
  for region in read_table(parse(random_layout(seed))) {
    for range in region.ranges {
      whole = if range.dimension == "width" { region.widths } else { region.heights }
      expect range.sizes.first == whole.first or not range.notes.is_empty()
    }
  }
}

test "a pane is only over its maximum where the table calls it stretched" (seed: u32) {
  compiled = plan.compile(parse(random_layout(seed)))
  for region in compiled.regions {
    for axis in Axis.all {
      for range in compiled.ranges(region, axis) {
        for entry in entries(compiled.arrangement(region).root, range.root) {
          largest = entry.node.limits(axis).max else continue
          if entry.node.content is :group(_) { continue }
          size = entry.placement.end.at(range.screens.last)
            - entry.placement.start.at(range.screens.last)
          expect size <= largest or entry.placement.state is :stretched(_)
        }
      }
    }
  }
}
