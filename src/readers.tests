// Reads the tables and drawings that the program prints, as a person would, for the tests.
import big { Integer }
import ./layout { Interval, max_pixels }
import ./model { Display }

pub data PrintedRange {
  dimension: Text,
  sizes: Interval,
  notes: List<Text>,
  rows: List<List<Text>>,
}

pub data PrintedRegion {
  widths: Interval,
  heights: Interval,
  tabs: List<(Text, Text)>,  // Each collapsed pane's name, and its host's.
  ranges: List<PrintedRange>,
}

pub fn number(text: Str) -> Int { text.to_int() else panic("not a number: {text}") }

fn read_sizes(text: Str) -> Interval {
  match text.words().list() {
    [first, "to", last] => Interval { first: number(first), last: number(last) }
    [first, "and", "up"] => Interval { first: number(first), last: max_pixels }
    else => Interval { first: number(text), last: number(text) }
  }
}

pub fn read_regions(text: Str) -> List<PrintedRegion> {
  sections = text.split_text("\nRegion ").list()
  overview_rows = sections[0].lines().last_items(sections.size - 1).map(line => cells(line))
  List.filled_by(overview_rows.size, index => {
    blocks = sections[index + 1].split_text("\n\n").list()
    sizes = blocks[0].split_text(": width ").list()[1].split_text(", height ").list()
    expect overview_rows[index][..3] == ["{index + 1}", "{sizes[0]}", "{sizes[1]}"]
    PrintedRegion {
      widths: read_sizes(sizes[0]),
      heights: read_sizes(sizes[1]),
      tabs: read_tabs(overview_rows[index][3]),
      ranges: blocks[1..].map(block => read_range(block)),
    }
  })
}

fn cells(line: Str) -> List<Text> {
  line.split_text("  ").filter(cell => not cell.is_blank()).map(cell => "{cell.trim()}")
}

fn read_tabs(text: Str) -> List<(Text, Text)> {
  if text == "none" { return [] }
  text.split_text(", ").map(tab => {
    [name, "in", host] = tab.words().list() else panic("not a tab: {tab}")
    ("{name}", "{host}")
  })
}

fn read_range(block: Str) -> PrintedRange {
  lines = block.lines().map(line => line.trim())
  (dimension, some(sizes)) = lines[0].cut(' ') else panic("no sizes")
  notes = lines.filter(line => line.starts_with("*")).map(line => "{line}")
  rows = lines[notes.size + 2..].map(line => cells(line))
  PrintedRange { dimension, sizes: read_sizes(sizes), notes, rows }
}

fn work_out(formula: Str, size: Int) -> Int {
  (sum, divisor) = formula.cut('/')
  plain = sum.replace("(", "").replace(")", "").replace(" ", "").replace("H", "W")
  (slope, some(offset)) = plain.cut('W') else return number(formula)
  total = big_number(slope, 1).mul_int(size).add(big_number(offset.trim_prefix("+"), 0))
  total.div_rem_floor(big_number(divisor else "", 1))?.quotient.to_int()
    else panic("not an edge: {formula}")
}

fn big_number(text: Str, if_left_out: Int) -> Integer {
  if text == "" { return Integer.from_int(if_left_out) }
  Integer.parse_decimal(text) else panic("not a number: {text}")
}

// Each visible pane's left, right, top and bottom edges on this screen, worked out from the text of
// the table's formulas. Returns none if the screen is in no region.
pub fn look_up(table: [PrintedRegion], width: Int, height: Int) -> Map<Text, List<Int>>? {
  regions = table.filter(region => region.widths.has(width) and region.heights.has(height))
  expect regions.size <= 1
  region = try regions.first()
  var edges = Map<Text, List<Int>>()
  for (dimension, size) in [("width", width), ("height", height)] {
    ranges = region.ranges.filter(range => range.dimension == dimension and range.sizes.has(size))
    expect ranges.size == 1
    for row in ranges[0].rows {
      edges.get_or_insert(row[0], []).extend([work_out(row[1], size), work_out(row[2], size)])
    }
  }

  edges
}

// The tabs that a drawing lists, as its panes' names and their hosts'.
pub fn read_drawn_tabs(text: Str) -> List<(Text, Text)> {
  text.lines().flat_map(line => {
    (start, some(remarks)) = line.cut_text("  tabs: ") else return List<(Text, Text)>()
    remarks.cut(';').0.split_text(", ").map(name => ("{name}", "{start.cut(' ').0}"))
  })
}

// The rectangles that a drawing lists, as each pane's left, right, top and bottom edges.
pub fn read_drawn_edges(text: Str) -> Map<Text, List<Int>> {
  rows = (text.cut_text("  width  ").1 else panic("no listing")).lines()
  Map.of(rows[1..], row => {
    [name, x, y, width, height, ..] = cells(row) else panic("not a window: {row}")
    edges: List<Int> = [number(x), number(x) + number(width), number(y), number(y) + number(height)]
    (copy name, edges)
  })
}

// What's printed for each monitor, starting with its heading.
pub fn read_sections(text: Str, monitors: [Display]) -> List<Text> {
  starts = monitors.map(each => text.find_bytes(each.title()) else panic("it has no heading"))
  List.filled_by(starts.size, index => {
    end = if index + 1 < starts.size { starts[index + 1] - 1 } else { text.size }
    "{text[starts[index]..end]}"
  })
}
