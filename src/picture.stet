// Draws labeled rectangles with box-drawing characters. The picture is roughly to scale, except
// that a box is always large enough for its title, and neighbors share a line in place of a gap.
import ./layout { Interval }
import ./regions { Screen }
import ./windows { Rectangle }

const usual_columns = 78
const usual_rows = 22

// The title is always shown, and as many of the details as fit. All of them are ASCII.
pub data Figure { area: Rectangle, title: Text, details: List<Text> }

// A figure along one axis, in pixels, with the fewest cells that it can be drawn in.
data Stretch { start: Int, end: Int, min_cells: Int }

// Each cell has a bit for each line that leaves its middle, and may have a letter.
data Cell { arms: u8 = 0, letter: u8? = none }

const up: u8 = 1
const down: u8 = 2
const left: u8 = 4
const right: u8 = 8
const glyphs: List<Char> = " ╵╷│╴┘┐┤╶└┌├─┴┬┼".char_list()

type Canvas { rows: List<List<Cell>> }

// The figures are in the order of the file. They fill the screen, apart from gaps, and don't
// overlap.
pub fn render(screen: Screen, figures: [Figure]) -> Text {
  // A character is about twice as high as it's wide.
  width = min(usual_columns, 2 * usual_rows * screen.width / screen.height)
  height = min(usual_rows, usual_columns * screen.height / (2 * screen.width))
  across = figures.map(each => Stretch {
    start: each.area.left,
    end: each.area.right,
    min_cells: each.title.size + 3,
  })

  downward =
    figures.map(each => Stretch { start: each.area.top, end: each.area.bottom, min_cells: 2 })
  columns = cells_of_edges(across, screen.width, width)
  rows = cells_of_edges(downward, screen.height, height)

  blank_row = List.filled(columns[screen.width] + 1, Cell {})
  var canvas = Canvas { rows: List.filled(rows[screen.height] + 1, blank_row) }
  for figure in figures {
    box = Rectangle {
      left: columns[figure.area.left],
      top: rows[figure.area.top],
      right: columns[figure.area.right],
      bottom: rows[figure.area.bottom],
    }

    canvas.outline(box)
    canvas.label(box, [figure.title] + figure.details)
  }

  canvas.text()
}

// Maps each edge's pixel to a cell, in order. All the edges in a gap go to one cell, unless that
// would leave a figure with no room.
fn cells_of_edges(stretches: [Stretch], pixels: Int, cells: Int) -> Map<Int, Int> {
  var lines = stretches.map(each => each.start).sorted() + [pixels]
  lines.dedup()
  gaps = gaps_between(stretches)
  var cell_at = Map<Int, Int>(), cell = 0, previous = 0, edges_in_cell = List<Int>()
  for line in lines {
    ending = stretches.filter(each => previous < each.end <= line)
    is_in_same_gap = gaps.any(gap => gap.has(previous))
    if not is_in_same_gap or ending.any(each => edges_in_cell.has(each.start)) {
      edges_in_cell.clear()
    }

    edges_in_cell.append(ending.map(each => each.end) + [line])
    cell = max(cell, line * cells / pixels)
    for each in ending { cell = max(cell, cell_at[each.start] + each.min_cells) }
    for edge in edges_in_cell { cell_at[edge] = cell }
    previous = line
  }

  cell_at
}

// A figure's neighbor is the first one later in the file that starts past its end. A nearer one may
// be in another group.
fn gaps_between(stretches: [Stretch]) -> List<Interval> {
  var gaps = List<Interval>()
  for index, stretch in stretches {
    neighbor = stretches[index + 1..].first_where(each => each.start >= stretch.end) else continue
    gaps.push(Interval { first: stretch.end, last: neighbor.start - 1 })
  }

  gaps
}

fn Canvas.outline(edit self, box: Rectangle) {
  for y in [box.top, box.bottom] {
    for x in box.left..box.right {
      @rows[y][x].arms |= right
      @rows[y][x + 1].arms |= left
    }
  }

  for x in [box.left, box.right] {
    for y in box.top..box.bottom {
      @rows[y][x].arms |= down
      @rows[y + 1][x].arms |= up
    }
  }
}

// Centers the lines that fit inside the box.
fn Canvas.label(edit self, box: Rectangle, lines: [Text]) {
  fitting = lines.filter(line => line.size < box.width())
  shown = fitting.first_items(box.height() - 1)
  top = box.top + (box.height() + 1 - shown.size) / 2
  for row, line in shown {
    start = box.left + (box.width() + 1 - line.size) / 2
    for column, letter in line.bytes { @rows[top + row][start + column].letter = letter }
  }
}

fn Canvas.text(self) -> Text {
  var text = ""
  for row in @rows {
    for cell in row {
      text.push_char(if cell.letter is some(letter) { Char(letter) } else { glyphs[cell.arms] })
    }

    text.add("\n")
  }

  text
}
