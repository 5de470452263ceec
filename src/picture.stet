// Draws labeled rectangles with box-drawing characters. The picture is roughly to scale, except
// that each box has at least one character inside, and neighbors share a line in place of a gap.
import ./regions { Screen }
import ./ruler { Boxes, Ruler, Segment, thinnest_box }
import ./windows { Rectangle }

const usual_columns = 78
const usual_rows = 22

// Where there's a choice, boxes stay this far inside the limit on their scale. They then keep to it
// for a reader who counts the characters inside a box, and not from one line to the next.
const spare_cells = 2

// The title is shown, cut short if need be, with as many of the details as fit. All are ASCII.
pub data Figure { area: Rectangle, title: Text, details: List<Text> }

// Each cell has a bit for each line that leaves its middle, and may have a letter.
data Cell { arms: u8 = 0, letter: u8? = none }

const up: u8 = 1
const down: u8 = 2
const left: u8 = 4
const right: u8 = 8
const glyphs: List<Char> = " ╵╷│╴┘┐┤╶└┌├─┴┬┼".char_list()

type Canvas { rows: List<List<Cell>> }

// The figures are in the order of the file. They fill the screen, apart from gaps, and don't
// overlap.
pub fn render(screen: Screen, figures: [Figure]) -> Text {
  // A character is about twice as high as it's wide.
  width = min(usual_columns, 2 * usual_rows * screen.width / screen.height)
  height = min(usual_rows, usual_columns * screen.height / (2 * screen.width))
  across = figures.map(each => Segment { start: each.area.left, end: each.area.right })
  downward = figures.map(each => Segment { start: each.area.top, end: each.area.bottom })
  columns = fit_titles(Ruler(across, screen.width), width, figures.map(each => each.title.size))
  rows =
    Ruler(downward, screen.height).scale_growing(height, List.filled(figures.size, thinnest_box))

  blank_row = List.filled(columns.cells + 1, Cell {})
  var canvas = Canvas { rows: List.filled(rows.cells + 1, blank_row) }
  for index, figure in figures {
    (x, y) = (columns.each[index], rows.each[index])
    box = Rectangle { left: x.start, top: y.start, right: x.end, bottom: y.end }
    canvas.outline(box)
    canvas.label(box, ["{figure.title.first_bytes(box.width() - 1)}"] + figure.details)
  }

  canvas.text()
}

// Gives the titles as much room as the scale allows. `letters` has each one's length.
fn fit_titles(ruler: Ruler, width: Int, letters: [Int]) -> Boxes {
  // At best, each has a space on both sides, and the picture grows by whatever that takes.
  padded = letters.map(count => count + 3)
  roomy = ruler.scale_growing(width, padded)
  if ruler.is_to_scale(roomy, spare: 0) { return roomy }

  // A wider picture has more room at the same scale.
  for cells in width..=usual_columns {
    if fitted(ruler, cells, padded) is some(boxes) { return boxes }
  }

  // The spaces go next, and then the longest titles' last letters.
  for most in reverse 2..usual_columns {
    cut = letters.map(count => min(count, most) + 1)
    if fitted(ruler, usual_columns, cut) is some(boxes) { return boxes }
  }

  ruler.bare(usual_columns)
}

fn fitted(ruler: Ruler, cells: Int, min_cells: [Int]) -> Boxes? {
  boxes = ruler.scale_within(cells, min_cells)
  if boxes.cells == cells and ruler.is_to_scale(boxes, spare_cells) { boxes } else { none }
}

fn Canvas.outline(edit self, box: Rectangle) {
  for y in [box.top, box.bottom] {
    for x in box.left..box.right {
      @rows[y][x].arms |= right
      @rows[y][x + 1].arms |= left
    }
  }

  for x in [box.left, box.right] {
    for y in box.top..box.bottom {
      @rows[y][x].arms |= down
      @rows[y + 1][x].arms |= up
    }
  }
}

// Centers the lines that fit inside the box.
fn Canvas.label(edit self, box: Rectangle, lines: [Text]) {
  fitting = lines.filter(line => line.size < box.width())
  shown = fitting.first_items(box.height() - 1)
  top = box.top + (box.height() + 1 - shown.size) / 2
  for row, line in shown {
    start = box.left + (box.width() + 1 - line.size) / 2
    for column, letter in line.bytes { @rows[top + row][start + column].letter = letter }
  }
}

fn Canvas.text(self) -> Text {
  var text = ""
  for row in @rows {
    for cell in row {
      text.push_char(if cell.letter is some(letter) { Char(letter) } else { glyphs[cell.arms] })
    }

    text.add("\n")
  }

  text
}
