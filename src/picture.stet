// Draws labeled rectangles with box-drawing characters. The picture is roughly to scale, except
// that each box has at least one character inside, and neighbors share a line in place of a gap.
import ./regions { Screen }
import ./ruler { Ruler, Segment, thinnest_box }
import ./titles
import ./windows { Rectangle }

// Sizes are in cells, from one line to another. A picture has one more character than it has cells,
// since both of its outer lines are drawn, so these are README.md's 79 characters across.
const usual_columns = 78
const usual_rows = 22

// The title is shown, cut short if need be, with as many of the details as fit. All are ASCII.
pub data Figure { area: Rectangle, title: Text, details: List<Text> }

// Each cell has a bit for each line that leaves its middle, and may have a letter.
data Cell { arms: u8 = 0, letter: u8? = none }

const up: u8 = 1
const down: u8 = 2
const left: u8 = 4
const right: u8 = 8
const glyphs: List<Char> = " ╵╷│╴┘┐┤╶└┌├─┴┬┼".char_list()

type Canvas { rows: List<List<Cell>> }

// The figures are in the order of the file. They fill the screen, apart from gaps, and don't
// overlap.
pub fn render(screen: Screen, figures: [Figure]) -> Text {
  // A character is about twice as high as it's wide.
  width = min(usual_columns, 2 * usual_rows * screen.width / screen.height)
  height = min(usual_rows, usual_columns * screen.height / (2 * screen.width))
  across = figures.map(each => Segment { start: each.area.left, end: each.area.right })
  downward = figures.map(each => Segment { start: each.area.top, end: each.area.bottom })
  letters = figures.map(each => each.title.size)
  columns = titles.fit(Ruler(across, screen.width), letters, width, usual_columns)
  rows =
    Ruler(downward, screen.height).scale_growing(height, List.filled(figures.size, thinnest_box))

  blank_row = List.filled(columns.cells + 1, Cell {})
  var canvas = Canvas { rows: List.filled(rows.cells + 1, blank_row) }
  for index, figure in figures {
    (x, y) = (columns.each[index], rows.each[index])
    box = Rectangle { left: x.start, top: y.start, right: x.end, bottom: y.end }
    canvas.outline(box)
    canvas.label(box, ["{figure.title.first_bytes(box.width() - 1)}"] + figure.details)
  }

  canvas.text()
}

fn Canvas.outline(edit self, box: Rectangle) {
  for y in [box.top, box.bottom] {
    for x in box.left..box.right {
      @rows[y][x].arms |= right
      @rows[y][x + 1].arms |= left
    }
  }

  for x in [box.left, box.right] {
    for y in box.top..box.bottom {
      @rows[y][x].arms |= down
      @rows[y + 1][x].arms |= up
    }
  }
}

// Centers the lines that fit inside the box.
fn Canvas.label(edit self, box: Rectangle, lines: [Text]) {
  fitting = lines.filter(line => line.size < box.width())
  shown = fitting.first_items(box.height() - 1)
  top = box.top + (box.height() + 1 - shown.size) / 2
  for row, line in shown {
    start = box.left + (box.width() + 1 - line.size) / 2
    for column, letter in line.bytes { @rows[top + row][start + column].letter = letter }
  }
}

fn Canvas.text(self) -> Text {
  var text = ""
  for row in @rows {
    for cell in row {
      text.push_char(if cell.letter is some(letter) { Char(letter) } else { glyphs[cell.arms] })
    }

    text.add("\n")
  }

  text
}
