// Chooses the widths of a picture's boxes, so that their titles get as much room as the scale
// allows.
import ./ruler { Boxes, Ruler }

// A box takes a cell for each letter inside it, and this many more to reach from line to line.
const line_cells = 1

// There's a space on each side of a title, if there's room.
const padding_cells = 2

// With any fewer, the boxes are the bare ones, which have one character each.
const fewest_letters = 2

// Where there's a choice, boxes stay this far inside the limit on their scale. They then keep to it
// for a reader who counts the characters inside a box, and not from one line to the next.
const spare_cells = 2

// Takes the first of four ways that keeps the picture to scale, each of which gives up more than
// the one before. `letters` has each title's length, and `width` is the picture's with no titles.
// Only the first way lets titles take the picture past `widest`.
pub fn fit(ruler: Ruler, letters: [Int], width: Int, widest: Int) -> Boxes {
  padded = letters.map(count => count + padding_cells + line_cells)
  if grown_for_titles(ruler, padded, width) is some(boxes) { return boxes }
  if widened(ruler, padded, width, widest) is some(boxes) { return boxes }
  if with_titles_cut(ruler, letters, widest) is some(boxes) { return boxes }
  ruler.bare(widest)
}

// Each box that's too narrow for its title grows, and the picture with it, however wide that gets.
// If that's to scale it's left alone, so it needs no spare cells.
fn grown_for_titles(ruler: Ruler, padded: [Int], width: Int) -> Boxes? {
  boxes = ruler.scale_growing(width, padded)
  if ruler.is_to_scale(boxes, spare: 0) { boxes } else { none }
}

// The whole picture is widened, by as little as it takes, since it then has more room at that
// scale.
fn widened(ruler: Ruler, padded: [Int], width: Int, widest: Int) -> Boxes? {
  for cells in width..=widest {
    if at_width(ruler, padded, cells) is some(boxes) { return boxes }
  }

  none
}

// The spaces go, and then the longest titles' last letters.
fn with_titles_cut(ruler: Ruler, letters: [Int], widest: Int) -> Boxes? {
  for most_letters in reverse fewest_letters..=widest - line_cells {
    cut = letters.map(count => min(count, most_letters) + line_cells)
    if at_width(ruler, cut, widest) is some(boxes) { return boxes }
  }

  none
}

// A picture of just this many cells, if it can give each box its minimum and still be to scale.
fn at_width(ruler: Ruler, min_cells: [Int], cells: Int) -> Boxes? {
  boxes = ruler.scale_within(cells, min_cells)
  if boxes.cells == cells and ruler.is_to_scale(boxes, spare_cells) { boxes } else { none }
}
