// Decides where a picture's lines go along one axis, in cells of one character.
import ./layout { Interval }

// From one of a box's lines to the other, a box with one character inside is two cells.
pub const thinnest_box = 2

// Where a window is in pixels, or where its box is in cells.
pub data Segment { start: Int, end: Int }

pub fn Segment.size(self) -> Int { @end - @start }

// `ending` has the positions of the windows that end on it.
data Line { pixel: Int, ending: List<Int> }

// `line_at` gives the position in `lines` for each of the windows' edges.
pub type Ruler { pixels: Int, windows: List<Segment>, lines: List<Line>, line_at: Map<Int, Int> }

// The picture's size from its first line to its last, and a box for each window.
pub data Boxes { cells: Int, each: List<Segment> }

// The windows are in the order of the file. All the edges in a gap share one line, unless that
// would leave a window with no room.
pub fn Ruler.new(windows: [Segment], pixels: Int) -> Ruler {
  var starts = windows.map(window => window.start).sorted() + [pixels]
  starts.dedup()
  gaps = gaps_between(windows)
  var lines = List<Line>(), line_at = Map<Int, Int>(), previous = 0
  for pixel in starts {
    var ending = List<Int>()
    for index, window in windows {
      if previous < window.end <= pixel { ending.push(index) }
    }

    is_in_same_gap = gaps.any(gap => gap.has(previous))
    if not is_in_same_gap or ending.any(index => line_at[windows[index].start] == lines.size - 1) {
      lines.push(Line { pixel, ending: [] })
    }

    for edge in ending.map(index => windows[index].end) + [pixel] { line_at[edge] = lines.size - 1 }
    edit line = lines[lines.size - 1]
    line.pixel = pixel
    line.ending.append(ending)
    previous = pixel
  }

  Ruler { pixels, windows: copy windows, lines, line_at }
}

// A window's neighbor is the first one later in the file that starts past its end. A nearer one may
// be in another group.
fn gaps_between(windows: [Segment]) -> List<Interval> {
  var gaps = List<Interval>()
  for index, window in windows {
    neighbor = windows[index + 1..].first_where(each => each.start >= window.end) else continue
    gaps.push(Interval { first: window.end, last: neighbor.start - 1 })
  }

  gaps
}

// Scales the windows to `cells`. One that's below its entry in `min_cells` pushes the lines after
// it along, which may make the picture larger.
pub fn Ruler.scale_growing(self, cells: Int, min_cells: [Int]) -> Boxes {
  @boxes(@pushed_lines(cells, min_cells))
}

// As `scale_growing` does, but lines are then pushed back from the far end. So the picture is only
// larger than `cells` if the minimums alone need more.
pub fn Ruler.scale_within(self, cells: Int, min_cells: [Int]) -> Boxes {
  var cell_of = @pushed_lines(cells, min_cells)
  var cell = max(cells, @scale_growing(0, min_cells).cells)
  for position, line in reverse @lines {
    cell = min(cell, cell_of[position])
    cell_of[position] = cell
    for index in line.ending {
      edit start = cell_of[@line_at[@windows[index].start]]
      start = min(start, cell - min_cells[index])
    }
  }

  @boxes(cell_of)
}

// The boxes as they'd be with no names to fit. Only gaps and very thin windows put them out of
// scale.
pub fn Ruler.bare(self, cells: Int) -> Boxes {
  @scale_within(cells, List.filled(@windows.size, thinnest_box))
}

// Whether each box is within a tenth of the picture of its share, with `spare` cells left over, or
// else is further out through no fault of the names.
pub fn Ruler.is_to_scale(self, boxes: Boxes, spare: Int) -> Bool {
  bare = @bare(boxes.cells)
  every index in 0..@windows.size {
    @is_within_limit(boxes, index, spare) or @is_as_far_out_when_bare(boxes, bare, index)
  }
}

fn Ruler.is_within_limit(self, boxes: Boxes, index: Int, spare: Int) -> Bool {
  tenth_of_picture = boxes.cells * @pixels / 10
  @error(boxes, index) <= tenth_of_picture - spare * @pixels
}

// Less than a cell is only rounding, which excuses nothing.
fn Ruler.is_as_far_out_when_bare(self, boxes: Boxes, bare: Boxes, index: Int) -> Bool {
  one_cell = @pixels
  @error(bare, index) >= max(@error(boxes, index), one_cell)
}

// How far a box's size is from its window's share, in units that make one cell `pixels`.
fn Ruler.error(self, boxes: Boxes, index: Int) -> Int {
  (boxes.each[index].size() * @pixels - @windows[index].size() * boxes.cells).abs()
}

// Each line's cell.
fn Ruler.pushed_lines(self, cells: Int, min_cells: [Int]) -> List<Int> {
  var cell_of = List<Int>(), cell = 0
  for line in @lines {
    cell = max(cell, line.pixel * cells / @pixels)
    for index in line.ending {
      cell = max(cell, cell_of[@line_at[@windows[index].start]] + min_cells[index])
    }

    cell_of.push(cell)
  }

  cell_of
}

fn Ruler.boxes(self, cell_of: [Int]) -> Boxes {
  each = @windows.map(window => Segment {
    start: cell_of[@line_at[window.start]],
    end: cell_of[@line_at[window.end]],
  })

  Boxes { cells: cell_of[cell_of.size - 1], each }
}
