// These tests read a drawing's text as a person would.
import random
import ./layout { Axis, Node }
import ./generators { random_layout }
import ./parser { parse }
import ./plan
import ./regions { Screen }
import ./windows { Rectangle }

// How much larger a screen is than the layout's smallest.
type Extra = Int where 0 <= it <= 100

fn drawn(seed: u32, extra_width: Extra, extra_height: Extra) -> (Desktop, Text) {
  compiled = plan.compile(parse(random_layout(seed)))
  smallest = compiled.smallest_screen()
  screen = Screen { width: smallest.width + extra_width, height: smallest.height + extra_height }
  desktop = compiled.desktop(screen) else panic("it's large enough")
  (desktop, draw("", desktop))
}

fn picture_in(text: Str) -> List<List<Char>> {
  text.lines().filter(line => not line.is_ascii()).map(line => line.char_list())
}

// The box around a pane's title, in characters. Nothing but its own label may be inside it.
fn box_around(picture: [List<Char>], title: Str) -> Rectangle {
  words = picture.map(row => row.map(c => if is_line(c) { " " } else { "{c}" }).join(""))
  y = words.find_where(row => " {row} ".contains(" {title} ")) else panic("{title} isn't drawn")
  x = " {words[y]} ".cut_text(" {title} ").0.size
  var box = Rectangle { left: x, top: y, right: x, bottom: y }
  while not is_line(picture[y][box.left]) { box.left -= 1 }
  while not is_line(picture[y][box.right]) { box.right += 1 }
  while not is_line(picture[box.top][x]) { box.top -= 1 }
  while not is_line(picture[box.bottom][x]) { box.bottom += 1 }
  for row in box.top..=box.bottom {
    for column in box.left..=box.right {
      is_edge = row == box.top or row == box.bottom or column == box.left or column == box.right
      expect is_line(picture[row][column]) == is_edge
    }
  }

  box
}

fn is_line(c: Char) -> Bool { Int(c) > 127 }

fn check_order(desktop: Desktop, boxes: [Rectangle]) {
  for i, a in desktop.windows {
    for j, b in desktop.windows {
      if a.area.right <= b.area.left { expect boxes[i].right <= boxes[j].left }
      if a.area.bottom <= b.area.top { expect boxes[i].bottom <= boxes[j].top }
    }
  }
}

test "each window has a box of its own, on the right side of every other" (
  seed: u32,
  extra_width: Extra,
  extra_height: Extra,
) {
  (desktop, text) = drawn(seed, extra_width, extra_height)
  picture = picture_in(text)
  check_order(desktop, desktop.windows.map(window => box_around(picture, window.name)))
}

// The pixels that the node's declared gaps take up along one axis.
fn gap_pixels(node: Node, axis: Axis, desktop: Desktop) -> List<Int> {
  :group(group) = node.content else return []
  var pixels = group.children.flat_map(child => gap_pixels(child, axis, desktop))
  if group.axis != axis { return pixels }
  for child in group.children[1..] {
    first = child.panes()[0]
    area =
      desktop.windows.first_where(each => each.name == first.name)?.area else panic("it's shown")
    start = if axis == :horizontal { area.left } else { area.top }
    for pixel in start - group.gap..start { pixels.push(pixel) }
  }

  pixels
}

// Such a window could only be on the right side of the others if some gap is drawn.
fn has_window_within_gaps(root: Node, desktop: Desktop) -> Bool {
  (across, down) = (gap_pixels(root, :horizontal, desktop), gap_pixels(root, :vertical, desktop))
  desktop.windows.any(window => {
    area = window.area
    (every x in area.left..area.right { across.has(x) })
      or every y in area.top..area.bottom { down.has(y) }
  })
}

// The boxes don't overlap, so they fill the picture if their areas add up to its area.
test "the windows' boxes fill the picture, unless one lies wholly within gaps" (
  seed: u32,
  extra_width: Extra,
  extra_height: Extra,
) {
  (desktop, text) = drawn(seed, extra_width, extra_height)
  picture = picture_in(text)
  boxes = desktop.windows.map(window => box_around(picture, window.name))
  is_filled =
    boxes.sum(box => box.width() * box.height()) == (picture[0].size - 1) * (picture.size - 1)
  compiled = plan.compile(parse(random_layout(seed)))
  root = compiled.arrangement(compiled.regions[desktop.region]).root
  expect is_filled == not has_window_within_gaps(root, desktop)
}

test "a window is said to be over its maximum just when it is" (
  seed: u32,
  extra_width: Extra,
  extra_height: Extra,
) {
  (desktop, text) = drawn(seed, extra_width, extra_height)
  for window in desktop.windows {
    line =
      text.lines().last_where(each => each.starts_with("{window.name} ")) else panic("not listed")
    (width, height) = (window.area.width(), window.area.height())
    expect line.contains("over its maximum width") == (width > (window.width.max else width))
    expect line.contains("over its maximum height") == (height > (window.height.max else height))
  }
}

fn desktop_of(layout: Str, width: Int, height: Int) -> Desktop {
  plan.compile(parse(layout)).desktop(Screen { width, height }) else panic("it's large enough")
}

fn strip_picture(layout: Str) -> Text {
  draw("", desktop_of(layout, 1920, 200)).lines().filter(line => not line.is_ascii()).join("\n")
}

test "a gap is left out, even where a pane in another row starts within it" {
  expect strip_picture(`column { row gap=100 { pane a pane b } row { pane c pane d } }`) == """
    ┌────────────────────────────────────────┬────────────────────────────────────┐
    │                   a                    │                 b                  │
    ├────────────────────────────────────────┼────────────────────────────────────┤
    │                   c                    │                 d                  │
    └────────────────────────────────────────┴────────────────────────────────────┘
    """
}

test "a gap is drawn if a pane in another row lies wholly within it" {
  layout = `column { row gap=100 { pane a pane b } row { pane c pane d width=100 pane e } }`
  expect strip_picture(layout) == """
    ┌───────────────────────────────────┐    ┌────────────────────────────────────┐
    │                 a                 │    │                 b                  │
    ├───────────────────────────────────┼────┼────────────────────────────────────┤
    │                 c                 │ d  │                 e                  │
    └───────────────────────────────────┴────┴────────────────────────────────────┘
    """
}

test "two equal windows look equal, under a bar of small panes with long names" {
  layout = `
    column {
      row height=24 {
        pane workspaces width=120  pane notifications width=40  pane bluetooth width=40
        pane network width=40  pane battery width=40  pane title
      }
      row { pane editor  pane browser }
    }
    `
  picture = picture_in(draw("", desktop_of(layout, 1440, 900)))
  expect box_around(picture, "editor").width() == box_around(picture, "browser").width()
}

test "on a portrait monitor, a window with 680 of the 1,080 pixels has about that share" {
  layout = `row { pane file-browser width=200  pane editor  pane terminal width=200 }`
  picture = picture_in(draw("", desktop_of(layout, 1080, 1920)))
  cells = picture[0].size - 1
  expect (box_around(picture, "editor").width() * 1080 - 680 * cells).abs() <= cells * 108

  // It's widened to hold the longest name.
  expect cells <= 78 and box_around(picture, "file-browser").left == 0
}

// A random layout whose panes' names have up to `longest` letters. Each starts with a character of
// its own, so that it can be found even if it's cut short.
fn with_long_names(seed: u32, longest: Int, has_gaps: Bool) -> Text {
  var rng = random.new(seed +% 4), file = random_layout(seed)
  for index, initial in "ABCDEFGHIJKLMNOPQRSTUVWXYZ_".char_list() {
    file = file.replace("pane p{index + 1} ", "pane {initial}{"o".repeat(rng.below(longest))} ")
  }

  file.words().filter(word => has_gaps or not word.starts_with("gap=")).join(" ")
}

// As much of a pane's name as the picture has.
fn title_in(picture: [List<Char>], name: Str) -> Text {
  text = picture.flat_map(row => row.map(c => if is_line(c) { " " } else { "{c}" })).join("")
  title = text.words().first_where(word => word[0] == name[0]) else panic("{name} isn't drawn")
  expect name.starts_with(title)
  title
}

// Widths are from one line to the next. A box may be out by a tenth of the picture, or else by just
// what the gaps and the boxes with less than two cells account for, and one cell for rounding.
fn check_scale(root: Node, desktop: Desktop, boxes: [Rectangle], cells: Int) {
  pixels = desktop.screen.width
  gaps = Set.of(gap_pixels(root, :horizontal, desktop)).size
  thin = desktop.windows.count(window => window.area.width() * cells < 2 * pixels)
  excused = if gaps + thin == 0 { 0 } else { gaps * cells + (2 * thin + 1) * pixels }
  for index, window in desktop.windows {
    error = (boxes[index].width() * pixels - window.area.width() * cells).abs()
    expect 10 * error <= cells * pixels or error <= excused
  }
}

test "however long the names are, each box is to scale and in order" (seed: u32, has_gaps: Bool) {
  var rng = random.new(seed)
  compiled = plan.compile(parse(with_long_names(seed, each(1, 12, 100), has_gaps)))
  smallest = compiled.smallest_screen()
  screen = Screen {
    width: smallest.width + rng.below(300),
    height: smallest.height + rng.below(300),
  }

  desktop = compiled.desktop(screen) else panic("it's large enough")
  picture = picture_in(draw("", desktop))
  titles = desktop.windows.map(window => title_in(picture, window.name))
  boxes = titles.map(title => box_around(picture, title))
  root = compiled.arrangement(compiled.regions[desktop.region]).root
  check_order(desktop, boxes)
  check_scale(root, desktop, boxes, picture[0].size - 1)

  // Names change no box's height.
  short = copy desktop.windows.map(window => Window { ..window, name: window.name[..1] })
  plain = picture_in(draw("", Desktop { ..desktop, windows: short }))
  expect boxes.map(box => (box.top, box.bottom))
    == short.map(window => box_around(plain, window.name)).map(box => (box.top, box.bottom))

  // A name is only cut once the picture has been widened, and then it fills its box.
  for index, window in desktop.windows {
    if titles[index] != window.name {
      expect picture[0].size == 79 and titles[index].size == boxes[index].width() - 1
    }
  }
}
