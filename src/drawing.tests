// These tests read a drawing's text as a person would.
import ./layout { Axis, Node }
import ./model { random_layout }
import ./parser { parse }
import ./plan
import ./regions { Screen }
import ./windows { Rectangle }

// How much larger a screen is than the layout's smallest.
type Extra = Int where 0 <= it <= 100

fn drawn(seed: u32, extra_width: Extra, extra_height: Extra) -> (Desktop, Text) {
  compiled = plan.compile(parse(random_layout(seed)))
  smallest = compiled.smallest_screen()
  screen = Screen { width: smallest.width + extra_width, height: smallest.height + extra_height }
  desktop = compiled.desktop(screen) else panic("it's large enough")
  (desktop, draw("", desktop))
}

fn picture_in(text: Str) -> List<List<Char>> {
  text.lines().filter(line => not line.is_ascii()).map(line => line.char_list())
}

// The box around a pane's title, in characters. Nothing but its own label may be inside it.
fn box_around(picture: [List<Char>], title: Str) -> Rectangle {
  words = picture.map(row => row.map(c => if is_line(c) { " " } else { "{c}" }).join(""))
  y = words.find_where(row => " {row} ".contains(" {title} ")) else panic("{title} isn't drawn")
  x = " {words[y]} ".cut_text(" {title} ").0.size
  var box = Rectangle { left: x, top: y, right: x, bottom: y }
  while not is_line(picture[y][box.left]) { box.left -= 1 }
  while not is_line(picture[y][box.right]) { box.right += 1 }
  while not is_line(picture[box.top][x]) { box.top -= 1 }
  while not is_line(picture[box.bottom][x]) { box.bottom += 1 }
  for row in box.top..=box.bottom {
    for column in box.left..=box.right {
      is_edge = row == box.top or row == box.bottom or column == box.left or column == box.right
      expect is_line(picture[row][column]) == is_edge
    }
  }

  box
}

fn is_line(c: Char) -> Bool { Int(c) > 127 }

test "each window has a box of its own, on the right side of every other" (
  seed: u32,
  extra_width: Extra,
  extra_height: Extra,
) {
  (desktop, text) = drawn(seed, extra_width, extra_height)
  picture = picture_in(text)
  boxes = desktop.windows.map(window => box_around(picture, window.name))
  for i, a in desktop.windows {
    for j, b in desktop.windows {
      if a.area.right <= b.area.left { expect boxes[i].right <= boxes[j].left }
      if a.area.bottom <= b.area.top { expect boxes[i].bottom <= boxes[j].top }
    }
  }
}

// The pixels that the node's declared gaps take up along one axis.
fn gap_pixels(node: Node, axis: Axis, desktop: Desktop) -> List<Int> {
  :group(group) = node.content else return []
  var pixels = group.children.flat_map(child => gap_pixels(child, axis, desktop))
  if group.axis != axis { return pixels }
  for child in group.children[1..] {
    first = child.panes()[0]
    area =
      desktop.windows.first_where(each => each.name == first.name)?.area else panic("it's shown")
    start = if axis == :horizontal { area.left } else { area.top }
    for pixel in start - group.gap..start { pixels.push(pixel) }
  }

  pixels
}

// Such a window could only be on the right side of the others if some gap is drawn.
fn has_window_within_gaps(root: Node, desktop: Desktop) -> Bool {
  (across, down) = (gap_pixels(root, :horizontal, desktop), gap_pixels(root, :vertical, desktop))
  desktop.windows.any(window => {
    area = window.area
    (every x in area.left..area.right { across.has(x) })
      or every y in area.top..area.bottom { down.has(y) }
  })
}

// The boxes don't overlap, so they fill the picture if their areas add up to its area.
test "the windows' boxes fill the picture, unless one lies wholly within gaps" (
  seed: u32,
  extra_width: Extra,
  extra_height: Extra,
) {
  (desktop, text) = drawn(seed, extra_width, extra_height)
  picture = picture_in(text)
  boxes = desktop.windows.map(window => box_around(picture, window.name))
  is_filled =
    boxes.sum(box => box.width() * box.height()) == (picture[0].size - 1) * (picture.size - 1)
  compiled = plan.compile(parse(random_layout(seed)))
  root = compiled.arrangement(compiled.regions[desktop.region]).root
  expect is_filled == not has_window_within_gaps(root, desktop)
}

test "a window is said to be over its maximum just when it is" (
  seed: u32,
  extra_width: Extra,
  extra_height: Extra,
) {
  (desktop, text) = drawn(seed, extra_width, extra_height)
  for window in desktop.windows {
    line =
      text.lines().last_where(each => each.starts_with("{window.name} ")) else panic("not listed")
    (width, height) = (window.area.width(), window.area.height())
    expect line.contains("over its maximum width") == (width > (window.width.max else width))
    expect line.contains("over its maximum height") == (height > (window.height.max else height))
  }
}

fn desktop_of(layout: Str, width: Int, height: Int) -> Desktop {
  plan.compile(parse(layout)).desktop(Screen { width, height }) else panic("it's large enough")
}

fn strip_picture(layout: Str) -> Text {
  draw("", desktop_of(layout, 1920, 200)).lines().filter(line => not line.is_ascii()).join("\n")
}

test "a gap is left out, even where a pane in another row starts within it" {
  expect strip_picture(`column { row gap=100 { pane a pane b } row { pane c pane d } }`) == """
    ┌────────────────────────────────────────┬────────────────────────────────────┐
    │                   a                    │                 b                  │
    ├────────────────────────────────────────┼────────────────────────────────────┤
    │                   c                    │                 d                  │
    └────────────────────────────────────────┴────────────────────────────────────┘
    """
}

test "a gap is drawn if a pane in another row lies wholly within it" {
  layout = `column { row gap=100 { pane a pane b } row { pane c pane d width=100 pane e } }`
  expect strip_picture(layout) == """
    ┌───────────────────────────────────┐    ┌────────────────────────────────────┐
    │                 a                 │    │                 b                  │
    ├───────────────────────────────────┼────┼────────────────────────────────────┤
    │                 c                 │ d  │                 e                  │
    └───────────────────────────────────┴────┴────────────────────────────────────┘
    """
}

test "two equal windows look equal, under a bar of small panes with long names" {
  layout = `
    column {
      row height=24 {
        pane workspaces width=120  pane notifications width=40  pane bluetooth width=40
        pane network width=40  pane battery width=40  pane title
      }
      row { pane editor  pane browser }
    }
    `
  picture = picture_in(draw("", desktop_of(layout, 1440, 900)))
  expect box_around(picture, "editor").width() == box_around(picture, "browser").width()
}

test "on a portrait monitor, a window with 680 of the 1,080 pixels has about that share" {
  layout = `row { pane file-browser width=200  pane editor  pane terminal width=200 }`
  picture = picture_in(draw("", desktop_of(layout, 1080, 1920)))
  cells = picture[0].size - 1
  expect (box_around(picture, "editor").width() * 1080 - 680 * cells).abs() <= cells * 108
}
