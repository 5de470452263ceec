// Evaluates a range's formulas for one screen.
part proofs/windows

import ./layout { Axis, Group, Limits, Node, declares, panes_of }
import ./regions { Screen }
import ./solver { Placement, Span, parts_are_inside, tiles }

// `right` and `bottom` are the first pixels past the rectangle.
pub data Rectangle { left: Int, top: Int, right: Int, bottom: Int }

pub fn Rectangle.width(self) -> Int { @right - @left }
pub fn Rectangle.height(self) -> Int { @bottom - @top }

// A visible pane on a screen.
pub data Window { name: Text, width: Limits, height: Limits, area: Rectangle }

// A rectangle whose edges may be any whole numbers.
pub spec data Frame { left: Int, top: Int, right: Int, bottom: Int }

pub spec fn frame_of(across: Placement, down: Placement, screen: Screen) -> Frame {
  Frame {
    left: across.start.pixel(screen.width),
    top: down.start.pixel(screen.height),
    right: across.end.pixel(screen.width),
    bottom: down.end.pixel(screen.height),
  }
}

pub spec fn Frame.contains(self, inner: Rectangle) -> Bool {
  @left <= inner.left and inner.right <= @right and @top <= inner.top and inner.bottom <= @bottom
}

pub spec fn Rectangle.is_apart_from(self, other: Rectangle) -> Bool {
  @right <= other.left or other.right <= @left or @bottom <= other.top or other.bottom <= @top
}

pub spec fn Window.has_its_minimum(self) -> Bool {
  @area.right - @area.left >= @width.min and @area.bottom - @area.top >= @height.min
}

// Each window is inside the frame and has its minimum size, and no two overlap.
pub spec fn are_tidy(windows: [Window], frame: Frame) -> Bool {
  (every window in windows { frame.contains(window.area) and window.has_its_minimum() })
    and every j in 0..windows.size {
      every i in 0..j { windows[i].area.is_apart_from(windows[j].area) }
    }
}

pub spec fn Window.span(self, axis: Axis) -> Span {
  match axis {
    :horizontal => Span { start: @area.left, end: @area.right }
    :vertical => Span { start: @area.top, end: @area.bottom }
  }
}

pub spec fn spans_of(windows: [Window], axis: Axis) -> [Span] {
  windows.map(window => window.span(axis))
}

// `spans` are where a node's panes are along one axis. With the declared gaps, they fill `whole` to
// the pixel, and so does each group inside it. No formula comes into this.
pub spec fn fill(spans: [Span], node: Node, axis: Axis, whole: Span) -> Bool {
  :group(group) = node.content else return spans == [whole]
  spans.size == panes_of(node).size and every index, child in group.children {
    (from, to) = (panes_before(group, index), panes_before(group, index + 1))
    0 <= from < to <= spans.size
      and if group.axis == axis {
        fill(spans[from..to], child, axis, Span {
          start: if from == 0 { whole.start } else { spans[from - 1].end + group.gap },
          end: if to == spans.size { whole.end } else { spans[to - 1].end },
        })
      } else {
        fill(spans[from..to], child, axis, whole)
      }
  }
}

// How many panes there are in the group's first `count` children.
spec fn panes_before(group: Group, count: Int) -> Int {
  require 0 <= count <= group.children.size

  group.children[..count].flat_map(child => panes_of(child)).size
}

// A window for each pane, in the order of the file. `across` and `down` are the node's placements
// in the ranges that have the screen's width and its height.
pub fn evaluate(node: Node, across: Placement, down: Placement, screen: Screen) -> List<Window> {
  proved require tiles(across, node, :horizontal, screen.width)
  proved require tiles(down, node, :vertical, screen.height)
  claim are_tidy(result, frame_of(across, down, screen))
  claim every window in result { declares(node, window.name, window.width, window.height) }
  claim result.map(window => window.name) == panes_of(node).map(pane => pane.name)
  claim spans_of(result, :horizontal) == across.pane_spans(screen.width)
  claim spans_of(result, :vertical) == down.pane_spans(screen.height)
  claim fill(spans_of(result, :horizontal), node, :horizontal, across.span(screen.width))
  claim fill(spans_of(result, :vertical), node, :vertical, down.span(screen.height))

  proof panes_fill(across, node, :horizontal, screen.width)
  proof panes_fill(down, node, :vertical, screen.height)
  match node.content {
    :pane(pane) => {
      area = Rectangle {
        left: across.start.at(screen.width),
        top: down.start.at(screen.height),
        right: across.end.at(screen.width),
        bottom: down.end.at(screen.height),
      }

      [Window { name: pane.name, width: node.width, height: node.height, area }]
    }
    :group(group) => {
      var all = List<Window>()
      spec frame = frame_of(across, down, screen)
      proof parts_are_inside(across, node, :horizontal, screen.width)
      proof parts_are_inside(down, node, :vertical, screen.height)
      for index, child in group.children {
        invariant are_tidy(all, frame)
        invariant all.map(window => window.name)
          == group.children[..index].flat_map(each => panes_of(each)).map(pane => pane.name)
        invariant spans_of(all, :horizontal)
          == across.children[..index].flat_map(each => each.pane_spans(screen.width))
        invariant spans_of(all, :vertical)
          == down.children[..index].flat_map(each => each.pane_spans(screen.height))
        invariant index > 0 or all.is_empty()
        invariant if index > 0 {
          every window in all {
            if group.axis == :horizontal {
              window.area.right <= across.children[index - 1].end.pixel(screen.width)
            } else {
              window.area.bottom <= down.children[index - 1].end.pixel(screen.height)
            }
          }
        }

        all.append(evaluate(child, across.children[index], down.children[index], screen))
      }

      all
    }
  }
}
