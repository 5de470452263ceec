// Evaluates a range's formulas for one screen.
import ./layout { Limits, Node, declares, panes_of }
import ./regions { Screen }
import ./solver { Placement, parts_are_inside, tiles }

// `right` and `bottom` are the first pixels past the rectangle.
pub data Rectangle { left: Int, top: Int, right: Int, bottom: Int }

pub fn Rectangle.width(self) -> Int { @right - @left }
pub fn Rectangle.height(self) -> Int { @bottom - @top }

// A visible pane on a screen.
pub data Window { name: Text, width: Limits, height: Limits, area: Rectangle }

// A rectangle whose edges may be any whole numbers.
pub spec data Frame { left: Int, top: Int, right: Int, bottom: Int }

pub spec fn frame_of(across: Placement, down: Placement, screen: Screen) -> Frame {
  Frame {
    left: across.start.pixel(screen.width),
    top: down.start.pixel(screen.height),
    right: across.end.pixel(screen.width),
    bottom: down.end.pixel(screen.height),
  }
}

pub spec fn Frame.contains(self, inner: Rectangle) -> Bool {
  @left <= inner.left and inner.right <= @right and @top <= inner.top and inner.bottom <= @bottom
}

pub spec fn Rectangle.is_apart_from(self, other: Rectangle) -> Bool {
  @right <= other.left or other.right <= @left or @bottom <= other.top or other.bottom <= @top
}

pub spec fn Window.has_its_minimum(self) -> Bool {
  @area.right - @area.left >= @width.min and @area.bottom - @area.top >= @height.min
}

// Each window is inside the frame and has its minimum size, and no two overlap.
pub spec fn are_tidy(windows: [Window], frame: Frame) -> Bool {
  (every window in windows { frame.contains(window.area) and window.has_its_minimum() })
    and every j in 0..windows.size {
      every i in 0..j { windows[i].area.is_apart_from(windows[j].area) }
    }
}

// A window for each pane, in the order of the file. `across` and `down` are the node's placements
// in the ranges that have the screen's width and its height.
pub fn evaluate(node: Node, across: Placement, down: Placement, screen: Screen) -> List<Window> {
  proved require tiles(across, node, :horizontal, screen.width)
  proved require tiles(down, node, :vertical, screen.height)
  claim are_tidy(result, frame_of(across, down, screen))
  claim every window in result { declares(node, window.name, window.width, window.height) }
  claim result.map(window => window.name) == panes_of(node).map(pane => pane.name)

  match node.content {
    :pane(pane) => {
      area = Rectangle {
        left: across.start.at(screen.width),
        top: down.start.at(screen.height),
        right: across.end.at(screen.width),
        bottom: down.end.at(screen.height),
      }

      [Window { name: pane.name, width: node.width, height: node.height, area }]
    }
    :group(group) => {
      var all = List<Window>()
      spec frame = frame_of(across, down, screen)
      proof parts_are_inside(across, node, :horizontal, screen.width)
      proof parts_are_inside(down, node, :vertical, screen.height)
      for index, child in group.children {
        invariant are_tidy(all, frame)
        invariant all.map(window => window.name)
          == group.children[..index].flat_map(each => panes_of(each)).map(pane => pane.name)
        invariant index > 0 or all.is_empty()
        invariant if index > 0 {
          every window in all {
            if group.axis == :horizontal {
              window.area.right <= across.children[index - 1].end.pixel(screen.width)
            } else {
              window.area.bottom <= down.children[index - 1].end.pixel(screen.height)
            }
          }
        }

        all.append(evaluate(child, across.children[index], down.children[index], screen))
      }

      all
    }
  }
}
