// Evaluates a range's formulas for one screen.
import ./layout { Limits, Node }
import ./regions { Screen }
import ./solver { Placement }

// `right` and `bottom` are the first pixels past the rectangle.
pub data Rectangle { left: Int, top: Int, right: Int, bottom: Int }

pub fn Rectangle.width(self) -> Int { @right - @left }
pub fn Rectangle.height(self) -> Int { @bottom - @top }

// A visible pane on a screen.
pub data Window { name: Text, width: Limits, height: Limits, area: Rectangle }

// A window for each pane, in the order of the file. `across` and `down` are the node's placements
// in the ranges that have the screen's width and its height.
pub fn evaluate(node: Node, across: Placement, down: Placement, screen: Screen) -> List<Window> {
  match node.content {
    :pane(pane) => {
      area = Rectangle {
        left: across.start.at(screen.width),
        top: down.start.at(screen.height),
        right: across.end.at(screen.width),
        bottom: down.end.at(screen.height),
      }

      [Window { name: pane.name, width: node.width, height: node.height, area }]
    }
    :group(group) => {
      var all = List<Window>()
      for index, child in group.children {
        all.append(evaluate(child, across.children[index], down.children[index], screen))
      }

      all
    }
  }
}
