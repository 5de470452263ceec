// A layout as the user describes it: a tree of rows and columns, with panes as its leaves.

// Window systems keep coordinates in 32 bits, so no screen is larger than this.
pub const max_pixels = 2_147_483_647

pub type Length = Int where 1 <= it <= max_pixels
pub type Gap = Int where 0 <= it <= max_pixels
pub type Weight = Int where 1 <= it <= max_pixels
pub type Priority = Int where 0 <= it <= max_pixels

pub table Axis | dimension: Str | variable: Str | group_word: Str {
  horizontal   | "width"        | "W"           | "row"
  vertical     | "height"       | "H"           | "column"
}

// The smallest and largest size that the user declared along one axis.
pub data Limits { min: Length = 1, max: Length? = none }

// A pane with a higher priority is more important. One with no priority never collapses.
pub data Pane { name: Text, priority: Priority? = none }

// A row or a column. Its children follow each other along `axis`, and span it the other way.
pub data Group { axis: Axis, gap: Gap, line: Int, children: List<Node> } where children.size > 0

pub type Content = pane(Pane) | group(Group)

pub data Node {
  weight: Weight = 1,
  width: Limits = Limits {},
  height: Limits = Limits {},
  content: Content,
}

pub fn Node.limits(self, axis: Axis) -> Limits {
  match axis {
    :horizontal => @width
    :vertical => @height
  }
}

// What the output calls this node.
pub fn Node.label(self) -> Text {
  match @content {
    :pane(pane) => pane.name
    :group(group) => "the {group.axis.group_word} on line {group.line}"
  }
}
