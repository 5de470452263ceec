// A layout as the user describes it: a tree of rows and columns, with panes as its leaves.
import messages

// Window systems keep coordinates in 32 bits, so no screen is larger than this.
pub const max_pixels = 2_147_483_647

pub type Length = Int where 1 <= it <= max_pixels
pub type Gap = Int where 0 <= it <= max_pixels
pub type Weight = Int where 1 <= it <= max_pixels
pub type Priority = Int where 0 <= it <= max_pixels

pub table Axis | dimension: Str | variable: Str | group_word: Str | start_edge: Str
    | end_edge: Str {
  horizontal | "width"  | "W" | "row"    | "left" | "right"
  vertical   | "height" | "H" | "column" | "top"  | "bottom"
}

// The smallest and largest size that the user declared along one axis.
pub data Limits { min: Length = 1, max: Length? = none } where min <= (max else max_pixels)

// A pane with a higher priority is more important. One with no priority never collapses.
// `wish` is its `host=`, the name of the pane that it would rather be a tab of. It's
// Frozen to keep a Pane small, since every arrangement has a copy of every pane.
pub data Pane { name: Text, priority: Priority? = none, wish: Frozen<Text>? = none }

pub fn Pane.importance(self) -> Int { @priority else (max_pixels + 1) }

// A row or a column. Its children follow each other along `axis`, and span it the other way.
// `line` and `offset` say where it starts in the file. In `offset`, a line end is one byte.
pub data Group { axis: Axis, gap: Gap, line: Int, offset: Size, children: List<Node> }
  where children.size > 0

pub type Content = pane(Pane) | group(Group)

pub data Node {
  weight: Weight = 1,
  width: Limits = Limits {},
  height: Limits = Limits {},
  monitors: List<Text> = [],  // The names of the monitors that it asks for, best first.
  content: Content,
}

pub fn Node.limits(self, axis: Axis) -> Limits {
  match axis {
    :horizontal => @width
    :vertical => @height
  }
}

// It declares a fixed size, or its children fix its size: all of them along its own axis, or any
// one across it. Limits that merely meet or conflict don't count.
pub spec fn is_wholly_or_partly_fixed(node: Node, axis: Axis) -> Bool {
  node.limits(axis).max == node.limits(axis).min
    or (node.content is :group(group)
      and if group.axis == axis {
        every child in group.children { is_wholly_or_partly_fixed(child, axis) }
      } else {
        any child in group.children { is_wholly_or_partly_fixed(child, axis) }
      })
}

// It declares a fixed size, or it's a row or a column whose children are all wholly fixed.
pub spec fn is_wholly_fixed(node: Node, axis: Axis) -> Bool {
  node.limits(axis).max == node.limits(axis).min
    or (node.content is :group(group)
      and every child in group.children { is_wholly_fixed(child, axis) })
}

fn Node.is_wholly_or_partly_fixed(self, axis: Axis) -> Bool {
  claim result == is_wholly_or_partly_fixed(self, axis)

  declared = @limits(axis)
  if declared.max == declared.min { return true }
  :group(group) = @content else return false
  if group.axis == axis {
    return group.children.all(child => child.is_wholly_or_partly_fixed(axis))
  }

  group.children.any(child => child.is_wholly_or_partly_fixed(axis))
}

fn Node.is_wholly_fixed(self, axis: Axis) -> Bool {
  claim result == is_wholly_fixed(self, axis)

  declared = @limits(axis)
  if declared.max == declared.min { return true }
  :group(group) = @content else return false
  group.children.all(child => child.is_wholly_fixed(axis))
}

// Room that's left beyond every maximum goes to the children with the lowest rank.
pub table Fixity | rank: Int {
  not_fixed      | 0
  partly_fixed   | 1
  wholly_fixed   | 2
}

pub spec fn fixity_of(node: Node, axis: Axis) -> Fixity {
  if is_wholly_fixed(node, axis) { return :wholly_fixed }
  if is_wholly_or_partly_fixed(node, axis) { :partly_fixed } else { :not_fixed }
}

pub fn Node.fixity(self, axis: Axis) -> Fixity {
  claim result == fixity_of(self, axis)

  if @is_wholly_fixed(axis) { return :wholly_fixed }
  if @is_wholly_or_partly_fixed(axis) { :partly_fixed } else { :not_fixed }
}

pub spec fn panes_of(node: Node) -> [Pane] {
  claim result.size > 0

  match node.content {
    :pane(pane) => [pane]
    :group(group) => group.children.flat_map(child => panes_of(child))
  }
}

pub spec fn has_distinct_names(node: Node) -> Bool {
  panes_of(node).all_distinct(pane => pane.name)
}

// One of these panes has this name.
pub spec fn is_among(name: Str, panes: [Pane]) -> Bool {
  any pane in panes { pane.name == name }
}

// The tree has a pane with this name and these limits.
pub spec fn declares(node: Node, name: Text, width: Limits, height: Limits) -> Bool {
  match node.content {
    :pane(pane) => pane.name == name and node.width == width and node.height == height
    :group(group) => any child in group.children { declares(child, name, width, height) }
  }
}

// The panes, in the order of the file.
pub fn Node.panes(self) -> List<Pane> {
  claim result == panes_of(self)

  match @content {
    :pane(pane) => [pane]
    :group(group) => group.children.flat_map(child => child.panes())
  }
}

// What the output calls this node. `whole` is the layout as it was declared, so that a group keeps
// its name when another on its line has collapsed.
pub fn Node.label(self, whole: Node) -> Text {
  match @content {
    :pane(pane) => pane.name
    :group(group) => {
      name = "{group.axis.group_word} on line {group.line}"
      offsets = whole.group_offsets(group.axis, group.line)
      if offsets.size == 1 { return "the {name}" }
      "the {ordinal(offsets.count(each => each <= group.offset))} {name}"
    }
  }
}

// The offsets of the groups that have this axis and start on this line.
fn Node.group_offsets(self, axis: Axis, line: Int) -> List<Size> {
  :group(group) = @content else return []
  var offsets = group.children.flat_map(child => child.group_offsets(axis, line))
  if group.axis == axis and group.line == line { offsets.push(group.offset) }
  offsets
}

fn ordinal(number: Int) -> Text {
  match messages.english_plural_form(number, is_ordinal: true) {
    "one" => "{number}st"
    "two" => "{number}nd"
    "few" => "{number}rd"
    else => "{number}th"
  }
}

expect [1, 2, 3, 4, 11, 12, 13, 21].map(number => ordinal(number)).join(" ")
  == "1st 2nd 3rd 4th 11th 12th 13th 21st"

// The whole numbers from `first` to `last`, including both. It's empty if `last` is the lower.
pub data Interval { first: Int, last: Int }

pub fn Interval.has(self, size: Int) -> Bool { @first <= size <= @last }

// The least room that a node needs along one axis, and the most that it can fill with no pane
// above its maximum.
pub data Extent { min: Int, max: Int? }

// The least room for a node: its own minimum, and enough for its children and their gaps.
pub spec fn needed(node: Node, axis: Axis) -> Int {
  claim result >= node.limits(axis).min

  :group(group) = node.content else return node.limits(axis).min
  inner = if group.axis == axis {
    group.children.sum(child => needed(child, axis)) + group.gap * (group.children.size - 1)
  } else {
    largest(group.children.map(child => needed(child, axis)))
  }

  max(node.limits(axis).min, inner)
}

pub spec fn largest(sizes: [Int]) -> Int {
  claim result >= 0 and every size in sizes { size <= result }
  claim result == 0 or any size in sizes { size == result }

  last = sizes.last() else return 0
  max(largest(sizes[..sizes.size - 1]), last)
}

// The most room that a node can use: its own maximum, or less if what's inside it can't use that
// much, but never less than it needs. None means that there's no limit.
pub spec fn usable(node: Node, axis: Axis) -> Int? {
  claim if result is some(most) { most >= needed(node, axis) }

  own = node.limits(axis).max
  :group(group) = node.content else return own
  inner = group.children.filter_map(child => usable(child, axis))
  max(try lesser(own, usable_inside(group, inner, axis)), needed(node, axis))
}

pub proof fn wholly_fixed_has_one_size(node: Node, axis: Axis) {
  claim if is_wholly_fixed(node, axis) { usable(node, axis) == needed(node, axis) }

  if node.content is :group(group)
      and every child in group.children { is_wholly_fixed(child, axis) } {
    prove every child in group.children { usable(child, axis) == needed(child, axis) } by {
      wholly_fixed_has_one_size(child, axis)
    }
  }
}

// `limits` has the most that each child can use, leaving out the children that have no limit.
spec fn usable_inside(group: Group, limits: [Int], axis: Axis) -> Int? {
  if group.axis != axis { return smallest(limits) }
  if limits.size < group.children.size { return none }
  limits.sum() + group.gap * (group.children.size - 1)
}

spec fn smallest(sizes: [Int]) -> Int? {
  last = try sizes.last()
  lesser(smallest(sizes[..sizes.size - 1]), last)
}

spec fn lesser(a: Int?, b: Int?) -> Int? {
  some(first) = a else return b
  some(second) = b else return a
  if first <= second { a } else { b }
}

pub fn Node.extent(self, axis: Axis) -> Extent {
  claim result.min == needed(self, axis) and result.max == usable(self, axis)
  claim if result.max is some(most) { most >= result.min }

  declared = @limits(axis)
  :group(group) = @content else return Extent { min: declared.min, max: declared.max }
  inner = group.extent(axis)
  least = max(declared.min, inner.min)

  // Where a minimum and a maximum conflict, the minimum wins.
  Extent { min: least, max: lower_max(declared.max, inner.max).map(most => max(most, least)) }
}

fn Group.extent(self, axis: Axis) -> Extent {
  claim if @axis == axis {
    result.min == @children.sum(child => needed(child, axis)) + @gap * (@children.size - 1)
  } else {
    (every child in @children { needed(child, axis) <= result.min })
      and any child in @children { needed(child, axis) == result.min }
  }

  claim result.max == usable_inside(self, @children.filter_map(child => usable(child, axis)), axis)

  is_along = @axis == axis
  gaps = @total_gap()
  var total = if is_along { Extent { min: gaps, max: gaps } } else { Extent { min: 0, max: none } }
  for index, child in @children {
    invariant if is_along {
      total.min == @children[..index].sum(each => needed(each, axis)) + gaps
    }

    invariant if not is_along {
      (index == 0 and total.min == 0)
        or any i in 0..index { needed(@children[i], axis) == total.min }
    }

    spec limits = @children[..index].filter_map(each => usable(each, axis))

    invariant total.max
      == if not is_along {
        smallest(limits)
      } else if limits.size < index {
        none
      } else {
        some(limits.sum() + gaps)
      }

    extent = child.extent(axis)
    total = if is_along { total.followed_by(extent) } else { total.beside(extent) }
  }

  total
}

pub fn Group.total_gap(self) -> Int { @gap * (@children.size - 1) }

fn Extent.followed_by(self, other: Extent) -> Extent {
  Extent {
    min: @min + other.min,
    max: if @max is some(a) and other.max is some(b) { a + b } else { none },
  }
}

fn Extent.beside(self, other: Extent) -> Extent {
  Extent { min: max(@min, other.min), max: lower_max(@max, other.max) }
}

fn lower_max(a: Int?, b: Int?) -> Int? {
  if a is some(first) and b is some(second) { min(first, second) } else { a else b }
}
