// Solves a layout along one axis, for all screen sizes in an interval.
//
// Edges stay exact fractions all the way down the tree, and each is rounded down only once, when
// its formula is evaluated. So neighbors agree on their common edge, and no pixel is left over.
import big { Integer }
import ./formula { Formula, Linear }
import ./layout { Axis, Gap, Interval, Node }
import ./sharing { Item, State }

// Where a node is along one axis. `end` is the first pixel past it. The children match the node's.
pub data Placement { start: Formula, end: Formula, state: State, children: List<Placement> }

// The screen sizes for which one set of formulas applies.
pub data Range { screens: Interval, root: Placement }

// The room that a node is given: its start and its size, both over one divisor.
data Slot { start: Linear, size: Linear, divisor: Integer }

// A pass over the tree finds the formulas that apply at `screens.first`, and lowers `screens.last`
// to just before the next size at which a limit takes effect.
data Pass { axis: Axis, screens: Interval }

// Splits `screens` into ranges, in order. The layout has to fit on the smallest of them.
pub fn solve(root: Node, axis: Axis, screens: Interval) -> List<Range> {
  require root.extent(axis).min <= screens.first

  whole_screen = Slot {
    start: Linear.of(0, 0),
    size: Linear.of(1, 0),
    divisor: Integer.from_int(1),
  }

  var ranges = List<Range>(), first = screens.first
  while first <= screens.last {
    var pass = Pass { axis, screens: Interval { first, last: screens.last } }
    placement = pass.place_alone(root, whole_screen)
    ranges.push(Range { screens: pass.screens, root: placement })
    first = pass.screens.last + 1
  }

  ranges
}

fn Pass.place(edit self, node: Node, slot: Slot, state: State) -> Placement {
  children = match node.content {
    :pane(_) => List<Placement>()
    :group(group) if group.axis == @axis => @place_in_line(group.children, group.gap, slot)
    :group(group) => group.children.map(child => @place_alone(child, slot))
  }

  Placement {
    start: Formula { numerator: slot.start, divisor: slot.divisor },
    end: Formula { numerator: slot.start.plus(slot.size), divisor: slot.divisor },
    state,
    children,
  }
}

// Gives a node the whole slot. It shares with nothing, but it may be stretched past its maximum.
fn Pass.place_alone(edit self, node: Node, slot: Slot) -> Placement {
  split = @split([item_of(node, @axis)], slot.size, slot.divisor)
  @place(node, slot, if split.states[0] is :stretched(_) { split.states[0] } else { :free })
}

fn Pass.place_in_line(edit self, nodes: [Node], gap: Gap, slot: Slot) -> List<Placement> {
  room = slot.size.shifted(slot.divisor.mul_int(-gap * (nodes.size - 1)))
  split = @split(nodes.map(node => item_of(node, @axis)), room, slot.divisor)
  divisor = slot.divisor.mul_int(split.factor)
  var placements = List<Placement>(), start = slot.start.times(split.factor)
  for index, node in nodes {
    size = split.sizes[index]
    inner = Slot { start: copy start, size, divisor: copy divisor }
    placements.push(@place(node, inner, split.states[index]))
    start = start.plus(size).shifted(divisor.mul_int(gap))
  }

  placements
}

fn Pass.split(edit self, items: [Item], room: Linear, divisor: Integer) -> sharing.Split {
  split = sharing.split(items, room, divisor, @screens.first, @screens.last)
  @screens.last = split.last_screen
  split
}

fn item_of(node: Node, axis: Axis) -> Item {
  extent = node.extent(axis)
  Item { weight: node.weight, min: extent.min, max: extent.max, is_fixed: node.is_fixed(axis) }
}
