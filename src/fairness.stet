// README.md's rules for sizes, as terms for claims. They compare two children of one row or column
// at a time, and say nothing of how the sizes are found.
part proofs/fairness, proofs/fixity

import ./formula { Formula }
import ./layout { Axis, Fixity, Node, fixity_of, is_wholly_fixed, needed, usable }
import ./sharing { State }
import ./solver { Placement, rounding_scales }

// A child on one screen, before any rounding. It has size / unit pixels, and all the children of a
// group have the same unit.
pub spec data Portion {
  weight: Int,
  min: Int,
  max: Int?,
  fixity: Fixity,
  size: Int,
  unit: Int,
  state: State,
}

pub spec fn Portion.has_reached_max(self) -> Bool { @max is some(most) and @size >= most * @unit }

// This child has its minimum, and nothing that the other one should have had.
pub spec fn Portion.is_fair_to(self, other: Portion) -> Bool {
  if @size < @min * @unit { return false }

  // It only passes its maximum when the other has reached its own. They share the excess by weight,
  // except that a child leaves it all to one that's less fixed.
  if @max is some(most) and @size > most * @unit {
    some(other_most) = other.max else return false
    (excess, other_excess) = (@size - most * @unit, other.size - other_most * @unit)
    if @fixity != other.fixity {
      return @fixity.rank < other.fixity.rank and other_excess == 0
    }

    return excess * other.weight == other_excess * @weight
  }

  // It only has more for its weight if one of the two is held at a limit.
  @size * other.weight <= other.size * @weight or @size == @min * @unit or other.has_reached_max()
}

// Its state, which the table's starred lines report, is true of its size and its limits.
pub spec fn Portion.is_as_stated(self) -> Bool {
  match @state {
    :free => not @has_reached_max()
    :fixed => @max == @min and @size == @min * @unit
    :at_min(least) => least == @min and @size == least * @unit
    :at_max(most) => @max == most and @size == most * @unit
    :stretched(most) => @max == most and @size >= most * @unit
  }
}

// This child is held at its minimum, and the other has grown to as much for its weight, so the
// minimum no longer holds it.
pub spec fn Portion.is_released_by(self, other: Portion) -> Bool {
  @state is :at_min(_) and other.state is :free and other.size * @weight >= @size * other.weight
}

// The sizes follow the rules, and no limit has taken effect that the states leave out.
pub spec fn Portion.is_right_beside(self, other: Portion) -> Bool {
  @is_fair_to(other) and @is_as_stated() and not @is_released_by(other)
}

// A limit takes effect that the states leave out.
pub spec fn Portion.meets_limit_beside(self, other: Portion) -> Bool {
  (@state is :free and @has_reached_max()) or @is_released_by(other)
}

pub spec fn portion_of(placement: Placement, node: Node, axis: Axis, screen: Int) -> Portion {
  Portion {
    weight: node.weight,
    min: needed(node, axis),
    max: usable(node, axis),
    fixity: fixity_of(node, axis),
    size: placement.end.numerator.value(screen) - placement.start.numerator.value(screen),
    unit: placement.unit(),
    state: placement.state,
  }
}

// A node that spans its group or the screen has no choice of size. It's called stretched or free.
pub spec fn is_right_alone(placement: Placement, node: Node, axis: Axis, screen: Int) -> Bool {
  portion = portion_of(placement, node, axis, screen)
  match portion.state {
    :stretched(_) => portion.is_as_stated()
    :free => if portion.max is some(most) { portion.size <= most * portion.unit } else { true }
    else => false
  }
}

// Such a node is still called free, and has just grown to its maximum.
pub spec fn meets_limit_alone(placement: Placement, node: Node, axis: Axis, screen: Int) -> Bool {
  placement.state is :free
    and portion_of(placement, node, axis, screen).has_reached_max()
    and not portion_of(placement, node, axis, screen - 1).has_reached_max()
}

// Before any rounding, the parts run from one edge of the whole to the other, with the gap between.
pub spec fn line_up(parts: [Placement], gap: Int, whole: Placement, screen: Int) -> Bool {
  parts.size > 0
    and (every part in parts { part.unit() == parts[0].unit() })
    and parts[0].start.coincides_with(whole.start, screen)
    and parts[parts.size - 1].end.coincides_with(whole.end, screen)
    and every i in 1..parts.size {
      parts[i].start.numerator.value(screen)
        == parts[i - 1].end.numerator.value(screen) + gap * parts[0].unit()
    }
}

pub spec fn share_fairly(parts: [Placement], nodes: [Node], axis: Axis, screen: Int) -> Bool {
  parts.size == nodes.size and every i, a in nodes {
    every j, b in nodes {
      portion_of(parts[i], a, axis, screen).is_right_beside(portion_of(parts[j], b, axis, screen))
    }
  }
}

pub spec fn meet_limit_in_line(parts: [Placement], nodes: [Node], axis: Axis, screen: Int) -> Bool {
  parts.size == nodes.size and any i, a in nodes {
    any j, b in nodes {
      portion_of(parts[i], a, axis, screen)
        .meets_limit_beside(portion_of(parts[j], b, axis, screen))
    }
  }
}

// At this screen size, all that's inside the node is where the rules put it, and is as stated.
pub spec fn follows_rules(placement: Placement, node: Node, axis: Axis, screen: Int) -> Bool {
  if placement.end.divisor.value() != placement.unit() { return false }
  parts = placement.children
  :group(group) = node.content else return parts.is_empty()
  parts.size == group.children.size
    and (every i, child in group.children { follows_rules(parts[i], child, axis, screen) })
    and if group.axis == axis {
      line_up(parts, group.gap, placement, screen)
        and share_fairly(parts, group.children, axis, screen)
    } else {
      every i, child in group.children {
        parts[i].coincides_with(placement, screen) and is_right_alone(parts[i], child, axis, screen)
      }
    }
}

// By these formulas, a limit takes effect somewhere inside the node at this screen size.
pub spec fn meets_limit(placement: Placement, node: Node, axis: Axis, screen: Int) -> Bool {
  :group(group) = node.content else return false
  parts = placement.children
  if parts.size != group.children.size { return false }
  (any i, child in group.children { meets_limit(parts[i], child, axis, screen) })
    or if group.axis == axis {
      meet_limit_in_line(parts, group.children, axis, screen)
    } else {
      any i, child in group.children { meets_limit_alone(parts[i], child, axis, screen) }
    }
}

// The rules leave no choice: any formulas that follow them put every pane on the same pixels.
pub proof fn rules_decide(a: Placement, b: Placement, root: Node, axis: Axis, screen: Int) {
  require a.is_right_for(root, axis, screen), b.is_right_for(root, axis, screen)
  claim a.pane_spans(screen) == b.pane_spans(screen)

  same_room_same_panes(a, b, root, axis, screen)
}

// Along each row or column inside the node, something wholly fixed has just the pixels that it
// needs, unless everything along that group is wholly fixed.
pub spec fn keeps_fixed_sizes(placement: Placement, node: Node, axis: Axis, screen: Int) -> Bool {
  :group(group) = node.content else return true
  parts = placement.children
  parts.size == group.children.size
    and (every i, child in group.children { keeps_fixed_sizes(parts[i], child, axis, screen) })
    and if group.axis == axis and any child in group.children { not is_wholly_fixed(child, axis) } {
      every i, child in group.children {
        if is_wholly_fixed(child, axis) { parts[i].pixels(screen) == needed(child, axis) }
      }
    } else {
      true
    }
}

pub proof fn rules_keep_fixed_sizes(placement: Placement, node: Node, axis: Axis, screen: Int) {
  require follows_rules(placement, node, axis, screen)
  claim keeps_fixed_sizes(placement, node, axis, screen)

  if node.content is :group(group) {
    parts = placement.children
    prove every i, child in group.children { keeps_fixed_sizes(parts[i], child, axis, screen) } by {
      rules_keep_fixed_sizes(parts[i], child, axis, screen)
    }

    if group.axis == axis
        and group.children.find_where(child => not is_wholly_fixed(child, axis)) is some(j) {
      other = portion_of(parts[j], group.children[j], axis, screen)
      prove every i, child in group.children {
        if is_wholly_fixed(child, axis) { parts[i].pixels(screen) == needed(child, axis) }
      } by {
        fixed_size_is_kept(parts[i], child, other, axis, screen)
      }
    }
  }
}
