// Terms and lemmas that carry what's proved of one split to the whole tree.
part of solver

spec fn describes(item: Item, node: Node, axis: Axis) -> Bool {
  item.weight == node.weight
    and item.min == needed(node, axis)
    and item.max == usable(node, axis)
    and item.fixity == fixity_of(node, axis)
}

spec fn Placement.has_size(self, size: Linear, divisor: Int) -> Bool {
  @unit() == divisor and @end.divisor.value() == divisor and every screen: Int {
    @end.numerator.value(screen) == @start.numerator.value(screen) + size.value(screen)
  }
}

spec fn Placement.is_exactly(self, slot: Slot) -> Bool {
  @start.numerator == slot.start and @has_size(slot.size, slot.divisor.value())
}

// What's inside the node follows the rules at all these sizes, and meets no limit after the first.
spec fn Placement.lasts(self, node: Node, axis: Axis, screens: Interval) -> Bool {
  every screen in screens.first..=screens.last {
    follows_rules(self, node, axis, screen)
      and (screen == screens.first or not meets_limit(self, node, axis, screen))
  }
}

spec fn Placement.lasts_alone(self, node: Node, axis: Axis, screens: Interval) -> Bool {
  @lasts(node, axis, screens) and every screen in screens.first..=screens.last {
    is_right_alone(self, node, axis, screen)
      and (screen == screens.first or not meets_limit_alone(self, node, axis, screen))
  }
}

// The first part starts at `first`, the others follow, and one more would start at `next`.
spec fn run_up_to(parts: [Placement], first: Int, gap: Int, next: Int, screen: Int) -> Bool {
  if parts.is_empty() { return next == first }
  parts[0].start.numerator.value(screen) == first
    and next == parts[parts.size - 1].end.numerator.value(screen) + gap
    and every i in 1..parts.size {
      parts[i].start.numerator.value(screen) == parts[i - 1].end.numerator.value(screen) + gap
    }
}

// This is `line_up`, for the slot that the whole will have.
spec fn Slot.is_lined_by(self, parts: [Placement], gap: Int, screen: Int) -> Bool {
  if parts.is_empty() { return false }
  (unit, start) = (parts[0].unit(), @start.value(screen))
  (every part in parts { part.unit() == unit and part.end.divisor.value() == unit })
    and parts[0].start.numerator.value(screen) * @divisor.value() == start * unit
    and parts[parts.size - 1].end.numerator.value(screen) * @divisor.value()
      == (start + @size.value(screen)) * unit
    and every i in 1..parts.size {
      parts[i].start.numerator.value(screen)
        == parts[i - 1].end.numerator.value(screen) + gap * unit
    }
}

// The node is the split's only child, and is called free unless the split calls it stretched.
spec fn Placement.has_all_of(
  self,
  split: sharing.Split,
  item: Item,
  node: Node,
  axis: Axis,
  screen: Int,
) -> Bool {
  describes(item, node, axis)
    and split.factor > 0
    and split.sizes.size == 1
    and split.states.size == 1
    and split.sizes[0].value(screen) == portion_of(self, node, axis, screen).size * split.factor
    and @state == if split.states[0] is :stretched(_) { split.states[0] } else { State.free }
}

proof fn alone_as_split(
  placement: Placement,
  split: sharing.Split,
  item: Item,
  node: Node,
  axis: Axis,
  screen: Int,
) {
  require placement.has_all_of(split, item, node, axis, screen)

  spec is_full = portion_of(placement, node, axis, screen).has_reached_max()
  claim if split.is_right([item], placement.unit(), screen) {
    is_right_alone(placement, node, axis, screen)
      and is_full == match split.states[0] {
        :free => false
        :at_min(_) => item.max == item.min
        else => true
      }
  }

  claim if split.meets_limit([item], placement.unit(), screen) {
    split.states[0] is :free and is_full
  }

  only = split.portion([item], 0, placement.unit(), screen)
  size = portion_of(placement, node, axis, screen).size
  prove if split.is_right([item], placement.unit(), screen) { only.is_right_beside(only) }
  if item.max is some(most) {
    scaling_keeps_order(size, most * placement.unit(), split.factor)
  }
}

proof fn line_as_split(
  parts: [Placement],
  nodes: [Node],
  split: sharing.Split,
  items: [Item],
  divisor: Int,
  axis: Axis,
  screen: Int,
) {
  require parts.size == nodes.size,
    items.size == nodes.size,
    split.sizes.size == nodes.size,
    split.states.size == nodes.size
  require every i, part in parts {
    portion_of(part, nodes[i], axis, screen) == split.portion(items, i, divisor, screen)
  }

  claim if split.is_right(items, divisor, screen) { share_fairly(parts, nodes, axis, screen) }
  claim if split.meets_limit(items, divisor, screen) {
    meet_limit_in_line(parts, nodes, axis, screen)
  }
}
