// Solves a layout along one axis, for all screen sizes in an interval.
//
// Edges stay exact fractions all the way down the tree, and each is rounded down only once, when
// its formula is evaluated. So neighbors agree on their common edge, and no pixel is left over.
part proofs/solver, proofs/placing

import big { Integer }
import ./fairness {
  follows_rules, is_right_alone, line_up, meet_limit_in_line, meets_limit, meets_limit_alone,
  portion_of, share_fairly,
}
import ./formula { Formula, Linear, rounded_down }
import ./layout { Axis, Gap, Group, Interval, Node, fixity_of, needed, usable }
import ./sharing { Item, State }

// Where a node is along one axis. `end` is the first pixel past it. The children match the node's.
pub data Placement { start: Formula, end: Formula, state: State, children: List<Placement> }

// The screen sizes for which one set of formulas applies.
pub data Range { screens: Interval, root: Placement }

// Whether its formulas give it just this many pixels, whatever the screen's size.
pub fn Placement.always_has(self, pixels: Int) -> Bool {
  @start.numerator.shifted(@start.divisor.mul_int(pixels)) == @end.numerator
}

// Its edges are worked out in this many parts of a pixel.
pub spec fn Placement.unit(self) -> Int { @start.divisor.value() }

pub spec fn Placement.coincides_with(self, other: Placement, screen: Int) -> Bool {
  @start.coincides_with(other.start, screen) and @end.coincides_with(other.end, screen)
}

// The pixels from `start` up to, but not including, `end`.
pub spec data Span { start: Int, end: Int }

pub spec fn Placement.span(self, screen: Int) -> Span {
  Span { start: @start.pixel(screen), end: @end.pixel(screen) }
}

// What each pane's formulas come to at this screen size, in the order of the file.
pub spec fn Placement.pane_spans(self, screen: Int) -> [Span] {
  if @children.is_empty() { return [@span(screen)] }
  @children.flat_map(child => child.pane_spans(screen))
}

// At this screen size, the node and all that's inside it have at least their declared minimums, and
// each group is filled to the pixel.
pub spec fn tiles(placement: Placement, node: Node, axis: Axis, screen: Int) -> Bool {
  (start, end) = (placement.start.pixel(screen), placement.end.pixel(screen))
  if end - start < node.limits(axis).min { return false }
  :group(group) = node.content else return placement.children.is_empty()
  parts = placement.children
  parts.size == group.children.size
    and (every index, child in group.children { tiles(parts[index], child, axis, screen) })
    and if group.axis == axis {
      fill_in_line(parts, group.gap, start, end, screen)
    } else {
      every part in parts { part.spans(start, end, screen) }
    }
}

pub spec fn Placement.spans(self, start: Int, end: Int, screen: Int) -> Bool {
  @start.pixel(screen) == start and @end.pixel(screen) == end
}

// The parts run from `start` to `end`, with exactly `gap` pixels between each and the next.
pub spec fn fill_in_line(parts: [Placement], gap: Int, start: Int, end: Int, screen: Int) -> Bool {
  parts.size > 0
    and parts[0].start.pixel(screen) == start
    and parts[parts.size - 1].end.pixel(screen) == end
    and every i in 1..parts.size {
      parts[i].start.pixel(screen) == parts[i - 1].end.pixel(screen) + gap
    }
}

// `needed` asks for no more than it must: there's no way at all to tile a node in less room.
pub proof fn nothing_smaller_fits(placement: Placement, node: Node, axis: Axis, screen: Int) {
  require tiles(placement, node, axis, screen)
  claim placement.pixels(screen) >= needed(node, axis)

  if node.content is :group(group) {
    parts = placement.children
    prove every i, child in group.children { parts[i].pixels(screen) >= needed(child, axis) } by {
      nothing_smaller_fits(parts[i], child, axis, screen)
    }

    if group.axis == axis { lengths_add_up(parts, group, screen, parts.size) }
  }
}

// At every size in the range, the layout covers the whole screen, and tiles it.
pub spec fn Range.is_sound(self, root: Node, axis: Axis) -> Bool {
  every screen: Int {
    if @screens.has(screen) {
      @root.spans(0, screen, screen) and tiles(@root, root, axis, screen)
    }
  }
}

// Before any rounding, the layout covers the screen, and its sizes follow the weights and limits.
pub spec fn Placement.is_right_for(self, root: Node, axis: Axis, screen: Int) -> Bool {
  @start.numerator.value(screen) == 0
    and @end.numerator.value(screen) == screen * @unit()
    and is_right_alone(self, root, axis, screen)
    and follows_rules(self, root, axis, screen)
}

pub spec fn Range.is_right(self, root: Node, axis: Axis) -> Bool {
  every screen in @screens.first..=@screens.last { @root.is_right_for(root, axis, screen) }
}

pub spec fn Placement.meets_any_limit(self, node: Node, axis: Axis, screen: Int) -> Bool {
  meets_limit_alone(self, node, axis, screen) or meets_limit(self, node, axis, screen)
}

// No limit takes effect once the range has begun, and one does at the next size past it, unless
// the sizes only go up to there.
pub spec fn Range.ends_at_a_limit(self, root: Node, axis: Axis, last: Int) -> Bool {
  (every screen in @screens.first + 1..=@screens.last {
    not @root.meets_any_limit(root, axis, screen)
  }) and (@screens.last == last or @root.meets_any_limit(root, axis, @screens.last + 1))
}

// None of the ranges is empty, and each begins at the size after the last of the one before.
pub spec fn are_in_order(ranges: [Range]) -> Bool {
  (every range in ranges { range.screens.first <= range.screens.last })
    and every i in 1..ranges.size { ranges[i].screens.first == ranges[i - 1].screens.last + 1 }
}

// The room that a node is given: its start and its size, both over one divisor.
data Slot { start: Linear, size: Linear, divisor: Integer }

// A pass over the tree finds the formulas that apply at `screens.first`, and lowers `screens.last`
// to just before the next size at which a limit takes effect.
data Pass { axis: Axis, screens: Interval }

// Splits `screens` into ranges, in order. The layout has to fit on the smallest of them.
pub fn solve(root: Node, axis: Axis, screens: Interval) -> List<Range> {
  proved require needed(root, axis) <= screens.first

  // Each size is in exactly one range.
  claim every screen: Int {
    result.count(range => range.screens.has(screen)) == if screens.has(screen) { 1 } else { 0 }
  }

  claim are_in_order(result)
  claim every range in result { range.is_sound(root, axis) and range.is_right(root, axis) }
  claim every range in result { range.ends_at_a_limit(root, axis, screens.last) }

  whole_screen = Slot {
    start: Linear.of(0, 0),
    size: Linear.of(1, 0),
    divisor: Integer.from_int(1),
  }

  var ranges = List<Range>(), first = screens.first
  while first <= screens.last {
    invariant are_in_order(ranges)
      and (ranges.is_empty() or ranges[ranges.size - 1].screens.last == first - 1)

    var pass = Pass { axis, screens: Interval { first, last: screens.last } }
    placement = pass.place_alone(root, whole_screen)
    ranges.push(Range { screens: pass.screens, root: placement })
    first = pass.screens.last + 1
  }

  ranges
}

// The formulas that apply at one screen size, which the layout has to fit.
pub fn solve_at(root: Node, axis: Axis, screen: Int) -> Placement {
  proved require needed(root, axis) <= screen
  claim result.spans(0, screen, screen) and tiles(result, root, axis, screen)
  claim result.is_right_for(root, axis, screen)

  ranges = solve(root, axis, Interval { first: screen, last: screen })
  ranges.first_where(range => range.screens.has(screen))?.root else panic("each size is in a range")
}

fn Pass.place(edit self, node: Node, slot: Slot, state: State) -> Placement {
  proved require @is_open() and slot.holds(needed(node, @axis), @screens.first)
  claim @continues(old self)
  claim result.fills(slot) and result.tiles_from(node, @axis, @screens.first)
  claim result.is_exactly(slot) and result.state == state and result.lasts(node, @axis, @screens)
  claim @screens.last == old @screens.last or meets_limit(result, node, @axis, @screens.last + 1)

  children = match node.content {
    :pane(_) => List<Placement>()
    :group(group) if group.axis == @axis => @place_in_line(group.children, group.gap, slot)
    :group(group) => @place_side_by_side(group.children, slot)
  }

  prove if node.content is :group(group) and group.axis == @axis {
    every screen in @screens.first..=@screens.last {
      not meet_limit_in_line(children, group.children, @axis, screen)
    }
  }

  proof slot_has_pixels(slot, node.limits(@axis).min, @screens.first)

  Placement {
    start: Formula { numerator: slot.start, divisor: slot.divisor },
    end: Formula { numerator: slot.start.plus(slot.size), divisor: slot.divisor },
    state,
    children,
  }
}

// Gives a node the whole slot. It shares with nothing, but it may be stretched past its maximum.
fn Pass.place_alone(edit self, node: Node, slot: Slot) -> Placement {
  proved require @is_open() and slot.holds(needed(node, @axis), @screens.first)
  claim @continues(old self)
  claim result.fills(slot) and result.tiles_from(node, @axis, @screens.first)
  claim result.is_exactly(slot) and result.lasts_alone(node, @axis, @screens)
  claim @screens.last == old @screens.last or result.meets_any_limit(node, @axis, @screens.last + 1)

  item = item_of(node, @axis)
  split = @split([item], slot.size, slot.divisor)
  state: State = if split.states[0] is :stretched(_) { split.states[0] } else { :free }
  placement = @place(node, slot, state)
  prove every at: Int { placement.has_all_of(split, item, node, @axis, at) }
  prove every at in @screens.first..=@screens.last {
    is_right_alone(placement, node, @axis, at)
      and (at == @screens.first or not meets_limit_alone(placement, node, @axis, at))
  } by {
    alone_as_split(placement, split, item, node, @axis, at)
    if at > @screens.first { alone_as_split(placement, split, item, node, @axis, at - 1) }
  }

  proof if split.last_screen < old @screens.last {
    alone_as_split(placement, split, item, node, @axis, split.last_screen)
    alone_as_split(placement, split, item, node, @axis, split.last_screen + 1)
  }

  placement
}

fn Pass.place_side_by_side(edit self, nodes: [Node], slot: Slot) -> List<Placement> {
  proved require @is_open()
    and every node in nodes { slot.holds(needed(node, @axis), @screens.first) }
  claim @continues(old self) and result.size == nodes.size
  claim every i, each in result {
    each.fills(slot) and each.tiles_from(nodes[i], @axis, @screens.first)
  }

  claim every i, each in result {
    each.is_exactly(slot) and each.lasts_alone(nodes[i], @axis, @screens)
  }

  claim @screens.last == old @screens.last
    or any i, each in result { each.meets_any_limit(nodes[i], @axis, @screens.last + 1) }

  var placements = List<Placement>()
  for index, node in nodes {
    invariant @continues(old self) and placements.size == index

    placements.push(@place_alone(node, slot))
  }

  placements
}

fn Pass.place_in_line(edit self, nodes: [Node], gap: Gap, slot: Slot) -> List<Placement> {
  proved require @is_open() and nodes.size > 0
  proved require slot.holds(
    nodes.sum(node => needed(node, @axis)) + gap * (nodes.size - 1),
    @screens.first,
  )
  claim @continues(old self) and result.size == nodes.size
  claim every i, each in result { each.tiles_from(nodes[i], @axis, @screens.first) }
  claim every screen: Int {
    fill_in_line(result, gap, slot.start_pixel(screen), slot.end_pixel(screen), screen)
  }

  claim every i, each in result { each.lasts(nodes[i], @axis, @screens) }
  claim every screen: Int { slot.is_lined_by(result, gap, screen) }
  claim every screen in @screens.first..=@screens.last {
    share_fairly(result, nodes, @axis, screen)
  }

  claim @screens.last == old @screens.last
    or meet_limit_in_line(result, nodes, @axis, @screens.last + 1)
    or any i, each in result { meets_limit(each, nodes[i], @axis, @screens.last + 1) }

  room = slot.size.shifted(slot.divisor.mul_int(-gap * (nodes.size - 1)))
  items = nodes.map(node => item_of(node, @axis))
  split = @split(items, room, slot.divisor)
  divisor = slot.divisor.mul_int(split.factor)
  var placements = List<Placement>(), start = slot.start.times(split.factor)
  prove every screen: Int {
    rounded_down(start.value(screen), divisor.value()) == slot.start_pixel(screen)
  } by {
    rounding_scales(slot.start.value(screen), split.factor, slot.divisor.value())
  }

  for index, node in nodes {
    invariant @continues(old self) and placements.size == index
    invariant every i, each in placements { each.tiles_from(nodes[i], @axis, @screens.first) }
    invariant every screen: Int {
      start.value(screen)
        == slot.start.value(screen) * split.factor
          + split.sizes[..index].sum(each => each.value(screen))
          + divisor.value() * gap * index
    }

    invariant every screen: Int {
      next = rounded_down(start.value(screen), divisor.value())
      if index == 0 {
        next == slot.start_pixel(screen)
      } else {
        fill_in_line(placements, gap, slot.start_pixel(screen), next - gap, screen)
      }
    }

    invariant @screens.last <= split.last_screen
    invariant every i, each in placements { each.lasts(nodes[i], @axis, @screens) }
    invariant @screens.last == split.last_screen
      or any i, each in placements { meets_limit(each, nodes[i], @axis, @screens.last + 1) }
    invariant every i, each in placements {
      each.state == split.states[i] and each.has_size(split.sizes[i], divisor.value())
    }

    invariant every screen: Int {
      run_up_to(
        placements,
        slot.start.value(screen) * split.factor,
        gap * divisor.value(),
        start.value(screen),
        screen,
      )
    }

    size = split.sizes[index]
    inner = Slot { start: copy start, size, divisor: copy divisor }
    placements.push(@place(node, inner, split.states[index]))
    proof whole_pixels_add(start, size, gap, divisor.value())
    start = start.plus(size).shifted(divisor.mul_int(gap))
  }

  prove every screen: Int {
    start.value(screen)
      == (slot.start.value(screen) + slot.size.value(screen)) * split.factor + divisor.value() * gap
  }

  prove every screen: Int {
    rounded_down(start.value(screen), divisor.value()) - gap == slot.end_pixel(screen)
  } by {
    rounding_shifts(
      (slot.start.value(screen) + slot.size.value(screen)) * split.factor,
      gap,
      divisor.value(),
    )
    rounding_scales(
      slot.start.value(screen) + slot.size.value(screen),
      split.factor,
      slot.divisor.value(),
    )
  }

  prove every screen: Int {
    every i, each in placements {
      portion_of(each, nodes[i], @axis, screen)
        == split.portion(items, i, slot.divisor.value(), screen)
    }
  }

  prove every screen in @screens.first..=@screens.last {
    share_fairly(placements, nodes, @axis, screen)
  } by {
    line_as_split(placements, nodes, split, items, slot.divisor.value(), @axis, screen)
  }

  proof if split.last_screen < old @screens.last {
    line_as_split(
      placements,
      nodes,
      split,
      items,
      slot.divisor.value(),
      @axis,
      split.last_screen + 1,
    )
  }

  placements
}

inline fn Pass.split(edit self, items: [Item], room: Linear, divisor: Integer) -> sharing.Split {
  split = sharing.split(items, room, divisor, @screens.first, @screens.last)
  @screens.last = split.last_screen
  split
}

fn item_of(node: Node, axis: Axis) -> Item {
  claim describes(result, node, axis)

  extent = node.extent(axis)
  Item { weight: node.weight, min: extent.min, max: extent.max, fixity: node.fixity(axis) }
}
