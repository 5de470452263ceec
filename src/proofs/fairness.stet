// The proof that the rules leave no choice. Two sets of formulas may have different units, so each
// number is multiplied by the other's unit before they're compared.
part of fairness

spec fn Portion.is_for_same_child_as(self, other: Portion) -> Bool {
  @weight == other.weight and @min == other.min and @max == other.max and @fixity == other.fixity
}

spec fn Portion.scaled(self, factor: Int) -> Portion {
  Portion { ..self, size: @size * factor, unit: @unit * factor }
}

proof fn fair_in_any_unit(a: Portion, b: Portion, factor: Int) {
  require a.is_fair_to(b), a.unit == b.unit, factor > 0
  claim a.scaled(factor).is_fair_to(b.scaled(factor))

  scaling_keeps_order(a.size * b.weight, b.size * a.weight, factor)
  if b.max is some(most) { scaling_keeps_order(b.size, most * a.unit, factor) }
}

// Between two fair ways to share, one child can't gain while another loses.
proof fn no_trade(a: Portion, b: Portion, new_a: Portion, new_b: Portion) {
  require a.is_for_same_child_as(new_a), b.is_for_same_child_as(new_b), a.weight > 0, b.weight > 0
  require a.unit == b.unit, new_a.unit == a.unit, new_b.unit == a.unit
  require a.is_fair_to(b), b.is_fair_to(a), new_a.is_fair_to(new_b), new_b.is_fair_to(new_a)
  claim not (new_a.size > a.size and new_b.size < b.size)

  scaling_keeps_order(a.size, new_a.size, b.weight)
  scaling_keeps_order(b.size, new_b.size, a.weight)
}

// How far past the other's this placement's start is, and its end, in both their units.
spec fn start_lead(a: Placement, b: Placement, screen: Int) -> Int {
  a.start.numerator.value(screen) * b.unit() - b.start.numerator.value(screen) * a.unit()
}

spec fn end_lead(a: Placement, b: Placement, screen: Int) -> Int {
  a.end.numerator.value(screen) * b.unit() - b.end.numerator.value(screen) * a.unit()
}

spec fn gain(a: Placement, b: Placement, screen: Int) -> Int {
  end_lead(a, b, screen) - start_lead(a, b, screen)
}

proof fn no_trade_in_line(
  a: [Placement],
  b: [Placement],
  nodes: [Node],
  axis: Axis,
  screen: Int,
  i: Int,
  j: Int,
) {
  require share_fairly(a, nodes, axis, screen), share_fairly(b, nodes, axis, screen)
  require 0 <= i < nodes.size,
    0 <= j < nodes.size,
    a[i].unit() == a[j].unit(),
    b[i].unit() == b[j].unit()
  claim not (gain(a[i], b[i], screen) > 0 and gain(a[j], b[j], screen) < 0)

  (a_i, a_j) = (portion_of(a[i], nodes[i], axis, screen), portion_of(a[j], nodes[j], axis, screen))
  (b_i, b_j) = (portion_of(b[i], nodes[i], axis, screen), portion_of(b[j], nodes[j], axis, screen))
  (a_unit, b_unit) = (a[i].unit(), b[i].unit())
  fair_in_any_unit(a_i, a_j, b_unit)
  no_trade(b_i.scaled(a_unit), b_j.scaled(a_unit), a_i.scaled(b_unit), a_j.scaled(b_unit))
}

// If no child loses, then a lead is never given back.
proof fn lead_is_kept(a: [Placement], b: [Placement], screen: Int, first: Int, last: Int) {
  require a.size == b.size, 0 <= first <= last < a.size
  require every i in 0..a.size { gain(a[i], b[i], screen) >= 0 }
  require every i in 1..a.size {
    start_lead(a[i], b[i], screen) == end_lead(a[i - 1], b[i - 1], screen)
  }

  decreases last
  claim start_lead(a[first], b[first], screen) <= start_lead(a[last], b[last], screen)
  claim end_lead(a[first], b[first], screen) <= end_lead(a[last], b[last], screen)

  if first < last { lead_is_kept(a, b, screen, first, last - 1) }
}

spec fn are_abreast(a: [Placement], b: [Placement], screen: Int) -> Bool {
  a.size == b.size
    and a.size > 0
    and start_lead(a[0], b[0], screen) == 0
    and end_lead(a[a.size - 1], b[a.size - 1], screen) == 0
    and every i in 1..a.size {
      start_lead(a[i], b[i], screen) == end_lead(a[i - 1], b[i - 1], screen)
    }
}

proof fn no_lead(a: [Placement], b: [Placement], screen: Int, index: Int) {
  require are_abreast(a, b, screen), 0 <= index < a.size
  require every i in 0..a.size { gain(a[i], b[i], screen) >= 0 }
  claim start_lead(a[index], b[index], screen) == 0 and end_lead(a[index], b[index], screen) == 0

  lead_is_kept(a, b, screen, 0, index)
  lead_is_kept(a, b, screen, index, a.size - 1)
}

proof fn coinciding_carries(
  a: Formula,
  a_whole: Formula,
  b: Formula,
  b_whole: Formula,
  screen: Int,
) {
  require a.coincides_with(a_whole, screen), b.coincides_with(b_whole, screen)
  require a_whole.coincides_with(b_whole, screen)
  claim a.coincides_with(b, screen)
}

proof fn lines_coincide(
  a: Placement,
  b: Placement,
  node: Node,
  axis: Axis,
  screen: Int,
  index: Int,
) {
  require follows_rules(a, node, axis, screen), follows_rules(b, node, axis, screen)
  require a.coincides_with(b, screen), 0 <= index < a.children.size, index < b.children.size
  claim a.children[index].coincides_with(b.children[index], screen)

  if node.content is :group(group) {
    (xs, ys) = (a.children, b.children)
    prove every i, child in group.children {
      xs[i].end.divisor.value() == xs[i].unit() and ys[i].end.divisor.value() == ys[i].unit()
    }

    if group.axis == axis {
      coinciding_carries(xs[0].start, a.start, ys[0].start, b.start, screen)
      coinciding_carries(xs[xs.size - 1].end, a.end, ys[xs.size - 1].end, b.end, screen)
      prove every i in 1..xs.size {
        start_lead(xs[i], ys[i], screen) == end_lead(xs[i - 1], ys[i - 1], screen)
      }

      prove are_abreast(xs, ys, screen) and are_abreast(ys, xs, screen)
      prove every i in 0..xs.size {
        every j in 0..xs.size {
          not (gain(xs[i], ys[i], screen) > 0 and gain(xs[j], ys[j], screen) < 0)
        }
      } by {
        no_trade_in_line(xs, ys, group.children, axis, screen, i, j)
      }

      if every i in 0..xs.size { gain(xs[i], ys[i], screen) >= 0 } {
        no_lead(xs, ys, screen, index)
      } else {
        no_lead(ys, xs, screen, index)
      }
    } else {
      coinciding_carries(xs[index].start, a.start, ys[index].start, b.start, screen)
      coinciding_carries(xs[index].end, a.end, ys[index].end, b.end, screen)
    }
  }
}

proof fn same_pixel(a: Formula, b: Formula, screen: Int) {
  require a.coincides_with(b, screen)
  claim a.pixel(screen) == b.pixel(screen)

  rounding_scales(a.numerator.value(screen), b.divisor.value(), a.divisor.value())
  rounding_scales(b.numerator.value(screen), a.divisor.value(), b.divisor.value())
}

proof fn same_room_same_panes(a: Placement, b: Placement, node: Node, axis: Axis, screen: Int) {
  require follows_rules(a, node, axis, screen), follows_rules(b, node, axis, screen)
  require a.coincides_with(b, screen)
  claim a.pane_spans(screen) == b.pane_spans(screen)

  same_pixel(a.start, b.start, screen)
  same_pixel(a.end, b.end, screen)
  if node.content is :group(group) {
    prove every i, child in group.children {
      a.children[i].pane_spans(screen) == b.children[i].pane_spans(screen)
    } by {
      lines_coincide(a, b, node, axis, screen, i)
      same_room_same_panes(a.children[i], b.children[i], child, axis, screen)
    }
  }
}
