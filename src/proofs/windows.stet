// Lemmas for the proof that the windows and the gaps fill the screen.
part of windows

// If the formulas tile a node, then so do its panes alone.
proof fn panes_fill(placement: Placement, node: Node, axis: Axis, screen: Int) {
  require tiles(placement, node, axis, screen)
  claim is_filled(placement, node, axis, screen)

  if node.content is :group(group) {
    parts = placement.children
    spans = placement.pane_spans(screen)
    prove every i, child in group.children { is_filled(parts[i], child, axis, screen) } by {
      panes_fill(parts[i], child, axis, screen)
    }

    prove every i in 0..parts.size {
      (from, to) = (panes_before(group, i), panes_before(group, i + 1))
      0 <= from < to <= spans.size
        and spans[from..to] == parts[i].pane_spans(screen)
        and spans[to - 1].end == parts[i].end.pixel(screen)
    } by {
      spans_of_child(parts, group, screen, i)
    }

    spans_before(parts, group, screen, parts.size)
  }
}

spec fn is_filled(placement: Placement, node: Node, axis: Axis, screen: Int) -> Bool {
  spans = placement.pane_spans(screen)
  spans.size == panes_of(node).size
    and spans[spans.size - 1].end == placement.end.pixel(screen)
    and fill(spans, node, axis, placement.span(screen))
}

spec fn have_panes_of(parts: [Placement], group: Group, screen: Int) -> Bool {
  parts.size == group.children.size and every i, child in group.children {
    parts[i].pane_spans(screen).size == panes_of(child).size
  }
}

proof fn spans_before(parts: [Placement], group: Group, screen: Int, count: Int) {
  require have_panes_of(parts, group, screen), 0 <= count <= parts.size
  claim parts[..count].flat_map(part => part.pane_spans(screen)).size == panes_before(group, count)
}

proof fn spans_of_child(parts: [Placement], group: Group, screen: Int, index: Int) {
  require have_panes_of(parts, group, screen), 0 <= index < parts.size

  spec spans = parts.flat_map(part => part.pane_spans(screen))
  spec from = panes_before(group, index)
  spec to = panes_before(group, index + 1)
  claim 0 <= from < to <= spans.size and spans[from..to] == parts[index].pane_spans(screen)

  spans_before(parts, group, screen, index)
}
