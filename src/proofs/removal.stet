// Lemmas about what's left of a layout when panes are taken out.
part of removal

pub proof fn nothing_gone(node: Node) {
  claim remainder(node, []) == node

  if node.content is :group(group) {
    prove every child in group.children { remainder(child, []) == child } by { nothing_gone(child) }
  }
}

// Taking out more panes comes to the same as taking them all out at once.
spec fn adds_up(node: Node, gone: [Pane], more: [Pane]) -> Bool {
  match remainder(node, gone) {
    some(rest) => remainder(node, gone + more) == remainder(rest, more)
    none => remainder(node, gone + more) is none
  }
}

pub proof fn more_gone(node: Node, gone: [Pane], more: [Pane]) {
  claim adds_up(node, gone, more)

  if node.content is :group(group) {
    prove every child in group.children { adds_up(child, gone, more) } by {
      more_gone(child, gone, more)
    }

    more_gone_from_each(group.children, gone, more)
  }
}

proof fn more_gone_from_each(nodes: [Node], gone: [Pane], more: [Pane]) {
  require every node in nodes { adds_up(node, gone, more) }
  claim nodes.filter_map(node => remainder(node, gone)).filter_map(rest => remainder(rest, more))
    == nodes.filter_map(node => remainder(node, gone + more))
}

// Taking panes out leaves the others, in order, and they need no more room than before.
pub proof fn what_remains(node: Node, gone: [Pane]) {
  claim remaining_panes(remainder(node, gone)) == less(panes_of(node), gone)
  claim if remainder(node, gone) is some(rest) { needs_no_more(rest, node) }

  if node.content is :group(group) {
    prove every child in group.children { is_less(child, gone) } by { what_remains(child, gone) }
    what_remains_of_each(group.children, gone)
  }
}

spec fn is_less(node: Node, gone: [Pane]) -> Bool {
  remaining_panes(remainder(node, gone)) == less(panes_of(node), gone)
    and if remainder(node, gone) is some(rest) { needs_no_more(rest, node) } else { true }
}

proof fn what_remains_of_each(nodes: [Node], gone: [Pane]) {
  require every node in nodes { is_less(node, gone) }

  spec rest = nodes.filter_map(node => remainder(node, gone))
  claim rest.flat_map(node => panes_of(node)) == less(nodes.flat_map(node => panes_of(node)), gone)
  claim every axis: Axis {
    rest.sum(node => needed(node, axis)) <= nodes.sum(node => needed(node, axis))
  }

  claim every axis: Axis {
    every kept in rest {
      needed(kept, axis) <= largest(nodes.map(node => needed(node, axis)))
    }
  }

  if nodes.size > 0 { what_remains_of_each(nodes[..nodes.size - 1], gone) }
}

pub proof fn same_panes_gone(node: Node, a: [Pane], b: [Pane]) {
  require every pane in panes_of(node) { is_among(pane.name, a) == is_among(pane.name, b) }
  claim remainder(node, a) == remainder(node, b)

  if node.content is :group(group) {
    prove every child in group.children { remainder(child, a) == remainder(child, b) } by {
      same_panes_gone(child, a, b)
    }
  }
}

// Of two parts of one layout, the one that has only some of the other's panes needs no more room.
pub proof fn fewer_need_no_more(whole: Node, a: [Pane], b: [Pane]) {
  require every pane in remaining_panes(remainder(whole, a)) {
    remaining_panes(remainder(whole, b)).has(pane)
  }

  claim if remainder(whole, a) is some(fewer) {
    remainder(whole, b) is some(more) and needs_no_more(fewer, more)
  }

  what_remains(whole, a)
  what_remains(whole, b)
  same_panes_gone(whole, a, b + a)
  more_gone(whole, b, a)
  if remainder(whole, b) is some(more) { what_remains(more, a) }
}
