// Lemmas for the proof that collapsing leaves the rest of a layout as it was declared.
part of collapse

pub proof fn nothing_gone(node: Node) {
  claim remainder(node, []) == node

  if node.content is :group(group) {
    prove every child in group.children { remainder(child, []) == child } by { nothing_gone(child) }
  }
}

// Taking out one more pane comes to the same as taking them all out at once.
spec fn adds_up(node: Node, gone: [Pane], pane: Pane) -> Bool {
  match remainder(node, gone) {
    some(rest) => remainder(node, gone + [pane]) == remainder(rest, [pane])
    none => remainder(node, gone + [pane]) is none
  }
}

proof fn one_more_gone(node: Node, gone: [Pane], pane: Pane) {
  claim adds_up(node, gone, pane)

  if node.content is :group(group) {
    prove every child in group.children { adds_up(child, gone, pane) } by {
      one_more_gone(child, gone, pane)
    }

    one_more_gone_from_each(group.children, gone, pane)
  }
}

proof fn one_more_gone_from_each(nodes: [Node], gone: [Pane], pane: Pane) {
  require every node in nodes { adds_up(node, gone, pane) }
  claim nodes.filter_map(node => remainder(node, gone)).filter_map(rest => remainder(rest, [pane]))
    == nodes.filter_map(node => remainder(node, gone + [pane]))
}
