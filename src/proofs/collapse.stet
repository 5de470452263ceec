// Lemmas for the proof that collapsing leaves the rest of a layout as it was declared.
part of collapse

pub proof fn nothing_gone(node: Node) {
  claim remainder(node, []) == node

  if node.content is :group(group) {
    prove every child in group.children { remainder(child, []) == child } by { nothing_gone(child) }
  }
}

// Taking out more panes comes to the same as taking them all out at once.
spec fn adds_up(node: Node, gone: [Pane], more: [Pane]) -> Bool {
  match remainder(node, gone) {
    some(rest) => remainder(node, gone + more) == remainder(rest, more)
    none => remainder(node, gone + more) is none
  }
}

pub proof fn more_gone(node: Node, gone: [Pane], more: [Pane]) {
  claim adds_up(node, gone, more)

  if node.content is :group(group) {
    prove every child in group.children { adds_up(child, gone, more) } by {
      more_gone(child, gone, more)
    }

    more_gone_from_each(group.children, gone, more)
  }
}

proof fn more_gone_from_each(nodes: [Node], gone: [Pane], more: [Pane]) {
  require every node in nodes { adds_up(node, gone, more) }
  claim nodes.filter_map(node => remainder(node, gone)).filter_map(rest => remainder(rest, more))
    == nodes.filter_map(node => remainder(node, gone + more))
}
