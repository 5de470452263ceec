// Lemmas for the proof that each pane goes to one monitor.
part of homes

pub proof fn each_pane_has_a_home(plugged: Plugged, node: Node, outer: Text) {
  claim plugged.homes(node, outer).map(home => home.pane) == panes_of(node)

  if node.content is :group(group) {
    monitor = plugged.home_of(node, outer)
    prove every child in group.children {
      plugged.homes(child, monitor).map(home => home.pane) == panes_of(child)
    } by {
      each_pane_has_a_home(plugged, child, monitor)
    }

    homes_of_each(plugged, group.children, monitor)
  }
}

proof fn homes_of_each(plugged: Plugged, nodes: [Node], outer: Text) {
  require every node in nodes {
    plugged.homes(node, outer).map(home => home.pane) == panes_of(node)
  }

  claim nodes.flat_map(node => plugged.homes(node, outer)).map(home => home.pane)
    == nodes.flat_map(node => panes_of(node))

  if nodes.size > 0 { homes_of_each(plugged, nodes[..nodes.size - 1], outer) }
}
