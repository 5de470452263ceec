// Lemmas about the monitor that each pane goes to.
part of homes

pub proof fn each_pane_has_a_home(plugged: Plugged, node: Node, outer: Text) {
  claim plugged.homes(node, outer).map(home => home.pane) == panes_of(node)

  if node.content is :group(group) {
    monitor = plugged.home_of(node, outer)
    prove every child in group.children {
      plugged.homes(child, monitor).map(home => home.pane) == panes_of(child)
    } by {
      each_pane_has_a_home(plugged, child, monitor)
    }

    homes_of_each(plugged, group.children, monitor)
  }
}

proof fn homes_of_each(plugged: Plugged, nodes: [Node], outer: Text) {
  require every node in nodes {
    plugged.homes(node, outer).map(home => home.pane) == panes_of(node)
  }

  claim nodes.flat_map(node => plugged.homes(node, outer)).map(home => home.pane)
    == nodes.flat_map(node => panes_of(node))

  if nodes.size > 0 { homes_of_each(plugged, nodes[..nodes.size - 1], outer) }
}

pub spec fn Home.after(self, moved: Map<Text, Text>) -> Home {
  Home { pane: @pane, monitor: moved.get(@pane.name) else @monitor }
}

pub proof fn only_the_moved_move(before: Plugged, after: Plugged, node: Node, outer: Text) {
  require before.moved.is_empty(), identical(before.names, after.names)
  claim after.homes(node, outer) == before.homes(node, outer).map(home => home.after(after.moved))

  if node.content is :group(group) {
    monitor = before.home_of(node, outer)
    prove every child in group.children {
      after.homes(child, monitor)
        == before.homes(child, monitor).map(home => home.after(after.moved))
    } by {
      only_the_moved_move(before, after, child, monitor)
    }

    moved_in_each(before, after, group.children, monitor)
  }
}

proof fn moved_in_each(before: Plugged, after: Plugged, nodes: [Node], outer: Text) {
  require every node in nodes {
    after.homes(node, outer) == before.homes(node, outer).map(home => home.after(after.moved))
  }

  claim nodes.flat_map(node => after.homes(node, outer))
    == nodes.flat_map(node => before.homes(node, outer)).map(home => home.after(after.moved))

  if nodes.size > 0 { moved_in_each(before, after, nodes[..nodes.size - 1], outer) }
}

// Panes that have the same name go to the same monitor.
spec fn go_by_name(homes: [Home]) -> Bool {
  every a in homes {
    every b in homes { a.pane.name != b.pane.name or a.monitor == b.monitor }
  }
}

proof fn names_decide(plugged: Plugged, root: Node) {
  spec homes = plugged.homes(root, plugged.main)
  claim if has_distinct_names(root) { go_by_name(homes) }

  each_pane_has_a_home(plugged, root, plugged.main)
}

proof fn others_of_a_child(plugged: Plugged, child: Node, outer: Text, all: [Home], monitor: Str) {
  spec own = plugged.homes(child, outer)

  require every home in own { all.has(home) }

  claim if go_by_name(all) {
    go_by_name(own)
      and remainder(child, panes_not_on(own, monitor))
        == remainder(child, panes_not_on(all, monitor))
  }

  each_pane_has_a_home(plugged, child, outer)
  if go_by_name(all) {
    removal.same_panes_gone(child, panes_not_on(own, monitor), panes_not_on(all, monitor))
  }
}
