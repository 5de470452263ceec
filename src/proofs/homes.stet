// Lemmas about the monitor that each pane goes to.
part of homes

spec fn away_from(main: Text, choices: [Choice]) -> [(Text, Text)] {
  choices.filter(each => each.monitor != main).map(each => (each.pane.name, each.monitor))
}

pub proof fn each_pane_has_a_choice(plugged: Plugged, node: Node, outer: Text) {
  claim plugged.choices(node, outer).map(choice => choice.pane) == panes_of(node)

  if node.content is :group(group) {
    monitor = plugged.choice(node, outer)
    prove every child in group.children {
      plugged.choices(child, monitor).map(choice => choice.pane) == panes_of(child)
    } by {
      each_pane_has_a_choice(plugged, child, monitor)
    }

    choices_of_each(plugged, group.children, monitor)
  }
}

proof fn choices_of_each(plugged: Plugged, nodes: [Node], outer: Text) {
  require every node in nodes {
    plugged.choices(node, outer).map(choice => choice.pane) == panes_of(node)
  }

  claim nodes.flat_map(node => plugged.choices(node, outer)).map(choice => choice.pane)
    == nodes.flat_map(node => panes_of(node))

  if nodes.size > 0 { choices_of_each(plugged, nodes[..nodes.size - 1], outer) }
}

// Taking out the other monitors' panes leaves just this one's.
pub proof fn only_its_own_remain(homes: Homes, root: Node, monitor: Str) {
  spec others = homes.panes_not_on(root, monitor)
  claim every pane in panes_of(root) { is_among(pane.name, others) == (homes.of(pane) != monitor) }
  claim less(panes_of(root), others) == homes.panes_on(root, monitor)
  claim remaining_panes(remainder(root, others)) == homes.panes_on(root, monitor)

  what_remains(root, others)
}
