// Takes panes out of a layout. Collapsing does that, and so does cutting out a monitor's share.
part proofs/removal

import ./layout { Axis, Group, Limits, Node, Pane, declares, is_among, largest, needed, panes_of }

// What's left of a node without these panes. A group goes with the last of its children. All else
// keeps its place, its axis, its gap, its weight and its limits.
pub spec fn remainder(node: Node, gone: [Pane]) -> Node? {
  match node.content {
    :pane(pane) => if is_among(pane.name, gone) { none } else { node }
    :group(group) => {
      children = group.children.filter_map(child => remainder(child, gone))
      if children.is_empty() { return none }
      Node { ..node, content: :group(Group { ..group, children }) }
    }
  }
}

pub spec fn less(panes: [Pane], gone: [Pane]) -> [Pane] {
  panes.filter(pane => not is_among(pane.name, gone))
}

pub spec fn remaining_panes(node: Node?) -> [Pane] {
  if node is some(rest) { panes_of(rest) } else { [] }
}

pub spec fn needs_no_more(node: Node, than: Node) -> Bool {
  every axis: Axis { needed(node, axis) <= needed(than, axis) }
}

// Each pane in this tree has the limits that it has in the whole one.
pub spec fn keeps_limits(node: Node, whole: Node) -> Bool {
  every name: Text {
    every width: Limits {
      every height: Limits {
        if declares(node, name, width, height) { declares(whole, name, width, height) }
      }
    }
  }
}

// In a claim, `every gone: [Pane]` would only cover the lists that are short enough to fit in
// memory.
pub spec data Gone { panes: [Pane] }

// Removes the panes that `is_gone` picks, and any group that they leave empty. Returns none if
// nothing is left.
pub fn without(node: Node, is_gone: fn(Pane) -> Bool) -> Node? {
  claim every gone: Gone {
    if every pane in panes_of(node) { is_among(pane.name, gone.panes) == is_gone(pane) } {
      result == remainder(node, gone.panes)
    }
  }

  claim if result is some(rest) { keeps_limits(rest, node) }

  match node.content {
    :pane(pane) => if is_gone(pane) { none } else { node }
    :group(group) => {
      var children = List<Node>()
      for index, child in group.children {
        invariant every gone: Gone {
          if every pane in panes_of(node) { is_among(pane.name, gone.panes) == is_gone(pane) } {
            children == group.children[..index].filter_map(each => remainder(each, gone.panes))
          }
        }

        if without(child, is_gone) is some(rest) { children.push(rest) }
      }

      if children.is_empty() { return none }
      Node { ..copy node, content: :group(Group { ..group, children }) }
    }
  }
}
