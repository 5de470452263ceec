// Collapses panes into tabs, one at a time, from the least important up.
part proofs/collapse, proofs/core

import ./layout {
  Axis, Group, Limits, Node, Pane, declares, has_distinct_names, is_among, largest, needed,
  panes_of,
}

// The tree of the panes that are visible, and the others in the order in which they collapsed.
pub data Arrangement { root: Node, collapsed: List<Pane> }

// Only panes with a priority have collapsed, and no visible pane is less important than any of
// them.
pub spec fn Arrangement.respects_priorities(self) -> Bool {
  every tab in @collapsed {
    tab.priority is some(collapsed) and every pane in panes_of(@root) {
      if pane.priority is some(visible) { collapsed <= visible }
    }
  }
}

pub spec fn shows(node: Node, name: Str) -> Bool { is_among(name, panes_of(node)) }

// Each of the layout's panes is visible or has collapsed.
pub spec fn Arrangement.keeps_panes_of(self, whole: Node) -> Bool {
  every pane in panes_of(whole) { shows(@root, pane.name) or is_among(pane.name, @collapsed) }
}

// No pane has collapsed twice, or is visible as well.
pub spec fn Arrangement.repeats_no_pane(self) -> Bool {
  @collapsed.all_distinct(tab => tab.name)
    and every tab in @collapsed { not shows(@root, tab.name) }
}

// Each pane in this tree has the limits that it has in the whole one.
pub spec fn keeps_limits(node: Node, whole: Node) -> Bool {
  every name: Text {
    every width: Limits {
      every height: Limits {
        if declares(node, name, width, height) { declares(whole, name, width, height) }
      }
    }
  }
}

// What's left of a node without these panes. A group goes with the last of its children. All else
// keeps its place, its axis, its gap, its weight and its limits.
pub spec fn remainder(node: Node, gone: [Pane]) -> Node? {
  match node.content {
    :pane(pane) => if is_among(pane.name, gone) { none } else { node }
    :group(group) => {
      children = group.children.filter_map(child => remainder(child, gone))
      if children.is_empty() { return none }
      Node { ..node, content: :group(Group { ..group, children }) }
    }
  }
}

// The visible tree is the declared one, less the collapsed panes.
pub spec fn Arrangement.is_what_remains_of(self, whole: Node) -> Bool {
  remainder(whole, @collapsed) == @root
}

// One more of the visible panes has collapsed, and none that's later in the file has its priority.
pub spec fn Arrangement.comes_after(self, before: Arrangement) -> Bool {
  panes = panes_of(before.root)
  any index, pane in panes {
    @collapsed == before.collapsed + [pane]
      and every later in index + 1..panes.size { panes[later].priority != pane.priority }
  }
}

// Either no visible pane has a priority, or only one is left.
pub spec fn Arrangement.is_fully_collapsed(self) -> Bool {
  panes = panes_of(@root)
  (every pane in panes { pane.priority is none })
    or every pane in panes { pane.name == panes[0].name }
}

// The first of the panes that have the highest importance.
pub spec fn foremost(panes: [Pane]) -> Pane? {
  claim (result is none) == panes.is_empty()
  claim if result is some(first) {
    panes.has(first) and every pane in panes { pane.importance() <= first.importance() }
  }

  last = try panes.last()
  best = foremost(panes[..panes.size - 1]) else return last
  if last.importance() > best.importance() { last } else { best }
}

// Among these panes, this one never collapses.
pub spec fn lasts(pane: Pane, panes: [Pane]) -> Bool {
  panes.has(pane) and (pane.priority is none or foremost(panes) == pane)
}

pub spec fn collapsible(panes: [Pane]) -> [Pane] { panes.filter(pane => not lasts(pane, panes)) }

// What's left of a node when no more of its panes can collapse.
pub spec fn core(node: Node) -> Node? { remainder(node, collapsible(panes_of(node))) }

// The first arrangement shows every pane, and each of the others has one more collapsed.
pub fn arrangements(root: Node) -> List<Arrangement> {
  claim result.size > 0 and result[0].root == root
  claim every index, each in result { each.collapsed.size == index }
  claim every each in result { each.respects_priorities() and each.repeats_no_pane() }
  claim every each in result { each.keeps_panes_of(root) and keeps_limits(each.root, root) }
  claim every each in result { each.is_what_remains_of(root) }
  claim every i in 1..result.size { result[i].comes_after(result[i - 1]) }
  claim result[result.size - 1].is_fully_collapsed()
  claim if has_distinct_names(root) { result[result.size - 1].root == core(root) } by {
    ends_at_the_core(result[result.size - 1], root)
  }

  claim every j in 0..result.size {
    every i in 0..j { needs_no_more(result[j].root, result[i].root) }
  }

  proof nothing_gone(root)
  var all = List<Arrangement>(), current = Arrangement { root, collapsed: [] }
  loop {
    invariant if has_distinct_names(root) { keeps_what_lasts(current.root, root) }

    all.push(current)
    current = current.next() else return all
  }
}

// Returns none if no more can collapse. The last pane stays, to hold the tabs.
fn Arrangement.next(self) -> Arrangement? {
  claim if result is some(after) {
    after.collapsed.size == @collapsed.size + 1 and needs_no_more(after.root, @root)
  }

  claim if result is some(after) { keeps_limits(after.root, @root) } else { @is_fully_collapsed() }
  claim if result is some(after) { after.comes_after(self) }
  claim if result is some(after) and has_distinct_names(@root) {
    keeps_what_lasts(after.root, @root)
  }

  claim if result is some(after) and @respects_priorities() { after.respects_priorities() }
  claim if result is some(after) and @repeats_no_pane() { after.repeats_no_pane() }
  claim every whole: Node {
    if result is some(after) and @keeps_panes_of(whole) { after.keeps_panes_of(whole) }
  }

  claim every whole: Node {
    if result is some(after) and @is_what_remains_of(whole) { after.is_what_remains_of(whole) }
  }

  // On a tie, the pane that's later in the file collapses first.
  pane = try @root.panes().reversed().min_by(each => each.importance())
  if pane.priority is none { return none }
  root = try without(@root, pane)
  prove every whole: Node {
    if @is_what_remains_of(whole) { remainder(whole, @collapsed + [pane]) == root }
  } by {
    more_gone(whole, @collapsed, [pane])
  }

  prove if has_distinct_names(@root) { keeps_what_lasts(root, @root) } by {
    foremost_stays(panes_of(@root), [pane])
  }

  Arrangement { root, collapsed: copy @collapsed + [pane] }
}

// The pane that would be the last to collapse. On a tie, that's the earliest in the file.
pub fn most_important(node: Node) -> Pane {
  claim result == foremost(panes_of(node)) by { foremost_is_first_max(panes_of(node)) }

  node.panes().max_by(pane => pane.importance()) else panic("a node has a pane")
}

// What's left once all but this pane have collapsed. Returns none if it isn't in this node.
pub fn alone(node: Node, kept: Pane) -> Node? {
  claim every gone: [Pane] {
    if are_all_but(gone, kept, node) { result == remainder(node, gone) }
  }

  match node.content {
    :pane(pane) => if pane.name == kept.name { node } else { none }
    :group(group) => {
      var children = List<Node>()
      for index, child in group.children {
        invariant every gone: [Pane] {
          if are_all_but(gone, kept, node) {
            children == group.children[..index].filter_map(each => remainder(each, gone))
          }
        }

        if alone(child, kept) is some(rest) { children.push(rest) }
      }

      if children.is_empty() { return none }
      Node { ..copy node, content: :group(Group { ..group, children }) }
    }
  }
}

pub spec fn remaining_panes(node: Node?) -> [Pane] {
  if node is some(rest) { panes_of(rest) } else { [] }
}

pub spec fn needs_no_more(node: Node, than: Node) -> Bool {
  every axis: Axis { needed(node, axis) <= needed(than, axis) }
}

// Removes a pane, and any group that it leaves empty. Returns none if nothing is left.
fn without(node: Node, gone: Pane) -> Node? {
  claim result == remainder(node, [gone])
  claim remaining_panes(result) == panes_of(node).filter(pane => pane.name != gone.name)
  claim if result is some(rest) { needs_no_more(rest, node) and keeps_limits(rest, node) }

  match node.content {
    :pane(pane) => if pane.name == gone.name { none } else { node }
    :group(group) => {
      var children = List<Node>()
      for index, child in group.children {
        invariant children.size <= index
        invariant children == group.children[..index].filter_map(each => remainder(each, [gone]))
        invariant children.flat_map(each => panes_of(each))
          == group.children[..index]
            .flat_map(each => panes_of(each))
            .filter(pane => pane.name != gone.name)
        invariant every axis: Axis {
          children.sum(each => needed(each, axis))
            <= group.children[..index].sum(each => needed(each, axis))
        }

        invariant every axis: Axis {
          every kept in children {
            needed(kept, axis) <= largest(group.children.map(each => needed(each, axis)))
          }
        }

        if without(child, gone) is some(rest) { children.push(rest) }
      }

      if children.is_empty() { return none }
      Node { ..copy node, content: :group(Group { ..group, children }) }
    }
  }
}
