// Lemmas about what's left of a layout when no more of its panes can collapse.
part of collapse

// Of the node's panes, `gone` has all but this one.
pub spec fn are_all_but(gone: [Pane], kept: Pane, node: Node) -> Bool {
  every pane in panes_of(node) { is_among(pane.name, gone) == (pane.name != kept.name) }
}

pub spec fn less(panes: [Pane], gone: [Pane]) -> [Pane] {
  panes.filter(pane => not is_among(pane.name, gone))
}

spec fn keeps_what_lasts(part: Node, whole: Node) -> Bool {
  has_distinct_names(part)
    and foremost(panes_of(part)) == foremost(panes_of(whole))
    and every pane in panes_of(whole) {
      if pane.priority is none { panes_of(part).has(pane) }
    }
}

proof fn foremost_is_first_max(panes: [Pane]) {
  claim foremost(panes) == panes.max_by(pane => pane.importance())

  if panes.size > 0 { foremost_is_first_max(panes[..panes.size - 1]) }
}

// Taking other panes out doesn't change which is the most important.
pub proof fn foremost_stays(panes: [Pane], gone: [Pane]) {
  claim if foremost(panes) is some(first) and not is_among(first.name, gone) {
    foremost(less(panes, gone)) == first
  }

  if panes.size > 0 { foremost_stays(panes[..panes.size - 1], gone) }
}

// Taking panes out leaves the others, in order, and they need no more room than before.
pub proof fn what_remains(node: Node, gone: [Pane]) {
  claim remaining_panes(remainder(node, gone)) == less(panes_of(node), gone)
  claim if remainder(node, gone) is some(rest) { needs_no_more(rest, node) }

  if node.content is :group(group) {
    prove every child in group.children { is_less(child, gone) } by { what_remains(child, gone) }
    what_remains_of_each(group.children, gone)
  }
}

spec fn is_less(node: Node, gone: [Pane]) -> Bool {
  remaining_panes(remainder(node, gone)) == less(panes_of(node), gone)
    and if remainder(node, gone) is some(rest) { needs_no_more(rest, node) } else { true }
}

proof fn what_remains_of_each(nodes: [Node], gone: [Pane]) {
  require every node in nodes { is_less(node, gone) }

  spec rest = nodes.filter_map(node => remainder(node, gone))
  claim rest.flat_map(node => panes_of(node)) == less(nodes.flat_map(node => panes_of(node)), gone)
  claim every axis: Axis {
    rest.sum(node => needed(node, axis)) <= nodes.sum(node => needed(node, axis))
  }

  claim every axis: Axis {
    every kept in rest {
      needed(kept, axis) <= largest(nodes.map(node => needed(node, axis)))
    }
  }

  if nodes.size > 0 { what_remains_of_each(nodes[..nodes.size - 1], gone) }
}

pub proof fn same_panes_gone(node: Node, a: [Pane], b: [Pane]) {
  require every pane in panes_of(node) { is_among(pane.name, a) == is_among(pane.name, b) }
  claim remainder(node, a) == remainder(node, b)

  if node.content is :group(group) {
    prove every child in group.children { remainder(child, a) == remainder(child, b) } by {
      same_panes_gone(child, a, b)
    }
  }
}

pub proof fn core_has_what_lasts(node: Node) {
  require has_distinct_names(node)
  claim core(node) is not none
  claim every pane: Pane {
    remaining_panes(core(node)).has(pane) == lasts(pane, panes_of(node))
  }

  what_remains(node, collapsible(panes_of(node)))
}

proof fn ends_at_the_core(last: Arrangement, whole: Node) {
  require has_distinct_names(whole), keeps_what_lasts(last.root, whole)
  require last.is_what_remains_of(whole), last.is_fully_collapsed()
  claim last.root == core(whole)

  spec panes = panes_of(whole)
  what_remains(whole, last.collapsed)
  same_panes_gone(whole, last.collapsed, collapsible(panes))
}

// Of two parts of one layout, the one that has only some of the other's panes needs no more room.
proof fn fewer_need_no_more(whole: Node, a: [Pane], b: [Pane]) {
  require every pane in remaining_panes(remainder(whole, a)) {
    remaining_panes(remainder(whole, b)).has(pane)
  }

  claim if remainder(whole, a) is some(fewer) {
    remainder(whole, b) is some(more) and needs_no_more(fewer, more)
  }

  what_remains(whole, a)
  what_remains(whole, b)
  same_panes_gone(whole, a, b + a)
  more_gone(whole, b, a)
  if remainder(whole, b) is some(more) { what_remains(more, a) }
}

// The same goes for two parts' cores, if whatever lasts in one part lasts in the other.
pub proof fn core_needs_no_more(whole: Node, a: [Pane], b: [Pane]) {
  require has_distinct_names(whole)
  require every pane in less(panes_of(whole), a) {
    if lasts(pane, less(panes_of(whole), a)) { lasts(pane, less(panes_of(whole), b)) }
  }

  claim if remainder(whole, a) is some(first) {
    remainder(whole, b) is some(second)
      and core(first) is some(fewer)
      and core(second) is some(more)
      and needs_no_more(fewer, more)
  }

  what_remains(whole, a)
  what_remains(whole, b)
  if remainder(whole, a) is some(first) {
    core_has_what_lasts(first)
    prove remainder(whole, b) is not none
    if remainder(whole, b) is some(second) {
      core_has_what_lasts(second)
      spec from_first = collapsible(panes_of(first))
      spec from_second = collapsible(panes_of(second))
      more_gone(whole, a, from_first)
      more_gone(whole, b, from_second)
      fewer_need_no_more(whole, a + from_first, b + from_second)
    }
  }
}

pub proof fn only_the_foremost_lasts(node: Node, first: Pane) {
  require has_distinct_names(node), foremost(panes_of(node)) == first, first.priority is not none
  claim are_all_but(collapsible(panes_of(node)), first, node)
}
