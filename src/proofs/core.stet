// Lemmas about what's left of a layout when no more of its panes can collapse.
part of collapse

spec fn keeps_what_lasts(part: Node, whole: Node) -> Bool {
  has_distinct_names(part)
    and foremost(panes_of(part)) == foremost(panes_of(whole))
    and every pane in panes_of(whole) {
      if pane.priority is none { panes_of(part).has(pane) }
    }
}

proof fn foremost_is_first_max(panes: [Pane]) {
  claim foremost(panes) == panes.max_by(pane => pane.importance())

  if panes.size > 0 { foremost_is_first_max(panes[..panes.size - 1]) }
}

// Taking other panes out doesn't change which is the most important.
pub proof fn foremost_stays(panes: [Pane], gone: [Pane]) {
  claim if foremost(panes) is some(first) and not is_among(first.name, gone) {
    foremost(less(panes, gone)) == first
  }

  if panes.size > 0 { foremost_stays(panes[..panes.size - 1], gone) }
}

pub proof fn core_has_what_lasts(node: Node) {
  require has_distinct_names(node)
  claim core(node) is not none
  claim every pane: Pane {
    remaining_panes(core(node)).has(pane) == lasts(pane, panes_of(node))
  }

  what_remains(node, collapsible(panes_of(node)))
}

proof fn ends_at_the_core(last: Arrangement, whole: Node) {
  require has_distinct_names(whole), keeps_what_lasts(last.root, whole)
  require last.is_what_remains_of(whole), last.is_fully_collapsed()
  claim last.root == core(whole)

  spec panes = panes_of(whole)
  what_remains(whole, last.collapsed)
  same_panes_gone(whole, last.collapsed, collapsible(panes))
}

// Of two parts of one layout, one's core needs no more room than the other's, if whatever lasts in
// it lasts in the other.
pub proof fn core_needs_no_more(whole: Node, a: [Pane], b: [Pane]) {
  require has_distinct_names(whole)
  require every pane in less(panes_of(whole), a) {
    if lasts(pane, less(panes_of(whole), a)) { lasts(pane, less(panes_of(whole), b)) }
  }

  claim if remainder(whole, a) is some(first) {
    remainder(whole, b) is some(second)
      and core(first) is some(fewer)
      and core(second) is some(more)
      and needs_no_more(fewer, more)
  }

  what_remains(whole, a)
  what_remains(whole, b)
  if remainder(whole, a) is some(first) {
    core_has_what_lasts(first)
    prove remainder(whole, b) is not none
    if remainder(whole, b) is some(second) {
      core_has_what_lasts(second)
      spec from_first = collapsible(panes_of(first))
      spec from_second = collapsible(panes_of(second))
      more_gone(whole, a, from_first)
      more_gone(whole, b, from_second)
      fewer_need_no_more(whole, a + from_first, b + from_second)
    }
  }
}
