// Collapses panes into tabs, one at a time, from the least important up.
part proofs/core

import ./layout { Node, Pane, has_distinct_names, is_among, needed, panes_of }
import ./regions { Screen }
import ./removal {
  fewer_need_no_more, keeps_limits, less, more_gone, needs_no_more, nothing_gone, remainder,
  remaining_panes, same_panes_gone, what_remains, without,
}

// The tree of the panes that are visible, and the others in the order in which they collapsed.
pub data Arrangement { root: Node, collapsed: List<Pane> }

// Only panes with a priority have collapsed, and no visible pane is less important than any of
// them.
pub spec fn Arrangement.respects_priorities(self) -> Bool {
  every tab in @collapsed {
    tab.priority is some(collapsed) and every pane in panes_of(@root) {
      if pane.priority is some(visible) { collapsed <= visible }
    }
  }
}

pub spec fn shows(node: Node, name: Str) -> Bool { is_among(name, panes_of(node)) }

// Each of the layout's panes is visible or has collapsed.
pub spec fn Arrangement.keeps_panes_of(self, whole: Node) -> Bool {
  every pane in panes_of(whole) { shows(@root, pane.name) or is_among(pane.name, @collapsed) }
}

// No pane has collapsed twice, or is visible as well.
pub spec fn Arrangement.repeats_no_pane(self) -> Bool {
  @collapsed.all_distinct(tab => tab.name)
    and every tab in @collapsed { not shows(@root, tab.name) }
}

// The visible tree is the declared one, less the collapsed panes.
pub spec fn Arrangement.is_what_remains_of(self, whole: Node) -> Bool {
  remainder(whole, @collapsed) == @root
}

// One more of the visible panes has collapsed, and none that's later in the file has its priority.
pub spec fn Arrangement.comes_after(self, before: Arrangement) -> Bool {
  panes = panes_of(before.root)
  any index, pane in panes {
    @collapsed == before.collapsed + [pane]
      and every later in index + 1..panes.size { panes[later].priority != pane.priority }
  }
}

// Either no visible pane has a priority, or only one is left.
pub spec fn Arrangement.is_fully_collapsed(self) -> Bool {
  panes = panes_of(@root)
  (every pane in panes { pane.priority is none })
    or every pane in panes { pane.name == panes[0].name }
}

// The first of the panes that have the highest importance.
pub spec fn foremost(panes: [Pane]) -> Pane? {
  claim (result is none) == panes.is_empty()
  claim if result is some(first) {
    panes.has(first) and every pane in panes { pane.importance() <= first.importance() }
  }

  last = try panes.last()
  best = foremost(panes[..panes.size - 1]) else return last
  if last.importance() > best.importance() { last } else { best }
}

// Among these panes, this one never collapses.
pub spec fn lasts(pane: Pane, panes: [Pane]) -> Bool {
  panes.has(pane) and (pane.priority is none or foremost(panes) == pane)
}

pub spec fn collapsible(panes: [Pane]) -> [Pane] { panes.filter(pane => not lasts(pane, panes)) }

// What's left of a node when no more of its panes can collapse.
pub spec fn core(node: Node) -> Node? { remainder(node, collapsible(panes_of(node))) }

// The first arrangement shows every pane, and each of the others has one more collapsed.
pub fn arrangements(root: Node) -> List<Arrangement> {
  claim result.size > 0 and result[0].root == root
  claim every index, each in result { each.collapsed.size == index }
  claim every each in result { each.respects_priorities() and each.repeats_no_pane() }
  claim every each in result { each.keeps_panes_of(root) and keeps_limits(each.root, root) }
  claim every each in result { each.is_what_remains_of(root) }
  claim every i in 1..result.size { result[i].comes_after(result[i - 1]) }
  claim result[result.size - 1].is_fully_collapsed()
  claim if has_distinct_names(root) { result[result.size - 1].root == core(root) } by {
    ends_at_the_core(result[result.size - 1], root)
  }

  claim every j in 0..result.size {
    every i in 0..j { needs_no_more(result[j].root, result[i].root) }
  }

  proof nothing_gone(root)
  var all = List<Arrangement>(), current = Arrangement { root, collapsed: [] }
  loop {
    invariant if has_distinct_names(root) { keeps_what_lasts(current.root, root) }

    all.push(current)
    current = current.next() else return all
  }
}

// Returns none if no more can collapse. The last pane stays, to hold the tabs.
fn Arrangement.next(self) -> Arrangement? {
  claim if result is some(after) {
    after.collapsed.size == @collapsed.size + 1 and needs_no_more(after.root, @root)
  }

  claim if result is some(after) { keeps_limits(after.root, @root) } else { @is_fully_collapsed() }
  claim if result is some(after) { after.comes_after(self) }
  claim if result is some(after) and has_distinct_names(@root) {
    keeps_what_lasts(after.root, @root)
  }

  claim if result is some(after) and @respects_priorities() { after.respects_priorities() }
  claim if result is some(after) and @repeats_no_pane() { after.repeats_no_pane() }
  claim every whole: Node {
    if result is some(after) and @keeps_panes_of(whole) { after.keeps_panes_of(whole) }
  }

  claim every whole: Node {
    if result is some(after) and @is_what_remains_of(whole) { after.is_what_remains_of(whole) }
  }

  // On a tie, the pane that's later in the file collapses first.
  var last_first = @root.panes()
  last_first.reverse()
  pane = try last_first.min_by(each => each.importance())
  if pane.priority is none { return none }
  proof what_remains(@root, [pane])
  root = try without(@root, each => each.name == pane.name)
  prove root == remainder(@root, [pane])
  prove every whole: Node {
    if @is_what_remains_of(whole) { remainder(whole, @collapsed + [pane]) == root }
  } by {
    more_gone(whole, @collapsed, [pane])
  }

  prove if has_distinct_names(@root) { keeps_what_lasts(root, @root) } by {
    foremost_stays(panes_of(@root), [pane])
  }

  Arrangement { root, collapsed: copy @collapsed + [pane] }
}

// The pane that would be the last to collapse. On a tie, that's the earliest in the file.
pub fn most_important(node: Node) -> Pane {
  claim result == foremost(panes_of(node)) by { foremost_is_first_max(panes_of(node)) }

  node.panes().max_by(pane => pane.importance()) else panic("a node has a pane")
}

// The smallest screen that a layout fits on once it has collapsed as far as it can. This goes
// straight there, which is far quicker than working out each arrangement on the way.
pub fn need_when_collapsed(root: Node) -> Screen {
  proved require has_distinct_names(root)
  claim core(root) is some(least)
    and result.width == needed(least, :horizontal)
    and result.height == needed(least, :vertical)

  first = most_important(root)
  least = without(root, pane => pane.priority is not none and pane.name != first.name)
    else panic("the most important pane stays")
  regions.smallest_screen(least)
}
