// Terms and lemmas for the proof that a layout that fits the main monitor is placed on any desk.
part of spreading

// The homes differ by just these moves.
spec fn are_just_moves(moved: Map<Text, Text>, before: Homes, after: Homes, root: Node) -> Bool {
  every pane in panes_of(root) {
    after.of(pane) == (moved.get(pane.name) else before.of(pane))
  }
}

// Each pane that has moved was on the main monitor, has a priority, and is now with the layout's
// most important pane.
spec fn only_join_the_foremost(before: Homes, after: Homes, root: Node, main: Text) -> Bool {
  foremost(panes_of(root)) is some(first) and every pane in panes_of(root) {
    after.of(pane) == before.of(pane)
      or (before.of(pane) == main
        and pane.priority is not none
        and after.of(pane) == before.of(first))
  }
}

// A share needs no more than the whole layout, if its most important pane lasts there too.
proof fn lasting_share_fits(root: Node, homes: Homes, main: DeskMonitor) {
  require has_distinct_names(root)

  spec panes = homes.panes_on(root, main.name)
  claim if can_hold(main.screen, root)
      and foremost(panes_of(root)) is some(first)
      and (homes.of(first) == main.name or foremost(panes)?.priority is none) {
    holds_its_share(main, homes, root)
  }

  spec others = homes.panes_not_on(root, main.name)
  only_its_own_remain(homes, root, main.name)
  collapse.foremost_stays(panes_of(root), others)
  removal.nothing_gone(root)
  prove less(panes_of(root), []) == panes_of(root)
  if foremost(panes) == foremost(panes_of(root)) or foremost(panes)?.priority is none {
    collapse.core_needs_no_more(root, others, [])
  }
}

// The moved panes can all collapse on their new monitor, and no other gains or loses any.
proof fn still_fits(root: Node, before: Homes, after: Homes, main: Text, monitor: DeskMonitor) {
  require has_distinct_names(root), only_join_the_foremost(before, after, root, main)
  require monitor.name != main
  claim if holds_its_share(monitor, before, root) { holds_its_share(monitor, after, root) }

  spec was = before.panes_not_on(root, monitor.name)
  spec now = after.panes_not_on(root, monitor.name)
  only_its_own_remain(before, root, monitor.name)
  only_its_own_remain(after, root, monitor.name)
  if foremost(panes_of(root)) is some(first) and before.of(first) == monitor.name {
    prove not is_among(first.name, was) and not is_among(first.name, now)
    collapse.foremost_stays(panes_of(root), was)
    collapse.foremost_stays(panes_of(root), now)
    prove every pane in less(panes_of(root), now) {
      if pane.priority is none { less(panes_of(root), was).has(pane) }
    }

    collapse.core_needs_no_more(root, now, was)
  } else {
    removal.same_panes_gone(root, was, now)
  }
}
