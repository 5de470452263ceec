// Lemmas for the proof that a layout that fits the main monitor is placed on any desk.
part of spreading

// Each moved pane was on the main monitor, and has a priority.
spec fn are_from_main(moved: Map<Text, Text>, before: Plugged, root: Node) -> Bool {
  every name, _ in moved {
    any home in before.homes(root, before.main) {
      home.pane.name == name and home.monitor == before.main and home.pane.priority is not none
    }
  }
}

spec fn panes_at(root: Node, plugged: Plugged, monitor: Text) -> [Pane] {
  less(panes_of(root), plugged.others(root, monitor))
}

proof fn panes_are_at_home(root: Node, plugged: Plugged, monitor: Text) {
  require has_distinct_names(root)

  spec homes = plugged.homes(root, plugged.main)
  claim homes.map(home => home.pane) == panes_of(root)
    and homes.all_distinct(home => home.pane.name)
  claim every home in homes {
    is_among(home.pane.name, plugged.others(root, monitor)) == (home.monitor != monitor)
  }

  claim every pane: Pane {
    panes_at(root, plugged, monitor).has(pane) == homes.has(Home { pane, monitor })
  }

  claim remaining_panes(remainder(root, plugged.others(root, monitor)))
    == panes_at(root, plugged, monitor)

  each_pane_has_a_home(plugged, root, plugged.main)
  removal.what_remains(root, plugged.others(root, monitor))
}

proof fn unplugged_is_empty(root: Node, plugged: Plugged, monitor: Text) {
  require has_distinct_names(root), plugged.moved.is_empty()
  claim if monitor != plugged.main and not plugged.names.has(monitor) {
    remainder(root, plugged.others(root, monitor)) is none
  }

  panes_are_at_home(root, plugged, monitor)
}

// A share needs no more than the whole layout, if its most important pane lasts there too.
proof fn lasting_share_fits(root: Node, plugged: Plugged, main: DeskMonitor, first: Pane) {
  require has_distinct_names(root), foremost(panes_of(root)) == first

  spec panes = panes_at(root, plugged, main.name)
  claim if can_hold(main.screen, root)
      and (plugged.homes(root, plugged.main).has(Home { pane: first, monitor: main.name })
        or foremost(panes)?.priority is none) {
    holds_its_share(main, plugged, root)
  }

  spec others = plugged.others(root, main.name)
  panes_are_at_home(root, plugged, main.name)
  collapse.foremost_stays(panes_of(root), others)
  removal.nothing_gone(root)
  prove less(panes_of(root), []) == panes_of(root)
  if foremost(panes) == first or foremost(panes)?.priority is none {
    collapse.core_needs_no_more(root, others, [])
  }
}

// The moved panes can all collapse on their new monitor, and no other gains or loses any.
proof fn still_fits(
  root: Node,
  before: Plugged,
  after: Plugged,
  first: Pane,
  refuge: Text,
  monitor: DeskMonitor,
) {
  require has_distinct_names(root), foremost(panes_of(root)) == first
  require before.moved.is_empty(), before.main == after.main, identical(before.names, after.names)
  require before.homes(root, before.main).has(Home { pane: first, monitor: refuge })
  require are_from_main(after.moved, before, root), every _, name in after.moved { name == refuge }
  require monitor.name != before.main
  claim if holds_its_share(monitor, before, root) { holds_its_share(monitor, after, root) }

  spec was = before.others(root, monitor.name)
  spec now = after.others(root, monitor.name)
  homes.only_the_moved_move(before, after, root, before.main)
  panes_are_at_home(root, before, monitor.name)
  panes_are_at_home(root, after, monitor.name)
  prove every home in before.homes(root, before.main) {
    if after.moved.has(home.pane.name) {
      home.monitor == before.main and home.pane.priority is not none
    }
  }

  if monitor.name == refuge {
    prove not is_among(first.name, was) and not is_among(first.name, now)
    collapse.foremost_stays(panes_of(root), was)
    collapse.foremost_stays(panes_of(root), now)
    prove every pane in less(panes_of(root), now) {
      if pane.priority is none { less(panes_of(root), was).has(pane) }
    }

    collapse.core_needs_no_more(root, now, was)
  } else {
    removal.same_panes_gone(root, was, now)
  }
}

proof fn is_from_main(root: Node, before: Plugged, after: Plugged, pane: Pane) {
  require before.moved.is_empty(), before.main == after.main, identical(before.names, after.names)
  require every _, name in after.moved { name != before.main }
  require panes_on(after.homes(root, after.main), after.main).has(pane)
  claim before.homes(root, before.main).has(Home { pane, monitor: before.main })

  homes.only_the_moved_move(before, after, root, before.main)
}
