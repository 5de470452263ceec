// Lemmas for the proof that each pane is on exactly one monitor.
part of spreading

proof fn has_just_its_panes(desktop: Desktop, arrangement: Arrangement, root: Node) {
  require desktop.shows(arrangement), arrangement.keeps_panes_of(root)
  require removal.keeps_limits(arrangement.root, root)
  require every tab in desktop.tabs { declares(root, tab.pane.name, tab.width, tab.height) }
  claim every name: Text { desktop.has(name) == shows(root, name) }
  claim every tab in desktop.tabs {
    any window in desktop.windows { window.name == tab.host }
  }

  prove every tab in desktop.tabs { shows(root, tab.pane.name) } by {
    declared_is_shown(root, tab.pane.name, tab.width, tab.height)
  }
}

proof fn declared_is_shown(node: Node, name: Text, width: Limits, height: Limits) {
  claim if declares(node, name, width, height) { shows(node, name) }

  if node.content is :group(group) {
    prove every child in group.children {
      if declares(child, name, width, height) { shows(child, name) }
    } by {
      declared_is_shown(child, name, width, height)
    }
  }
}

proof fn each_is_at_home(all: [Share], homes: Homes, root: Node) {
  require are_separate(all.map(share => share.monitor))
  require every share in all { share.has_just(homes.panes_on(root, share.monitor.name)) }
  require every pane in panes_of(root) {
    any share in all { homes.of(pane) == share.monitor.name }
  }

  claim have_each_pane_once(all, homes, root)
}
