// Collapses panes into tabs, one at a time, from the least important up.
import ./layout { Group, Node, Pane, max_pixels }

// A collapsed pane, and the name of the visible pane whose rectangle it shares.
pub data Tab { pane: Pane, host: Text }

// The tree of the panes that are visible, and the others in the order in which they collapsed.
pub data Arrangement { root: Node, tabs: List<Tab> }

// The first arrangement shows every pane, and each of the others has one more collapsed.
pub fn arrangements(root: Node) -> List<Arrangement> {
  var all = List<Arrangement>(), current = Arrangement { root, tabs: [] }
  loop {
    all.push(current)
    current = current.next() else return all
  }
}

// Returns none if no more can collapse. The last pane stays, to hold the tabs.
fn Arrangement.next(self) -> Arrangement? {
  // On a tie, the pane that's later in the file collapses first.
  pane = try @root.panes().reversed().min_by(each => importance(each))
  if pane.priority is none { return none }
  root = try without(@root, pane.name)
  host = host_for(@root, pane.name) else panic("another pane is left")
  tabs = @tabs.map(tab => if tab.host == pane.name { Tab { ..tab, host } } else { tab })
  Arrangement { root, tabs: tabs + [Tab { pane, host }] }
}

fn importance(pane: Pane) -> Int { pane.priority else (max_pixels + 1) }

// Removes a pane, and any group that it leaves empty. Returns none if nothing is left.
fn without(node: Node, name: Str) -> Node? {
  match node.content {
    :pane(pane) => if pane.name == name { none } else { node }
    :group(group) => {
      children = group.children.filter_map(child => without(child, name))
      if children.is_empty() { return none }
      Node { ..node, content: :group(Group { ..group, children }) }
    }
  }
}

// The most important other pane in the innermost group that has both the named pane and another.
fn host_for(node: Node, name: Str) -> Text? {
  :group(group) = node.content else return none
  holder = try group.children.first_where(child => child.panes().any(pane => pane.name == name))
  if host_for(holder, name) is some(host) { return host }
  others = node.panes().filter(pane => pane.name != name)
  others.max_by(pane => importance(pane))?.name
}
