// Decides which monitor each pane goes to, and cuts a monitor's share out of the layout.
part proofs/homes

import ./layout { Group, Node, Pane, has_distinct_names, is_among, panes_of }
import ./removal { nothing_gone, remainder, remaining_panes }

// The names of the monitors that panes can go to. `moved` gives the monitor for each pane that has
// had to leave the main one.
pub data Plugged { main: Text, names: Set<Text>, moved: Map<Text, Text> = Map() }

pub fn Plugged.after(self, take moved: Map<Text, Text>) -> Plugged {
  Plugged { ..copy self, moved }
}

pub spec data Home { pane: Pane, monitor: Text }

// The monitor that a pane was moved to, or the first in the node's own list that's plugged in, or
// else `outer`, which is where the groups around it send their panes.
spec fn Plugged.home_of(self, node: Node, outer: Text) -> Text {
  if node.content is :pane(pane) and @moved.has(pane.name) { return @moved[pane.name] }
  best = node.monitors.find_where(name => @names.has(name)) else return outer
  node.monitors[best]
}

// Where each of a node's panes goes, in the order of the file.
pub spec fn Plugged.homes(self, node: Node, outer: Text) -> [Home] {
  claim every home in result {
    home.monitor == outer or @names.has(home.monitor) or @moved.get(home.pane.name) == home.monitor
  }

  monitor = @home_of(node, outer)
  match node.content {
    :pane(pane) => [Home { pane, monitor }]
    :group(group) => group.children.flat_map(child => @homes(child, monitor))
  }
}

pub spec fn panes_on(homes: [Home], monitor: Str) -> [Pane] {
  homes.filter(home => home.monitor == monitor).map(home => home.pane)
}

// Of the panes in `homes`, `gone` has just those that go to other monitors.
pub spec fn are_the_others(gone: [Pane], homes: [Home], monitor: Str) -> Bool {
  every home in homes { is_among(home.pane.name, gone) == (home.monitor != monitor) }
}

pub spec fn panes_not_on(homes: [Home], monitor: Str) -> [Pane] {
  homes.filter(home => home.monitor != monitor).map(home => home.pane)
}

// The panes that go to other monitors.
pub spec fn Plugged.others(self, root: Node, monitor: Str) -> [Pane] {
  panes_not_on(@homes(root, @main), monitor)
}

// The layout less the other monitors' panes. Returns none if no pane goes to this one.
pub fn Plugged.share(self, root: Node, monitor: Str) -> Node? {
  claim remaining_panes(result) == panes_on(@homes(root, @main), monitor)

  // They're taken out just as collapsing would take them out.
  claim every gone: [Pane] {
    if are_the_others(gone, @homes(root, @main), monitor) { result == remainder(root, gone) }
  }

  claim if has_distinct_names(root) { result == remainder(root, @others(root, monitor)) }
  claim if has_distinct_names(root) and result is some(rest) { has_distinct_names(rest) } by {
    removal.what_remains(root, @others(root, monitor))
  }

  claim if every home in @homes(root, @main) { home.monitor == monitor } { result == root } by {
    nothing_gone(root)
  }

  proof names_decide(self, root)
  @share_in(root, monitor, @main)
}

fn Plugged.share_in(self, node: Node, monitor: Str, outer: Str) -> Node? {
  claim remaining_panes(result) == panes_on(@homes(node, outer), monitor)
  claim every gone: [Pane] {
    if are_the_others(gone, @homes(node, outer), monitor) { result == remainder(node, gone) }
  }

  spec all = @homes(node, outer)
  claim if go_by_name(all) { result == remainder(node, panes_not_on(all, monitor)) }

  home = @choice(node, outer)
  match node.content {
    :pane(_) => if home == monitor { node } else { none }
    :group(group) => {
      var children = List<Node>()
      for index, child in group.children {
        spec done = group.children[..index]

        invariant children.flat_map(each => panes_of(each))
          == panes_on(done.flat_map(each => @homes(each, home)), monitor)
        invariant every gone: [Pane] {
          if are_the_others(gone, @homes(node, outer), monitor) {
            children == done.filter_map(each => remainder(each, gone))
          }
        }

        invariant if go_by_name(all) {
          children == done.filter_map(each => remainder(each, panes_not_on(all, monitor)))
        }

        proof others_of_a_child(self, child, home, all, monitor)
        if @share_in(child, monitor, home) is some(rest) { children.push(rest) }
      }

      if children.is_empty() { return none }
      Node { ..copy node, content: :group(Group { ..group, children }) }
    }
  }
}

fn Plugged.choice(self, node: Node, outer: Str) -> Str {
  claim result == @home_of(node, outer)

  if node.content is :pane(pane) and @moved.get(pane.name) is some(monitor) { return monitor }
  node.monitors.first_where(name => @names.has(name)) else outer
}
