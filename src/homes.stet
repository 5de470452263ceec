// Decides which monitor each pane goes to, and cuts a monitor's share out of the layout.
part proofs/homes

import ./layout { Node, Pane, has_distinct_names, is_among, panes_of }
import ./removal { less, nothing_gone, remainder, remaining_panes, what_remains, without }

// The names of the monitors that the `monitor=` lists can pick from.
pub data Plugged { main: Text, names: Set<Text> }

// The monitor that each pane goes to. That's the main one, unless `away` has another for its name.
pub data Homes { main: Text, away: Map<Text, Text> = Map() }

pub spec data Choice { pane: Pane, monitor: Text }

// The first monitor in the node's own list that's plugged in, or else `outer`, which is where the
// groups around it send their panes.
spec fn Plugged.choice(self, node: Node, outer: Text) -> Text {
  best = node.monitors.find_where(name => @names.has(name)) else return outer
  node.monitors[best]
}

// Where the lists send each of a node's panes, in the order of the file.
pub spec fn Plugged.choices(self, node: Node, outer: Text) -> [Choice] {
  claim every choice in result { choice.monitor == outer or @names.has(choice.monitor) }

  monitor = @choice(node, outer)
  match node.content {
    :pane(pane) => [Choice { pane, monitor }]
    :group(group) => group.children.flat_map(child => @choices(child, monitor))
  }
}

pub fn Homes.of(self, pane: Pane) -> Str { @away.get(pane.name) else @main }

pub spec fn Homes.panes_on(self, root: Node, monitor: Str) -> [Pane] {
  panes_of(root).filter(pane => @of(pane) == monitor)
}

pub spec fn Homes.panes_not_on(self, root: Node, monitor: Str) -> [Pane] {
  panes_of(root).filter(pane => @of(pane) != monitor)
}

// Sends each pane where the `monitor=` lists say.
pub fn Plugged.homes(self, root: Node) -> Homes {
  proved require has_distinct_names(root)
  claim every choice in @choices(root, @main) { result.of(choice.pane) == choice.monitor }
  claim every pane in panes_of(root) { result.of(pane) == @main or @names.has(result.of(pane)) }

  proof each_pane_has_a_choice(self, root, @main)
  var away = List<(Text, Text)>()
  @list_away(root, @main, edit away)
  Homes { main: @main, away: Map.of_pairs(away) }
}

// Adds the name and the monitor of each of the node's panes that doesn't go to the main one.
fn Plugged.list_away(self, node: Node, outer: Str, edit away: List<(Text, Text)>) {
  claim away == old away + away_from(@main, @choices(node, outer))

  monitor = node.monitors.first_where(name => @names.has(name)) else outer
  match node.content {
    :pane(pane) => if monitor != @main { away.push((pane.name, monitor)) }
    :group(group) => for index, child in group.children {
      invariant away
        == old away
          + away_from(@main, group.children[..index].flat_map(each => @choices(each, monitor)))

      @list_away(child, monitor, edit away)
    }
  }
}

// The layout less the other monitors' panes. Returns none if no pane goes to this one.
pub fn Homes.share(self, root: Node, monitor: Str) -> Node? {
  // They're taken out just as collapsing would take them out.
  claim result == remainder(root, @panes_not_on(root, monitor))
  claim remaining_panes(result) == @panes_on(root, monitor)
  claim if has_distinct_names(root) and result is some(rest) { has_distinct_names(rest) }
  claim if every pane in panes_of(root) { @of(pane) == monitor } { result == root } by {
    prove @panes_not_on(root, monitor) == []
    nothing_gone(root)
  }

  proof only_its_own_remain(self, root, monitor)
  if monitor == @main { return without(root, pane => @of(pane) != monitor) }

  // The other monitors' shares are cut again after each drop, and a set of just one's own panes is
  // much quicker to look in than `away`.
  own = @names_away_on(monitor)
  without(root, pane => not own.has(pane.name))
}

fn Homes.names_away_on(self, monitor: Str) -> Set<Str> {
  claim every name: Text { result.has(name) == (@away.get(name) == monitor) }

  var names = Set<Str>()
  for name, home in @away {
    if home == monitor { names.add(name) }
  }

  names
}
