// Decides which monitor each pane goes to, and cuts a monitor's share out of the layout.
import ./layout { Group, Node }

// The names of the monitors that panes can go to.
pub data Plugged { main: Text, names: Set<Text> }

// The layout less the other monitors' panes. Returns none if no pane goes to this one.
pub fn Plugged.share(self, root: Node, monitor: Str) -> Node? { @share_in(root, monitor, @main) }

// `outer` is where the groups around this node send their panes.
fn Plugged.share_in(self, node: Node, monitor: Str, outer: Str) -> Node? {
  home = @choice(node, outer)
  match node.content {
    :pane(_) => if home == monitor { node } else { none }
    :group(group) => {
      children = group.children.filter_map(child => @share_in(child, monitor, home))
      if children.is_empty() { return none }
      Node { ..copy node, content: :group(Group { ..group, children }) }
    }
  }
}

fn Plugged.choice(self, node: Node, outer: Str) -> Str {
  node.monitors.first_where(name => @names.has(name)) else outer
}
