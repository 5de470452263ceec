// Writes the table of ranges and formulas.
import unicode
import ./fairness { Portion }
import ./layout { Axis, Interval, Node, max_pixels }
import ./plan { Plan }
import ./sharing { State }
import ./solver { Placement, Range }
import ./tabs { Tab }

// One node of the tree, in one range.
data Entry { node: read Node, placement: read Placement }

// Passes the table to `print` a range at a time, since it can be long. The plan may be for just a
// share of `whole`, the layout that its rows and columns are named from.
pub fn write_table<E>(whole: Node, plan: Plan, print: fn(Str) fails E) {
  print(overview(plan))
  for index, region in plan.regions {
    sizes = "width {span_text(region.widths)}, height {span_text(region.heights)}"
    print("\nRegion {index + 1}: {sizes}\n")
    root = plan.arrangement(region).root
    for axis in Axis.all {
      var reported = List<State>()
      for range in plan.ranges(region, axis) {
        print(range_text(whole, root, axis, range, edit reported))
      }
    }
  }
}

fn overview(plan: Plan) -> Text {
  spec smallest = plan.smallest_screen()
  claim result.starts_with("The smallest supported screen is {smallest.width}x{smallest.height}.\n")

  var rows: List<List<Text>> = [["region", "width", "height", "tabs"]]
  for index, region in plan.regions {
    tabs = tabs_text(plan.tabs(region))
    rows.push(["{index + 1}", span_text(region.widths), span_text(region.heights), tabs])
  }

  """
    The smallest supported screen is {plan.smallest_screen().text()}.
    W and H are the screen's width and height. Division rounds down.

    {columns(rows, indent: "")}
    """
}

fn tabs_text(tabs: [Tab]) -> Text {
  if tabs.is_empty() { return "none" }
  tabs.map(tab => "{tab.pane.name} in {tab.host}").join(", ")
}

fn span_text(screens: Interval) -> Text {
  if screens.first == screens.last { return "{screens.first}" }
  if screens.last == max_pixels { return "{screens.first} and up" }
  "{screens.first} to {screens.last}"
}

// `root` is the part of `whole` that the region shows. `reported` has each node's state as the
// region's earlier ranges have told it.
fn range_text(
  whole: Node,
  root: Node,
  axis: Axis,
  range: Range,
  edit reported: List<State>,
) -> Text {
  current = entries(root, range.root)
  reported.grow_to(current.size, :free)
  var text = "\n  {axis.dimension} {span_text(range.screens)}\n"
  var rows: List<List<Text>> = [["pane", axis.start_edge, axis.end_edge]]
  for index, entry in current {
    now = state_to_report(reported[index], entry.placement)
    if change_text(replace(edit reported[index], now), now) is some(change) {
      text.add("    * {entry.node.label(whole)} {change}\n")
    }

    if entry.node.content is :pane(pane) {
      start = entry.placement.start.text(axis.variable)
      rows.push([pane.name, start, entry.placement.end.text(axis.variable)])
    }
  }

  text + columns(rows, indent: "    ")
}

// Every node, in the order of the file.
fn entries(node: Node, placement: Placement) -> List<Entry> {
  var all: List<Entry> = [Entry { node, placement }]
  if node.content is :group(group) {
    for index, child in group.children { all.append(entries(child, placement.children[index])) }
  }

  all
}

// A node can be released from its minimum just as its group stops growing. It then stays there.
fn state_to_report(was: State, placement: Placement) -> State {
  if was is :at_min(least) and placement.state is :free and placement.always_has(least) {
    return was
  }

  placement.state
}

// Says why a node's formulas differ from the previous range's.
fn change_text(was: State, now: State) -> Text? {
  if was == now { return none }
  match now {
    :free | :fixed => if was is :at_min(min) { "grows from its minimum of {min}" } else { none }
    :at_min(min) => "stays at its minimum of {min}"
    :at_max(max) => "stays at its maximum of {max}"
    :stretched(max) => "stretches from its maximum of {max}, to fill the space"
  }
}

// A starred line names one of the node's own limits, and says what's so of its size.
pub proof fn starred_lines_are_true(was: State, now: Portion) {
  require now.is_as_stated(), if was is :at_min(least) { least == now.min }
  claim if change_text(was, now.state) is some(line) {
    (line == "stays at its minimum of {now.min}" and now.size == now.min * now.unit)
      or (line == "grows from its minimum of {now.min}"
        and was is :at_min(_)
        and now.state is :free | :fixed)
      or (now.max is some(most)
        and ((line == "stays at its maximum of {most}" and now.size == most * now.unit)
          or (line == "stretches from its maximum of {most}, to fill the space"
            and now.state is :stretched(_)
            and now.size >= most * now.unit)))
  }
}

// Lines the cells up on the left. Each line ends with a newline.
pub fn columns(rows: [List<Text>], indent: Str) -> Text {
  unicode.format_table(rows, []).lines().map(line => "{indent}{line}\n").join("")
}
