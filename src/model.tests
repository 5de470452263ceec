// A slow, plain model of README.md's rules, for one screen at a time. It reads the parsed tree's
// fields, and calls nothing else of the program's.
import ./layout { Axis, Group, Node }

// The name in the named pane's `host=`.
pub fn wish_of(root: Node, name: Str) -> Text? {
  :pane(pane) = outward_from(root, name)[0].content else panic("it's a pane")
  pane.wish?.value
}

// The monitor that the named pane goes to. The first of `monitors` is the main one.
pub fn expected_home(root: Node, name: Str, monitors: [Text]) -> Text {
  asked_for = outward_from(root, name).flat_map(node => copy node.monitors)
  asked_for.first_where(monitor => monitors.has(monitor)) else monitors[0]
}

pub data Display { name: Text, width: Int, height: Int, x: Int, y: Int }

pub fn Display.title(self) -> Text { "{@name} ({@width}x{@height})" }

// What `place` prints on standard output, and on standard error after the layout's warnings.
pub fn expected_places(root: Node, desk: [Display]) -> (Text, Text) {
  names = desk.map(each => each.name)
  panes = Model { hidden: Set() }.visible_panes(root).map(pane => pane.0)
  homes = Map.of(panes, pane => (copy pane, expected_home(root, pane, names)))
  last = desk[1..].last_where(each => unmet_need(root, homes, each) is not none)
    else return places_after_moves(root, desk, homes)
  need = unmet_need(root, homes, last) else panic("it's too small")
  (lines, errors) = expected_places(root, desk.filter(each => each != last))
  (lines, "panes: warning: {last.title()} is too small for its panes, which need {need}\n{errors}")
}

// `homes` gives each pane's monitor.
fn places_after_moves(root: Node, desk: [Display], homes: Map<Text, Text>) -> (Text, Text) {
  main = desk[0]
  need = unmet_need(root, homes, main) else return (place_lines(root, desk, homes), "")
  share = share_model(homes, main)
  refuge = homes[Model { hidden: Set() }.last_to_collapse(root)]
  if refuge == main.name or share.visible_panes(root).any(pane => pane.1 is none) {
    return ("", "panes: the layout needs {need}, and doesn't fit {main.title()}\n")
  }

  pane = share.last_to_collapse(root)
  var after = copy homes
  after[pane] = refuge
  (lines, errors) = places_after_moves(root, desk, after)
  (lines, "panes: warning: {pane} doesn't fit {main.title()}, and goes to {refuge}\n{errors}")
}

// The first of the panes that are left when no more can collapse.
fn Model.last_to_collapse(self, root: Node) -> Text {
  (@stages(root).last() else panic("there's a stage")).visible_panes(root)[0].0
}

// What a monitor's share needs, if the monitor is too small for it.
fn unmet_need(root: Node, homes: Map<Text, Text>, monitor: Display) -> Text? {
  share = share_model(homes, monitor)
  if share.visible_panes(root).is_empty() { return none }
  (width, height) = share.smallest_screen(root)
  if share.fitted(root, monitor.width, monitor.height) is none { "{width}x{height}" } else { none }
}

// The other monitors' panes are hidden from the start.
fn share_model(homes: Map<Text, Text>, monitor: Display) -> Model {
  Model { hidden: Set.of(homes.keys().filter(pane => homes[pane] != monitor.name)) }
}

fn place_lines(root: Node, desk: [Display], homes: Map<Text, Text>) -> Text {
  lines = homes.map((pane, home) => {
    monitor = desk.first_where(each => each.name == home) else panic("it's on the desk")
    share = share_model(homes, monitor)
    model = share.fitted(root, monitor.width, monitor.height) else panic("it fits")
    (width, height) = share.largest_in_region(root, monitor.width, monitor.height)
    is_tab = model.hidden.has(pane)
    host = if is_tab { model.host(root, pane, model.edges(root, width, height)) } else { copy pane }
    [left, right, top, bottom] =
      model.edges(root, monitor.width, monitor.height)[host] else panic("it has four edges")
    figures = "{monitor.x + left} {monitor.y + top} {right - left} {bottom - top}"
    "{pane} {home} {figures}{if is_tab { " tab {host}" } else { "" }}\n"
  })

  lines.join("")
}

// The width and the height that the layout needs when no more of its panes can collapse.
pub fn expected_smallest_screen(root: Node) -> (Int, Int) {
  Model { hidden: Set() }.smallest_screen(root)
}

// Each visible pane's name, and its left, right, top and bottom edges. None if the screen is too
// small.
pub fn expected_windows(root: Node, width: Int, height: Int) -> Map<Text, List<Int>>? {
  model = try collapsed_to_fit(root, width, height)
  model.edges(root, width, height)
}

// Each collapsed pane's name and its host's, in the order of collapse, in a region whose largest
// screen is this one.
pub fn expected_tabs(root: Node, width: Int, height: Int) -> List<(Text, Text)>? {
  model = try collapsed_to_fit(root, width, height)
  edges = model.edges(root, width, height)
  model.hidden.keys().map(name => (copy name, model.host(root, name, edges)))
}

// A visible pane, row or column along one axis, before any rounding.
pub data Placed {
  label: Text,
  is_pane: Bool,
  start: Fraction,
  size: Fraction,
  least: Int,
  most: Int,
  room: Fraction?,  // What its row or column has to share out, unless it spans that group.
}

// Every visible node, in the order of the file.
pub fn expected_nodes(root: Node, axis: Axis, width: Int, height: Int) -> List<Placed>? {
  model = try collapsed_to_fit(root, width, height)
  model.lay_out(root, axis, whole(0), whole(if axis == :horizontal { width } else { height }), none)
}

// The warnings about this node and all that's inside it, with every pane visible.
pub fn expected_warnings(node: Node) -> List<Text> {
  :group(group) = node.content else return []
  var warnings = List<Text>()
  for (axis, dimension) in [(Axis.horizontal, "width"), (Axis.vertical, "height")] {
    (need, most) = (Model { hidden: Set() }.least_inside(group, axis), declared(node, axis).1)
    if most < need {
      warnings.push("{label_of(node)} needs a {dimension} of {need}, over its maximum of {most}")
    }
  }

  warnings + group.children.flat_map(child => expected_warnings(child))
}

// A random layout starts each group on a line of its own.
fn label_of(node: Node) -> Text {
  match node.content {
    :pane(pane) => pane.name
    :group(group) =>
      "the {if group.axis == :horizontal { "row" } else { "column" }} on line {group.line}"
  }
}

// The smallest width and height that the named pane declares.
pub fn minimum_of(root: Node, name: Str) -> (Int, Int) {
  pane = outward_from(root, name)[0]
  (pane.width.min, pane.height.min)
}

// The named pane, and then each group around it. It's empty if there's no such pane in this node.
fn outward_from(node: Node, name: Str) -> List<Node> {
  match node.content {
    :pane(pane) => if pane.name == name { [node] } else { [] }
    :group(group) => {
      inner = group.children.flat_map(child => outward_from(child, name))
      if inner.is_empty() { [] } else { inner + [node] }
    }
  }
}

fn collapsed_to_fit(root: Node, width: Int, height: Int) -> Model? {
  Model { hidden: Set() }.fitted(root, width, height)
}

fn Model.fitted(self, root: Node, width: Int, height: Int) -> Model? {
  @stages(root).first_where(model => model.fits(root, width, height))
}

fn Model.fits(self, root: Node, width: Int, height: Int) -> Bool {
  @least(root, :horizontal) <= width and @least(root, :vertical) <= height
}

// This model, and then each with one more pane collapsed.
fn Model.stages(self, root: Node) -> List<Model> {
  visible = @visible_panes(root)
  lowest = visible.filter_map(pane => pane.1).min() else return [self]
  if visible.size == 1 { return [self] }
  var next = copy self
  next.hidden.add((visible.last_where(pane => pane.1 == lowest) else panic("one has it")).0)
  [self] + next.stages(root)
}

fn Model.smallest_screen(self, root: Node) -> (Int, Int) {
  last = @stages(root).last() else panic("there's a stage")
  (last.least(root, :horizontal), last.least(root, :vertical))
}

// A region ends just short of the width that the stage before it needs, or else of its height.
fn Model.largest_in_region(self, root: Node, width: Int, height: Int) -> (Int, Int) {
  most = 2_147_483_647
  before =
    @stages(root).last_where(model => not model.fits(root, width, height)) else return (most, most)
  need = before.least(root, :horizontal)
  if width < need { (need - 1, most) } else { (most, before.least(root, :vertical) - 1) }
}

pub data Fraction { top: Int, bottom: Int }

pub fn Fraction.is_above(self, n: Int) -> Bool { @top > n * @bottom }

pub fn whole(n: Int) -> Fraction { Fraction { top: n, bottom: 1 } }

fn fraction(top: Int, bottom: Int) -> Fraction {
  common = top.gcd(bottom)
  Fraction { top: top / common, bottom: bottom / common }
}

fn Fraction.plus(self, other: Fraction) -> Fraction {
  fraction(@top * other.bottom + other.top * @bottom, @bottom * other.bottom)
}

fn Fraction.scaled(self, times: Int, over: Int) -> Fraction {
  fraction(@top * times, @bottom * over)
}

const unlimited = 10_000_000_000  // This is more than any screen has.

type Model { hidden: Set<Text> }

fn Model.visible_panes(self, node: Node) -> List<(Text, Int?)> {
  match node.content {
    :pane(pane) => if @hidden.has(pane.name) { [] } else { [(pane.name, pane.priority)] }
    :group(group) => group.children.flat_map(child => @visible_panes(child))
  }
}

fn Model.shown(self, nodes: [Node]) -> List<Node> {
  nodes.filter(node => not @visible_panes(node).is_empty())
}

fn declared(node: Node, axis: Axis) -> (Int, Int) {
  limits = if axis == :horizontal { node.width } else { node.height }
  (limits.min, limits.max else unlimited)
}

fn Model.least(self, node: Node, axis: Axis) -> Int {
  :group(group) = node.content else return declared(node, axis).0
  max(declared(node, axis).0, @least_inside(group, axis))
}

fn Model.least_inside(self, group: Group, axis: Axis) -> Int {
  sizes = @shown(group.children).map(child => @least(child, axis))
  if group.axis == axis { sizes.sum() + group.gap * (sizes.size - 1) } else { sizes.max() else 0 }
}

fn Model.most(self, node: Node, axis: Axis) -> Int {
  :group(group) = node.content else return declared(node, axis).1
  sizes = @shown(group.children).map(child => @most(child, axis))
  inner = if group.axis == axis {
    sizes.sum() + group.gap * (sizes.size - 1)
  } else {
    sizes.min() else 0
  }

  max(min(declared(node, axis).1, inner), @least(node, axis))
}

fn Model.is_wholly_or_partly_fixed(self, node: Node, axis: Axis) -> Bool {
  if declared(node, axis).0 == declared(node, axis).1 { return true }
  :group(group) = node.content else return false
  children = @shown(group.children)
  fixed = children.count(child => @is_wholly_or_partly_fixed(child, axis))
  if group.axis == axis { fixed == children.size } else { fixed > 0 }
}

fn Model.is_wholly_fixed(self, node: Node, axis: Axis) -> Bool {
  if declared(node, axis).0 == declared(node, axis).1 { return true }
  :group(group) = node.content else return false
  @shown(group.children).all(child => @is_wholly_fixed(child, axis))
}

fn Model.host(self, root: Node, tab: Str, edges: Map<Text, List<Int>>) -> Text {
  if wish_of(root, tab) is some(wish) and edges.has(wish) { return wish }
  (width, height) = minimum_of(root, tab)
  var room = Map<Text, Int>()
  for name, sides in edges {
    room[name] = min(sides[1] - sides[0], width) * min(sides[3] - sides[2], height)
  }

  most = room.values().max()
  for group in outward_from(root, tab) {
    tied = @visible_panes(group).filter(pane => room[pane.0] == most)
    highest = tied.map(pane => pane.1 else unlimited).max()
    if tied.first_where(pane => (pane.1 else unlimited) == highest) is some(host) { return host.0 }
  }

  panic("no pane is visible")
}

fn Model.edges(self, root: Node, width: Int, height: Int) -> Map<Text, List<Int>> {
  var edges = Map<Text, List<Int>>()
  for (axis, size) in [(Axis.horizontal, width), (Axis.vertical, height)] {
    for each in @lay_out(root, axis, whole(0), whole(size), none).filter(node => node.is_pane) {
      for edge in [each.start, each.start.plus(each.size)] {
        edges.get_or_insert(each.label, []).push(edge.top / edge.bottom)
      }
    }
  }

  edges
}

fn Model.lay_out(
  self,
  node: Node,
  axis: Axis,
  start: Fraction,
  size: Fraction,
  room: Fraction?,
) -> List<Placed> {
  label = label_of(node)
  (least, most) = (@least(node, axis), @most(node, axis))
  var all: List<Placed> = [
    Placed { label, is_pane: node.content is :pane(_), start, size, least, most, room },
  ]
  match node.content {
    :pane(_) => {}
    :group(group) if group.axis != axis => for child in @shown(group.children) {
      all.append(@lay_out(child, axis, start, size, none))
    }
    :group(group) => {
      children = @shown(group.children)
      inner = size.plus(whole(-group.gap * (children.size - 1)))
      sizes = @share(children, axis, inner)
      var at = start
      for index, child in children {
        all.append(@lay_out(child, axis, at, sizes[index], inner))
        at = at.plus(sizes[index]).plus(whole(group.gap))
      }
    }
  }

  all
}

// This is how CSS resolves flexible lengths, which is unlike the program's way: share by weight,
// freeze the children that break their limits in the direction of the total error, and repeat.
fn Model.share(self, nodes: [Node], axis: Axis, room: Fraction) -> List<Fraction> {
  surplus = room.plus(whole(-nodes.sum(node => @most(node, axis))))
  if surplus.top >= 0 {
    var takers = nodes.filter(node => not @is_wholly_or_partly_fixed(node, axis))
    if takers.is_empty() {
      takers = nodes.filter(node => not @is_wholly_fixed(node, axis))
    }

    if takers.is_empty() { takers = copy nodes }
    weights = nodes.map(node => if takers.has(node) { Int(node.weight) } else { 0 })
    return List.filled_by(
      nodes.size,
      i => surplus.scaled(weights[i], weights.sum()).plus(whole(@most(nodes[i], axis))),
    )
  }

  var sizes = List.filled(nodes.size, whole(0))
  var open = List.filled_by(nodes.size, i => i)
  var left = room
  while not open.is_empty() {
    total_weight = open.sum(i => Int(nodes[i].weight))
    var error = whole(0), too_small = List<Int>(), too_large = List<Int>()
    for i in open {
      fair = left.scaled(nodes[i].weight, total_weight)
      (low, high) = (@least(nodes[i], axis), @most(nodes[i], axis))
      sizes[i] = fair
      if fair.top < low * fair.bottom {
        sizes[i] = whole(low)
        too_small.push(i)
      }

      if fair.top > high * fair.bottom {
        sizes[i] = whole(high)
        too_large.push(i)
      }

      error = error.plus(sizes[i]).plus(fair.scaled(-1, 1))
    }

    if error.top == 0 { break }
    frozen = if error.top > 0 { too_small } else { too_large }
    for i in frozen { left = left.plus(sizes[i].scaled(-1, 1)) }
    open.retain(i => not frozen.has(i))
  }

  sizes
}
