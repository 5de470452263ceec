// Finds the rows and columns whose own maximums give way to what their children need.
import ./layout { Axis, Length, Node, needed }

data Overrun { node: read Node, axis: Axis, need: Int, max: Length }

// In the order in which the groups start in the file, and width before height.
pub fn about(root: Node) -> List<Text> {
  overruns(root).map(each => {
    need = "a {each.axis.dimension} of {each.need}"
    "{each.node.label(root)} needs {need}, over its maximum of {each.max}"
  })
}

spec fn is_overruled(node: Node, axis: Axis) -> Bool {
  node.limits(axis).max is some(most) and needed(node, axis) > most
}

spec fn overruled_count(node: Node, axis: Axis) -> Int {
  own = if is_overruled(node, axis) { 1 } else { 0 }
  :group(group) = node.content else return own
  own + group.children.sum(child => overruled_count(child, axis))
}

fn overruns(node: Node) -> List<Overrun> {
  // Each is true of its node, and there are as many as there are maximums that can't be had.
  claim every each in result {
    each.need == needed(each.node, each.axis)
      and each.node.limits(each.axis).max == each.max
      and each.need > each.max
  }

  claim every axis: Axis {
    result.count(each => each.axis == axis) == overruled_count(node, axis)
  }

  :group(group) = node.content else return []
  var found = List<Overrun>()
  for axis in Axis.all {
    most = node.limits(axis).max else continue

    // Its own minimum is never over its maximum, so only its children can need more than that.
    need = node.extent(axis).min
    if need > most { found.push(Overrun { node, axis, need, max: most }) }
  }

  for child in group.children { found.append(overruns(child)) }

  found
}
