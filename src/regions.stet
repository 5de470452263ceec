// Divides the screen sizes among the arrangements. A screen gets the first arrangement that fits.
import ./layout { Axis, Interval, Node, max_pixels }

pub data Screen { width: Int, height: Int }

pub fn Screen.text(self) -> Text { "{@width}x{@height}" }

// The smallest screen that this tree fits on.
pub fn smallest_screen(root: Node) -> Screen {
  Screen { width: root.extent(:horizontal).min, height: root.extent(:vertical).min }
}

// A rectangle of screen sizes, and the position of the arrangement that they all get.
pub data Region { widths: Interval, heights: Interval, arrangement: Size }

pub fn Region.has(self, screen: Screen) -> Bool {
  @widths.has(screen.width) and @heights.has(screen.height)
}

pub fn Region.screens(self, axis: Axis) -> Interval {
  match axis {
    :horizontal => @widths
    :vertical => @heights
  }
}

// `needs` has each arrangement's smallest screen. None needs more than the one before it.
pub fn divide(needs: [Screen]) -> List<Region> {
  var regions = List<Region>(), previous = Screen { width: max_pixels + 1, height: max_pixels + 1 }
  for arrangement, need in needs {
    // The sizes that fit this arrangement and not the previous one make an L. One arm is too narrow
    // for the previous one, and the other is wide enough but too short.
    narrow = Region {
      widths: Interval { first: need.width, last: min(previous.width - 1, max_pixels) },
      heights: Interval { first: need.height, last: max_pixels },
      arrangement,
    }

    short = Region {
      widths: Interval { first: previous.width, last: max_pixels },
      heights: Interval { first: need.height, last: min(previous.height - 1, max_pixels) },
      arrangement,
    }

    if not narrow.is_empty() { regions.push(narrow) }
    if not short.is_empty() { regions.push(short) }
    previous = need
  }

  regions
}

fn Region.is_empty(self) -> Bool {
  @widths.last < @widths.first or @heights.last < @heights.first
}
