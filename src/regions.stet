// Divides the screen sizes among the arrangements. A screen gets the first arrangement that fits.
import ./layout { Axis, Interval, Node, max_pixels, needed }

pub data Screen { width: Int, height: Int }

pub fn Screen.text(self) -> Text { "{@width}x{@height}" }

pub spec fn Screen.holds(self, need: Screen) -> Bool {
  @width >= need.width and @height >= need.height
}

pub spec fn Screen.size(self, axis: Axis) -> Int {
  match axis {
    :horizontal => @width
    :vertical => @height
  }
}

pub spec fn Screen.is_possible(self) -> Bool { @width <= max_pixels and @height <= max_pixels }

// The smallest screen that this tree fits on.
pub fn smallest_screen(root: Node) -> Screen {
  claim result.width == needed(root, :horizontal) and result.height == needed(root, :vertical)

  Screen { width: root.extent(:horizontal).min, height: root.extent(:vertical).min }
}

// A rectangle of screen sizes, and the position of the arrangement that they all get.
pub data Region { widths: Interval, heights: Interval, arrangement: Size }

pub fn Region.has(self, screen: Screen) -> Bool {
  @widths.has(screen.width) and @heights.has(screen.height)
}

pub fn Region.screens(self, axis: Axis) -> Interval {
  match axis {
    :horizontal => @widths
    :vertical => @heights
  }
}

// The region's arrangement fits on its smallest screen, and no earlier one fits on its largest.
pub spec fn Region.is_for_first_fit(self, needs: [Screen]) -> Bool {
  @arrangement < needs.size
    and @widths.first >= needs[@arrangement].width
    and @heights.first >= needs[@arrangement].height
    and every i in 0..@arrangement {
      @widths.last < needs[i].width or @heights.last < needs[i].height
    }
}

// `needs` has each arrangement's smallest screen. None needs more than the one before it.
pub fn divide(needs: [Screen]) -> List<Region> {
  proved require every j in 0..needs.size {
    every i in 0..j { needs[i].holds(needs[j]) }
  }

  // A screen that some arrangement fits is in exactly one region, and any other is in none.
  claim every screen: Screen {
    if screen.is_possible() {
      result.count(region => region.has(screen))
        == if needs.size > 0 and screen.holds(needs[needs.size - 1]) { 1 } else { 0 }
    }
  }

  claim every region in result { region.is_for_first_fit(needs) and not region.is_empty() }

  var regions = List<Region>(), previous = Screen { width: max_pixels + 1, height: max_pixels + 1 }
  for arrangement, need in needs {
    invariant previous
      == if arrangement == 0 {
        Screen { width: max_pixels + 1, height: max_pixels + 1 }
      } else {
        needs[arrangement - 1]
      }

    invariant every screen: Screen {
      if screen.is_possible() {
        regions.count(region => region.has(screen)) == if screen.holds(previous) { 1 } else { 0 }
      }
    }

    invariant every region in regions { region.is_for_first_fit(needs) and not region.is_empty() }

    // The sizes that fit this arrangement and not the previous one make an L. One arm is too narrow
    // for the previous one, and the other is wide enough but too short.
    narrow = Region {
      widths: Interval { first: need.width, last: min(previous.width - 1, max_pixels) },
      heights: Interval { first: need.height, last: max_pixels },
      arrangement,
    }

    short = Region {
      widths: Interval { first: previous.width, last: max_pixels },
      heights: Interval { first: need.height, last: min(previous.height - 1, max_pixels) },
      arrangement,
    }

    if not narrow.is_empty() { regions.push(narrow) }
    if not short.is_empty() { regions.push(short) }
    previous = need
  }

  regions
}

pub fn Region.is_empty(self) -> Bool {
  @widths.last < @widths.first or @heights.last < @heights.first
}
