// A compiled layout. A region's formulas are worked out when they're asked for, since a large
// layout has far more of them than one monitor needs.
import ./collapse { Arrangement, core, shows }
import ./fairness { keeps_fixed_sizes, rules_decide, rules_keep_fixed_sizes }
import ./layout { Axis, Node, declares, has_distinct_names, needed, panes_of }
import ./regions { Region, Screen }
import ./removal { keeps_limits }
import ./solver { Placement, Range, Span, are_in_order }
import ./tabs { Tab }
import ./windows { Frame, Window, are_tidy, fill, spans_of }

pub type Plan { pub readonly arrangements: List<Arrangement>, pub readonly regions: List<Region> }
  claim every region in @regions {
    region.arrangement < @arrangements.size and every axis: Axis {
      needed(@arrangements[region.arrangement].root, axis) <= region.screens(axis).first
    }
  }

  claim every region in @regions { not region.is_empty() }
  claim @arrangements.size > 0 and every screen: Screen {
    if screen.is_possible() {
      (any region in @regions { region.has(screen) })
        == fits(@arrangements[@arrangements.size - 1], screen)
    }
  }

pub spec fn fits(arrangement: Arrangement, screen: Screen) -> Bool {
  needed(arrangement.root, :horizontal) <= screen.width
    and needed(arrangement.root, :vertical) <= screen.height
}

pub fn compile(root: Node) -> Plan {
  claim result.arrangements.size > 0 and result.root() == root
  claim every index, each in result.arrangements {
    each.collapsed.size == index and each.respects_priorities() and each.keeps_panes_of(root)
  }

  claim every each in result.arrangements {
    each.repeats_no_pane() and keeps_limits(each.root, root)
  }

  // Panes collapse one at a time, and on a tie the later one in the file goes first.
  claim every i in 1..result.arrangements.size {
    result.arrangements[i].comes_after(result.arrangements[i - 1])
  }

  // Collapsing leaves the other panes, and the rows and columns around them, as they were declared.
  claim every each in result.arrangements { each.is_what_remains_of(root) }
  claim result.arrangements[result.arrangements.size - 1].is_fully_collapsed()
  claim if has_distinct_names(root) {
    result.arrangements[result.arrangements.size - 1].root == core(root)
  }

  // A screen that some arrangement fits is in exactly one region, and any other is in none.
  claim every screen: Screen {
    if screen.is_possible() {
      result.regions.count(region => region.has(screen))
        == if any each in result.arrangements { fits(each, screen) } { 1 } else { 0 }
    }
  }

  // No screen has more panes collapsed than it takes to make the rest fit.
  claim every region in result.regions {
    every screen: Screen {
      if region.has(screen) {
        every index in 0..region.arrangement { not fits(result.arrangements[index], screen) }
      }
    }
  }

  arrangements = collapse.arrangements(root)
  needs = arrangements.map(each => regions.smallest_screen(each.root))
  Plan { arrangements, regions: regions.divide(needs) }
}

// A screen is in the table if it's at least this wide and this high, and not otherwise.
pub spec fn Plan.starts_at(self, smallest: Screen) -> Bool {
  every screen: Screen {
    if screen.is_possible() {
      (any region in @regions { region.has(screen) }) == screen.holds(smallest)
    }
  }
}

pub fn Plan.smallest_screen(self) -> Screen {
  claim @starts_at(result)

  regions.smallest_screen(@arrangements[@arrangements.size - 1].root)
}

// The layout that was compiled, with every pane visible.
fn Plan.root(self) -> read Node { @arrangements[0].root }

pub fn Plan.arrangement(self, region: Region) -> read Arrangement {
  @arrangements[region.arrangement]
}

// A region's ranges of width or of height. Neither depends on the other.
pub fn Plan.ranges(self, region: Region, axis: Axis) -> List<Range> {
  proved require @regions.has(region)

  // Each of the region's sizes is in exactly one range.
  claim every size: Int {
    result.count(range => range.screens.has(size))
      == if region.screens(axis).has(size) { 1 } else { 0 }
  }

  // Throughout each range, the formulas fill every group to the pixel, and meet every minimum.
  claim every range in result { range.is_sound(@arrangements[region.arrangement].root, axis) }

  // Throughout each range, the sizes follow the weights and the limits, and each node's state is
  // true.
  claim every range in result { range.is_right(@arrangements[region.arrangement].root, axis) }

  // No fixed bar or dock grows while anything along its row or column isn't wholly fixed.
  claim every range in result {
    every size in range.screens.first..=range.screens.last {
      keeps_fixed_sizes(range.root, @arrangements[region.arrangement].root, axis, size)
    }
  } by {
    rules_keep_fixed_sizes(range.root, @arrangements[region.arrangement].root, axis, size)
  }

  // A range ends just before the next size at which a limit takes effect, or with the region.
  claim are_in_order(result)
  claim every range in result {
    range.ends_at_a_limit(@arrangements[region.arrangement].root, axis, region.screens(axis).last)
  }

  solver.solve(@arrangement(region).root, axis, region.screens(axis))
}

// A region's tabs, in the order of collapse. Their hosts are chosen on its largest screen.
pub fn Plan.tabs(self, region: Region) -> List<Tab> {
  proved require @regions.has(region)

  // Each collapsed pane is a tab of a visible one, and has the limits that were declared.
  claim result.map(tab => tab.pane) == @arrangements[region.arrangement].collapsed
  claim every tab in result { shows(@arrangements[region.arrangement].root, tab.host) }
  claim every tab in result { declares(@root(), tab.pane.name, tab.width, tab.height) }

  claim every tab in result { tab.has_the_right_host(@largest_windows(region)) }

  // The windows that the hosts are chosen from are the table's, on the region's largest screen.
  claim every axis: Axis {
    follow_table(@largest_windows(region), @ranges(region, axis), axis, region.screens(axis).last)
  }

  tabs.place(@root(), @arrangement(region).collapsed, @largest_windows(region))
}

// The windows on a region's largest screen. This solves for that size alone, since finding all of
// the region's ranges can take far longer.
fn Plan.largest_windows(self, region: Region) -> List<Window> {
  proved require @regions.has(region)
  claim are_for_panes_of(result, @arrangements[region.arrangement].root)
  claim are_tidy(result, Frame {
    left: 0,
    top: 0,
    right: region.widths.last,
    bottom: region.heights.last,
  })

  claim every axis: Axis {
    follow_table(result, @ranges(region, axis), axis, region.screens(axis).last)
  }

  root = @arrangement(region).root
  screen = Screen { width: region.widths.last, height: region.heights.last }
  across = solver.solve_at(root, :horizontal, screen.width)
  down = solver.solve_at(root, :vertical, screen.height)
  proof is_the_tables(across, @ranges(region, :horizontal), root, :horizontal, screen.width)

  // The heights are the table's for the same reason as the widths.
  proof is_the_tables(down, @ranges(region, :vertical), root, :vertical, screen.height)
  windows.evaluate(root, across, down, screen)
}

// What one screen shows, and the position of its region in the table.
pub data Desktop { screen: Screen, region: Size, windows: List<Window>, tabs: List<Tab> }

pub spec fn Desktop.has(self, name: Text) -> Bool {
  (any window in @windows { window.name == name }) or any tab in @tabs { tab.pane.name == name }
}

pub spec fn Desktop.shows(self, arrangement: Arrangement) -> Bool {
  @tabs.map(tab => tab.pane) == arrangement.collapsed
    and (every tab in @tabs { shows(arrangement.root, tab.host) })
    and are_for_panes_of(@windows, arrangement.root)
}

// There's a window for each of the tree's panes, in order, with that pane's limits.
spec fn are_for_panes_of(all: [Window], root: Node) -> Bool {
  all.map(window => window.name) == panes_of(root).map(pane => pane.name)
    and every window in all { declares(root, window.name, window.width, window.height) }
}

// Along this axis, the windows are where the formulas put them, in the range that has this size.
pub spec fn follow_table(all: [Window], ranges: [Range], axis: Axis, size: Int) -> Bool {
  every range in ranges {
    if range.screens.has(size) { spans_of(all, axis) == range.root.pane_spans(size) }
  }
}

// Formulas that follow the rules at one size give what the table gives there.
proof fn is_the_tables(placement: Placement, ranges: [Range], root: Node, axis: Axis, size: Int) {
  require placement.is_right_for(root, axis, size)
  require every range in ranges { range.is_right(root, axis) }
  claim every range in ranges {
    if range.screens.has(size) { placement.pane_spans(size) == range.root.pane_spans(size) }
  } by {
    rules_decide(placement, range.root, root, axis, size)
  }
}

// Looks the screen up in the table, and evaluates its formulas. Returns none if it's too small.
pub fn Plan.desktop(self, screen: Screen) -> Desktop? {
  claim (result is none) == not any region in @regions { region.has(screen) }

  // It shows the arrangement of the screen's region, with the limits that were declared.
  claim if result is some(desktop) {
    desktop.screen == screen
      and desktop.region < @regions.size
      and @regions[desktop.region].has(screen)
      and desktop.shows(@arrangements[@regions[desktop.region].arrangement])
  }

  // Its tabs are the region's, which the table prints.
  claim if result is some(desktop) { desktop.tabs == @tabs(@regions[desktop.region]) }

  // A tab is in the pane that its `host=` names, whenever that pane is on this screen.
  claim if result is some(desktop) {
    every tab in desktop.tabs { tab.has_its_wish_if_visible(desktop.windows) }
  }

  // Every window is on the screen and has its minimum size, and no two overlap.
  claim if result is some(desktop) {
    are_tidy(desktop.windows, Frame { left: 0, top: 0, right: screen.width, bottom: screen.height })
  }

  // The windows and the declared gaps fill the screen, and each row and column, to the pixel.
  claim if result is some(desktop) {
    root = @arrangements[@regions[desktop.region].arrangement].root
    every axis: Axis {
      fill(spans_of(desktop.windows, axis), root, axis, Span { start: 0, end: screen.size(axis) })
    }
  }

  // Each edge of each window is what the table's formula gives, in the range that has this screen.
  claim if result is some(desktop) {
    every axis: Axis {
      follow_table(
        desktop.windows,
        @ranges(@regions[desktop.region], axis),
        axis,
        screen.size(axis),
      )
    }
  }

  index = try @regions.find_where(region => region.has(screen))
  region = @regions[index]
  arrangement = @arrangement(region)
  across = @range_at(region, :horizontal, screen.width)
  down = @range_at(region, :vertical, screen.height)
  proof is_the_tables(
    across.root,
    @ranges(region, :horizontal),
    arrangement.root,
    :horizontal,
    screen.width,
  )
  proof is_the_tables(
    down.root,
    @ranges(region, :vertical),
    arrangement.root,
    :vertical,
    screen.height,
  )
  Desktop {
    screen,
    region: index,
    windows: windows.evaluate(arrangement.root, across.root, down.root, screen),
    tabs: @tabs(region),
  }
}

fn Plan.range_at(self, region: Region, axis: Axis, size: Int) -> Range {
  proved require @regions.has(region)
  claim @ranges(region, axis).has(result)
  claim result.screens.has(size) and result.is_sound(@arrangements[region.arrangement].root, axis)

  @ranges(region, axis).first_where(range => range.screens.has(size))
    else panic("a region's ranges cover it")
}
