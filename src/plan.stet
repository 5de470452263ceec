// A compiled layout. A region's formulas are worked out when they're asked for, since a large
// layout has far more of them than one monitor needs.
import ./collapse { Arrangement, Tab }
import ./layout { Axis, Node }
import ./regions { Region, Screen }
import ./solver { Range }
import ./windows { Window }

pub type Plan { pub readonly arrangements: List<Arrangement>, pub readonly regions: List<Region> }

pub fn compile(root: Node) -> Plan {
  arrangements = collapse.arrangements(root)
  needs = arrangements.map(each => regions.smallest_screen(each.root))
  Plan { arrangements, regions: regions.divide(needs) }
}

// A screen is supported if it's at least this wide and this high.
pub fn Plan.smallest_screen(self) -> Screen {
  regions.smallest_screen(@arrangements[@arrangements.size - 1].root)
}

pub fn Plan.arrangement(self, region: Region) -> read Arrangement {
  @arrangements[region.arrangement]
}

// A region's ranges of width or of height. Neither depends on the other.
pub fn Plan.ranges(self, region: Region, axis: Axis) -> List<Range> {
  solver.solve(@arrangement(region).root, axis, region.screens(axis))
}

// What one screen shows, and the position of its region in the table.
pub data Desktop { screen: Screen, region: Size, windows: List<Window>, tabs: List<Tab> }

// Looks the screen up in the table, and evaluates its formulas. Returns none if it's too small.
pub fn Plan.desktop(self, screen: Screen) -> Desktop? {
  index = try @regions.find_where(region => region.has(screen))
  region = @regions[index]
  arrangement = @arrangement(region)
  across = @range_at(region, :horizontal, screen.width)
  down = @range_at(region, :vertical, screen.height)
  Desktop {
    screen,
    region: index,
    windows: windows.evaluate(arrangement.root, across.root, down.root, screen),
    tabs: arrangement.tabs,
  }
}

fn Plan.range_at(self, region: Region, axis: Axis, size: Int) -> Range {
  @ranges(region, axis).first_where(range => range.screens.has(size))
    else panic("a region's ranges cover it")
}
