// A compiled layout. A region's formulas are worked out when they're asked for, since a large
// layout has far more of them than one monitor needs.
import ./collapse { Arrangement }
import ./layout { Axis, Node }
import ./regions { Region, Screen }
import ./solver { Range }

pub type Plan { pub readonly arrangements: List<Arrangement>, pub readonly regions: List<Region> }

pub fn compile(root: Node) -> Plan {
  arrangements = collapse.arrangements(root)
  needs = arrangements.map(each => regions.smallest_screen(each.root))
  Plan { arrangements, regions: regions.divide(needs) }
}

// A screen is supported if it's at least this wide and this high.
pub fn Plan.smallest_screen(self) -> Screen {
  regions.smallest_screen(@arrangements[@arrangements.size - 1].root)
}

pub fn Plan.arrangement(self, region: Region) -> read Arrangement {
  @arrangements[region.arrangement]
}

// A region's ranges of width or of height. Neither depends on the other.
pub fn Plan.ranges(self, region: Region, axis: Axis) -> List<Range> {
  solver.solve(@arrangement(region).root, axis, region.screens(axis))
}
