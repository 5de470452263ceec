// Chooses the visible pane that each collapsed pane is a tab of.
import ./layout { Limits, Node, Pane, declares }
import ./windows { Rectangle, Window }

// A collapsed pane with its own limits, and the name of the visible pane whose rectangle it shares.
pub data Tab { pane: Pane, width: Limits, height: Limits, host: Text }

spec fn Tab.room_in(self, area: Rectangle) -> Int {
  min(area.right - area.left, @width.min) * min(area.bottom - area.top, @height.min)
}

spec fn Tab.fits_in(self, area: Rectangle) -> Bool {
  area.right - area.left >= @width.min and area.bottom - area.top >= @height.min
}

// The host is one of the windows, and none of them offers more room.
spec fn Tab.has_most_room(self, all: [Window]) -> Bool {
  any host in all {
    host.name == @host and every other in all { @room_in(other.area) <= @room_in(host.area) }
  }
}

// The host is one of the windows. It's the one that was wished for if that's among them, and
// otherwise the roomiest, which has room for the tab's minimum if any has.
pub spec fn Tab.has_the_right_host(self, all: [Window]) -> Bool {
  (any window in all { window.name == @host })
    and @has_its_wish_if_visible(all)
    and (@pane.wish?.value == @host or (@has_most_room(all) and @fits_if_it_can(all)))
}

// If the pane that its `host=` names is one of the windows, then that's its host.
pub spec fn Tab.has_its_wish_if_visible(self, all: [Window]) -> Bool {
  every window in all {
    if @pane.wish?.value == window.name { @host == window.name }
  }
}

// If any of the windows has room for the tab's minimum, then its host has.
spec fn Tab.fits_if_it_can(self, all: [Window]) -> Bool {
  if any window in all { @fits_in(window.area) } {
    any host in all { host.name == @host and @fits_in(host.area) }
  } else {
    true
  }
}

// A pane's place in the whole layout. `path` says which child to take in each group, from the root
// down, so the more that two paths start with in common, the further in is the group that has both.
data Site { pane: Pane, width: Limits, height: Limits, path: List<Int> }

data Candidate { area: Rectangle, site: read Site }

// Gives each collapsed pane to the window that it wishes for, or failing that, to the one that
// offers it the most room. A tie goes to the innermost group around the tab, then to the most
// important pane, and then to the first of `windows`.
pub fn place(whole: Node, collapsed: [Pane], windows: [Window]) -> List<Tab> {
  proved require every window in windows { window.has_its_minimum() }
  claim result.map(tab => tab.pane) == collapsed
  claim every tab in result { declares(whole, tab.pane.name, tab.width, tab.height) }
  claim every tab in result { tab.has_the_right_host(windows) }

  sites = Map.of(sites_in(whole, []), site => (copy site.pane.name, site))
  candidates = windows.map(window => Candidate { area: window.area, site: sites[window.name] })
  collapsed.map(pane => {
    site = sites[pane.name]
    best = candidates.max_by(
      each => (
        site.room_in(each.area),
        site.path.common_prefix(each.site.path).size,
        each.site.pane.importance(),
      )
    ) else panic("the last pane stays visible")

    wished = candidates.first_where(each => pane.wish?.value == each.site.pane.name)
    spec usual = Tab { pane, width: site.width, height: site.height, host: best.site.pane.name }
    prove usual.has_most_room(windows) and usual.fits_if_it_can(windows)
    Tab { pane, width: site.width, height: site.height, host: (wished else best).site.pane.name }
  })
}

// How many pixels of the pane's minimum rectangle fit in this area.
fn Site.room_in(self, area: Rectangle) -> Int {
  min(area.width(), @width.min) * min(area.height(), @height.min)
}

fn sites_in(node: Node, path: [Int]) -> List<Site> {
  claim every site in result { declares(node, site.pane.name, site.width, site.height) }

  match node.content {
    :pane(pane) => [Site { pane, width: node.width, height: node.height, path: copy path }]
    :group(group) => {
      var all = List<Site>()
      for index, child in group.children { all.append(sites_in(child, path + [index])) }
      all
    }
  }
}
