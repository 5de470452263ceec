// Chooses the visible pane that each collapsed pane is a tab of.
import ./layout { Limits, Node, Pane, declares }
import ./windows { Rectangle, Window }

// A collapsed pane with its own limits, and the name of the visible pane whose rectangle it shares.
pub data Tab { pane: Pane, width: Limits, height: Limits, host: Text }

// A pane's place in the whole layout. `path` says which child to take in each group, from the root
// down, so the more that two paths start with in common, the further in is the group that has both.
data Site { pane: Pane, width: Limits, height: Limits, path: List<Int> }

data Candidate { area: Rectangle, site: read Site }

// Gives each collapsed pane to the window that offers it the most room. A tie goes to the innermost
// group around the tab, then to the most important pane, and then to the first of `windows`.
pub fn place(whole: Node, collapsed: [Pane], windows: [Window]) -> List<Tab> {
  sites = Map.of(sites_in(whole, []), site => (copy site.pane.name, site))
  candidates = windows.map(window => Candidate { area: window.area, site: sites[window.name] })
  collapsed.map(pane => {
    site = sites[pane.name]
    best = candidates.max_by(
      each => (
        site.room_in(each.area),
        site.path.common_prefix(each.site.path).size,
        each.site.pane.importance(),
      )
    ) else panic("the last pane stays visible")

    Tab { pane, width: site.width, height: site.height, host: best.site.pane.name }
  })
}

// How many pixels of the pane's minimum rectangle fit in this area.
fn Site.room_in(self, area: Rectangle) -> Int {
  min(area.width(), @width.min) * min(area.height(), @height.min)
}

fn sites_in(node: Node, path: [Int]) -> List<Site> {
  match node.content {
    :pane(pane) => [Site { pane, width: node.width, height: node.height, path: copy path }]
    :group(group) => {
      var all = List<Site>()
      for index, child in group.children { all.append(sites_in(child, path + [index])) }
      all
    }
  }
}
