// Lists where each pane is on the desk, for a script that moves the windows.
part proofs/spots

import ./layout { Node, has_distinct_names, panes_of }
import ./spreading { Share, are_sound }
import ./windows { Rectangle, Window }

// `area` includes the monitor's position. A tab has a host, and that host's area.
pub data Spot { pane: Text, monitor: Text, area: Rectangle, host: Text? }

// It's one of the share's windows, or one of its tabs with the host's window.
spec fn Spot.is_from(self, share: Share) -> Bool {
  solution = share.solution else return false
  desktop = solution.desktop
  @monitor == share.monitor.name
    and (any window in desktop.windows { @is_moved(window, share.monitor.x, share.monitor.y) })
    and (@host is none or any tab in desktop.tabs { tab.pane.name == @pane and @host == tab.host })
}

spec fn Spot.is_moved(self, window: Window, x: Int, y: Int) -> Bool {
  window.name == (@host else @pane)
    and @area.left == window.area.left + x
    and @area.right == window.area.right + x
    and @area.top == window.area.top + y
    and @area.bottom == window.area.bottom + y
}

// A spot for each pane, in the order of the file.
pub fn locate(whole: Node, shares: [Share]) -> List<Spot> {
  proved require are_sound(shares), has_distinct_names(whole)
  claim result.map(spot => spot.pane) == panes_of(whole).map(pane => pane.name)

  // Each is what its monitor's table gives, moved by that monitor's position, and lies within it.
  claim every spot in result {
    any share in shares {
      spot.is_from(share) and share.monitor.frame().contains(spot.area)
    }
  }

  // No two windows overlap, on one monitor or across the desk.
  claim every j in 0..result.size {
    every i in 0..j {
      if result[i].host is none and result[j].host is none {
        result[i].area.is_apart_from(result[j].area)
      }
    }
  }

  by_pane = Map.of(shares.flat_map(share => spots_on(share)), spot => (copy spot.pane, spot))
  all = whole.panes().map(pane => by_pane[pane.name])
  proof stay_apart(all, shares)
  all
}

fn spots_on(share: Share) -> List<Spot> {
  claim every spot in result { spot.is_from(share) }

  solution = share.solution else return []
  visible = solution.desktop.windows.map(window => {
    area = share.monitor.on_desk(window.area)
    Spot { pane: window.name, monitor: share.monitor.name, area, host: none }
  })

  tabs = solution.desktop.tabs.map(tab => {
    host = visible.first_where(spot => spot.pane == tab.host) else panic("a tab's host is visible")
    Spot { ..copy host, pane: tab.pane.name, host: tab.host }
  })

  visible + tabs
}

pub fn Spot.line(self) -> Text {
  figures = "{@area.left} {@area.top} {@area.width()} {@area.height()}"
  remark = if @host is some(host) { " tab {host}" } else { "" }
  "{@pane} {@monitor} {figures}{remark}\n"
}
