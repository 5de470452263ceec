// Lists where each pane is on the desk, for a script that moves the windows.
import ./layout { Node }
import ./spreading { Share }
import ./windows { Rectangle }

// `area` includes the monitor's position. A tab has a host, and that host's area.
pub data Spot { pane: Text, monitor: Text, area: Rectangle, host: Text? }

// A spot for each pane, in the order of the file.
pub fn locate(whole: Node, shares: [Share]) -> List<Spot> {
  by_pane = Map.of(shares.flat_map(share => spots_on(share)), spot => (copy spot.pane, spot))
  whole.panes().map(pane => by_pane[pane.name])
}

fn spots_on(share: Share) -> List<Spot> {
  solution = share.solution else return []
  visible = solution.desktop.windows.map(window => {
    area = share.monitor.on_desk(window.area)
    Spot { pane: window.name, monitor: share.monitor.name, area, host: none }
  })

  tabs = solution.desktop.tabs.map(tab => {
    host = visible.first_where(spot => spot.pane == tab.host) else panic("a tab's host is visible")
    Spot { ..copy host, pane: tab.pane.name, host: tab.host }
  })

  visible + tabs
}

pub fn Spot.line(self) -> Text {
  figures = "{@area.left} {@area.top} {@area.width()} {@area.height()}"
  remark = if @host is some(host) { " tab {host}" } else { "" }
  "{@pane} {@monitor} {figures}{remark}\n"
}
