// Spreads a layout over a desk, without the monitors that are too small for their panes.
import ./desk { Desk, DeskMonitor }
import ./homes { Plugged }
import ./layout { Node }
import ./plan { Desktop, Plan }
import ./regions { Screen }

// A monitor that's too small, and the smallest screen that its share would fit on.
pub data Misfit { monitor: DeskMonitor, need: Screen }

// A share's table, and what that gives for its monitor, measured from the monitor's own corner.
pub data Solution { plan: Plan, desktop: Desktop }

// There's no solution for a monitor that's empty or dropped.
pub data Share { monitor: DeskMonitor, solution: Solution? }

// The monitors to treat as unplugged, in the order in which they're dropped.
pub fn too_small(root: Node, desk: Desk) -> List<Misfit> {
  var dropped = List<Misfit>()

  // Each is looked at afresh. One that gains a pane may stop fitting, or it may start to, since the
  // pane that had to stay can then collapse.
  while last_misfit(root, desk, plugged_in(desk, dropped)) is some(misfit) { dropped.push(misfit) }

  dropped
}

fn plugged_in(desk: Desk, dropped: [Misfit]) -> Plugged {
  var names = Set.of(desk.monitors.map(monitor => monitor.name))
  for misfit in dropped { names.swap_remove(misfit.monitor.name) }
  Plugged { main: desk.monitors[0].name, names }
}

// This leaves out the main monitor, which is never dropped.
fn last_misfit(root: Node, desk: Desk, plugged: Plugged) -> Misfit? {
  for monitor in reverse desk.monitors[1..] {
    if not plugged.names.has(monitor.name) { continue }
    share = plugged.share(root, monitor.name) else continue
    need = plan.compile(share).smallest_screen()
    if monitor.screen.width < need.width or monitor.screen.height < need.height {
      return Misfit { monitor, need }
    }
  }

  none
}

// Each monitor's share, in the desk's order. If `dropped` is what `too_small` returned, only the
// main monitor can fail.
pub fn shares(root: Node, desk: Desk, dropped: [Misfit]) -> List<Share> fails Misfit {
  plugged = plugged_in(desk, dropped)
  desk.monitors.map(monitor => solve(monitor, plugged.share(root, monitor.name)))
}

fn solve(monitor: DeskMonitor, share: Node?) -> Share fails Misfit {
  root = share else return Share { monitor, solution: none }
  compiled = plan.compile(root)
  desktop = compiled.desktop(monitor.screen)
    else fail Misfit { monitor, need: compiled.smallest_screen() }
  Share { monitor, solution: Solution { plan: compiled, desktop } }
}
