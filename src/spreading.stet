// Spreads a layout over a desk. A monitor that's too small for its panes is dropped, except for the
// main one, whose panes may move.
part proofs/spreading, proofs/moves

import ./collapse { Arrangement, core, foremost, lasts, shows }
import ./desk { Desk, DeskMonitor, are_separate }
import ./homes { Home, Plugged, each_pane_has_a_home, panes_on }
import ./layout { Limits, Node, Pane, declares, has_distinct_names, is_among, needed, panes_of }
import ./plan { Desktop, Plan }
import ./regions { Screen }
import ./removal { less, remainder, remaining_panes }
import ./windows { Frame, are_tidy }

// A monitor that's too small, and the smallest screen that its share would fit on.
pub data Misfit { monitor: DeskMonitor, need: Screen }

spec fn Misfit.is_true(self) -> Bool { not @monitor.screen.holds(@need) }

// A share's table, and what that gives for its monitor, measured from the monitor's own corner.
pub data Solution { plan: Plan, desktop: Desktop }

// There's no solution for a monitor that's empty or dropped.
pub data Share { monitor: DeskMonitor, solution: Solution? }

// The pane is on this monitor, as a window or as a tab.
pub spec fn Share.has(self, name: Text) -> Bool {
  @solution is some(solution) and solution.desktop.has(name)
}

spec fn Share.has_just(self, panes: [Pane]) -> Bool {
  every name: Text { @has(name) == is_among(name, panes) }
}

// Its windows are on the monitor and don't overlap, and each tab's host is one of them.
pub spec fn Share.is_tidy(self) -> Bool {
  solution = @solution else return true
  (screen, desktop) = (@monitor.screen, solution.desktop)
  are_tidy(desktop.windows, Frame { left: 0, top: 0, right: screen.width, bottom: screen.height })
    and every tab in desktop.tabs {
      any window in desktop.windows { window.name == tab.host }
    }
}

pub spec fn are_sound(all: [Share]) -> Bool {
  are_separate(all.map(share => share.monitor)) and every share in all { share.is_tidy() }
}

// The screen is large enough for the share, once that has collapsed as far as it can.
spec fn can_hold(screen: Screen, share: Node?) -> Bool {
  root = share else return true
  core(root) is some(least)
    and needed(least, :horizontal) <= screen.width
    and needed(least, :vertical) <= screen.height
}

spec fn holds_its_share(monitor: DeskMonitor, plugged: Plugged, root: Node) -> Bool {
  opaque
  can_hold(monitor.screen, remainder(root, plugged.others(root, monitor.name)))
}

// The monitors to treat as unplugged, in the order in which they're dropped.
pub fn too_small(root: Node, desk: Desk) -> List<Misfit> {
  proved require has_distinct_names(root)
  claim every each in result { each.is_true() and desk.monitors[1..].has(each.monitor) }
  claim every monitor in desk.monitors[1..] {
    holds_its_share(monitor, plugged_in(desk, result), root)
  } by {
    unplugged_is_empty(root, plugged_in(desk, result), monitor.name)
  }

  var dropped = List<Misfit>()

  // Each is looked at afresh. One that gains a pane may stop fitting, or it may start to, since the
  // pane that had to stay can then collapse.
  while last_misfit(root, desk, plugged_in(desk, dropped)) is some(misfit) { dropped.push(misfit) }

  dropped
}

fn plugged_in(desk: Desk, dropped: [Misfit]) -> Plugged {
  claim result.main == desk.monitors[0].name and result.moved.is_empty()
  claim every name: Text {
    result.names.has(name)
      == ((any monitor in desk.monitors { monitor.name == name })
        and every misfit in dropped { misfit.monitor.name != name })
  }

  var names = Set.of(desk.monitors.map(monitor => monitor.name))
  for misfit in dropped { names.swap_remove(misfit.monitor.name) }
  Plugged { main: desk.monitors[0].name, names }
}

// This leaves out the main monitor, which is never dropped.
fn last_misfit(root: Node, desk: Desk, plugged: Plugged) -> Misfit? {
  proved require has_distinct_names(root)
  claim if result is some(misfit) { misfit.is_true() and desk.monitors[1..].has(misfit.monitor) }
  claim every monitor in desk.monitors[1..] {
    if result is none and plugged.names.has(monitor.name) {
      holds_its_share(monitor, plugged, root)
    }
  }

  for at, monitor in reverse desk.monitors[1..] {
    invariant every later in desk.monitors[1..][at..] {
      if plugged.names.has(later.name) { holds_its_share(later, plugged, root) }
    }

    if not plugged.names.has(monitor.name) { continue }
    share = plugged.share(root, monitor.name) else continue
    need = collapse.need_when_collapsed(share)
    if is_too_small(monitor.screen, need) { return Misfit { monitor, need } }
  }

  none
}

fn is_too_small(screen: Screen, need: Screen) -> Bool {
  screen.width < need.width or screen.height < need.height
}

// The panes that leave the main monitor, in order, each with the monitor that it goes to. They join
// the layout's most important pane, where they can always collapse, so that monitor still fits.
pub fn moves(root: Node, desk: Desk, dropped: [Misfit]) -> Map<Text, Text> {
  proved require has_distinct_names(root)
  claim every _, name in result {
    any monitor in desk.monitors { monitor.name == name }
  }

  // If the main monitor could hold the whole layout, it then holds its share.
  claim if can_hold(desk.monitors[0].screen, root) {
    holds_its_share(desk.monitors[0], plugged_in(desk, dropped).after(result), root)
  }

  // Nothing moves if it holds its share already.
  claim if holds_its_share(desk.monitors[0], plugged_in(desk, dropped), root) { result.is_empty() }

  // No move makes another monitor too small.
  claim every monitor in desk.monitors[1..] {
    if holds_its_share(monitor, plugged_in(desk, dropped), root) {
      holds_its_share(monitor, plugged_in(desk, dropped).after(result), root)
    }
  }

  var plugged = plugged_in(desk, dropped)
  spec before = plugged
  (main, first) = (desk.monitors[0], collapse.most_important(root))
  refuge = desk.monitors.first_where(
    monitor => plugged.share(root, monitor.name) is some(share) and share.panes().has(first)
  ) else panic("every pane goes to a monitor")
  prove before.homes(root, main.name).has(Home { pane: first, monitor: refuge.name })
  proof lasting_share_fits(root, before, main, first)
  prove identical(before, before.after(before.moved))
  if refuge.name == main.name { return plugged.moved }
  while plugged.share(root, main.name) is some(share) and next_to_move(share, main) is some(pane) {
    invariant plugged.main == before.main and identical(plugged.names, before.names)
    invariant every _, name in plugged.moved { name == refuge.name }
    invariant are_from_main(plugged.moved, before, root)
    invariant if holds_its_share(main, before, root) { identical(plugged, before) }

    proof is_from_main(root, before, plugged, pane)
    plugged.moved[pane.name] = refuge.name
  }

  proof lasting_share_fits(root, plugged, main, first)
  proof panes_are_at_home(root, plugged, main.name)
  prove holds_its_share(main, plugged, root)
    or foremost(panes_at(root, plugged, main.name))?.priority is none
  prove every monitor in desk.monitors[1..] {
    if holds_its_share(monitor, before, root) { holds_its_share(monitor, plugged, root) }
  } by {
    still_fits(root, before, plugged, first, refuge.name, monitor)
  }

  prove identical(plugged, before.after(plugged.moved))
  plugged.moved
}

// A share that's too large gives up its most important pane, but only if all of its panes have a
// priority, which they do if that one has.
fn next_to_move(share: Node, main: DeskMonitor) -> Pane? {
  proved require has_distinct_names(share)
  claim if result is some(pane) {
    pane == foremost(panes_of(share)) and pane.priority is not none
  }

  claim (result is none)
    == (foremost(panes_of(share))?.priority is none or can_hold(main.screen, share))

  pane = collapse.most_important(share)
  if pane.priority is none { return none }
  if is_too_small(main.screen, collapse.need_when_collapsed(share)) { pane } else { none }
}

// Each monitor's share, in the desk's order. If `dropped` and `moved` are what `too_small` and
// `moves` returned, only the main monitor can fail.
pub fn shares(root: Node, desk: Desk, dropped: [Misfit], moved: Map<Text, Text>) -> List<Share>
    fails Misfit {
  proved require has_distinct_names(root)
  proved require every _, name in moved {
    any monitor in desk.monitors { monitor.name == name }
  }

  claim if succeeds {
    result.map(share => share.monitor) == desk.monitors and are_sound(result)
  }

  // Each pane is on just the monitor that it goes to, and so on exactly one.
  claim if succeeds {
    every home in plugged_in(desk, dropped).after(moved).homes(root, desk.monitors[0].name) {
      every share in result {
        share.has(home.pane.name) == (share.monitor.name == home.monitor)
      }
    }
  }

  claim if succeeds {
    every pane in panes_of(root) { result.count(share => share.has(pane.name)) == 1 }
  }

  // Each share is solved as if it were a whole layout.
  claim if succeeds {
    every share in result {
      share == solve(
        share.monitor,
        plugged_in(desk, dropped).after(moved).share(root, share.monitor.name),
      )
    }
  }

  // It only fails if some monitor is too small for its share.
  claim succeeds == every monitor in desk.monitors {
    holds_its_share(monitor, plugged_in(desk, dropped).after(moved), root)
  }

  // A single monitor gets the whole layout, whatever its panes ask for.
  claim if succeeds and desk.monitors.size == 1 { result[0] == solve(desk.monitors[0], root) }

  plugged = plugged_in(desk, dropped).after(moved)
  all = desk.monitors.map(monitor => solve(monitor, plugged.share(root, monitor.name)))
  spec homes = plugged.homes(root, plugged.main)
  proof each_pane_has_a_home(plugged, root, plugged.main)

  proof each_is_at_home(all, homes, panes_of(root))
  all
}

// A layout that can be placed on the main monitor alone can be placed on any desk that has it,
// since each monitor holds its share, which is all that `shares` needs.
pub proof fn more_monitors_refuse_nothing(root: Node, desk: Desk) {
  require has_distinct_names(root)
  claim if solve(desk.monitors[0], root) returns _ {
    if too_small(root, desk) returns dropped {
      if moves(root, desk, dropped) returns moved {
        if plugged_in(desk, dropped) returns plugged {
          every monitor in desk.monitors { holds_its_share(monitor, plugged.after(moved), root) }
        }
      }
    }
  }
}

fn solve(monitor: DeskMonitor, share: Node?) -> Share fails Misfit {
  claim if succeeds { result.monitor == monitor and result.is_tidy() }
  claim if succeeds { result.has_just(remaining_panes(share)) }
  claim if share is some(root) and has_distinct_names(root) and monitor.screen.is_possible() {
    succeeds == can_hold(monitor.screen, root)
  }

  claim if share is some(root) {
    whole = plan.compile(root)
    match whole.desktop(monitor.screen) {
      some(desktop) => succeeds and result.solution == Solution { plan: whole, desktop }
      none => fails
    }
  } else {
    succeeds and result.solution is none
  }

  root = share else return Share { monitor, solution: none }
  compiled = plan.compile(root)
  desktop = compiled.desktop(monitor.screen)
    else fail Misfit { monitor, need: compiled.smallest_screen() }
  proof has_just_its_panes(
    desktop,
    compiled.arrangements[compiled.regions[desktop.region].arrangement],
    root,
  )
  Share { monitor, solution: Solution { plan: compiled, desktop } }
}
