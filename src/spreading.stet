// Spreads a layout over a desk. A monitor that's too small for its panes is dropped, except for the
// main one, whose panes may move.
part proofs/spreading, proofs/moves

import ./collapse { Arrangement, core, foremost, lasts, shows }
import ./desk { Desk, DeskMonitor, are_separate }
import ./homes { Homes, Plugged, each_pane_has_a_choice, only_its_own_remain }
import ./layout { Limits, Node, Pane, declares, has_distinct_names, is_among, needed, panes_of }
import ./plan { Desktop, Plan }
import ./regions { Screen }
import ./removal { less, remainder, remaining_panes }
import ./windows { Frame, are_tidy }

// A monitor that's too small, and the smallest screen that its share would fit on.
pub data Misfit { monitor: DeskMonitor, need: Screen }

spec fn Misfit.is_true(self) -> Bool { not @monitor.screen.holds(@need) }

// A share's table, and what that gives for its monitor, measured from the monitor's own corner.
pub data Solution { plan: Plan, desktop: Desktop }

// There's no solution for a monitor that's empty or dropped.
pub data Share { monitor: DeskMonitor, solution: Solution? }

// What came of spreading a layout over a desk.
pub data Spread {
  dropped: List<Misfit>,   // The monitors that were dropped, in order.
  plugged: Plugged,        // The monitors that are left.
  moved: Map<Text, Text>,  // The panes that left the main monitor, in order, and where to.
  homes: Homes,            // Where every pane is in the end.
  outcome: Outcome,
}

// Each monitor's share, in the desk's order, unless the main monitor is too small for its own.
pub type Outcome = placed(List<Share>) | refused(Misfit)

// The pane is on this monitor, as a window or as a tab.
pub spec fn Share.has(self, name: Text) -> Bool {
  @solution is some(solution) and solution.desktop.has(name)
}

spec fn Share.has_just(self, panes: [Pane]) -> Bool {
  every name: Text { @has(name) == is_among(name, panes) }
}

// Its windows are on the monitor and don't overlap, and each tab's host is one of them.
pub spec fn Share.is_tidy(self) -> Bool {
  solution = @solution else return true
  (screen, desktop) = (@monitor.screen, solution.desktop)
  are_tidy(desktop.windows, Frame { left: 0, top: 0, right: screen.width, bottom: screen.height })
    and every tab in desktop.tabs {
      any window in desktop.windows { window.name == tab.host }
    }
}

pub spec fn are_sound(all: [Share]) -> Bool {
  are_separate(all.map(share => share.monitor)) and every share in all { share.is_tidy() }
}

// The screen is large enough for the share, once that has collapsed as far as it can.
spec fn can_hold(screen: Screen, share: Node?) -> Bool {
  root = share else return true
  core(root) is some(least)
    and needed(least, :horizontal) <= screen.width
    and needed(least, :vertical) <= screen.height
}

spec fn holds_its_share(monitor: DeskMonitor, homes: Homes, root: Node) -> Bool {
  opaque
  can_hold(monitor.screen, remainder(root, homes.panes_not_on(root, monitor.name)))
}

// What's plugged in is the desk less the monitors that were dropped.
spec fn is_desk_less(plugged: Plugged, desk: Desk, dropped: [Misfit]) -> Bool {
  plugged.main == desk.monitors[0].name and every name: Text {
    plugged.names.has(name)
      == ((any monitor in desk.monitors { monitor.name == name })
        and every misfit in dropped { misfit.monitor.name != name })
  }
}

spec fn are_on_desk(homes: Homes, root: Node, desk: Desk) -> Bool {
  every pane in panes_of(root) {
    any monitor in desk.monitors { homes.of(pane) == monitor.name }
  }
}

// Each pane is on just the monitor that's its home, and so on exactly one.
spec fn have_each_pane_once(all: [Share], homes: Homes, root: Node) -> Bool {
  every pane in panes_of(root) {
    (every share in all {
      share.has(pane.name) == (homes.of(pane) == share.monitor.name)
    }) and all.count(share => share.has(pane.name)) == 1
  }
}

// Drops the monitors that are too small, moves the panes that the main one is too small for, and
// then solves each monitor's share.
pub fn spread(root: Node, desk: Desk) -> Spread {
  proved require has_distinct_names(root)

  spec main = desk.monitors[0]

  // The main monitor is never dropped, and no pane moves if it holds its share.
  claim every each in result.dropped { each.is_true() and desk.monitors[1..].has(each.monitor) }
  claim if holds_its_share(main, result.plugged.homes(root), root) { result.moved.is_empty() }

  // A pane's home is where it was moved to, or else what its lists pick from the monitors left.
  claim is_desk_less(result.plugged, desk, result.dropped)
  claim every choice in result.plugged.choices(root, main.name) {
    result.homes.of(choice.pane) == (result.moved.get(choice.pane.name) else choice.monitor)
  }

  claim if result.outcome is :placed(shares) {
    shares.map(share => share.monitor) == desk.monitors
      and are_sound(shares)
      and have_each_pane_once(shares, result.homes, root)
  }

  // Each share is solved as if it were a whole layout.
  claim if result.outcome is :placed(shares) {
    every share in shares {
      share == solve(share.monitor, result.homes.share(root, share.monitor.name))
    }
  }

  // A single monitor gets the whole layout, whatever its panes ask for.
  claim if result.outcome is :placed(shares) and desk.monitors.size == 1 {
    shares[0] == solve(main, root)
  }

  // It's only refused if the main monitor is too small for its share, and for the whole layout.
  claim every monitor in desk.monitors[1..] { holds_its_share(monitor, result.homes, root) }
  claim (result.outcome is :placed(_)) == holds_its_share(main, result.homes, root)
  claim if can_hold(main.screen, root) { result.outcome is :placed(_) }

  (dropped, plugged) = drop_monitors(root, desk)
  var homes = plugged.homes(root)

  // The lists' choices are for just the layout's panes, which are the ones that the moves are
  // about.
  proof each_pane_has_a_choice(plugged, root, main.name)
  moved = move_off_main(root, desk, edit homes)
  outcome = Outcome.placed(solve_shares(root, desk, homes)) catch misfit { :refused(misfit) }
  Spread { dropped, plugged, moved, homes, outcome }
}

// A layout that can be placed on the main monitor alone can be placed on any desk that has it.
pub proof fn more_monitors_refuse_nothing(root: Node, desk: Desk) {
  require has_distinct_names(root)
  claim if solve(desk.monitors[0], root) returns _ {
    if spread(root, desk) returns answer { answer.outcome is :placed(_) }
  }
}

// Returns the monitors that are dropped, in order, and those that are left.
fn drop_monitors(root: Node, desk: Desk) -> (List<Misfit>, Plugged) {
  proved require has_distinct_names(root)
  claim every each in result.0 { each.is_true() and desk.monitors[1..].has(each.monitor) }
  claim is_desk_less(result.1, desk, result.0)
  claim every monitor in desk.monitors[1..] { holds_its_share(monitor, result.1.homes(root), root) }

  names = Set.of(desk.monitors.map(monitor => monitor.name))
  var dropped = List<Misfit>(), plugged = Plugged { main: desk.monitors[0].name, names }

  // Each is looked at afresh. One that gains a pane may stop fitting, or it may start to, since the
  // pane that had to stay can then collapse.
  while last_misfit(root, desk, plugged) is some(misfit) {
    plugged.names.swap_remove(misfit.monitor.name)
    dropped.push(misfit)
  }

  (dropped, plugged)
}

// This leaves out the main monitor, which is never dropped.
fn last_misfit(root: Node, desk: Desk, plugged: Plugged) -> Misfit? {
  proved require has_distinct_names(root), plugged.main == desk.monitors[0].name
  claim if result is some(misfit) { misfit.is_true() and desk.monitors[1..].has(misfit.monitor) }
  claim every monitor in desk.monitors[1..] {
    if result is none { holds_its_share(monitor, plugged.homes(root), root) }
  }

  homes = plugged.homes(root)
  for at, monitor in reverse desk.monitors[1..] {
    invariant every later in desk.monitors[1..][at..] { holds_its_share(later, homes, root) }

    proof only_its_own_remain(homes, root, monitor.name)
    if not plugged.names.has(monitor.name) { continue }
    share = homes.share(root, monitor.name) else continue
    need = collapse.need_when_collapsed(share)
    if is_too_small(monitor.screen, need) { return Misfit { monitor, need } }
  }

  none
}

fn is_too_small(screen: Screen, need: Screen) -> Bool {
  screen.width < need.width or screen.height < need.height
}

// Moves panes off the main monitor until it holds the rest, and returns those moves. They join the
// layout's most important pane, where they can always collapse, so that monitor still fits.
fn move_off_main(root: Node, desk: Desk, edit homes: Homes) -> Map<Text, Text> {
  proved require has_distinct_names(root), are_on_desk(homes, root, desk)
  claim are_on_desk(homes, root, desk) and are_just_moves(result, old homes, homes, root)

  // Nothing moves if the main monitor holds its share already.
  claim if holds_its_share(desk.monitors[0], old homes, root) { result.is_empty() }

  // If it could hold the whole layout, it then holds its share.
  claim if can_hold(desk.monitors[0].screen, root) {
    holds_its_share(desk.monitors[0], homes, root)
  } by {
    lasting_share_fits(root, homes, desk.monitors[0])
  }

  // No move makes another monitor too small.
  claim every monitor in desk.monitors[1..] {
    if holds_its_share(monitor, old homes, root) { holds_its_share(monitor, homes, root) }
  } by {
    still_fits(root, old homes, homes, desk.monitors[0].name, monitor)
  }

  (main, first) = (desk.monitors[0], collapse.most_important(root))
  refuge = "{homes.of(first)}"
  var moved = Map<Text, Text>()
  if refuge == main.name { return moved }
  while next_to_move(root, main, homes) is some(pane) {
    invariant are_just_moves(moved, old homes, homes, root)
    invariant only_join_the_foremost(old homes, homes, root, main.name)
    invariant if holds_its_share(main, old homes, root) {
      moved.is_empty() and identical(homes, old homes)
    }

    homes.away[pane.name] = refuge
    moved[pane.name] = refuge
  }

  moved
}

// If the main monitor is too small for its share, the share's most important pane moves. But that
// has to have a priority, and so then do all the others.
fn next_to_move(root: Node, main: DeskMonitor, homes: Homes) -> Pane? {
  proved require has_distinct_names(root)

  spec first = foremost(homes.panes_on(root, main.name))
  claim if result is some(pane) { pane == first and pane.priority is not none }
  claim (result is none) == (first?.priority is none or holds_its_share(main, homes, root))

  share = try homes.share(root, main.name)
  pane = collapse.most_important(share)
  if pane.priority is none { return none }
  if is_too_small(main.screen, collapse.need_when_collapsed(share)) { pane } else { none }
}

// Each monitor's share, in the desk's order.
fn solve_shares(root: Node, desk: Desk, homes: Homes) -> List<Share> fails Misfit {
  proved require has_distinct_names(root), are_on_desk(homes, root, desk)
  claim succeeds == every monitor in desk.monitors { holds_its_share(monitor, homes, root) }
  claim if succeeds {
    result.map(share => share.monitor) == desk.monitors
      and are_sound(result)
      and have_each_pane_once(result, homes, root)
  }

  claim if succeeds {
    every share in result {
      share == solve(share.monitor, homes.share(root, share.monitor.name))
    }
  }

  all = desk.monitors.map(monitor => solve(monitor, homes.share(root, monitor.name)))
  proof each_is_at_home(all, homes, root)
  all
}

fn solve(monitor: DeskMonitor, share: Node?) -> Share fails Misfit {
  claim if succeeds { result.monitor == monitor and result.is_tidy() }
  claim if succeeds { result.has_just(remaining_panes(share)) }
  claim if share is some(root) and has_distinct_names(root) and monitor.screen.is_possible() {
    succeeds == can_hold(monitor.screen, root)
  }

  claim if share is some(root) {
    whole = plan.compile(root)
    match whole.desktop(monitor.screen) {
      some(desktop) => succeeds and result.solution == Solution { plan: whole, desktop }
      none => fails
    }
  } else {
    succeeds and result.solution is none
  }

  root = share else return Share { monitor, solution: none }
  compiled = plan.compile(root)
  desktop = compiled.desktop(monitor.screen)
    else fail Misfit { monitor, need: compiled.smallest_screen() }
  proof has_just_its_panes(
    desktop,
    compiled.arrangements[compiled.regions[desktop.region].arrangement],
    root,
  )
  Share { monitor, solution: Solution { plan: compiled, desktop } }
}
