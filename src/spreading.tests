import ./parser { parse }

// Each dropped monitor and its need, each move, and then each monitor's panes or the main one's
// need.
fn outcome(layout: Str, monitors: Str) -> List<Text> {
  answer = spread(parse(layout), desk.parse(monitors.words().map(word => "{word}")))
  steps = answer.dropped.map(each => "drop {each.monitor.name} {each.need.text()}")
    + answer.moved.map((pane, name) => "move {pane} {name}")
  match answer.outcome {
    :placed(shares) => steps + shares.map(share => "{share.monitor.name}:{contents(share)}")
    :refused(misfit) => steps + ["{misfit.monitor.name} needs {misfit.need.text()}"]
  }
}

fn contents(share: Share) -> Text {
  solution = share.solution else return ""
  windows = solution.desktop.windows.map(window => " {window.name}")
  (windows + solution.desktop.tabs.map(tab => " {tab.pane.name}>{tab.host}")).join("")
}

test "one pixel either way decides whether a monitor is dropped" {
  layout = `row { pane p pane q min-width=8 min-height=6 monitor=a }`
  expect outcome(layout, "m=99x99+0+0 a=8x6+99+0") == ["m: p", "a: q"]
  expect outcome(layout, "m=99x99+0+0 a={each("7x6", "8x5")}+99+0")
    == ["drop a 8x6", "m: p q", "a:"]
}

test "only the last is dropped, and an earlier one can then fit by gaining a pane" {
  layout = `row { pane p min-width=9 priority=1 monitor=a pane q min-width=7 monitor=b,a }`
  expect outcome(layout, "m=1x1+0+0 a=8x1+1+0 b=6x1+9+0") == ["drop b 7x1", "m:", "a: q p>q", "b:"]
  expect outcome(layout, "m=7x1+0+9 b=6x1+9+0 a=8x1+1+0")
    == ["drop a 9x1", "drop b 7x1", "m: q p>q", "b:", "a:"]
}

test "a later monitor that did fit is dropped if it gains too much" {
  layout = `row { pane p min-width=5 monitor=a,b pane q min-width=5 monitor=b }`
  expect outcome(layout, "m=10x1+0+9 a=4x1+0+0 b=9x1+4+0")
    == ["drop a 5x1", "drop b 10x1", "m: p q", "a:", "b:"]
}

test "the main monitor is judged on its final share alone" {
  layout = `row { pane p min-width=9 priority=1 pane q min-width=7 monitor=a }`
  expect outcome(layout, "m=8x1+0+0 a=6x1+8+0") == ["drop a 7x1", "m: q p>q", "a:"]
  expect outcome(layout, "m=8x1+0+0 a=7x1+8+0") == ["move p a", "m:", "a: q p>q"]
}

test "one pixel either way decides whether a pane moves, and its groups' minimums count" {
  layout = `
    row gap=5 {
      column min-height=6 { pane p min-width=8 priority=2 pane q priority=1 }
      pane r monitor=a
    }
    `
  expect outcome(layout, "m=8x6+0+0 a=1x1+99+0") == ["m: p q", "a: r"]
  expect outcome(layout, "m=7x6+0+0 a=1x1+99+0") == ["move p a", "m: q", "a: r p>r"]
  expect outcome(layout, "m=8x5+0+0 a=1x1+99+0") == ["move p a", "move q a", "m:", "a: r q>r p>r"]
}

test "on a tie, the earlier pane moves first, and the earlier one's monitor takes it" {
  priority = each("", "priority=2")
  layout = `
    row {
      pane p min-width=9 priority=1
      pane q monitor=b PRIORITY
      pane r min-width=9 priority=1
      pane s monitor=a PRIORITY
    }
    `
  expect outcome(layout.replace("PRIORITY", priority), "m=8x1+0+0 a=99x1+0+1 b=99x1+0+2")
    == ["move p b", "move r b", "m:", "a: s", "b: p q r"]
}

test "a pane that's too large stays as a tab, if a more important one fits" {
  layout = `row { pane p min-width=9 priority=1 pane q priority=2 pane r monitor=a }`
  expect outcome(layout, "m=8x1+0+0 a=99x1+8+0") == ["m: q p>q", "a: r"]
}

test "nothing moves if the main monitor has the most important pane" {
  layout = `row { pane p min-width=9 priority=1 pane q priority=1 monitor=a }`
  expect outcome(layout, "m=8x1+0+0 a=99x1+8+0") == ["m needs 9x1"]
}

test "a moved pane can be a tab of the pane that it names, or host another" {
  layout = `
    row {
      pane p min-width=9 priority=2 host=s
      column monitor=a { pane q pane s }
      pane r min-width=50 priority=1 host=p monitor=a
    }
    `
  expect outcome(layout, "m=8x1+0+0 a=10x2+8+0") == ["move p a", "m:", "a: p q s r>p"]
  expect outcome(layout, "m=8x1+0+0 a=9x2+8+0") == ["move p a", "m:", "a: q s r>q p>s"]
}

test "a share collapses by itself, and its tabs stay on its monitor" {
  layout = `
    row {
      pane p priority=1
      pane q priority=2
      row monitor=a { pane r min-width=5 priority=3 pane s min-width=50 priority=3 }
    }
    `
  expect outcome(layout, "m=99x1+0+9 a=5x1+0+0") == ["m: p q", "a: r s>r"]
}
