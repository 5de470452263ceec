import ./parser { parse }
import ./plan

// Each region's tabs, as pane>host.
fn hosts(text: Str) -> List<Text> {
  compiled = plan.compile(parse(text))
  compiled.regions.map(region => {
    compiled.tabs(region).map(tab => "{tab.pane.name}>{tab.host}").join(" ")
  })
}

test "room counts before importance, and a bar is the host if nothing else is left" {
  expect hosts(`
    column {
      pane editor min-height=600 priority=2
      pane terminal min-height=300 priority=1
      pane status height=24
    }
    `)
    == ["", "terminal>editor", "terminal>status editor>status"]
}

test "if no pane has the tab's minimum, the one that offers the most is the host" {
  expect hosts(`
    column {
      row { pane menu height=30 pane clock }
      pane editor min-width=800
      pane terminal min-width=900 min-height=300 priority=1
    }
    `)
    == ["", "terminal>editor", "terminal>editor"]
}

test "two regions that show the same panes may have different hosts" {
  expect hosts(`
    row {
      pane editor weight=3 min-width=720
      column {
        pane call min-width=480 min-height=270
        pane chat min-width=520 min-height=200 priority=1
      }
    }
    `)
    == ["", "chat>editor", "chat>call"]
}

test "each tab is placed by itself, and one pixel decides" {
  expect hosts(`
    row {
      pane files width=400
      pane editor min-width=800
      pane notes min-width=400 priority=1
      pane chat min-width=401 priority=2
    }
    `)
    == ["", "notes>files", "notes>files chat>editor"]
}

test "room beyond the tab's minimum doesn't count" {
  expect hosts(`
    row {
      pane editor min-width=800 min-height=500
      column {
        pane call min-width=480 min-height=400
        pane chat min-width=480 min-height=300 priority=1
      }
    }
    `)
    == ["", "chat>call"]
}

test "on a tie, a tab stays in its own group while it can" {
  expect hosts(`row { pane a column { pane b priority=2 row { pane c priority=1 } } }`)
    == ["", "c>b", "c>a b>a"]
}

test "a tie within a group goes to the most important pane, and then to the earliest" {
  expect hosts(`row { pane a priority=2147483647 pane b pane c priority=0 pane d }`)
    == ["", "c>b", "c>b a>b"]
  expect hosts(`row { pane a priority=1 pane b priority=1 pane c priority=1 }`)
    == ["", "c>a", "c>a b>a"]
}

test "a collapsing pane's tabs needn't follow it" {
  expect hosts(`
    row {
      pane dock width=64
      pane editor min-width=900
      column { pane chat min-width=500 priority=2 pane clock priority=1 }
    }
    `)
    == ["", "clock>chat", "clock>dock chat>editor"]
}

test "only the pane's own minimum keeps it out of a bar, and not its group's" {
  expect hosts(`column { pane bar height=30 pane a row min-height=300 { pane b priority=1 } }`)
    == ["", "b>bar"]
}

test "the largest minimums are compared to the pixel" {
  expect hosts(`
    row {
      pane a width=1073741823
      pane b
      pane c min-width=2147483647 min-height=2147483647 priority=1
    }
    `)
    == ["c>b"]
}

test "a wish outranks a nearer and more important pane, until its own pane collapses" {
  expect hosts(`row { pane a priority=2 column { pane b pane c priority=1 host=a } }`)
    == ["", "c>a", "c>b a>b"]
}

test "a collapsed host's own wish isn't followed" {
  expect hosts(`row { pane a pane b pane c priority=2 host=b pane d priority=1 host=c }`)
    == ["", "d>c", "d>a c>b"]
}

test "two panes may name each other" {
  expect hosts(`row { pane a pane b priority=2 host=c pane c priority=1 host=b }`)
    == ["", "c>b", "c>a b>a"]
}

test "a wish is met whether or not its pane has room, though another has" {
  (group, size) = each(("row", "width"), ("column", "height"))
  layout = `
    GROUP {
      pane editor min-SIZE=800
      pane dock SIZE=64
      pane clock min-SIZE=64 priority=1 host=dock
      pane chat min-SIZE=65 priority=2 host=dock
    }
    `
  expect hosts(layout.replace("GROUP", group).replace("SIZE", size))
    == ["", "clock>dock", "clock>dock chat>dock"]
}

test "if no pane has room, a wish is met, though another pane offers more" {
  expect hosts(`row { pane a pane b pane dock width=64 pane chat width=900 priority=1 host=dock }`)
    == ["", "chat>dock"]
}

test "a wish is met in every region that shows its pane" {
  expect hosts(`
    row {
      pane editor weight=3 min-width=720
      pane call min-width=480
      pane chat min-width=520 min-height=200 priority=1 host=call
    }
    `)
    == ["", "chat>call", "chat>call"]
}
