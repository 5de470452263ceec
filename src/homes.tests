import ./generators { random_desk_layout }
import ./model { expected_home }
import ./parser { parse }

// The first name is the main monitor's.
fn share_on(monitor: Str, root: Node, names: [Text]) -> Node? {
  Plugged { main: names[0], names: Set.of(names) }.homes(root).share(root, monitor)
}

fn pane_names(share: Node?) -> List<Text> {
  if share is some(root) { root.panes().map(pane => pane.name) } else { [] }
}

// Each monitor's panes.
fn shares(layout: Str, names: [Text]) -> List<Text> {
  names.map(name => pane_names(share_on(name, parse(layout), names)).join(" "))
}

test "a pane tries its own list, then its groups' from the inside, and then the main monitor" {
  layout = `row monitor=d { column monitor=c { pane p monitor=a,b pane q } pane r }`
  expect shares(layout, ["m", "d", "c", "b", "a"]) == ["", "r", "q", "", "p"]
  expect shares(layout, ["m", "d", "c", "b"]) == ["", "r", "q", "p"]
  expect shares(layout, ["m", "d", "c"]) == ["", "r", "p q"]
  expect shares(layout, ["m", "d"]) == ["", "p q r"]
  expect shares(layout, ["m", "A"]) == ["p q r", ""]
}

test "a list can name the main monitor, to keep a pane out of its group's" {
  expect shares(`row monitor=a { pane p monitor=m,a pane q }`, ["m", "a"]) == ["p", "q"]
}

test "a group keeps its limits in each share that has one of its panes, and goes from the others" {
  root = parse(`row gap=9 { pane p column min-width=50 { pane q monitor=a pane r monitor=b } }`)
  names: List<Text> = ["m", "a", "b"]
  expect names.map(name => share_on(name, root, names)?.extent(:horizontal).min) == [1, 50, 50]
}

test "each pane is in the share that the model sends it to, and in no other" (seed: u32) {
  root = parse(random_desk_layout(seed))
  for count in 1..=4 {
    names = ["b", "a", "d", "c"][..count].map(name => "{name}")
    for name in names {
      expect pane_names(share_on(name, root, names))
        == pane_names(root).filter(pane => expected_home(root, pane, names) == name)
    }
  }
}
