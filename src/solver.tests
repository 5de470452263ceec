import ./layout { max_pixels }
import ./parser { parse }

fn pane_edges(placement: Placement) -> List<Text> {
  if not placement.children.is_empty() {
    return placement.children.flat_map(each => pane_edges(each))
  }

  ["{placement.start.text("W")} to {placement.end.text("W")}"]
}

// Each range's first width, and its panes' left and right edges.
fn solved(text: Str) -> List<Text> {
  root = parse(text)
  screens = Interval { first: root.extent(:horizontal).min, last: max_pixels }
  solve(root, :horizontal, screens)
    .map(range => "{range.screens.first}: {pane_edges(range.root).join(", ")}")
}

test "gaps come off before the room is shared" {
  expect solved(`row gap=10 { pane a min-width=100 pane b weight=2 }`)
    == ["111: 0 to 100, 110 to W", "310: 0 to (W - 10)/3, (W + 20)/3 to W"]
}

test "a limit deep in the tree is traced back to a screen width" {
  expect solved(`row { pane a column { row { pane b max-width=100 pane c } pane d } }`) == [
    "3: 0 to W - 2, W - 2 to W - 1, W - 1 to W, W - 2 to W",
    "4: 0 to W/2, W/2 to 3W/4, 3W/4 to W, W/2 to W",
    "400: 0 to W/2, W/2 to (W + 200)/2, (W + 200)/2 to W, W/2 to W",
  ]
}

test "a limit that takes effect between two pixels starts a range at the next one" {
  expect solved(`row { pane a weight=3 max-width=100 pane b }`)[2] == "134: 0 to 100, 100 to W"
}

test "a pane that spans a column keeps the column from passing the pane's maximum" {
  expect solved(`row { column { pane a max-width=50 pane b } pane c }`).last()
    == "100: 0 to 50, 0 to 50, 50 to W"
}

test "divisors may outgrow 128 bits" {
  var text = "pane last"
  for depth in 0..6 {
    text = "row \{ pane p{depth} weight=3 row weight=2147483647 \{ {text} } }"
  }

  expect solved(text).size > 1
}

test "a fixed bar keeps its size beside a group whose limits conflict" {
  expect solved(`row { column { pane a min-width=480 pane b max-width=450 } pane bar width=24 }`)
    == ["504: 0 to W - 24, 0 to W - 24, W - 24 to W"]
}
