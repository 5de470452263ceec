fn figure(title: Str, x: Int, y: Int, width: Int, height: Int) -> Figure {
  area = Rectangle { left: x, top: y, right: x + width, bottom: y + height }
  Figure { area, title, details: ["[tab]"] }
}

test "neighbors share a line across a gap, and a sliver still gets its title" {
  figures = [figure("a", 0, 0, 1, 100), figure("b", 50, 0, 730, 80), figure("c", 50, 99, 730, 1)]
  expect render(Screen { width: 780, height: 100 }, figures) == """
    ┌────┬────────────────────────────────────────────────────────────────────────┐
    │    │                                   b                                    │
    │    │                                 [tab]                                  │
    │ a  │                                                                        │
    │    ├────────────────────────────────────────────────────────────────────────┤
    │    │                                   c                                    │
    └────┴────────────────────────────────────────────────────────────────────────┘

    """
}

test "a screen of any shape is drawn" {
  (width, height) = (each(1, 2_147_483_647), each(1, 2_147_483_647))
  expect render(Screen { width, height }, [figure("pane", 0, 0, width, height)]).contains("pane")
}

// The middle line of the picture of a row of windows, each with its title and its width.
fn row_picture(windows: [(Str, Int)]) -> Text {
  var figures = List<Figure>(), x = 0
  for (title, width) in windows {
    figures.push(figure(title, x, 0, width, 1))
    x += width
  }

  render(Screen { width: x, height: 1 }, figures).lines()[1]
}

test "a title may put a box out by just a tenth of the picture, and is then cut short" {
  // The picture is 78 cells, and the first box's share is 15.2 of them, or else 15.19.
  title = "abcdefghijklmnopqrst"
  expect row_picture([(title, 1520), ("z", 6280)]).starts_with("│ abcdefghijklmnopqrst │")
  expect row_picture([(title, 1519), ("z", 6281)]).starts_with("│abcdefghijklmnopqrs│")
}

test "a picture that's to scale keeps its whole titles, even past 79 characters" {
  title = "a".repeat(100)
  expect row_picture([(title, 1920)]) == "│ {title} │"
  expect row_picture([("editor", 1872), ("dock", 48)]).ends_with("  │ dock │")
}

test "very thin boxes have one character each, and don't widen the picture while they fit" {
  line = row_picture([("dock", 1), ("editor", 1916), ("clock", 1), ("volume", 1), ("mail", 1)])
  expect line.char_count() == 79 and line.starts_with("│d│ ") and line.ends_with(" │c│v│m│")
  count = each(38, 39, 200)
  expect row_picture([("editor", 1_000_000)] + List.filled(count, ("icon", 1)))
    == "│e│" + "i│".repeat(count)
}

test "a gap that's left out may put a box further out, and costs no title its spaces" {
  figures = [figure("editor", 0, 0, 660, 1), figure("browser", 1260, 0, 660, 1)]
  expect render(Screen { width: 1920, height: 1 }, figures).lines()[1]
    == "│                      editor                      │         browser          │"
}
