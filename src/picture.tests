fn figure(title: Str, x: Int, y: Int, width: Int, height: Int) -> Figure {
  area = Rectangle { left: x, top: y, right: x + width, bottom: y + height }
  Figure { area, title, details: ["[tab]"] }
}

test "neighbors share a line across a gap, and a sliver still gets its title" {
  figures = [figure("a", 0, 0, 1, 100), figure("b", 50, 0, 730, 80), figure("c", 50, 99, 730, 1)]
  expect render(Screen { width: 780, height: 100 }, figures) == """
    ┌────┬────────────────────────────────────────────────────────────────────────┐
    │    │                                   b                                    │
    │    │                                 [tab]                                  │
    │ a  │                                                                        │
    │    ├────────────────────────────────────────────────────────────────────────┤
    │    │                                   c                                    │
    └────┴────────────────────────────────────────────────────────────────────────┘

    """
}

test "a screen of any shape is drawn" {
  (width, height) = (each(1, 2_147_483_647), each(1, 2_147_483_647))
  expect render(Screen { width, height }, [figure("pane", 0, 0, width, height)]).contains("pane")
}
