import ./parser { parse }

test "needing exactly the maximum is fine, and the gaps count" {
  expect about(parse(`row max-width=12 gap=2 { pane a width=5 pane b min-width=5 }`)).is_empty()
  expect about(parse(`row max-width=12 gap=3 { pane a width=5 pane b min-width=5 }`))
    == ["the row on line 1 needs a width of 13, over its maximum of 12"]
}

test "a maximum that a row only has from one of its panes gets no warning" {
  expect about(parse(`row { pane a height=5 pane b min-height=9 }`)).is_empty()
}

test "groups come in the file's order, with the table's names, and width before height" {
  inner = `row width=2 { pane a min-width=7 min-height=4 } column height=1 { pane b pane c }`
  expect about(parse("row max-height=3 max-width=6 \{ {inner} }")) == [
    "the 1st row on line 1 needs a width of 8, over its maximum of 6",
    "the 1st row on line 1 needs a height of 4, over its maximum of 3",
    "the 2nd row on line 1 needs a width of 7, over its maximum of 2",
    "the column on line 1 needs a height of 2, over its maximum of 1",
  ]
}

test "panes that no screen could show together still count" {
  expect about(parse(`row max-width=2147483647 { pane a width=2147483647 pane b priority=1 }`))
    == ["the row on line 1 needs a width of 2147483648, over its maximum of 2147483647"]
}
