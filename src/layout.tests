import ./parser { parse }

test "sizes and gaps add up along a group, and the tightest limits apply across it" {
  root = parse(`
    row gap=5 {
      pane a min-width=10 max-width=20 min-height=7 max-height=90
      pane b width=30 max-height=80
    }
    `)
  expect root.extent(:horizontal) == Extent { min: 45, max: 55 }
  expect root.extent(:vertical) == Extent { min: 7, max: 80 }
}

test "one child with no maximum lets its group grow without limit" {
  expect parse(`row { pane a width=9 pane b }`).extent(:horizontal) == Extent { min: 10, max: none }
}

test "a group's own limits narrow those of its children" {
  expect parse(`row min-width=50 max-width=60 { pane a }`).extent(:horizontal)
    == Extent { min: 50, max: 60 }
}

test "a minimum wins over a maximum" {
  expect parse(`row max-width=60 { pane a min-width=70 }`).extent(:horizontal)
    == Extent { min: 70, max: 70 }
  expect parse(`row { pane a height=5 pane b min-height=9 }`).extent(:vertical)
    == Extent { min: 9, max: 9 }
}
