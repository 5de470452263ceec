fn region(widths: (Int, Int), heights: (Int, Int), arrangement: Size) -> Region {
  Region {
    widths: Interval { first: widths.0, last: widths.1 },
    heights: Interval { first: heights.0, last: heights.1 },
    arrangement,
  }
}

fn divided(needs: [(Int, Int)]) -> List<Region> {
  divide(needs.map(((width, height)) => Screen { width, height }))
}

test "a collapse that saves both width and height adds two regions" {
  expect divided([(100, 50), (70, 30)]) == [
    region((100, max_pixels), (50, max_pixels), 0),
    region((70, 99), (30, max_pixels), 1),
    region((100, max_pixels), (30, 49), 1),
  ]
}

test "a collapse that saves nothing adds none" {
  expect divided([(100, 50), (100, 50), (100, 40)])
    == [region((100, max_pixels), (50, max_pixels), 0), region((100, max_pixels), (40, 49), 2)]
}

test "an arrangement that fits no screen gets no region" {
  expect divided([(max_pixels + 9, 50), (70, 30)])
    == [region((70, max_pixels), (30, max_pixels), 1)]
}
