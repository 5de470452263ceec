fn formula(slope: Int, offset: Int, divisor: Int) -> Formula {
  Formula { numerator: Linear.of(slope, offset), divisor: Integer.from_int(divisor) }
}

test "a formula is written as simply as it can be" {
  expect formula(0, 0, 7).text("W") == "0"
  expect formula(0, 1000, 3).text("W") == "333"
  expect formula(4, 0, 4).text("W") == "W"
  expect formula(4, -96, 4).text("H") == "H - 24"
  expect formula(2, 0, 6).text("W") == "W/3"
  expect formula(6, 80, 10).text("W") == "(3W + 40)/5"
  expect formula(3, 1, 6).text("W") == "W/2"
  expect formula(3, -1, 6).text("W") == "(W - 1)/2"
}

test "a formula rounds down" (slope: u8, offset: i16, divisor: u8, screen: u16) {
  expected = (Int(slope) * screen + offset).floor_div(Int(divisor) + 1)
  expect formula(slope, offset, Int(divisor) + 1).at(screen) == expected
}

test "the last negative size is found" (slope: u8, below: u16, limit: u16) {
  offset = -Int(below) - 1
  last = Linear.of(slope, offset).last_negative(limit)
  expect last <= limit and slope * last + offset < 0
  expect last == limit or slope * (last + 1) + offset >= 0
}
