fn problem(line: Str) -> Text {
  _ = parse(line.words().map(word => "{word}")) catch e { return e.message }
  "accepted"
}

test "names, sizes and positions are read, up to the largest numbers" {
  (most, tall) = (2_147_483_647, Screen { width: 1080, height: 1920 })
  expect parse([
    "DP-1=1080x1920-1080-240",
    "0._={most}x1+{most}-{most}",
    "row=1080x1920-0+07",
  ]).monitors
    == [
      DeskMonitor { name: "DP-1", screen: tall, x: -1080, y: -240 },
      DeskMonitor { name: "0._", screen: Screen { width: most, height: 1 }, x: most, y: -most },
      DeskMonitor { name: "row", screen: tall, x: 0, y: 7 },
    ]
}

test "a monitor without a proper name is refused" {
  word = "{each("", "=", "a b=", "a,b=", "a=b=", "a+b=", "é=")}8x6+0+0"
  expect parse(["main=1x1+9+9", word]) fails DeskError { .. }
}

test "a monitor without a proper size or position is refused" {
  geometry = each(
    "",
    "8x6",
    "+0+0",
    "0x6+0+0",
    "8x2147483648+0+0",
    "8x6+0",
    "8x6+0+",
    "8x6++0",
    "8x6+-1+0",
    "8x6+0+-1",
    "8x6+0+0+0",
    "8x6+é+0",
    "8x6+1_0+0",
    "8x6+2147483648+0",
    "8x6+0-2147483648",
  )
  expect problem("a={geometry}").starts_with("a={geometry}: expected a monitor such as")
}

test "only a sign after the size starts a position" {
  expect ["a=8x6+0+0", "8x6-1-1", "a b=8x6+"].all(word => has_position(word))
  expect not ["8x6", "DP-1=8x6", "8x6+0+0=8x6", "a=-8x6", "a-b"].any(word => has_position(word))
}

test "a name can't be repeated" {
  expect problem("a=8x6+0+0 b=8x6+8+0 a=8x6+16+0") == "there's already a monitor named a"
  expect problem("a=8x6+0+0 A=8x6+8+0") == "accepted"
}

test "two monitors are refused just when they share a pixel" {
  (width, height) = each((1, 1), (5, 1), (1, 4), (5, 4))
  for x in -6..=4 {
    for y in -5..=3 {
      shares_a_pixel = (any column in x..x + width { 0 <= column < 3 })
        and any row in y..y + height { 0 <= row < 2 }
      position = "+{x}+{y}".replace("+-", "-")
      expect problem("a=3x2+0+0 far=1x1+99+0 b={width}x{height}{position}")
        == if shares_a_pixel { "a (3x2) and b ({width}x{height}) overlap" } else { "accepted" }
    }
  }
}

test "a damaged monitor is accepted or refused, with no panic" (position: u8, new_byte: u8?) {
  var input = copy "left=1080x1920-1080+240".bytes
  index = Int(position) % input.size
  if new_byte is some(byte) { input[index] = byte } else { input.truncate(index) }
  _ = has_position(input.utf8_lossy())
  _ = problem("a=1x1+0+0 {input.utf8_lossy()}")
}
