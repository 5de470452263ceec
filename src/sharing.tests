import ./formula { Formula }

// The sizes and the last screen size of the phase that applies when the room is the whole screen.
fn shared(items: [Item], screen: Int) -> (Text, Int) {
  result = split(items, Linear.of(1, 0), Integer.from_int(1), screen, 9999)
  divisor = Integer.from_int(result.factor)
  sizes = result.sizes.map(size => Formula { numerator: size, divisor }.text("W"))
  (sizes.join(", "), result.last_screen)
}

fn item(weight: Weight, min: Int, max: Int?) -> Item {
  Item { weight, min, max, fixity: if max == min { :wholly_fixed } else { :not_fixed } }
}

test "a child is held at its minimum, grows by its weight, and stops at its maximum" {
  items = [item(1, 200, 300), item(3, 100, none)]
  expect shared(items, each(300, 799)) == ("200, W - 200", 799)
  expect shared(items, each(800, 1199)) == ("W/4, 3W/4", 1199)
  expect shared(items, each(1200, 9999)) == ("300, W - 300", 9999)
}

test "one child can stop just as another starts" {
  items = [item(1, 10, 20), item(1, 50, none)]
  expect shared(items, 60) == ("W - 50, 50", 69)
  expect shared(items, 70) == ("20, W - 20", 9999)
}

test "a fixed size makes no phase of its own" {
  expect shared([item(1, 500, 500), item(1, 1, none)], 501) == ("500, W - 500", 9999)
}

test "room beyond every maximum is shared by weight, and last of all with a fixed size" {
  expect shared([item(1, 1, 100), item(2, 1, 200), item(9, 24, 24)], 324)
    == ("(W - 24)/3, (2W - 48)/3, 24", 9999)
  expect shared([item(1, 10, 10), item(1, 30, 30)], 40) == ("(W - 20)/2, (W + 20)/2", 9999)
}

test "a partly fixed child stretches after one that isn't fixed, and before a wholly fixed one" {
  partly = Item { ..item(1, 300, 300), fixity: :partly_fixed }
  expect shared([partly, item(1, 24, 24), item(1, 1, 100)], 424) == ("300, 24, W - 324", 9999)
  expect shared([partly, item(1, 24, 24)], 324) == ("W - 24, 24", 9999)
}

test "children that exactly fill a constant room aren't called stretched" {
  expect split([item(1, 1, 40)], Linear.of(0, 40), Integer.from_int(1), 100, 9999).states
    == [:at_max(40)]
}
