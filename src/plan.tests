import ./generators { random_layout }
import ./model { expected_windows }
import ./parser { parse }

// Sizes around the sums of a random layout's limits.
type SmallLength = Int where 1 <= it <= 120

fn edges(desktop: Desktop) -> Map<Text, List<Int>> {
  Map.of(desktop.windows, window => {
    area = window.area
    sides: List<Int> = [area.left, area.right, area.top, area.bottom]
    (copy window.name, sides)
  })
}

test "the windows are where the model puts them" (
  seed: u32,
  width: SmallLength,
  height: SmallLength,
) {
  root = parse(random_layout(seed))
  plan = compile(root)
  for (w, h) in [(Int(width), Int(height)), (Int(width), 500), (500, Int(height))] {
    expect plan.desktop(Screen { width: w, height: h }).map(each => edges(each))
      == expected_windows(root, w, h)
  }
}

// Random layouts seldom have nothing but fixed children along a group, so this tries each pairing.
test "what's left goes where the model puts it, for every two kinds of fixed child" {
  (along, across, size) = each(("row", "column", "width"), ("column", "row", "height"))
  partly = "{across} \{ pane @1 {size}=5 pane @2 }"
  kinds: List<Text> = [
    "pane @ max-{size}=9",
    "{across} \{ pane @1 min-{size}=6 pane @2 max-{size}=4 }",
    partly,
    "{along} \{ {partly} pane @3 {size}=2 }",
    "{across} \{ {partly} pane @3 {size}=2 }",
    "pane @ {size}=3",
    "{across} {size}=7 \{ {partly} }",
    "{across} \{ pane @1 {size}=4 pane @2 {size}=8 }",
    "{along} gap=1 \{ pane @1 {size}=4 pane @2 {size}=8 }",
    "{across} \{ pane @1 {size}=5 pane @2 min-{size}=200 priority=1 }",
  ]

  for first in kinds {
    for second in kinds {
      root = parse("{along} \{ {first.replace("@", "a")} {second.replace("@", "b")} }")
      expect compile(root).desktop(Screen { width: 100, height: 100 }).map(each => edges(each))
        == expected_windows(root, 100, 100)
    }
  }
}

test "every pane is either visible, or a tab of a visible pane" (seed: u32) {
  root = parse(random_layout(seed))
  names = root.panes().map(pane => pane.name).sorted()
  plan = compile(root)
  for each in plan.arrangements {
    expect (each.root.panes() + each.collapsed).map(pane => pane.name).sorted() == names
  }

  for region in plan.regions {
    visible = plan.arrangement(region).root.panes().map(pane => pane.name)
    placed = plan.tabs(region)
    expect (visible + placed.map(tab => tab.pane.name)).sorted() == names
    expect placed.all(tab => visible.has(tab.host))
  }
}
