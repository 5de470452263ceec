import ./model { expected_windows, random_layout }
import ./parser { parse }

// Sizes around the sums of a random layout's limits.
type SmallLength = Int where 1 <= it <= 120

fn edges(desktop: Desktop) -> Map<Text, List<Int>> {
  Map.of(desktop.windows, window => {
    area = window.area
    sides: List<Int> = [area.left, area.right, area.top, area.bottom]
    (copy window.name, sides)
  })
}

test "the windows are where the model puts them" (
  seed: u32,
  width: SmallLength,
  height: SmallLength,
) {
  root = parse(random_layout(seed))
  plan = compile(root)
  for (w, h) in [(Int(width), Int(height)), (Int(width), 500), (500, Int(height))] {
    expect plan.desktop(Screen { width: w, height: h }).map(each => edges(each))
      == expected_windows(root, w, h)
  }
}

test "every pane is either visible, or a tab of a visible pane" (seed: u32) {
  root = parse(random_layout(seed))
  names = root.panes().map(pane => pane.name).sorted()
  plan = compile(root)
  for each in plan.arrangements {
    expect (each.root.panes() + each.collapsed).map(pane => pane.name).sorted() == names
  }

  for region in plan.regions {
    visible = plan.arrangement(region).root.panes().map(pane => pane.name)
    placed = plan.tabs(region)
    expect (visible + placed.map(tab => tab.pane.name)).sorted() == names
    expect placed.all(tab => visible.has(tab.host))
  }
}
