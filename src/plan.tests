import ./model { expected_windows, random_layout }
import ./parser { parse }

// Sizes around the sums of a random layout's limits.
type SmallLength = Int where 1 <= it <= 120

fn edges(desktop: Desktop) -> Map<Text, List<Int>> {
  Map.of(desktop.windows, window => {
    area = window.area
    sides: List<Int> = [area.left, area.right, area.top, area.bottom]
    (copy window.name, sides)
  })
}

test "the windows are where the model puts them" (
  seed: u32,
  width: SmallLength,
  height: SmallLength,
) {
  root = parse(random_layout(seed))
  plan = compile(root)
  for (w, h) in [(Int(width), Int(height)), (Int(width), 500), (500, Int(height))] {
    expect plan.desktop(Screen { width: w, height: h }).map(each => edges(each))
      == expected_windows(root, w, h)
  }
}

test "every pane is either visible, or a tab of a visible pane" (seed: u32) {
  root = parse(random_layout(seed))
  for arrangement in compile(root).arrangements {
    visible = arrangement.root.panes().map(pane => pane.name)
    expect (visible + arrangement.tabs.map(tab => tab.pane.name)).sorted()
      == root.panes().map(pane => pane.name).sorted()
    expect arrangement.tabs.all(tab => visible.has(tab.host))
  }
}
