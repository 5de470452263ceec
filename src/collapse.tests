import ./generators { random_layout }
import ./model { expected_smallest_screen }
import ./parser { parse }

// Each arrangement's visible panes, and then its collapsed ones in brackets.
fn steps(text: Str) -> List<Text> {
  arrangements(parse(text)).map(each => {
    visible = each.root.panes().map(pane => pane.name)
    (visible + each.collapsed.map(pane => "[{pane.name}]")).join(" ")
  })
}

test "the lowest priority collapses first, and a pane with none never does" {
  expect steps(`row { pane a priority=2147483647 pane b pane c priority=0 pane d }`)
    == ["a b c d", "a b d [c]", "b d [c] [a]"]
}

test "on a tie the later pane collapses, and the last one stays" {
  expect steps(`row { pane a priority=1 pane b priority=1 pane c priority=1 }`)
    == ["a b c", "a b [c]", "a [c] [b]"]
}

test "an empty group goes, along with its minimum and its gap" {
  all = arrangements(parse(`row gap=9 { pane a column min-width=50 { pane b priority=1 } }`))
  expect all.map(each => each.root.extent(:horizontal).min) == [60, 1]
}

test "what a layout needs when collapsed is what the model's last stage needs" (seed: u32) {
  root = parse(random_layout(seed))
  need = need_when_collapsed(root)
  expect (need.width, need.height) == expected_smallest_screen(root)
}
