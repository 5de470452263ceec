// Random layouts and desks for the tests. The same seed always gives the same one.
import random { Rng }
import ./layout { Node }
import ./model { Display, expected_smallest_screen }

// How many values a random layout's weights, minimums and gaps are drawn from, and how far its
// maximums may be above its minimums. With tight ones, several limits often take effect at once.
// Huge ones are too large for the model's arithmetic.
pub table Variety | weights: Int  | minimums: Int | slack: Int    | gaps: Int {
  usual           | 4             | 12            | 25            | 4
  tight           | 2             | 3             | 5             | 2
  huge            | 2_147_483_647 | 1_000_000_000 | 1_147_483_648 | 100_000_000
}

// The file of a small layout, whose limits are close enough together to interact.
pub fn random_layout(seed: u32, variety: Variety = :usual) -> Text {
  var rng = random.new(seed), pane_count = 0
  random_node(edit rng, edit pane_count, 0, variety)
}

fn random_node(edit rng: Rng, edit pane_count: Int, depth: Int, variety: Variety) -> Text {
  is_pane = depth == 3 or (depth > 0 and rng.chance(0.6))
  var settings = "weight={1 + rng.below(variety.weights)}"
  for dimension in ["width", "height"] {
    if rng.chance(if is_pane { 0.2 } else { 0.7 }) { continue }
    low = 1 + rng.below(variety.minimums)
    high = low + rng.below(variety.slack)
    settings.add(match rng.below(6) {
      0 => " {dimension}={low}"
      1 => " max-{dimension}={high}"
      2 | 3 => " min-{dimension}={low}"
      else => " min-{dimension}={low} max-{dimension}={high}"
    })
  }

  if is_pane {
    pane_count += 1
    if rng.chance(0.7) { settings.add(" priority={rng.below(4)}") }
    return "pane p{pane_count} {settings}\n"
  }

  var text =
    "{if rng.chance(0.5) { "row" } else { "column" }} gap={rng.below(variety.gaps)} {settings} \{\n"
  for _ in 0..=rng.below(3) {
    text.add(random_node(edit rng, edit pane_count, depth + 1, variety))
  }

  text + "}\n"
}

// A random layout in which some panes and groups ask for monitors, from among a to e.
pub fn random_desk_layout(seed: u32) -> Text {
  var rng = random.new(seed +% 1), file = ""
  for line in random_layout(seed).lines() {
    names = List.filled_by(1 + rng.below(3), _ => "{Char('a' + u8(rng.below(5)))}")
    list = if rng.chance(0.5) { " monitor={names.join(",")}" } else { "" }
    file.add(line.replace(" weight=", "{list} weight=") + "\n")
  }

  file
}

// The same random layout, in which about half of the panes name another as their host.
pub fn with_wishes(layout: Str, seed: u32) -> Text {
  var rng = random.new(seed +% 3), file = ""
  names = layout.lines().filter_map(line => line.strip_prefix("pane ")?.cut(' ').0)
  for line in layout.lines() {
    others = names.filter(name => not line.starts_with("pane {name} "))
    has_wish = line.starts_with("pane ") and not others.is_empty() and rng.chance(0.5)
    file.add(if has_wish { "{line} host={others[rng.below(others.size)]}\n" } else { "{line}\n" })
  }

  file
}

// One to four monitors, whose sizes are close to a random layout's needs. Those after the first are
// often tiny, so that several may be dropped.
pub fn random_desk(seed: u32) -> List<Display> {
  var rng = random.new(seed +% 2), desk = List<Display>(), x = -rng.below(99)
  for name in ["a", "b", "c", "d"].first_items(1 + rng.below(4)) {
    most = if name != "a" and rng.chance(0.5) { 8 } else { 50 }
    (width, height) = (2 + rng.below(most), 2 + rng.below(most))
    desk.push(Display { name, width, height, x, y: rng.below(99) - 50 })
    x += width + rng.below(2)
  }

  rng.shuffle(edit desk[1..])
  desk
}

// The same desk, with a main monitor that only just holds the whole layout. It grows to the left,
// so that it stays clear of the others.
pub fn with_tight_main(desk: [Display], root: Node) -> List<Display> {
  (width, height) = expected_smallest_screen(root)
  [Display { ..desk[0], width, height, x: desk[0].x - width }] + desk[1..]
}
