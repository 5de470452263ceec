// A desk on the command line: monitors with names and positions, such as left=1080x1920-1080-240.
import ./layout { max_pixels }
import ./monitor
import ./parser { word_bytes }
import ./regions { Screen }
import ./windows { Frame, Rectangle }

const signs = ascii_set("+-")

// `x` and `y` are where its top left corner is on the desk.
pub data DeskMonitor { name: Text, screen: Screen, x: Int, y: Int }

pub fn DeskMonitor.title(self) -> Text { monitor.named_title(@name, @screen) }

// Where a rectangle that's measured from this monitor's corner is on the desk.
pub fn DeskMonitor.on_desk(self, area: Rectangle) -> Rectangle {
  Rectangle {
    left: @x + area.left,
    top: @y + area.top,
    right: @x + area.right,
    bottom: @y + area.bottom,
  }
}

// The pixels of the desk that this monitor has.
pub spec fn DeskMonitor.frame(self) -> Frame {
  Frame { left: @x, top: @y, right: @x + @screen.width, bottom: @y + @screen.height }
}

spec fn are_apart(a: Frame, b: Frame) -> Bool {
  a.right <= b.left or b.right <= a.left or a.bottom <= b.top or b.bottom <= a.top
}

// No two of them overlap, or have the same name.
pub spec fn are_separate(monitors: [DeskMonitor]) -> Bool {
  every j in 0..monitors.size {
    every i in 0..j {
      monitors[i].name != monitors[j].name and are_apart(monitors[i].frame(), monitors[j].frame())
    }
  }
}

fn DeskMonitor.overlaps(self, other: DeskMonitor) -> Bool {
  @x < other.x + other.screen.width
    and other.x < @x + @screen.width
    and @y < other.y + other.screen.height
    and other.y < @y + @screen.height
}

// The first monitor is the main one.
pub type Desk { pub readonly monitors: List<DeskMonitor> } where monitors.size > 0
  claim are_separate(@monitors)
  claim every each in @monitors { each.screen.is_possible() }

pub type DeskError { pub readonly message: Text }

// Whether a monitor's size is followed by the start of a position, even one that's misspelled.
pub fn has_position(text: Str) -> Bool {
  (before, after) = text.cut_last('=')
  cut_size(after else before) is not none
}

pub fn parse(words: [Text]) -> Desk fails DeskError {
  require words.size > 0

  monitors = words.map(word => parse_desk_monitor(word) else fail misspelled(word))
  for index, later in monitors {
    for earlier in monitors[..index] {
      if earlier.overlaps(later) {
        fail DeskError { message: "{earlier.title()} and {later.title()} overlap" }
      }

      if earlier.name == later.name {
        fail DeskError { message: "there's already a monitor named {later.name}" }
      }
    }
  }

  Desk { monitors }
}

fn misspelled(word: Str) -> DeskError {
  example =
    "a monitor such as left=1080x1920-1080+0, since each on a desk has a name and a position"
  rules =
    "a name is spelled as a pane's is, a size is at least 1, and numbers go up to {max_pixels}"
  DeskError { message: "{word}: expected {example} ({rules})" }
}

fn parse_desk_monitor(text: Str) -> DeskMonitor? {
  (name, some(geometry)) = text.cut('=') else return none
  if name.is_empty() or not name.bytes.all(byte => word_bytes.has(byte)) { return none }
  (screen, position) = try cut_size(geometry)
  y_start = 1 + try position[1..].bytes.find_in(signs)
  DeskMonitor {
    name,
    screen,
    x: try offset(position[..y_start]),
    y: try offset(position[y_start..]),
  }
}

// Splits 800x600+0-5 into its size and +0-5.
fn cut_size(geometry: Str) -> (Screen, Str)? {
  end = try geometry.bytes.find_in(signs)
  (try monitor.screen(geometry[..end]), geometry[end..])
}

// `text` starts with a sign.
fn offset(text: Str) -> Int? {
  number = try text.to_int()
  if -max_pixels <= number <= max_pixels { number } else { none }
}
