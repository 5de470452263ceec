// A monitor on the command line, such as 1920x1080 or laptop=1440x900.
import ./layout { Length }
import ./regions { Screen }

pub data Monitor { name: Text?, screen: Screen }

pub fn parse(text: Str) -> Monitor? {
  (name, some(size)) = text.cut_last('=')
    else return Monitor { name: none, screen: try screen(text) }
  if name.is_empty() { return none }
  Monitor { name, screen: try screen(size) }
}

pub fn screen(text: Str) -> Screen? {
  (width, height) = text.cut('x')
  Screen { width: try length(width), height: try length(try height) }
}

fn length(digits: Str) -> Length? { Length.of(try digits.parse_digits(10)) }

pub fn Monitor.title(self) -> Text {
  if @name is some(name) { named_title(name, @screen) } else { @screen.text() }
}

// What the output calls a monitor that has a name, on a desk or not.
pub fn named_title(name: Str, size: Screen) -> Text { "{name} ({size.text()})" }

expect parse("1440x900") == Monitor { name: none, screen: Screen { width: 1440, height: 900 } }
expect parse("left side=2147483647x1")?.title() == "left side (2147483647x1)"

test "anything else is refused" {
  expect parse(each("", "800", "800x", "x600", "0x600", "-8x6", "8x6x4", "=8x6", "1x2147483648"))
    is none
}
