// Shows where the windows land on one monitor.
import printf
import ./layout { Limits }
import ./picture { Figure }
import ./plan { Desktop }
import ./report
import ./windows { Window }

pub fn heading(title: Str, desktop: Desktop) -> Text {
  "{printf.replace_control_chars(title)} is in region {desktop.region + 1}\n"
}

pub fn draw(title: Str, desktop: Desktop) -> Text {
  figures = desktop.windows.map(window => figure(desktop, window))
  heading(title, desktop) + picture.render(desktop.screen, figures) + listing(desktop)
}

fn figure(desktop: Desktop, window: Window) -> Figure {
  size = "{window.area.width()}x{window.area.height()}"
  tabs = tab_names(desktop, window).map(name => "[{name}]")
  Figure { area: window.area, title: window.name, details: [size] + tabs }
}

fn listing(desktop: Desktop) -> Text {
  var rows: List<List<Text>> = [["pane", "x", "y", "width", "height"]]
  for window in desktop.windows {
    area = window.area
    figures = [area.left, area.top, area.width(), area.height()].map(number => "{number}")
    notes = remarks(desktop, window)
    rows.push([window.name] + figures + if notes.is_empty() { [] } else { [notes.join("; ")] })
  }

  report.columns(rows, indent: "")
}

fn remarks(desktop: Desktop, window: Window) -> List<Text> {
  var notes = List<Text>()
  tabs = tab_names(desktop, window)
  if not tabs.is_empty() { notes.push("tabs: {tabs.join(", ")}") }
  if is_over(window.area.width(), window.width) { notes.push("over its maximum width") }
  if is_over(window.area.height(), window.height) { notes.push("over its maximum height") }
  notes
}

fn tab_names(desktop: Desktop, window: Window) -> List<Text> {
  desktop.tabs.filter(tab => tab.host == window.name).map(tab => tab.pane.name)
}

fn is_over(size: Int, limits: Limits) -> Bool { limits.max is some(max) and size > max }
