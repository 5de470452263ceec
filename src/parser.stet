// Reads a layout file. README.md describes the syntax.
import scan { ParseError, Scanner }
import ./layout {
  Axis, Content, Group, Length, Limits, Node, Pane, has_distinct_names, max_pixels, panes_of,
}

pub const word_bytes =
  ascii_set_where(c => c is 'a'..='z' | 'A'..='Z' | '0'..='9' | '-' | '_' | '.')

const list_bytes = ascii_set_where(c => word_bytes.has(c) or c == ',')
const value_ends = ascii_set_where(c => c.is_space() or c is '#' | '=' | '{' | '}')

// What a setting takes after its `=`. A number has a lowest value.
type Kind = number(Int) | monitor_list | pane_name

table Setting | word: Str    | takes: Kind   | on_pane: Bool | on_group: Bool {
  weight      | "weight"     | :number(1)    | true          | true
  width       | "width"      | :number(1)    | true          | true
  min_width   | "min-width"  | :number(1)    | true          | true
  max_width   | "max-width"  | :number(1)    | true          | true
  height      | "height"     | :number(1)    | true          | true
  min_height  | "min-height" | :number(1)    | true          | true
  max_height  | "max-height" | :number(1)    | true          | true
  priority    | "priority"   | :number(0)    | true          | false
  gap         | "gap"        | :number(0)    | false         | true
  monitor     | "monitor"    | :monitor_list | true          | true
  host        | "host"       | :pane_name    | true          | false
}

// The name after a `host=`, and its offset.
data Wish { name: Text, offset: Size }

type Value = number(Int) | monitor_list(List<Text>) | pane_name(Wish)

// The settings that one pane, row or column was given.
type Settings { values: Map<Setting, Value> = Map() }

fn Settings.has(self, setting: Setting) -> Bool { @values.has(setting) }

fn Settings.number(self, setting: Setting) -> Int? {
  if @values.get(setting) is some(:number(number)) { number } else { none }
}

fn Settings.monitors(self) -> List<Text> {
  if @values.get(:monitor) is some(:monitor_list(names)) { names } else { [] }
}

fn Settings.wish(self) -> read Wish? {
  if @values.get(:host) is some(:pane_name(wish)) { wish } else { none }
}

type Parser {
  input: Scanner,
  lines: scan.LineIndex,
  names: Set<Text> = Set(),
  wishes: List<Wish> = [],
}

pub fn parse(text: Str) -> Node fails ParseError {
  // Panes are collapsed and hosted by name, so one that shared a name could be lost.
  claim if succeeds { has_distinct_names(result) }

  // To scan, only an LF ends a line.
  source = text.trim_prefix("\u{feff}").replace("\r\n", "\n").replace("\r", "\n")
  var parser = Parser {
    input: scan.new(source, scan.Comments { line: "#" }),
    lines: scan.LineIndex.new(source),
  }

  root = parser.node() catch TooDeep(_) {
    fail parser.input.error("rows and columns are nested too deeply")
  }

  if parser.input.skip_to_token() is not none {
    fail parser.input.error("expected the end of the file, after the outermost row, column or pane")
  }

  // A host may come later in the file than its tab, so these had to wait.
  if parser.wishes.first_where(each => not parser.names.has(each.name)) is some(wish) {
    fail parser.input.error_at(wish.offset, "there's no pane named {wish.name} to be the host")
  }

  root
}

// These panes have different names, which have all been taken since `before`.
spec fn Parser.has_added(self, panes: [Pane], before: Parser) -> Bool {
  (every name in before.names { @names.has(name) })
    and (every pane in panes { @names.has(pane.name) and not before.names.has(pane.name) })
    and panes.all_distinct(pane => pane.name)
}

// Returns the next word, which may be empty, and its offset.
fn Parser.word(edit self) -> (Text, Size) {
  _ = @input.skip_to_token()
  start = @input.offset()
  (@input.eat_while(word_bytes), start)
}

fn is_keyword(word: Str) -> Bool { word is "row" | "column" | "pane" }

// Whether the word that was just read as a name really starts the next setting, pane or group, so
// that the name was left out. That's always a mistake, so it doesn't matter that this takes the
// `=`.
fn Parser.is_start_of_next(edit self, word: Str) -> Bool {
  is_keyword(word) or (not word.is_empty() and @input.eat_token("="))
}

fn Parser.node(edit self) -> Node {
  max_depth 200  // Every later step recurses on the tree, so this protects the stack.
  claim if succeeds { @has_added(panes_of(result), old self) }

  (keyword, start) = @word()
  if keyword == "pane" { return @pane(start) }
  axis = Axis.all.first_where(each => each.group_word == keyword)
    else fail @input.error_at(start, "expected row, column or pane")

  settings = @settings(keyword, setting => setting.on_group)
  if not @input.eat_token("\{") { fail @input.error("expected a setting such as gap=8, or \{") }
  var children = List<Node>()
  while not @input.eat_token("}") {
    invariant @has_added(children.flat_map(child => panes_of(child)), old self)

    if @input.is_at_end() {
      fail @input.error_at(start, "this {keyword} has no closing }")
    }

    children.push(@node())
  }

  if children.is_empty() { fail @input.error_at(start, "this {keyword} is empty") }
  group = Group {
    axis,
    gap: settings.number(:gap) else 0,
    line: @lines.line_at(start),
    offset: start,
    children,
  }

  @build_node(:group(group), settings, start)
}

fn Parser.pane(edit self, start: Size) -> Node {
  claim if succeeds { @has_added(panes_of(result), old self) }

  (name, name_start) = @word()
  if name.is_empty() or @is_start_of_next(name) {
    fail @input.error_at(name_start, "expected the pane's name")
  }

  if @names.has(name) {
    fail @input.error_at(name_start, "there's already a pane named {name}")
  }

  @names.add(name)
  settings = @settings("pane", setting => setting.on_pane)
  if settings.wish() is some(wish) {
    if wish.name == name {
      fail @input.error_at(wish.offset, "{name} can't be its own host")
    }

    @wishes.push(wish)
  }

  pane = Pane {
    name,
    priority: settings.number(:priority),
    wish: settings.wish().map(wish => Frozen.of(wish.name)),
  }

  @build_node(:pane(pane), settings, start)
}

// Reads each `name=value` that comes next.
fn Parser.settings(edit self, owner: Str, is_allowed: fn(Setting) -> Bool) -> Settings {
  var settings = Settings {}
  loop {
    before = copy @input
    (word, start) = @word()
    if word.is_empty() or is_keyword(word) {
      @input = before
      return settings
    }

    setting = Setting.all.first_where(each => is_allowed(each) and each.word == word) else {
      known = Setting.all.filter(each => is_allowed(each)).map(each => each.word).join(", ")
      fail @input.error_at(start, "a {owner} has no setting {word} (it has {known})")
    }

    if settings.has(setting) { fail @input.error_at(start, "{word} is given twice") }
    if not @input.eat_token("=") { fail @input.error("expected = after {word}") }
    settings.values[setting] = @value(setting)
  }
}

fn Parser.value(edit self, setting: Setting) -> Value {
  match setting.takes {
    :number(lowest) => :number(@number(setting, lowest))
    :monitor_list => :monitor_list(@monitor_names())
    :pane_name => :pane_name(@wish())
  }
}

// Reads a list such as `left,right`, which has no spaces in it.
fn Parser.monitor_names(edit self) -> List<Text> {
  after_equals = @input.offset()
  _ = @input.skip_to_token()
  start = @input.offset()
  list = @input.eat_while(list_bytes)
  names = list.split(',').map(name => "{name}")

  // Unlike a pane, a monitor may have a keyword as its name, so a list that comes straight after
  // the `=` is always taken as one.
  is_left_out = start > after_equals and @is_start_of_next(list)
  if is_left_out or names.has("") {
    fail @input.error_at(after_equals, "monitor has an empty name (write it as left or left,right)")
  }

  names
}

// Reads more than a word's bytes, so that a message can repeat the whole of a misspelled name.
fn Parser.wish(edit self) -> Wish {
  after_equals = @input.offset()
  _ = @input.skip_to_token()
  offset = @input.offset()
  name = "{@input.eat_until_one_of(value_ends)}"
  if name.has(',') or @input.eat_token(",") {
    fail @input.error_at(offset, "host takes one pane's name, and not a list")
  }

  if @is_start_of_next(name) {
    fail @input.error_at(after_equals, "expected a pane's name after host=, and not {name}")
  }

  if name.is_empty() { fail @input.error_at(after_equals, "host has an empty name") }
  Wish { name, offset }
}

fn Parser.number(edit self, setting: Setting, lowest: Int) -> Int {
  (digits, start) = @word()
  if digits.to_int() is some(number) and lowest <= number <= max_pixels { return number }
  fail @input.error_at(start, "{setting.word} must be a whole number from {lowest} to {max_pixels}")
}

fn Parser.build_node(self, take content: Content, settings: Settings, start: Size) -> Node {
  Node {
    weight: settings.number(:weight) else 1,
    width: @limits(settings, :width, :min_width, :max_width, start),
    height: @limits(settings, :height, :min_height, :max_height, start),
    monitors: settings.monitors(),
    content,
  }
}

fn Parser.limits(
  self,
  settings: Settings,
  exact: Setting,
  low: Setting,
  high: Setting,
  start: Size,
) -> Limits {
  if settings.number(exact) is some(size) {
    if settings.has(low) or settings.has(high) {
      fail @input.error_at(start, "{exact.word} can't be used with {low.word} or {high.word}")
    }

    return Limits { min: size, max: size }
  }

  smallest = settings.number(low) else 1
  if settings.number(high) is some(largest) and largest < smallest {
    fail @input.error_at(start, "{low.word} is above {high.word}")
  }

  Limits { min: smallest, max: settings.number(high) }
}
