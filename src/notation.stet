// Reads and writes models as text, such as `ring at 0,0,0: x+2 y+2 x-2 y-2`.
import unicode
import ./grid { Direction, Point }
import ./model { Loop, Model }

// Within this distance of 0, the difference of any two coordinates fits in an Int.
const max_coordinate = 1_000_000_000_000_000_000

// --identify prints this word between groups of names, so it can't be a name itself.
pub const group_separator = "|"

pub type Problem =
  | bad_heading
  | bad_step(Text)
  | out_of_range
  | separator_as_name
  | repeated_name(Text)
  | no_steps(Text)
  | not_closed(name: Text, start: Point, end: Point)

pub data BadLine { number: Int, problem: Problem }
pub data NoLoops {}

pub BadLine is Shown {
  fn text(self) -> Text {
    reason: Text = match @problem {
      :bad_heading => "expected a heading such as `ring:` or `ring at 1,0,-2:`"
      :bad_step(word) => "expected a step such as x+3 or z-1, but found `{word}`"
      :out_of_range => "a coordinate is more than 10^18 from 0"
      :separator_as_name =>
        "a loop can't be named {group_separator}, which --identify prints between groups"
      :repeated_name(name) => "there is already a loop named {name}"
      :no_steps(name) => "{name} has no steps"
      :not_closed(name, start, end) =>
        "{name} doesn't close: it starts at {start} and ends at {end}"
    }

    "line {@number}: {reason}"
  }
}

pub NoLoops is Shown {
  fn text(self) -> Text { "there are no loops in the input" }
}

// A loop that's being read. `stops` has the point that each step started from.
type Draft { name: Text, name_as_seen: Text, line_number: Int, stops: List<Point> = [], end: Point }

fn Draft.new(name: Str, line_number: Int, start: Point) -> Draft {
  visible = unicode.split_where(name, unicode.is_default_ignorable).join("")
  Draft { name, name_as_seen: unicode.nfc(visible), line_number, end: start }
}

pub fn read_model(text: Str) -> Model {
  var drafts = List<Draft>()
  plain = text.trim_prefix("\u{feff}").replace("\r\n", "\n")
  for index, line in unicode.split_where(plain, is_line_break) {
    number = index + 1
    read_line(edit drafts, line.cut('#').0, number) catch problem {
      fail BadLine { number, problem }
    }
  }

  if drafts.is_empty() { fail NoLoops {} }
  Model.of(drafts.map(draft => draft.closed()))
}

fn is_line_break(symbol: Char) -> Bool {
  symbol is '\n' | '\r' | '\u{b}' | '\u{c}' | '\u{85}' | '\u{2028}' | '\u{2029}'
}

// A heading starts a loop, and steps add to the latest one. The first loop needs no heading.
fn read_line(edit drafts: List<Draft>, line: Str, line_number: Int) {
  (before, after) = line.cut(':')
  if after is not none {
    draft = read_heading(before, line_number)
    if draft.name_as_seen == group_separator { fail Problem.separator_as_name }
    if drafts.any(other => other.name_as_seen == draft.name_as_seen) {
      fail Problem.repeated_name(draft.name)
    }

    drafts.push(draft)
  }

  for word in unicode.words(after else before) {
    if drafts.is_empty() { drafts.push(Draft("loop", line_number, Point(0, 0, 0))) }

    drafts[drafts.size - 1].add_step(word)
  }
}

fn read_heading(heading: Str, line_number: Int) -> Draft {
  words = unicode.words(heading)
  start = match words {
    [_] => Point(0, 0, 0)
    [_, "at", ..] => read_point(words[2..].join(" "))
    else => fail Problem.bad_heading
  }

  if words[0].chars.any(c => c.is_unsafe_to_print()) { fail Problem.bad_heading }
  Draft(words[0], line_number, start)
}

fn read_point(text: Str) -> Point {
  [some(x), some(y), some(z)] =
    text.split(',').map(part => part.trim().to_int()) else fail Problem.bad_heading

  if not [x, y, z].all(value => is_in_range(value)) { fail Problem.out_of_range }
  Point { x, y, z }
}

fn is_in_range(coordinate: i128) -> Bool { -max_coordinate <= coordinate <= max_coordinate }

fn read_step(word: Str) -> (Direction, Int)? {
  direction = try Direction.all.first_where(each => word.lower_ascii().starts_with(each.label))
  distance = try word[direction.label.size..].parse_digits(10)
  if distance == 0 { none } else { (direction, distance) }
}

fn Draft.add_step(edit self, word: Str) {
  (direction, distance) = read_step(word) else fail Problem.bad_step(word)
  reached = i128(@end.along(direction.axis)) + i128(direction.sign) * distance
  if not is_in_range(reached) { fail Problem.out_of_range }
  @stops.push(@end)
  @end = @end.moved(direction, distance)
}

fn Draft.closed(self) -> Loop {
  start = @stops.first() else fail BadLine { number: @line_number, problem: :no_steps(@name) }
  if start != @end {
    fail BadLine { number: @line_number, problem: :not_closed(@name, start, @end) }
  }

  Loop.through(@name, @stops)
}

// Returns a line for each loop, with a step for each rod.
pub fn write_model(model: Model) -> List<Text> {
  model.loops.map(ring => {
    steps = ring.rods.map(rod => "{rod.direction().label}{rod.length()}")
    "{ring.name} at {ring.rods[0].from}: {steps.join(" ")}"
  })
}
