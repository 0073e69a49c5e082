import ./braids { Braid, crumpled }

fn rewritten(text: Str) -> Text {
  write_model(read_model(text)).join("\n") catch e { "{e}" }
}

test "headings, comments, capitals and continued lines" {
  expect rewritten("x+1 x+2 y+1 x-3 y-1") == "loop at 0,0,0: x+3 y+1 x-3 y-1"
  expect rewritten("\u{feff}# note: a\r\na:\r\n  X+1 z+1 # half\r\n\r\n\tx-1 z-1\r\n")
    == "a at 0,0,0: x+1 z+1 x-1 z-1"
  expect rewritten("a: x+1 y+1 x-1 y-1\nb at 5, -6, 7: x+1 y+1 x-2 y-1 x+1")
    == "a at 0,0,0: x+1 y+1 x-1 y-1\nb at 6,-6,7: y+1 x-2 y-1 x+2"
}

test "each mistake has its own message" {
  expect rewritten(" # nothing") == "there are no loops in the input"
  expect rewritten("\na:") == "line 2: a has no steps"
  expect rewritten("a: x+1\ny+2") == "line 1: a doesn't close: it starts at 0,0,0 and ends at 1,2,0"
  expect rewritten("a: x+1\na: x+1") == "line 2: there is already a loop named a"
  expect rewritten("x+2 x-2") == "loop touches itself at 0,0,0"
  expect rewritten("x+1 y+1 x-1 y-1 x+1 y+1 x-1 y-1") == "loop touches itself at 0,0,0"
  expect rewritten("a: x+2 y+2 x-2 y-2\nb at 1,0,-1: z+2 y+1 z-2 y-1") == "a touches b at 1,0,0"
}

test "malformed steps" {
  word = each("x", "x+", "x+0", "x3", "w+1", "x+-1", "x+1.5", "é+1", "x+99999999999999999999")
  expect rewritten(word) == "line 1: expected a step such as x+3 or z-1, but found `{word}`"
}

test "malformed headings" {
  heading = each(":", "two words:", "a at:", "a at 1,2:", "a at 1,2,3 4:", "a\u{1b}b:")
  expect read_model(heading) fails BadLine { number: 1, problem: :bad_heading }
}

test "coordinates reach 10^18 and no further" {
  edge = max_coordinate
  widest = "a at {-edge},0,0: x+{2 * edge} y+1 x-{2 * edge} y-1"
  expect rewritten(widest) == widest

  beyond = each("a at 0,0,{-edge - 1}:", "x+{edge} x+1", "x+1 x+{Int.max_value()}")
  expect read_model(beyond) fails BadLine { number: 1, problem: :out_of_range }
}

test "the limit applies along every direction, to starts and to steps" {
  direction = each(Direction.all)
  edge = Point(0, 0, 0).moved(direction, 10.pow(18))
  expect read_model("a at {edge}:") fails BadLine { problem: :no_steps(_), .. }

  beyond = each("a at {edge.moved(direction)}:", "a at {edge}: {direction.label}1")
  expect read_model(beyond) fails BadLine { number: 1, problem: :out_of_range }
}

test "a loop that ends a unit from its start, in any direction, isn't closed" {
  extra = each(Direction.all)
  expect read_model("x+2 y+2 z+2 x-2 y-2 z-2 {extra.label}1") fails BadLine {
    problem: :not_closed(_, _, _),
    ..,
  }
}

test "a name can't be repeated after other loops" {
  expect rewritten("a:\nb:\na:") == "line 3: there is already a loop named a"
  expect rewritten("x+1\nb:\nloop:") == "line 3: there is already a loop named loop"
}

test "a model of several loops reads back as it was written" (braid: Braid, seed: u32) {
  model = crumpled(braid, seed)
  expect read_model(write_model(model).join("\n")) == model
}

test "damaged input is refused, or gives a model that reads back" (position: u16, new_byte: u8?) {
  var input = copy "a: x+2 y+2 x-2 y-2 # one\nb at 1,1,-1: z+2 y+2\n z-2 y-2\n".bytes
  index = Int(position) % input.size
  if new_byte is some(byte) { input[index] = byte } else { input.truncate(index) }
  model = read_model(input.utf8_lossy()) catch _ { return }
  expect read_model(write_model(model).join("\n")) == model
}

test "a closed walk is accepted just if it visits no point twice" (walk: List<Direction>) {
  var words = List<Text>(), visited = List<Point>(), at = Point(0, 0, 0)
  for direction in walk {
    words.push("{direction.label}1")
    at = at.moved(direction)
    visited.push(at)
  }

  for homeward in Direction.all {
    while at.along(homeward.axis) * homeward.sign < 0 {
      words.push("{homeward.label}1")
      at = at.moved(homeward)
      visited.push(at)
    }
  }

  is_simple = visited.size >= 4 and Set.of(visited).size == visited.size
  model = read_model(words.join(" ")) catch _ {
    expect not is_simple
    return
  }

  expect is_simple and model.length() == visited.size
  expect read_model(write_model(model).join("\n")) == model
}

test "a comment ends at a carriage return, and doesn't swallow the next loop" {
  expect rewritten("a: x+2 y+2 x-2 y-2 # flat\rb at 1,1,-1: z+2 y+2 z-2 y-2\r")
    == "a at 0,0,0: x+2 y+2 x-2 y-2\nb at 1,1,-1: z+2 y+2 z-2 y-2"
}

// Every way to end a line that Unicode has.
table Ending     | symbols: Str {
  line_feed      | "\n"
  cr_lf          | "\r\n"
  cr             | "\r"
  vertical_tab   | "\u{b}"
  form_feed      | "\u{c}"
  next_line      | "\u{85}"
  line_separator | "\u{2028}"
  paragraph      | "\u{2029}"
}

test "every line is read and counted, however it ends" (lines: List<(Bool, Ending)>) {
  var text = ""
  for index, (has_comment, ending) in lines {
    comment = if has_comment { "# not: x+1" } else { "" }
    text.add("ring{index} at 0,0,{index}: x+1 y+1 x-1 y-1{comment}{ending.symbols}")
  }

  expect read_model("{text}last at 5,5,5: x+1 y+1 x-1 y-1").loops.map(ring => ring.name)
    == List.filled_by(lines.size, index => "ring{index}") + ["last"]
  expect rewritten("{text}last:") == "line {lines.size + 1}: last has no steps"
}

test "any kind of space separates words, so a loop starts where its heading says" {
  space =
    each("\t", "\u{a0}", "\u{1680}", "\u{2003}", "\u{2009}", "\u{202f}", "\u{205f}", "\u{3000}")
  (heading, steps) = ("blue at 3, 2, -2:", " z+4 y+5 z-4 y-5")
  expect read_model(heading.replace(" ", space) + steps).loops[0].rods[0].from == Point(3, 2, -2)
  expect read_model((heading + steps).replace(" ", space)) == read_model(heading + steps)
}

fn two_loops(first: Str, second: Str) -> Text {
  "{first}: x+1 y+1 x-1 y-1\n{second} at 0,0,1: x+1 y+1 x-1 y-1"
}

test "a name can't be repeated behind the byte order mark of a file that was joined on" {
  expect read_model(two_loops("red", "\u{feff}red")) fails BadLine {
    problem: :repeated_name(_),
    ..,
  }
}

// Two ways to type each letter, which are printed alike.
table Letter | composed: Str | decomposed: Str {
  small      | "e"           | "e"
  capital    | "E"           | "E"
  acute      | "\u{e9}"      | "e\u{301}"
  angstrom   | "\u{212b}"    | "A\u{30a}"
  hangul     | "\u{ac00}"    | "\u{1100}\u{1161}"
}

table Unseen       | symbols: Str {
  nothing          | ""
  soft_hyphen      | "\u{ad}"
  zero_width_space | "\u{200b}"
  word_joiner      | "\u{2060}"
  byte_order_mark  | "\u{feff}"
}

test "names clash just if they're printed alike" (
  start: List<(Unseen, Letter)>,
  a: Letter,
  b: Letter,
) {
  first = start.map(((_, letter)) => letter.composed).join("") + a.composed
  second =
    start.map(((unseen, letter)) => unseen.symbols + letter.decomposed).join("") + b.decomposed
  if a == b {
    expect read_model(two_loops(first, second)) fails BadLine { problem: :repeated_name(_), .. }
  } else {
    expect read_model(two_loops(first, second)).loops.map(ring => ring.name) == [first, second]
  }
}

test "invisible characters don't make | another name, and visible ones do" {
  unseen = each(Unseen.all).symbols
  expect read_model(two_loops("red", "{unseen}|{unseen}")) fails BadLine {
    number: 2,
    problem: :separator_as_name,
  }

  longer = each("a|b", "||", "|a", "|{unseen}|")
  expect read_model(two_loops("red", longer)).loops[1].name == longer
}

test "a name that's made only of invisible characters is accepted" {
  name = each("\u{ad}", "\u{200b}\u{2060}")
  expect read_model(two_loops("red", name)).loops[1].name == name
}
