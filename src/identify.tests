import sim
import tasks
import ./braids { Braid, BraidUpTo, closure, crumpled }
import ./chains { ChainSize, brunnian_chain }
import ./evidence
import ./invariants { Invariants }
import ./model { Loop }
import ./notation { read_model }
import ./projection { clearest }
import ./samples { conway, fitting_trefoil, pair_of_trefoils }

fn identified(given: Model, rounds: Size, seed: Int = 1) -> List<Text> {
  lines(given, tighten(given, rounds, seed), rounds, seed)
}

// The lines about loops.
fn verdicts(given: Model) -> List<Text> { identified(given, 0)[..given.loops.size] }

test "a knot whose polynomial is 1 is undecided" {
  expect verdicts(read_model(conway)) == ["conway: undecided, polynomial 1"]
}

test "each loop has its own polynomial, whatever it's linked with" {
  expect verdicts(closure([1, 1, 1, 2, 2]))
    == ["loop1: knotted, polynomial 1 -1 1", "loop2: unknotted, polynomial 1"]
}

test "a ring that others hold open is unknotted, since it becomes a square alone" {
  expect verdicts(closure(braids.borromean_rings))
    == [1, 2, 3].map(n => "loop{n}: unknotted, polynomial 1")
}

test "nothing is printed for a loop whose polynomial has changed" {
  sim.allow_panics(1)
  expect tasks.isolated(
    () => lines(closure(braids.figure_eight), closure([1]), 0, 1)
  ) fails tasks.StopReport { .. }
}

test "knots side by side are each identified, and free" {
  model = read_model("""
    cinquefoil at 0,1,1: x+2 y-1 z+2 y+2 z+2 x-1 y-2 z-2 y+2 z-3 y-2 z+2 y+1 x+2 z+2 x-3 z-3
    twist at 10,2,1: x+3 y+1 z+3 y-2 z-2 y-1 x-2 y+3 z-2 y-2 x+1 z+3 y-1 x+2 y+2 x-4 z-2
    {conway}
    """)

  expect identified(model, 20).join("\n") == """
    cinquefoil: knotted, polynomial 1 -1 1 -1 1
    twist: knotted, polynomial 2 -3 2
    conway: undecided, polynomial 1
    free: cinquefoil
    free: twist
    free: conway
    """
}

test "Borromean rings are held together beside a linked pair and a spare ring" {
  model = read_model("""
    red at -6,-3,0: x+12 y+6 x-12 y-6
    left at 20,0,0: x+6 y+4 x-6 y-4
    green at 0,-6,-3: y+12 z+6 y-12 z-6
    spare at 0,30,0: x+3 y+2 x-3 y-2
    right at 23,2,-2: z+4 y+5 z-4 y-5
    blue at -3,0,-6: z+12 x+6 z-12 x-6
    tag at 5,0,-1: x+2 z+2 x-2 z-2
    """)

  expect identified(model, 200).join("\n") == """
    red: unknotted, polynomial 1
    left: unknotted, polynomial 1
    green: unknotted, polynomial 1
    spare: unknotted, polynomial 1
    right: unknotted, polynomial 1
    blue: unknotted, polynomial 1
    tag: unknotted, polynomial 1
    held together: red green blue tag
    held together: left right
    free: spare
    """
}

test "two of the Borromean rings come apart once they're tightened" {
  model = read_model("""
    red at -6,-3,0: x+12 y+6 x-12 y-6
    green at 0,-6,-3: y+12 z+6 y-12 z-6
    """)

  expect identified(model, 200).join("\n") == """
    red: unknotted, polynomial 1
    green: unknotted, polynomial 1
    free: red
    free: green
    """
}

test "pairs with linking number 0 are held by their polynomial or their colorings" {
  model = read_model("""
    clasp at 0,2,0: x+2 y-1 z+3 y+2 z-3 x+2 z+2 y-1 x-4 z-2
    ring at 1,0,1: y+4 x+2 y-4 x-2
    {pair_of_trefoils}
    """)

  expect identified(model, 20).join("\n") == """
    clasp: unknotted, polynomial 1
    ring: unknotted, polynomial 1
    a: knotted, polynomial 1 -1 1
    b: knotted, polynomial 1 -1 1
    held together: clasp ring
    held together: a b
    """
}

// These have 9 colorings. Their polynomial is 0, and any three of them come apart.
const four_rings = """
  r0 at 0,3,3: x+4 z+2 x-4 z-2
  r1 at 1,2,0: x+2 z+4 y+2 z-4 x-2 z+4 y-2 z-4
  r2 at 2,0,1: y+6 z+2 y-2 z-1 y-2 z+1 y-2 z-2
  r3 at 0,1,2: x+4 y+4 x-4 y-4
  """

test "four loops can be held by their colorings alone" {
  expect identified(read_model(four_rings), 2)
    == [0, 1, 2, 3].map(n => "r{n}: unknotted, polynomial 1") + ["held together: r0 r1 r2 r3"]
}

test "colorings hold a set that's less than its whole part" {
  trefoil = "trefoil at 3,-2,1: {fitting_trefoil}"
  expect identified(read_model("{four_rings}\n{trefoil}"), 0)[4..]
    == ["trefoil: knotted, polynomial 1 -1 1", "undecided: r0 r1 r2 r3 | trefoil"]
}

test "loops that no wall parts and no number holds are undecided" {
  model = read_model("""
    a at 0,2,1: x+4 y-1 z+3 y+2 z-4 y-3 x-2 z+2 y+3 z+1 y+1 x+3 y-2 x-5 z-2
    b at 0,1,1: x+3 y-1 z+3 y+3 z-4 x-2 y-3 z+2 y+4 x+4 y-2 x-2 y-1 z+1 x-3 z-2
    """)

  expect identified(model, 20).join("\n") == """
    a: knotted, polynomial -1 3 -1
    b: knotted, polynomial -1 3 -1
    undecided: a | b
    """
}

test "a single loop has no line for its part" {
  expect identified(closure([1]), 0) == ["loop1: unknotted, polynomial 1"]
}

test "names, and then groups, are in the order of the input" {
  expect part_line(closure([1, 1, 2, -2, 3, 3]).only([3, 0, 1, 2]))
    == "undecided: loop4 loop3 | loop1 loop2"
}

// What a name may be made of, and how that looks once it's printed.
table Symbol         | typed: Str | seen: Str {
  bar                | "|"        | "|"
  letter             | "a"        | "a"
  comma              | ","        | ","
  soft_hyphen        | "\u{ad}"   | ""
  zero_width_space   | "\u{200b}" | ""
  variation_selector | "\u{fe0f}" | ""
  byte_order_mark    | "\u{feff}" | ""
}

type Spelling = List<Symbol> where it.size <= 3 and it.any(symbol => symbol.seen != "")

fn as_seen(line: Str) -> Text {
  var seen: Text = line
  for symbol in Symbol.all { seen = seen.replace(symbol.typed, symbol.seen) }
  seen
}

fn groups_read_from(line: Str) -> List<List<Text>> {
  words = as_seen(line).words().map(word => "{word}")
  words[1..].split_where(word => word == "|").map(group => copy group)
}

test "a name is refused just if a part's line couldn't be read with it" (spelling: Spelling) {
  name = spelling.map(symbol => symbol.typed).join("")
  [first, second, third] =
    closure([1, -1, 2, 2]).loops else panic("a ring lies beside a linked pair")
  part = Model.of([first, Loop { ..second, name }, third])
  is_readable = groups_read_from(part_line(part)) == [["loop1"], [as_seen(name), "loop3"]]
  text = notation.write_model(part).join("\n")
  if is_readable {
    expect read_model(text) == part
  } else {
    expect read_model(text) fails notation.BadLine { number: 2, .. }
  }
}

// This isn't a knot, but it jams if it's just pulled tight.
const jammed_beside_square = """
  jammed at 0,0,5: x+5 y+1 z-3 x-4 z+3 x+2 z-2 y+1 x-2 z-3 x+3 y-2 z+4 y+2 x-2 y-2 z-3 y+3 z+4 x-2 y-3
  square at -9,-9,-9: x+1 y+1 x-1 y-1
  """

test "the given loop is tightened alone, with the same rounds and seed" {
  model = read_model(jammed_beside_square)
  (rounds, seed, verdict) = each((0, 1, "undecided"), (1, 1, "unknotted"), (1, 2, "undecided"))
  expect lines(model, model, rounds, seed)[0] == "jammed: {verdict}, polynomial 1"
}

test "a square of any size in the tightened model is enough, and an oblong isn't" {
  (steps, verdict) = each(("x+3 y+3 x-3 y-3", "unknotted"), ("x+3 y+2 x-3 y-2", "undecided"))
  tightened = read_model("jammed: {steps}\nsquare at -9,-9,-9: x+1 y+1 x-1 y-1")
  expect lines(read_model(jammed_beside_square), tightened, 0, 1)[0]
    == "jammed: {verdict}, polynomial 1"
}

fn names_in(group: Str, model: Model) -> Int {
  model.loops.count(ring => group.contains(" {ring.name} "))
}

fn check_against_report(given: Model, seed: Int) {
  tightened = tighten(given, 0, seed)
  found = lines(given, tightened, 0, seed)
  groups = found[given.loops.size..].flat_map(line => line.split('|').map(group => "{group} "))
  for ring in given.loops {
    expect groups.count(group => group.contains(" {ring.name} ")) == Int(given.loops.size > 1)
  }

  numbers = Invariants.of(clearest(tightened))
  for line in evidence.conclusions(tightened, tightened, numbers, min_rod: 1) {
    match line.cut(':').0.words().list() {
      [name, "is", verdict] if verdict != "undecided" =>
        expect found.any(each => each.starts_with("{name}: {verdict},"))
      [a, "and", b, "are", "linked"] =>
        expect groups.any(group => group.contains(" {a} ") and group.contains(" {b} "))
      ["The", "loops", "are", "linked"] => expect found[2..] == ["held together: loop1 loop2"]
      ["Some", "or", "all", ..] => expect groups.any(group => names_in(group, given) >= 2)
      else => {}
    }
  }
}

test "nothing that the ordinary report concludes is lost" (braid: BraidUpTo<7>, seed: u32) {
  check_against_report(crumpled(braid, seed), seed)
}

test "--identify keeps Whitehead's link, which the report shows by colorings alone" {
  check_against_report(closure([1, 1, -2, 1, -2]), seed: 1)
}

test "--identify keeps a link of up to eight loops that needs every one of them" (
  count: ChainSize<3, 8>,
  seed: u32,
) {
  check_against_report(brunnian_chain(count, seed), seed)
}
