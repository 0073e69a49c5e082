import ./braids { Braid, closure }
import ./notation { read_model }
import ./projection { clearest, project }
import ./samples { loose_trefoil }
import ./view { views }

const distant_borromean_rings = """
  red at 94,-3,0: x+12 y+6 x-12 y-6
  green at 100,-6,-3: y+12 z+6 y-12 z-6
  blue at 97,0,-6: z+12 x+6 z-12 x-6
  """

// The conclusions, without the last line that they must have if a loop is undecided.
fn findings(model: Model, found: Invariants) -> List<Text> {
  var lines = conclusions(model, model, found, min_rod: 1)
  if lines.any(line => line.contains(" is undecided: ")) {
    expect lines.pop() == "For stronger tests, use --identify."
  }

  expect not lines.any(line => line.contains("--identify"))
  lines
}

fn verdicts(model: Model) -> List<Text> {
  findings(model, Invariants.of(clearest(model))).map(line => "{line.cut(':').0}")
}

test "only a square is called unknotted" {
  expect verdicts(read_model("x+2 z+2 x-2 z-2")) == ["loop is unknotted"]
  expect verdicts(read_model("x+2 z+1 x-2 z-1")) == ["loop is undecided"]
  expect verdicts(read_model("x+1 y+1 z+1 x-1 y-1 z-1")) == ["loop is undecided"]
}

test "colorings show that a trefoil is knotted, and can't decide a figure eight" {
  expect verdicts(closure(braids.trefoil)) == ["loop1 is knotted"]
  expect verdicts(closure(braids.figure_eight)) == ["loop1 is undecided"]
}

test "each loop is judged by its own colorings" {
  rings = ["red", "green", "blue"].map(name => "{name} is undecided")
  expect verdicts(read_model("{loose_trefoil}{distant_borromean_rings}"))
    == ["trefoil is knotted"] + rings + ["Some or all of the loops are linked"]
  expect verdicts(read_model("{distant_borromean_rings}\n{loose_trefoil}"))
    == rings + ["trefoil is knotted", "Some or all of the loops are linked"]
}

test "a link that only colorings show is compared with the product of its loops' counts" {
  model = read_model("{loose_trefoil}{distant_borromean_rings}")
  expect findings(model, Invariants.of(clearest(model))).last()
    == "Some or all of the loops are linked: if they all came apart, they would have {9 * 3 * 3 * 3} colorings."
}

test "only the neighbors in a chain are called linked" {
  expect verdicts(closure([3, 3, -2, -2, 1, 1]))[4..]
    == ["loop1 and loop2 are linked", "loop2 and loop3 are linked", "loop3 and loop4 are linked"]
}

test "a link shows in its linking number, or else in its colorings" {
  expect verdicts(closure(braids.hopf_link))[2..] == ["loop1 and loop2 are linked"]
  expect verdicts(closure([1, 1, -2, 1, -2]))[2..] == ["The loops are linked"]  // Whitehead's link.
  expect verdicts(closure(braids.borromean_rings))[3..] == ["Some or all of the loops are linked"]
}

test "two knots side by side aren't called linked" {
  expect verdicts(closure([1, 1, 1, 3, 3, 3])) == [
    "loop1 is knotted",
    "loop2 is knotted",
    "Neither count shows a link, which doesn't prove that the loops come apart.",
  ]
}

test "two loops that lie apart are never called linked" (one: Braid, other: Braid) {
  corners = closure(other).loops[0].rods.map(rod => rod.from.moved(:up, 9))
  model = Model.of([closure(one).loops[0], Loop.through("above", corners)])
  for view in views {
    expect findings(model, Invariants.of(project(model, view)))[2..] == [no_link_shown]
  }
}

test "a free loop is left out of every link that's reported" (braid: Braid, is_borromean: Bool) {
  others = closure(if is_borromean { braids.borromean_rings } else { braid }).loops
  free = read_model("free at -9,-9,-9: x+1 y+1 x-1 y-1").loops
  model = Model.of(each(free + others, others + free))
  for verdict in verdicts(model)[model.loops.size..] {
    names_two_others =
      verdict.words().list() is [a, "and", b, "are", "linked"] and a != "free" and b != "free"
    expect names_two_others or verdict == no_link_shown or verdict.starts_with("Some or all ")
  }
}

test "the table shows each side's own numbers" {
  (linked, apart) = (closure([-2, -2]), closure([2, -2]))
  table_text = comparison(linked, Invariants.of(clearest(linked)), Invariants.of(clearest(apart)))
  expect table_text.lines()[3..] == [
    "colorings of loop3                      3      3",
    "colorings of all loops together         9     27",
    "linking number of loop2 and loop3      -1      0",
    "linking number of all other pairs       0      0",
  ]
}

test "every cell of the table comes from its own loop or pair, and its own side" {
  of_given = Invariants {
    linking_numbers: Map.of_pairs([((1, 2), -4), ((0, 1), 1)]),
    loop_colorings: [1, 2, 3].map(exponent => Colorings { exponent }),
    model_colorings: Colorings { exponent: 7 },
  }

  of_printed = Invariants {
    linking_numbers: Map.of_pairs([((0, 2), 2), ((1, 2), 5)]),
    loop_colorings: [4, 5, 6].map(exponent => Colorings { exponent }),
    model_colorings: Colorings { exponent: 8 },
  }

  expect comparison(closure([2, 2]), of_given, of_printed).lines() == [
    "                                   before  after",
    "colorings of loop1                      3     81",
    "colorings of loop2                      9    243",
    "colorings of loop3                     27    729",
    "colorings of all loops together      2187   6561",
    "linking number of loop1 and loop2       1      0",
    "linking number of loop1 and loop3       0      2",
    "linking number of loop2 and loop3      -4      5",
  ]
}

fn table_rows(model: Model) -> List<Text> {
  found = Invariants.of(clearest(model))
  comparison(model, found, found).lines()[1..].map(line => line.words().list().join(" "))
}

test "the table has rows about pairs only if there are several loops" {
  expect table_rows(closure(braids.trefoil)) == ["colorings of loop1 9 9"]
  expect table_rows(closure([1, -1]))[2..]
    == ["colorings of all loops together 9 9", "linking number of every pair 0 0"]
}

test "a count too large for 64 bits is still exact" {
  expect count(Colorings { exponent: 50 }) == "717897987691852588770249"
}

test "a ring that lies far from a link isn't called linked along with it" {
  model = read_model("free: x+1 y+1 x-1 y-1\n{distant_borromean_rings}")
  expect verdicts(model)[4..] == ["Some or all of the loops are linked"]
}
