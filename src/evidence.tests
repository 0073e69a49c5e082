import ./braids { closure }
import ./notation { read_model }
import ./projection { clearest }

fn verdicts(model: Model) -> List<Text> {
  conclusions(model, Invariants.of(clearest(model))).map(line => "{line.cut(':').0}")
}

test "only a square is called unknotted" {
  expect verdicts(read_model("x+2 z+2 x-2 z-2")) == ["loop is unknotted"]
  expect verdicts(read_model("x+2 z+1 x-2 z-1")) == ["loop is undecided"]
  expect verdicts(read_model("x+1 y+1 z+1 x-1 y-1 z-1")) == ["loop is undecided"]
}

test "colorings show that a trefoil is knotted, and can't decide a figure eight" {
  expect verdicts(closure(braids.trefoil)) == ["loop1 is knotted"]
  expect verdicts(closure(braids.figure_eight)) == ["loop1 is undecided"]
}

test "a link shows in its linking number, or else in its colorings" {
  expect verdicts(closure(braids.hopf_link))[2..] == ["loop1 and loop2 are linked"]
  expect verdicts(closure(braids.borromean_rings))[3..] == ["The loops are linked"]
}

test "two knots side by side aren't called linked" {
  expect verdicts(closure([1, 1, 1, 3, 3, 3])) == [
    "loop1 is knotted",
    "loop2 is knotted",
    "Neither count shows a link, which doesn't prove that the loops come apart.",
  ]
}

test "the table shows each side's own numbers" {
  (linked, apart) = (closure([-2, -2]), closure([2, -2]))
  table_text = comparison(linked, Invariants.of(clearest(linked)), Invariants.of(clearest(apart)))
  expect table_text.lines()[3..] == [
    "colorings of loop3                      3      3",
    "colorings of all loops together         9     27",
    "linking number of loop2 and loop3      -1      0",
    "linking number of all other pairs       0      0",
  ]
}

test "a count too large for 64 bits is still exact" {
  expect count(Colorings { exponent: 50 }) == "717897987691852588770249"
}
