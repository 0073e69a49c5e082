// Knot invariants that only the tests use. Colorings can't tell a knot from its mirror image, or a
// figure eight from a plain ring, so the report's own check would miss a search that did that.
import ./braids { Braid, closure }
import ./model { Loop, Model }
import ./projection { Projection, clearest, project }
import ./view { views }

// A crossing, by the two places at which the loop passes it.
data Chord { first: Int, second: Int, starts_over: Bool, sign: Int }

// Vassiliev's invariants of orders 2 and 3. A mirror changes the sign of the second.
pub fn finer_invariants(ring: Loop) -> (Int, Int) { by_lannes_formulas(clearest(Model.of([ring]))) }

fn by_lannes_formulas(seen: Projection) -> (Int, Int) {
  chords = chords_of(seen)
  var over_pairs = 0, over_triples = 0
  for i, a in chords {
    for j, b in chords {
      if j <= i or b.starts_over == a.starts_over { continue }
      over_pairs += Int(interleave(a, b)) * a.sign * b.sign
      for c in chords[j + 1..] {
        if c.starts_over == b.starts_over { continue }
        weight = max(Int(interleave(a, b)) + Int(interleave(a, c)) + Int(interleave(b, c)) - 1, 0)
        over_triples += weight * a.sign * b.sign * c.sign
      }
    }
  }

  (over_pairs / 2, over_triples / 2)
}

fn chords_of(seen: Projection) -> List<Chord> {
  trip = seen.passes[0]
  var chords = List<Chord>()
  for first, pass in trip {
    if trip.find_last_where(other => other.crossing == pass.crossing) is some(second)
        and second > first {
      sign = seen.crossings[pass.crossing].sign
      chords.push(Chord { first, second, starts_over: pass.is_over, sign })
    }
  }

  chords
}

fn interleave(earlier: Chord, later: Chord) -> Bool { later.first < earlier.second < later.second }

fn of_braid(braid: Braid) -> (Int, Int) { finer_invariants(closure(braid).loops[0]) }

test "well-known knots have their published values" {
  expect of_braid([1]) == (0, 0)
  expect of_braid(braids.trefoil) == (1, 1)
  expect of_braid([-1, -1, -1]) == (1, -1)
  expect of_braid(braids.figure_eight) == (-1, 0)
  expect of_braid([1, 1, 1, 1, 1]) == (3, 5)
}

test "every view of a loop gives the same values" (braid: Braid) {
  ring = closure(braid).loops[0]
  expected = finer_invariants(ring)
  for view in views {
    expect by_lannes_formulas(project(Model.of([ring]), view)) == expected
  }
}
