import ./braids { BraidUpTo, closure }
import ./invariants { Invariants }
import ./notation { read_model }
import ./projection { clearest }
import ./search { tighten }

fn parts_as_given(text: Str) -> List<List<Int>> { parts_of(read_model(text), read_model(text)) }

test "a wall fits between neighboring planes, along any axis" {
  start = each("3,0,0", "0,3,0", "0,0,1", "-3,0,0", "0,-3,0", "0,0,-1")
  expect parts_as_given("a: x+2 y+2 x-2 y-2\nb at {start}: x+2 y+2 x-2 y-2") == [[0], [1]]
}

test "no wall fits between loops that reach the same plane" {
  expect parts_as_given("a: x+2 y+2 x-2 y-2\nb at 2,-1,-1: y+4 z+2 y-4 z-2") == [[0, 1]]
}

test "a 1 by 1 square slips out, and no larger loop does" {
  frame = "frame: x+9 y+9 x-9 y-9\n"
  expect parts_as_given("{frame}a at 2,2,0: x+1 y+1 x-1 y-1") == [[0], [1]]
  expect parts_as_given("{frame}a at 2,2,0: x+1 y+2 x-1 y-2") == [[0, 1]]
  expect parts_as_given("{frame}a at 2,2,0: x+2 y+2 x-2 y-2") == [[0, 1]]
}

test "each part is split again, in either model, as if the others weren't there" {
  // At first only `c` has a wall. In the second model it's in the way of the one between the rest.
  one = read_model("""
    a: x+9 y+9 x-9 y-9
    c at 0,0,5: x+2 y+2 x-2 y-2
    b at 2,2,0: x+2 y+2 x-2 y-2
    """)
  other = read_model("""
    a at 1,1,0: x+2 y+2 x-2 y-2
    c: x+9 y+9 x-9 y-9
    b at 5,1,0: x+2 y+2 x-2 y-2
    """)
  expect parts_of(one, one) == [[0, 2], [1]] and parts_of(other, other) == [[0, 1, 2]]
  expect parts_of(one, other) == [[0], [1], [2]] and parts_of(other, one) == [[0], [1], [2]]
}

test "linked loops are never parted" (braid: BraidUpTo<6>, seed: Int) {
  given = closure(braid)
  parts = parts_of(given, tighten(given, 0, seed))
  expect parts.flat_map(indexes => indexes).sorted()
    == List.filled_by(given.loops.size, index => index)
  expect parts.is_sorted() and parts.all(indexes => indexes.is_sorted())
  for (a, b), _ in Invariants.of(clearest(given)).linking_numbers {
    expect parts.any(indexes => indexes.has(a) and indexes.has(b))
  }
}
