import ./braids { Braid, closure }
import ./invariants { Invariants }
import ./notation { read_model }
import ./projection { clearest }

test "long rods shrink at once, and leave room for what passes between them" {
  loose = read_model("a: x+9000000000 y+50 x-9000000000 y-50\nb at 7,7,-7: z+70 y+700 z-70 y-700")
  expect close_gaps(loose) == read_model("a at 0,0,1: x+2 y+2 x-2 y-2\nb at 1,1,0: z+2 y+2 z-2 y-2")
}

test "closing gaps keeps the invariants, and adds no length" (braid: Braid) {
  (loose, closed) = (closure(braid), close_gaps(closure(braid)))
  expect closed.length() <= loose.length() and closed.rod_count() == loose.rod_count()
  expect Invariants.of(clearest(closed)) == Invariants.of(clearest(loose))
}

test "planes go to the places that they're given, with their connectors" {
  rings = read_model("a at 0,0,1: x+2 y+2 x-2 y-2\nb at 1,1,0: z+2 y+2 z-2 y-2")
  places = Places {
    xs: Map.of_pairs([(0, -5), (1, 0), (2, 1)]),
    ys: Map.of_pairs([(0, 0), (1, 10), (2, 20), (3, 21)]),
    zs: Map.of_pairs([(0, 7), (1, 8), (2, 11)]),
  }

  expect move_planes(rings, places)
    == read_model("a at -5,0,8: x+6 y+20 x-6 y-20\nb at 0,10,7: z+4 y+11 z-4 y-11")
}
