// Why renumbering the planes keeps every two connectors in order.
part of gaps

spec fn is_renumbering(planes: Planes, ring: Loop, moved: Loop) -> Bool {
  moved.rods.size == ring.rods.size and every i, rod in ring.rods {
    planes.hold(rod.from) and moved.rods[i].from == planes.renumbered(rod.from)
  }
}

pub proof fn planes_keep_their_order(planes: [Int], low: Int, high: Int) {
  require planes.has(low), low < high

  claim rank(planes, low) < rank(planes, high)
}

proof fn points_keep_their_order(planes: Planes, a: Point, b: Point) {
  require planes.hold(a), planes.hold(b)

  claim compare_alike(a, b, planes.renumbered(a), planes.renumbered(b))
}

proof fn loops_keep_their_order(
  planes: Planes,
  ring: Loop,
  other: Loop,
  moved: Loop,
  moved_other: Loop,
) {
  require is_renumbering(planes, ring, moved), is_renumbering(planes, other, moved_other)

  claim keep_order(ring.rods, other.rods, moved.rods, moved_other.rods)

  prove every i, a in ring.rods {
    every j, b in other.rods {
      compare_alike(a.from, b.from, moved.rods[i].from, moved_other.rods[j].from)
    }
  } by {
    points_keep_their_order(planes, a.from, b.from)
  }
}
