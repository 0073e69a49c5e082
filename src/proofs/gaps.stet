// Why moving the planes keeps every two connectors in order.
part of gaps

pub proof fn planes_keep_their_order(planes: [Int], low: Int, high: Int) {
  require planes.has(low), low < high

  claim rank(planes, low) < rank(planes, high)
}

proof fn points_keep_their_order(places: Places, a: Point, b: Point) {
  require places.are_rising(), places.hold(a), places.hold(b)

  claim compare_alike(a, b, places.of(a), places.of(b))
}

proof fn loops_keep_their_order(
  places: Places,
  ring: Loop,
  other: Loop,
  moved: Loop,
  moved_other: Loop,
) {
  require places.are_rising(), places.move(ring, moved), places.move(other, moved_other)

  claim keep_order(ring.rods, other.rods, moved.rods, moved_other.rods)

  prove every i, a in ring.rods {
    every j, b in other.rods {
      compare_alike(a.from, b.from, moved.rods[i].from, moved_other.rods[j].from)
    }
  } by {
    points_keep_their_order(places, a.from, b.from)
  }
}
