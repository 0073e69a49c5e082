// Why room between its two planes makes a rod long enough.
part of stretch

proof fn rod_is_long_enough(places: Places, ring: Loop, moved: Loop, i: Int, min_rod: Int) {
  require places.move(ring, moved), 0 <= i < ring.rods.size
  require has_room(places.along(ring.rods[i].axis()), Reach.of(ring.rods[i]), min_rod)

  claim span(moved.rods[i]) >= min_rod
}
