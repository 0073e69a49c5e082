fn flat_loop(name: Str, stops: [(Int, Int)], z: Int = 0) -> Loop {
  Loop.through(name, stops.map(((x, y)) => Point(x, y, z)))
}

test "legs that carry straight on become one rod, even across the start" {
  ring = flat_loop("a", [(1, 0), (2, 0), (3, 0), (3, 1), (0, 1), (0, 0)])
  expect ring.rods.map(rod => rod.length()) == [1, 3, 1, 3]
  expect ring.length() == 8
}

test "a loop that doubles back touches itself" {
  expect flat_loop("a", [(0, 0), (1, 0)]) fails Touch { .. }
  expect flat_loop("a", [(0, 0), (3, 0), (2, 0), (2, 1), (0, 1)]) fails Touch {
    at: Point { x: 3, y: 0, z: 0 },
    ..,
  }
}

test "a flat figure of eight touches itself in the middle of two rods" {
  eight = flat_loop("a", [(0, 1), (2, 1), (2, 2), (1, 2), (1, 0), (0, 0)])
  expect Model.of([eight]) fails Touch { at: Point { x: 1, y: 1, z: 0 }, .. }
}

test "two loops may lie side by side, but may not share a corner" {
  square = flat_loop("a", [(0, 0), (1, 0), (1, 1), (0, 1)])
  stops = [(1, 1), (2, 1), (2, 2), (1, 2)]
  expect Model.of([square, flat_loop("b", stops)]) fails Touch { first: "a", second: "b", .. }

  stacked = Model.of([square, flat_loop("b", stops, z: 1)])
  expect stacked.length() == 8 and stacked.rod_count() == 8
}
