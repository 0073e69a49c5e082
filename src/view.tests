test "there are twelve different views, and none is a mirror image" {
  expect Set.of(views).size == 12
  for view in views {
    origin = Point(0, 0, 0)
    (a, b) = (origin.moved(view.right), origin.moved(view.up))
    toward_viewer = Point(a.y * b.z - a.z * b.y, a.z * b.x - a.x * b.z, a.x * b.y - a.y * b.x)
    expect toward_viewer.moved(view.away) == origin
  }
}

test "depth decides whether a rod that ends right behind another crosses it" {
  level = Rod { from: Point(0, 0, 0), to: Point(2, 0, 0) }
  expect crossing_spot(level, Rod { from: Point(1, -1, 1), to: Point(1, 0, 1) })
    == Spot { across: (1, 1), up: (0, 0) }
  expect crossing_spot(level, Rod { from: Point(1, -1, -1), to: Point(1, 0, -1) }) is none
}
