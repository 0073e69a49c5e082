type Distance = Int where 1 <= it <= 1000

test "a rod has the direction and length that it was made with" (
  direction: Direction,
  distance: Distance,
) {
  from = Point(3, -4, 5)
  rod = Rod { from, to: from.moved(direction, distance) }
  expect rod.is_straight() and rod.direction() == direction and rod.length() == distance
  expect rod.to.along(direction.axis) - from.along(direction.axis) == direction.sign * distance
}

test "rods touch where they cross, meet or overlap, and not where they pass" {
  rod = Rod { from: Point(4, 0, 0), to: Point(0, 0, 0) }
  expect rod.contact(Rod { from: Point(2, -1, 0), to: Point(2, 1, 0) }) == Point(2, 0, 0)
  expect rod.contact(Rod { from: Point(4, 0, 3), to: Point(4, 0, 0) }) == Point(4, 0, 0)
  expect rod.contact(Rod { from: Point(3, 0, 0), to: Point(9, 0, 0) }) == Point(3, 0, 0)
  expect rod.contact(Rod { from: Point(2, -1, 1), to: Point(2, 1, 1) }) is none
  expect rod.contact(Rod { from: Point(5, 0, 0), to: Point(9, 0, 0) }) is none
}
