// Points, directions and straight rods on the cubic grid.

pub type Axis = x | y | z

pub table Direction | axis: Axis | sign: Int | label: Str {
  east              | :x         | 1         | "x+"
  west              | :x         | -1        | "x-"
  north             | :y         | 1         | "y+"
  south             | :y         | -1        | "y-"
  up                | :z         | 1         | "z+"
  down              | :z         | -1        | "z-"
}

pub fn Direction.opposite(self) -> Direction {
  match self {
    :east => :west
    :west => :east
    :north => :south
    :south => :north
    :up => :down
    :down => :up
  }
}

pub data Point { x: Int, y: Int, z: Int }

pub Point is Shown {
  fn text(self) -> Text { "{@x},{@y},{@z}" }
}

pub fn Point.new(x: Int, y: Int, z: Int) -> Point { Point { x, y, z } }

pub fn Point.along(self, axis: Axis) -> Int {
  match axis {
    :x => @x
    :y => @y
    :z => @z
  }
}

pub fn Point.toward(self, direction: Direction) -> Int { direction.sign * @along(direction.axis) }

pub fn Point.moved(self, direction: Direction, distance: Int = 1) -> Point {
  claim every axis: Axis {
    result.along(axis) - @along(axis)
      == if axis == direction.axis { direction.sign * distance } else { 0 }
  }

  match direction {
    :east => Point { ..self, x: @x + distance }
    :west => Point { ..self, x: @x - distance }
    :north => Point { ..self, y: @y + distance }
    :south => Point { ..self, y: @y - distance }
    :up => Point { ..self, z: @z + distance }
    :down => Point { ..self, z: @z - distance }
  }
}

pub data Rod { from: Point, to: Point }

// Whether the rod's ends differ along exactly one axis.
pub fn Rod.is_straight(self) -> Bool {
  (@from.x != @to.x, @from.y != @to.y, @from.z != @to.z) is (true, false, false)
    | (false, true, false)
    | (false, false, true)
}

pub fn Rod.axis(self) -> Axis {
  if @from.x != @to.x { :x } else if @from.y != @to.y { :y } else { :z }
}

pub fn Rod.direction(self) -> Direction {
  match @axis() {
    :x => if @from.x < @to.x { :east } else { :west }
    :y => if @from.y < @to.y { :north } else { :south }
    :z => if @from.z < @to.z { :up } else { :down }
  }
}

pub fn Rod.low(self, axis: Axis) -> Int { min(@from.along(axis), @to.along(axis)) }
pub fn Rod.high(self, axis: Axis) -> Int { max(@from.along(axis), @to.along(axis)) }
pub fn Rod.length(self) -> Int { @high(@axis()) - @low(@axis()) }

// The building instructions give just these two things about a rod.
pub proof fn direction_and_length_describe(rod: Rod) {
  require rod.is_straight()

  claim if rod.length() returns length {
    length > 0 and rod.from.moved(rod.direction(), length) == rod.to
  }
}

pub spec fn is_between(value: Int, one: Int, other: Int) -> Bool {
  one <= value <= other or other <= value <= one
}

pub spec fn lies_on(point: Point, rod: Rod) -> Bool {
  is_between(point.x, rod.from.x, rod.to.x)
    and is_between(point.y, rod.from.y, rod.to.y)
    and is_between(point.z, rod.from.z, rod.to.z)
}

// Which way the rod runs along an axis: 1, -1 or 0.
pub spec fn Rod.way(self, axis: Axis) -> Int { (@to.along(axis) - @from.along(axis)).sign() }

// Whether `step` is one unit of the rod, in the rod's own direction.
pub spec fn Rod.has_step(self, step: Rod) -> Bool {
  Rod { from, to } = step
  lies_on(from, self)
    and lies_on(to, self)
    and to.x - from.x == @way(:x)
    and to.y - from.y == @way(:y)
    and to.z - from.z == @way(:z)
}

// Returns a point that the two rods share, if there is one.
pub fn Rod.contact(self, other: Rod) -> Point? {
  claim if result is some(point) { lies_on(point, self) and lies_on(point, other) }
  claim if result is none {
    every point: Point { not (lies_on(point, self) and lies_on(point, other)) }
  }

  Point {
    x: try @overlap_start(other, :x),
    y: try @overlap_start(other, :y),
    z: try @overlap_start(other, :z),
  }
}

fn Rod.overlap_start(self, other: Rod, axis: Axis) -> Int? {
  start = max(@low(axis), other.low(axis))
  if start <= min(@high(axis), other.high(axis)) { start } else { none }
}
