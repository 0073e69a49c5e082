// Lemmas and invariants for the claims about tangles.
part of tangle

spec fn leaves(rod: Rod, point: Point) -> Bool { lies_on(point, rod) and point != rod.to }

spec fn is_laid_up_to(
  was: Map<Point, Joint>,
  now: Map<Point, Joint>,
  rod: Rod,
  ring_index: Int,
  end: Point,
) -> Bool {
  every point: Point {
    if leaves(Rod { ..rod, to: end }, point) {
      now.get(point) is some(joint)
        and joint.ring_index == ring_index
        and rod.has_step(Rod { from: point, to: joint.next })
    } else {
      now.get(point) == was.get(point)
    }
  }
}

spec fn adds_no_step(joints: Map<Point, Joint>, model: Model) -> Bool {
  every point, joint in joints {
    model.loops.get(joint.ring_index) is some(ring)
      and ring.has_step(Rod { from: point, to: joint.next })
  }
}

spec fn has_laid(joints: Map<Point, Joint>, rods: [Rod]) -> Bool {
  every rod in rods {
    every point: Point {
      if leaves(rod, point) { joints.has(point) }
    }
  }
}

// Strands never touch, so no joint is written over.
proof fn one_rod_leaves_point(model: Model, a: Int, i: Int, b: Int, j: Int, point: Point) {
  require 0 <= a < model.loops.size, 0 <= i < model.loops[a].rods.size
  require 0 <= b < model.loops.size, 0 <= j < model.loops[b].rods.size
  require leaves(model.loops[a].rods[i], point), leaves(model.loops[b].rods[j], point)

  claim a == b and i == j
}

proof fn one_step_leaves_point(model: Model, a: Int, step: Rod, b: Int, other: Rod) {
  require 0 <= a < model.loops.size, 0 <= b < model.loops.size, step.from == other.from
  require model.loops[a].has_step(step), model.loops[b].has_step(other)

  claim a == b and step == other

  (i, j) = (rod_with(model.loops[a], step), rod_with(model.loops[b], other))
  one_rod_leaves_point(model, a, i, b, j, step.from)
}

spec fn rod_with(ring: Loop, step: Rod) -> Int {
  claim if ring.has_step(step) {
    ring.rods.get(result) is some(rod) and rod.has_step(step) and leaves(rod, step.from)
  }

  ring.rods.find_where(rod => rod.has_step(step)) else 0
}

proof fn laid_rods_trace_model(joints: Map<Point, Joint>, model: Model) {
  require adds_no_step(joints, model), every ring in model.loops { has_laid(joints, ring.rods) }

  claim traces(joints, model)

  prove every ring_index, ring in model.loops {
    every step: Rod {
      if ring.has_step(step) { takes_step(joints, ring_index, step) }
    }
  } by {
    joint = joints[step.from]
    one_step_leaves_point(model, ring_index, step, joint.ring_index, Rod { ..step, to: joint.next })
  }
}

proof fn rod_is_on_one_side(rod: Rod, side: SpecSet<Point>, point: Point) {
  require rod.is_straight(), lies_on(point, rod)
  require every step: Rod {
    if rod.has_step(step) { side.has(step.from) == side.has(step.to) }
  }

  decreases (point.x - rod.from.x).abs()
    + (point.y - rod.from.y).abs()
    + (point.z - rod.from.z).abs()

  claim side.has(point) == side.has(rod.from)

  if point != rod.from {
    previous = Point(point.x - rod.way(:x), point.y - rod.way(:y), point.z - rod.way(:z))
    prove rod.has_step(Rod { from: previous, to: point })
    rod_is_on_one_side(rod, side, previous)
  }
}

proof fn loop_is_on_one_side(ring: Loop, side: SpecSet<Point>, index: Int, point: Point) {
  require 0 <= index < ring.rods.size, lies_on(point, ring.rods[index])
  require every step: Rod {
    if ring.has_step(step) { side.has(step.from) == side.has(step.to) }
  }

  decreases index

  claim side.has(point) == side.has(ring.rods[0].from)

  rod_is_on_one_side(ring.rods[index], side, point)
  if index > 0 {
    loop_is_on_one_side(ring, side, index - 1, ring.rods[index].from)
  }
}

proof fn traced_loops_are_in_one_piece(joints: Map<Point, Joint>, model: Model) {
  require traces(joints, model)

  claim are_in_one_piece(joints)

  prove every side: SpecSet<Point> {
    if cuts_no_strand(joints, side) { divides_no_loop(joints, side) }
  } by {
    prove every point, joint in joints {
      side.has(point) == side.has(model.loops[joint.ring_index].rods[0].from)
    } by {
      (ring, step) = (model.loops[joint.ring_index], Rod { from: point, to: joint.next })
      loop_is_on_one_side(ring, side, rod_with(ring, step), point)
    }
  }
}

proof fn rerouting_breaks_nothing(was: Map<Point, Joint>, square: Square, point: Point) {
  require is_unbroken_at(was, point)
  require is_unbroken_at(was, square.far_from), is_unbroken_at(was, square.far_to)
  require is_unbroken_at(was, square.from), is_unbroken_at(was, square.to)
  require has_four_corners(square), was.get(square.from) is some(start) and start.next == square.to
  require are_neighbors(square.from, square.far_from), are_neighbors(square.far_from, square.far_to)
  require are_neighbors(square.far_to, square.to)
  require is_clear(was, square.from, square.far_from, square.far_to)
  require not encircles(was, square.far_from, square.far_to)

  claim ends_unbroken(was, square, point)

  prove ends_unbroken(was, square, square.from)
  prove ends_unbroken(was, square, square.to)
  prove ends_unbroken(was, square, square.far_from)
  prove ends_unbroken(was, square, square.far_to)
}

spec fn ends_unbroken(was: Map<Point, Joint>, square: Square, point: Point) -> Bool {
  joint = rerouted(was, square, point) else return true
  carries_on(point, joint, rerouted(was, square, joint.previous), rerouted(was, square, joint.next))
}

proof fn rerouting_splits_no_loop(was: Map<Point, Joint>, now: Map<Point, Joint>, square: Square) {
  require is_safe_move(was, now, square), are_in_one_piece(was)
  require every point, _ in was { is_unbroken_at(was, point) }

  claim are_in_one_piece(now)

  prove every side: SpecSet<Point> {
    if cuts_no_strand(now, side) { divides_no_loop(now, side) }
  } by {
    side_divides_no_loop(was, now, square, side)
  }
}

// A side that divided a loop now would have done so before, given the whole square or none of it.
proof fn side_divides_no_loop(
  was: Map<Point, Joint>,
  now: Map<Point, Joint>,
  square: Square,
  side: SpecSet<Point>,
) {
  require is_safe_move(was, now, square), are_in_one_piece(was), cuts_no_strand(now, side)
  require every point, _ in was { is_unbroken_at(was, point) }

  claim divides_no_loop(now, side)

  Square { from, to, far_from, far_to } = square
  earlier = if side.has(far_from) {
    side.with_key(from).with_key(to)
  } else {
    side.without(from).without(to)
  }

  prove is_unbroken_at(was, from) and is_unbroken_at(was, to) and is_unbroken_at(was, far_from)
  prove now.get(far_from) is some(joint) and joint.next == far_to
  prove side.has(far_to) == side.has(far_from)
  prove every point, _ in now { earlier.has(point) == side.has(point) }
  prove every point, joint in was { earlier.has(point) == earlier.has(joint.next) } by {
    prove now.get(point) == rerouted(was, square, point)
  }

  prove every point, joint in now {
    any origin, other in was {
      other.ring_index == joint.ring_index and earlier.has(origin) == side.has(point)
    }
  }
}

spec fn is_route(joints: Map<Point, Joint>, ring_index: Int, route: [Point]) -> Bool {
  every i in 0..route.size { takes_step(joints, ring_index, leg(route, i)) }
}

// No strand runs into a closed route or out of it, so it has all of its loop.
proof fn route_is_whole_loop(tangle: Tangle, ring_index: Int, route: [Point]) {
  require is_route(tangle.joints, ring_index, route), route.size > 0

  claim follows_axes(route)
  claim every step: Rod {
    takes_step(tangle.joints, ring_index, step)
      == any i in 0..route.size { leg(route, i).has_step(step) }
  }

  (joints, side) = (tangle.joints, SpecSet.of(route))
  prove every i in 0..route.size { are_neighbors(route[i], leg(route, i).to) }

  prove every i in 0..route.size {
    every step: Rod { leg(route, i).has_step(step) == (step == leg(route, i)) }
  }

  prove every point, joint in joints { side.has(point) == side.has(joint.next) } by {
    if route.find_where(each => each == joint.next) is some(i) {
      arriving = leg(route, if i == 0 { route.size - 1 } else { i - 1 })
      prove is_unbroken_at(joints, point) and is_unbroken_at(joints, arriving.from)
    }
  }

  // No strand runs into the route or out of it, so it has all of its loop.
  prove cuts_no_strand(joints, side)
  prove divides_no_loop(joints, side)
  prove takes_step(joints, ring_index, leg(route, 0))
  prove every point, joint in joints { joint.ring_index != ring_index or route.has(point) }
}

proof fn history_goes_on(was: Map<Point, Joint>, now: Map<Point, Joint>, square: Square) {
  require is_safe_move(was, now, square)

  claim every origin: Model {
    if can_reach(origin, was) { can_reach(origin, now) }
  }

  prove every origin: Model {
    every history: History {
      if history.leads(origin, was) { can_reach(origin, now) }
    }
  } by {
    prove History { stages: history.stages + [now], squares: history.squares + [square] }.leads(
      origin, now,
    )
  }
}
