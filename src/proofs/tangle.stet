// Lemmas and invariants for the claims about tangles.
part of tangle

spec fn leaves(rod: Rod, point: Point) -> Bool { lies_on(point, rod) and point != rod.to }

spec fn is_laid_up_to(
  was: Map<Point, Joint>,
  now: Map<Point, Joint>,
  rod: Rod,
  ring: Int,
  end: Point,
) -> Bool {
  every point: Point {
    if leaves(Rod { ..rod, to: end }, point) {
      now.get(point) is some(joint)
        and joint.ring == ring
        and rod.has_step(Rod { from: point, to: joint.next })
    } else {
      now.get(point) == was.get(point)
    }
  }
}

spec fn adds_no_step(joints: Map<Point, Joint>, model: Model) -> Bool {
  every point, joint in joints {
    model.loops.get(joint.ring) is some(ring) and ring.has_step(Rod { from: point, to: joint.next })
  }
}

spec fn has_laid(joints: Map<Point, Joint>, rods: [Rod]) -> Bool {
  every rod in rods {
    every point: Point {
      if leaves(rod, point) { joints.has(point) }
    }
  }
}

// Strands never touch, so no joint is written over.
proof fn one_rod_leaves_point(model: Model, a: Int, i: Int, b: Int, j: Int, point: Point) {
  require 0 <= a < model.loops.size, 0 <= i < model.loops[a].rods.size
  require 0 <= b < model.loops.size, 0 <= j < model.loops[b].rods.size
  require leaves(model.loops[a].rods[i], point), leaves(model.loops[b].rods[j], point)

  claim a == b and i == j
}

proof fn one_step_leaves_point(model: Model, a: Int, step: Rod, b: Int, other: Rod) {
  require 0 <= a < model.loops.size, 0 <= b < model.loops.size, step.from == other.from
  require model.loops[a].has_step(step), model.loops[b].has_step(other)

  claim a == b and step == other

  (i, j) = (rod_with(model.loops[a], step), rod_with(model.loops[b], other))
  one_rod_leaves_point(model, a, i, b, j, step.from)
}

spec fn rod_with(ring: Loop, step: Rod) -> Int {
  claim if ring.has_step(step) {
    ring.rods.get(result) is some(rod) and rod.has_step(step) and leaves(rod, step.from)
  }

  ring.rods.find_where(rod => rod.has_step(step)) else 0
}

proof fn laid_rods_trace_model(joints: Map<Point, Joint>, model: Model) {
  require adds_no_step(joints, model), every ring in model.loops { has_laid(joints, ring.rods) }

  claim traces(joints, model)

  prove every ring, each in model.loops {
    every step: Rod {
      if each.has_step(step) { takes_step(joints, ring, step) }
    }
  } by {
    prove leaves(each.rods[rod_with(each, step)], step.from)
    joint = joints[step.from]
    one_step_leaves_point(model, ring, step, joint.ring, Rod { ..step, to: joint.next })
  }
}
