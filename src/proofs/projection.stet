// Lemmas and invariants for the claims about crossings.
part of projection

// Whether the list has, once each, just the rods along the axis that come before this place.
spec fn lists_rods_before(
  model: Model,
  view: View,
  axis: Axis,
  found: [(RodId, Rod)],
  ring: Int,
  rod: Int,
) -> Bool {
  found.all_distinct(each => each.0)
    and (every (id, seen) in found {
      (id.ring, id.rod) < (ring, rod)
        and rod_in_view(model, view, id) == seen
        and seen.axis() == axis
    })
    and every id: RodId {
      if is_rod_of(model, id) and (id.ring, id.rod) < (ring, rod) {
        rod_in_view(model, view, id) is some(seen)
          and (seen.axis() != axis or found.has((id, seen)))
      }
    }
}

spec fn involves(crossing: Crossing, rods: [(RodId, Rod)]) -> Bool {
  any (id, _) in rods { id == crossing.over or id == crossing.under }
}

spec fn is_joined_to(model: Model, id: RodId, next: RodId) -> Bool {
  id.ring == next.ring
    and model.loops.get(id.ring) is some(ring)
    and next.rod == following(id.rod, ring.rods.size)
}

// A view keeps rods straight, and either joined or apart.
proof fn view_keeps_shape(model: Model, view: View, a: RodId, b: RodId, one: Rod, other: Rod) {
  require rod_in_view(model, view, a) == one, rod_in_view(model, view, b) == other, a != b

  claim one.is_straight() and other.is_straight()
  claim if is_joined_to(model, a, b) { one.to == other.from and one.axis() != other.axis() }
  claim is_joined_to(model, a, b) or is_joined_to(model, b, a) or one.contact(other) is none

  (first, second) = (model.loops[a.ring].rods[a.rod], model.loops[b.ring].rods[b.rod])
  prove first.is_straight() and second.is_straight()
  prove is_joined_to(model, a, b) or is_joined_to(model, b, a) or first.contact(second) is none
}

proof fn crossing_rods_differ_in_depth(
  model: Model,
  view: View,
  a: RodId,
  b: RodId,
  level: Rod,
  upright: Rod,
) {
  require rod_in_view(model, view, a) == level, rod_in_view(model, view, b) == upright
  require level.axis() == :x, upright.axis() == :y, crossing_spot(level, upright) is not none

  claim level.from.z != upright.from.z
  claim level.is_straight() and upright.is_straight()

  view_keeps_shape(model, view, a, b, level, upright)
  view_keeps_shape(model, view, b, a, upright, level)
}
