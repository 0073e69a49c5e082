// Lemmas and invariants for the claims about crossings.
part of projection

// Whether the list has, once each, just the rods along the axis that come before this place.
spec fn lists_rods_before(
  model: Model,
  view: View,
  axis: Axis,
  found: [(RodId, Rod)],
  ring_index: Int,
  rod: Int,
) -> Bool {
  found.all_distinct(each => each.0)
    and (every (id, seen) in found {
      (id.ring_index, id.rod) < (ring_index, rod)
        and rod_in_view(model, view, id) == seen
        and seen.axis() == axis
    })
    and every id: RodId {
      if is_rod_of(model, id) and (id.ring_index, id.rod) < (ring_index, rod) {
        rod_in_view(model, view, id) is some(seen)
          and (seen.axis() != axis or found.has((id, seen)))
      }
    }
}

spec fn involves(crossing: Crossing, rods: [(RodId, Rod)]) -> Bool {
  any (id, _) in rods { id == crossing.over or id == crossing.under }
}

// A view keeps rods straight, and either joined or apart.
proof fn view_keeps_shape(model: Model, view: View, a: RodId, b: RodId, one: Rod, other: Rod) {
  require rod_in_view(model, view, a) == one, rod_in_view(model, view, b) == other, a != b

  claim one.is_straight() and other.is_straight()
  claim if is_joined_to(model, a, b) { one.to == other.from and one.axis() != other.axis() }
  claim is_joined_to(model, a, b) or is_joined_to(model, b, a) or one.contact(other) is none

  (first, second) = (model.loops[a.ring_index].rods[a.rod], model.loops[b.ring_index].rods[b.rod])
  prove first.is_straight() and second.is_straight()
  prove is_joined_to(model, a, b) or is_joined_to(model, b, a) or first.contact(second) is none
}

proof fn crossing_rods_differ_in_depth(
  model: Model,
  view: View,
  a: RodId,
  b: RodId,
  level: Rod,
  upright: Rod,
) {
  require rod_in_view(model, view, a) == level, rod_in_view(model, view, b) == upright
  require level.axis() == :x, upright.axis() == :y, crossing_spot(level, upright) is not none

  claim level.from.z != upright.from.z
  claim level.is_straight() and upright.is_straight()

  view_keeps_shape(model, view, a, b, level, upright)
  view_keeps_shape(model, view, b, a, upright, level)
}

proof fn is_recorded(model: Model, seen: Projection, a: RodId, b: RodId, level: Rod, upright: Rod) {
  require seen.shows(model)
  require rod_in_view(model, seen.view, a) == level, rod_in_view(model, seen.view, b) == upright
  require level.axis() == :x, upright.axis() == :y, crossing_spot(level, upright) is not none

  claim any crossing in seen.crossings {
    [(a, b), (b, a)].has((crossing.over, crossing.under))
      and crossing_spot(level, upright) == crossing.spot
  }

  crossing_rods_differ_in_depth(model, seen.view, a, b, level, upright)
  if crossing_spot(level, upright) is some(spot) {
    crossing = if level.from.z < upright.from.z {
      Crossing { over: a, under: b, sign: turn_between(level, upright), spot }
    } else {
      Crossing { over: b, under: a, sign: turn_between(upright, level), spot }
    }

    prove seen.crossings.has(crossing)
  }
}

proof fn keys_rise_along_loop(model: Model, view: View, crossings: [Crossing], a: Pass, b: Pass) {
  require crossings.size <= 1 << 48
  require crossings.get(a.crossing) is some(one) and is_crossing(model, view, one)
  require crossings.get(b.crossing) is some(other) and is_crossing(model, view, other)
  require crossings[a.crossing].rod(a.is_over).ring_index
    == crossings[b.crossing].rod(b.is_over).ring_index
  require not (travel_key(model, view, crossings, b) < travel_key(model, view, crossings, a))

  claim comes_first(model, view, crossings, a, b)

  id = crossings[a.crossing].rod(a.is_over)
  prove model.loops[id.ring_index].rods[id.rod].is_straight()
  prove rod_in_view(model, view, id) is some(rod) and rod.is_straight() and rod.axis() != :z
}
