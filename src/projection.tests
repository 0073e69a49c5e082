import tasks
import ./braids { Braid, closure, crumpled }
import ./grid { Point }
import ./notation { read_model }

test "two rings through each other cross twice, each once on top" {
  // a runs counterclockwise seen from above, and b rises through it, as in the right-hand rule.
  seen = clearest(read_model("a: x+2 y+2 x-2 y-2\nb at 1,1,-1: z+2 y+2 z-2 y-2"))
  expect seen.crossings
      .map(each => (each.over.ring_index, each.under.ring_index, each.sign))
      .sorted()
    == [(0, 1, 1), (1, 0, 1)]
}

test "the clearest view avoids crossings that others have" {
  stacked = read_model("a: x+2 y+2 x-2 y-2\nb at 1,1,1: x+2 y+2 x-2 y-2")
  expect project(stacked, views[0]).crossings.size == 2
  expect clearest(stacked).crossings.is_empty()
}

test "a stack of rings takes no memory for the crossings of views that aren't used" {
  stack = read_model(List.filled_by(300, i => "ring{i} at 0,0,{i}: x+1 y+1 x-1 y-1").join("\n"))
  limits = tasks.Limits { memory: 1 << 20 }
  expect tasks.isolated(limits: limits, () => clearest(stack).crossings.size) == 0
}

test "no view has fewer crossings than the clearest" (braid: Braid, seed: u32) {
  model = crumpled(braid, seed)
  expect views.map(view => project(model, view).crossings.size).min()
    == clearest(model).crossings.size
}

// Twice the signed area of a triangle, on a page with 1,000 units to the grid's one.
fn area(a: Point, b: Point, c: Point) -> Int {
  (1000 * (b.x - a.x) + b.z - a.z) * (1000 * (c.y - a.y) + c.z - a.z)
    - (1000 * (b.y - a.y) + b.z - a.z) * (1000 * (c.x - a.x) + c.z - a.z)
}

// Lists the rods that cross this one, in order, by the general test for two line segments.
fn plain_crossers(model: Model, view: View, rod: Rod) -> List<(RodId, Bool)> {
  var found = List<(F64, RodId, Bool)>()
  for ring_index, ring in model.loops {
    for index, other in ring.rods.map(unseen => view.of(unseen)) {
      (start, end) = (area(other.from, other.to, rod.from), area(other.from, other.to, rod.to))
      if start.sign() * end.sign() < 0
          and area(rod.from, rod.to, other.from).sign() * area(rod.from, rod.to, other.to).sign()
            < 0 {
        found.push(
          (
            F64(start) / F64(start - end),
            RodId { ring_index, rod: index },
            rod.from.z < other.from.z,
          )
        )
      }
    }
  }

  found.sorted_by(each => each.0).map(each => (each.1, each.2))
}

test "each loop's passes match plain plane geometry, in every view" (braid: Braid, pick: u8) {
  model = closure(braid)
  view = views[Int(pick) % views.size]
  seen = project(model, view)
  for index, ring in model.loops {
    met = seen.passes[index].map(pass => {
      crossing = seen.crossings[pass.crossing]
      (if pass.is_over { crossing.under } else { crossing.over }, pass.is_over)
    })

    expect met == ring.rods.flat_map(rod => plain_crossers(model, view, view.of(rod)))
  }
}
