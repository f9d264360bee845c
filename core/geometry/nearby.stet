// Goes through a set of points, from the nearest to the farthest.
import vectors
import extra/space { Bounds }
import extra/space/bvh
import ./vector { Vector, nowhere }

pub type Nearby { points: List<Vector>, tree: bvh.Tree, first_width: F64 }

pub fn Nearby.new(take points: List<Vector>) -> Nearby {
  tree = bvh.new(points.map(point => Bounds.from_points([point])))

  // This is about the spacing of points that are spread over a surface. It only affects speed.
  spacing = tree.bounds().size().length() / F64(points.size).sqrt()
  Nearby { points, tree, first_width: if spacing > 0.0 { spacing } else { F64.infinity() } }
}

// Calls `visit` with each point's index, in order of distance from `center` and then of index.
// `visit` returns the distance beyond which no more points are wanted.
pub fn Nearby.search(self, center: Vector, visit: fn(Int) -> F64) {
  var start = 0.0, width = @first_width, inner = -1.0, wanted = F64.infinity(), visited = 0
  var ring = List<(F64, Int)>()
  while visited < @points.size and inner < wanted {
    outer = min(start + width, wanted)
    @find_ring(center, inner, outer, edit ring)
    for (distance, i) in ring {
      if distance > wanted { return }
      wanted = visit(i)
    }

    visited += ring.size
    (inner, width) = (outer, 2.0 * width)

    // From far off, a ring that's twice as wide as the last could take in all of the points.
    if visited == 0 and start == 0.0 { start = @distance(center) }
  }
}

fn Nearby.distance(self, center: Vector) -> F64 {
  @tree.nearest(center, F64.infinity(), i => @points[i])?.distance else panic("there are points")
}

// Replaces `ring` with the points that are farther than `inner` but within `outer`, in order.
fn Nearby.find_ring(self, center: Vector, inner: F64, outer: F64, edit ring: List<(F64, Int)>) {
  ring.clear()

  // A search that finds nothing has to ask about every point in range. That range is a little wider
  // than the ring, so that rounding can't leave one out.
  _ = @tree.nearest(center, outer * (1.0 + 1e-9), i => {
    distance = (@points[i] - center).length()
    if inner < distance <= outer { ring.push((distance, i)) }
    nowhere
  })

  ring.sort_with((a, b) => a < b)
  ring.dedup()  // The tree may ask about a point twice.
}
