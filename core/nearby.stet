// Goes through a set of points, from the nearest to the farthest.
import extra/space { Bounds }
import extra/space/bvh
import ./surface { Vector }

pub type Nearby { points: List<Vector>, tree: bvh.Tree, first_radius: F64 }

pub fn Nearby.new(take points: List<Vector>) -> Nearby {
  tree = bvh.new(points.map(point => Bounds.from_points([point])))

  // This is about the spacing of points that are spread over a surface. It only affects speed.
  spacing = tree.bounds().size().length() / F64(points.size).sqrt()
  Nearby { points, tree, first_radius: if spacing > 0.0 { spacing } else { F64.infinity() } }
}

// Calls `visit` with each point's index, in order of distance from `center` and then of index.
// `visit` returns the distance beyond which no more points are wanted.
pub fn Nearby.search(self, center: Vector, visit: fn(Int) -> F64) {
  var inner = -1.0, outer = @first_radius, wanted = F64.infinity(), visited = 0
  var in_box = List<Int>(), ring = List<(F64, Int)>()
  while visited < @points.size and inner < wanted {
    // The box is a little larger than the ring, so that rounding can't leave out a point.
    @tree.query_box(Bounds.from_points([center]).expand(outer * 1.001), edit in_box)
    ring.clear()
    for i in in_box {
      distance = (@points[i] - center).length()
      if inner < distance <= outer { ring.push((distance, i)) }
    }

    ring.sort_with((a, b) => a < b)
    for (distance, i) in ring {
      if distance > wanted { return }
      wanted = visit(i)
    }

    visited += ring.size
    (inner, outer) = (outer, min(2.0 * outer, wanted))
  }
}
