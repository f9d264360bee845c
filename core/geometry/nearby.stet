// Goes through a set of points, from the nearest to the farthest.
import extra/space { Bounds }
import extra/space/bvh
import ./vector { Vector, nowhere }

pub type Nearby { points: List<Vector>, tree: bvh.Tree, first_width: F64 }

pub fn Nearby.new(take points: List<Vector>) -> Nearby {
  tree = bvh.new(points.map(point => Bounds.from_points([point])))

  // This is about the spacing of points that are spread over a surface. It only affects speed.
  spacing = tree.bounds().size().length() / F64(points.size).sqrt()
  Nearby { points, tree, first_width: if spacing > 0.0 { spacing } else { F64.infinity() } }
}

// The points in order of distance from a center, and then of index. They're found as they're
// needed, one ring at a time.
pub type Queue {
  nearby: read Nearby,
  center: Vector,
  // The distances and indexes in the latest ring, and how many of those have been taken.
  ring: List<(F64, Int)> = [],
  taken: Size = 0,
  // How many points the rings have held so far, and how far out they reach.
  found: Size = 0,
  reached: F64 = -1.0,
  // The next ring reaches `width` beyond `start`.
  start: F64 = 0.0,
  width: F64,
}

pub fn Nearby.around(self, center: Vector) -> Queue {
  Queue { nearby: self, center, width: @first_width }
}

// Takes the next point's index. Returns none if there's no other within `limit` of the center.
pub fn Queue.next(edit self, limit: F64 = F64.infinity()) -> Int? {
  if not @has_next(limit) { return none }
  @taken += 1
  @ring[@taken - 1].1
}

pub fn Queue.has_next(edit self, limit: F64) -> Bool {
  while @taken == @ring.size {
    if @found == @nearby.points.size or @reached >= limit { return false }
    @widen(limit)
  }

  @ring[@taken].0 <= limit
}

fn Queue.widen(edit self, limit: F64) {
  outer = min(@start + @width, limit)
  @nearby.find_ring(@center, @reached, outer, edit @ring)
  @taken = 0
  @found += @ring.size
  @reached = outer
  @width *= 2.0

  // From far off, a ring that's twice as wide as the last could take in all of the points.
  if @found == 0 and @start == 0.0 { @start = @nearby.distance(@center) }
}

fn Nearby.distance(self, center: Vector) -> F64 {
  @tree.nearest(center, F64.infinity(), i => @points[i])?.distance else panic("there are points")
}

// Replaces `ring` with the points that are farther than `inner` but within `outer`, in order.
fn Nearby.find_ring(self, center: Vector, inner: F64, outer: F64, edit ring: List<(F64, Int)>) {
  ring.clear()

  // A search that finds nothing has to ask about every point in range. That range is a little wider
  // than the ring, so that rounding can't leave one out.
  _ = @tree.nearest(center, outer * (1.0 + 1e-9), i => {
    distance = (@points[i] - center).length()
    if inner < distance <= outer { ring.push((distance, i)) }
    nowhere
  })

  ring.sort_with((a, b) => a < b)
  ring.dedup()  // The tree may ask about a point twice.
}
