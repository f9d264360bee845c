// What the scripts share. They're built as programs, so they can't use `expect` or a .tests file.
import fur { Strand, Vector }
import extra/space/shapes { closest_point_on_segment }

// No facet of the scripts' finest ball is farther than this below the unit sphere.
const sag = 1e-4

pub fn insist(holds: Bool, rule: Str) {
  if not holds { panic("broken: {rule}") }
}

// How far a point is from the segment between two others.
pub fn distance(point: Vector, from: Vector, to: Vector) -> F64 {
  (closest_point_on_segment(point, from, to) - point).length()
}

// Whether a segment after the first one dips into the unit ball around `center`.
pub fn dips(strand: Strand, center: Vector = Vector.zero()) -> Bool {
  points = strand.points
  any i in 2..points.size { distance(center, points[i - 1], points[i]) < 1.0 - sag }
}
