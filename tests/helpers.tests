import fur { Coat, Groom, Strand, Vector }
import vectors { vec3 }

pub const up: Vector = vec3(0.0, 0.0, 1.0)

pub fn grown(groom: Groom, count: Size) -> List<Strand> { Coat.new(groom).grow(count) }

// A straight guide on the ground, from a root to a tip that's `reach` away.
pub fn guide(x: F64, y: F64, reach: Vector = vec3(0.0, 0.0, 0.2)) -> List<Vector> {
  [vec3(x, y, 0.0), vec3(x, y, 0.0) + reach]
}

pub fn root(strand: Strand) -> Vector { strand.points[0] }

pub fn tip(strand: Strand) -> Vector { strand.points[strand.points.size - 1] }

pub fn reach(strand: Strand) -> Vector { tip(strand) - root(strand) }

pub fn length(strand: Strand) -> F64 {
  var total = 0.0
  for i in 1..strand.points.size { total += (strand.points[i] - strand.points[i - 1]).length() }
  total
}

pub fn guide_numbers(strand: Strand) -> List<Int> { strand.guides.map(each => each.guide) }

// A line on the ground.
pub fn line(points: [(F64, F64)]) -> List<Vector> { points.map(((x, y)) => vec3(x, y, 0.0)) }

// Whether two segments cross, as seen from above. Ones that barely touch don't count.
pub fn cross(a: Vector, b: Vector, c: Vector, d: Vector) -> Bool {
  are_apart(a, b, c, d) and are_apart(c, d, a, b)
}

fn are_apart(a: Vector, b: Vector, c: Vector, d: Vector) -> Bool {
  (side_of_c, side_of_d) = ((b - a).cross(c - a).z, (b - a).cross(d - a).z)
  min(side_of_c, side_of_d) < -1e-5 and max(side_of_c, side_of_d) > 1e-5
}
