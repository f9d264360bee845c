import fur { Coat, Groom, Strand, Vector }
import vectors { vec3 }

pub const up: Vector = vec3(0.0, 0.0, 1.0)

pub fn grown(groom: Groom, count: Size) -> List<Strand> { Coat.new(groom).grow(count) }

// A straight guide on the ground, from a root to a tip that's `reach` away.
pub fn guide(x: F64, y: F64, reach: Vector = vec3(0.0, 0.0, 0.2)) -> List<Vector> {
  [vec3(x, y, 0.0), vec3(x, y, 0.0) + reach]
}

pub fn root(strand: Strand) -> Vector { strand.points[0] }

pub fn tip(strand: Strand) -> Vector { strand.points[strand.points.size - 1] }

pub fn reach(strand: Strand) -> Vector { tip(strand) - root(strand) }

pub fn length(strand: Strand) -> F64 {
  var total = 0.0
  for i in 1..strand.points.size { total += (strand.points[i] - strand.points[i - 1]).length() }
  total
}

pub fn guide_numbers(strand: Strand) -> List<Int> { strand.guides.map(each => each.guide) }

// A line on the ground.
pub fn line(points: [(F64, F64)]) -> List<Vector> { points.map(((x, y)) => vec3(x, y, 0.0)) }

// Whether the line between two points on the ground ends on the other side of a parting.
pub fn is_across(from: Vector, to: Vector, parting: [Vector]) -> Bool {
  var net = 0
  for k in 1..parting.size {
    (a, b) = (parting[k - 1], parting[k])
    if is_left(a, b, from) != is_left(a, b, to) {
      net += Int(is_left(from, to, b)) - Int(is_left(from, to, a))
    }
  }

  net != 0
}

fn is_left(from: Vector, to: Vector, point: Vector) -> Bool {
  (to - from).cross(point - from).z > 0.0
}

// Joins any two lines that end where no other does, unless one goes back over the other.
pub fn whole_lines(partings: List<List<Vector>>) -> List<List<Vector>> {
  ends = partings.flat_map(points => copy [points[0], points[points.size - 1]][..])
  for i in 0..partings.size {
    for k in 0..i {
      for first in [partings[i], partings[i].reversed()] {
        for second in [partings[k], partings[k].reversed()] {
          joint = first[0]
          if second[0] != joint or ends.count(end => end == joint) != 2 { continue }
          if first.first_where(at => at != joint) == second.first_where(at => at != joint) {
            continue
          }

          others = partings[..k] + partings[k + 1..i] + partings[i + 1..]
          return whole_lines(others + [first.reversed() + second[1..]])
        }
      }
    }
  }

  partings
}
