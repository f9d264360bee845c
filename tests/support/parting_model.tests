// A plain model of partings on flat ground, which shares no code with the package.
import fur { Vector }
import vectors { vec3 }

// Whether the line between two points on the ground ends on the other side of a parting.
pub fn is_across(from: Vector, to: Vector, parting: [Vector]) -> Bool {
  var net = 0
  for k in 1..parting.size {
    (a, b) = (parting[k - 1], parting[k])
    if is_left(a, b, from) != is_left(a, b, to) {
      net += Int(is_left(from, to, b)) - Int(is_left(from, to, a))
    }
  }

  net != 0
}

fn is_left(from: Vector, to: Vector, point: Vector) -> Bool {
  (to - from).cross(point - from).z > 0.0
}

// Joins any two lines that end where no other does, unless one goes back over the other.
pub fn whole_lines(partings: List<List<Vector>>) -> List<List<Vector>> {
  ends = partings.flat_map(points => copy [points[0], points[points.size - 1]][..])
  for i in 0..partings.size {
    for k in 0..i {
      for first in [partings[i], partings[i].reversed()] {
        for second in [partings[k], partings[k].reversed()] {
          joint = first[0]
          if second[0] != joint or ends.count(end => end == joint) != 2 { continue }
          [a, b] = [first, second].map(
            points => (points.first_where(at => at != joint) else joint) - joint
          ) else panic("there are two")
          if a.cross(b).length() < 1e-9 and a.dot(b) > 0.0 { continue }
          others = partings[..k] + partings[k + 1..i] + partings[i + 1..]
          return whole_lines(others + [first.reversed() + second[1..]])
        }
      }
    }
  }

  partings
}

// Where the line between two points crosses a straight parting.
pub fn crossing(from: Vector, to: Vector, parting: [Vector]) -> Vector {
  [here, there] = parting.map(end => (to - from).cross(end - from).z) else panic("it has two ends")
  parting[0].mix(parting[1], here / (here - there))
}

// Whether the line between two points on the unit square crosses a parting where that helps to
// close off a region. It does unless a walk over a fine grid joins the two sides of each crossing.
pub fn crosses_closed_stretch(
  from: Vector,
  to: Vector,
  parting: [Vector],
  all: [List<Vector>],
  is_ground: fn(Vector) -> Bool,
) -> Bool {
  legs = all.flat_map(points => List.filled_by(points.size - 1, k => copy points[k..k + 2]))
  for k in 1..parting.size {
    if not is_across(from, to, parting[k - 1..k + 1]) { continue }
    (at, nudge) = (crossing(from, to, parting[k - 1..k + 1]), (to - from) * 1e-6)
    if not is_joined(at - nudge, at + nudge, legs, is_ground) { return true }
  }

  false
}

fn is_joined(
  start: Vector,
  goal: Vector,
  legs: [List<Vector>],
  is_ground: fn(Vector) -> Bool,
) -> Bool {
  var seen = Set<(Int, Int)>(), ahead: List<Vector> = [start]
  while ahead.pop() is some(at) {
    if (goal - at).length() < 0.04 and is_clear(at, goal, legs, is_ground) { return true }
    (column, row) = ((at.x * 36.0).to_int_clamped(0, 35), (at.y * 36.0).to_int_clamped(0, 35))
    for (x, y) in [(column - 1, row), (column + 1, row), (column, row - 1), (column, row + 1)] {
      next = vec3(F64(x) + 0.4713, F64(y) + 0.5291, 0.0) / 36.0
      if 0 <= min(x, y)
          and max(x, y) < 36
          and not seen.has((x, y))
          and is_clear(at, next, legs, is_ground) {
        seen.add((x, y))
        ahead.push(next)
      }
    }
  }

  false
}

// The line is short enough that it can only cut a hole's corner at a corner of its box.
fn is_clear(from: Vector, to: Vector, legs: [List<Vector>], is_ground: fn(Vector) -> Bool) -> Bool {
  [to, vec3(from.x, to.y, 0.0), vec3(to.x, from.y, 0.0)].all(at => is_ground(at))
    and not legs.any(leg => is_across(from, to, leg))
}
