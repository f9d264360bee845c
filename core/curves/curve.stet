// A strand's shape, kept as the direction and length of each segment. Code that changes only the
// directions can neither stretch a strand nor move its root.
import ../geometry/vector { Vector }

pub type Segment { pub readonly direction: Vector, pub length: F64 }
  claim is_unit(@direction)

pub spec fn is_unit(v: Vector) -> Bool { (v.x * v.x + v.y * v.y + v.z * v.z - 1.0).abs() <= 1e-14 }

// Returns none if `toward` is zero or isn't finite.
fn unit(toward: Vector) -> Vector? {
  claim if result is some(direction) { is_unit(direction) }

  // Squaring a tiny vector would lose digits, and the segment would then be stretched.
  scaled = toward / toward.max_abs_component()

  // Its largest part is now 1, unless the division gave NaN.
  is_sound = scaled.x.abs() <= 1.0 and scaled.y.abs() <= 1.0 and scaled.z.abs() <= 1.0
  if is_sound and scaled.length_squared() >= 1.0 { scaled.normalize() } else { none }
}

// Returns none if `toward` is zero.
pub fn Segment.along(toward: Vector, length: F64) -> Segment? {
  Segment { direction: try unit(toward), length }
}

pub fn Segment.upright(normal: Vector, length: F64) -> Segment {
  Segment.along(normal, length) else panic("a normal isn't zero")
}

// Points the segment along `toward`, or leaves it as it is if that's zero.
pub fn Segment.aim(edit self, toward: Vector) {
  claim identical(@length, old @length)

  if unit(toward) is some(direction) { @direction = direction }
}

pub fn Segment.rise(self, up: Vector) -> F64 { @direction.dot(up) * @length }

// Turns the segment up just enough that it rises by `height`, which may be negative.
pub fn Segment.rise_at_least(edit self, height: F64, up: Vector) {
  claim identical(@length, old @length)

  if @rise(up) >= height { return }
  slope = height / @length

  // One that points straight down has no heading of its own.
  heading = unit(up.cross(@direction).cross(up))
    else up.unit_perpendicular()
    else panic("a normal isn't zero")
  @aim(heading * max(1.0 - slope * slope, 0.0).sqrt() + up * slope)
}

pub data Curve { root: Vector, segments: List<Segment> }

// Whether two curves differ only in the directions of their segments.
pub spec fn is_only_bent(before: Curve, after: Curve) -> Bool {
  identical(after.root, before.root)
    and after.segments.size == before.segments.size
    and every i in 0..after.segments.size {
      identical(after.segments[i].length, before.segments[i].length)
    }
}

pub spec fn Curve.lengths(self) -> [F64] { @segments.map(segment => segment.length) }

// Whether each point is one of these lengths from the one before it, along some unit vector.
pub spec fn is_spaced_by(points: [Vector], lengths: [F64]) -> Bool {
  points.size == lengths.size + 1
    and every i, length in lengths { is_step(points[i], points[i + 1], length) }
}

pub spec fn is_step(from: Vector, to: Vector, length: F64) -> Bool {
  any direction: Vector {
    is_unit(direction) and identical(to, from + direction * length)
  }
}

// Returns the curve through these points, or none unless two of them differ.
pub fn Curve.through(points: [Vector]) -> Curve? {
  var segments = List<Segment>()
  for i in 1..points.size {
    step = points[i] - points[i - 1]
    length = step.length()
    if length > 0.0 and Segment.along(step, length) is some(segment) { segments.push(segment) }
  }

  if segments.is_empty() { none } else { Curve { root: points[0], segments } }
}

pub fn Curve.length(self) -> F64 {
  claim identical(result, @lengths().sum())

  @segments.sum(segment => segment.length)
}

// From the root to the tip.
pub fn Curve.reach(self) -> Vector {
  var total = Vector.zero()
  for segment in @segments { total += segment.direction * segment.length }
  total
}

pub fn Curve.points(self) -> List<Vector> {
  claim result.size == @segments.size + 1 and identical(result[0], @root)
  claim is_spaced_by(result, @lengths())

  var points = List.filled(@segments.size + 1, @root)
  for i, segment in @segments {
    invariant every k in 0..i {
      identical(points[k + 1], points[k] + @segments[k].direction * @segments[k].length)
    }

    points[i + 1] = points[i] + segment.direction * segment.length
  }

  points
}
