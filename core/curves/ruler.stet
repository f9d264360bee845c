// Finds places on a curve by their distance along it.
import ../geometry/vector { Vector }
import ./curve { Curve }

// Where a segment starts, how far along the curve that is, and the way that the segment runs.
type Mark { point: Vector, distance: F64, direction: Vector }

// There's a mark for each segment, and then one for the tip. `forward` is the unit vector from the
// root to the tip, or zero if they meet.
pub type Ruler { marks: List<Mark>, pub readonly forward: Vector }

pub fn Ruler.new(curve: Curve) -> Ruler {
  var marks = List<Mark>(), point = curve.root, distance = 0.0
  marks.reserve(curve.segments.size + 1)
  for segment in curve.segments {
    marks.push(Mark { point, distance, direction: segment.direction })
    point += segment.direction * segment.length
    distance += segment.length
  }

  marks.push(Mark { point, distance, direction: marks[marks.size - 1].direction })
  Ruler { marks, forward: curve.reach().normalize_or_zero() }
}

pub fn Ruler.root(self) -> Vector { @marks[0].point }

pub fn Ruler.length(self) -> F64 { @marks[@marks.size - 1].distance }

pub fn Ruler.first_length(self) -> F64 { @marks[1].distance }

pub fn Ruler.last_direction(self) -> Vector { @marks[@marks.size - 1].direction }

// Which of `count` segments covers a distance, if each is `part` long. That's so of a strand's,
// apart from rounding and a last one that was trimmed.
pub fn even_segment_at(distance: F64, part: F64, count: Size) -> Int {
  (distance / part).to_int_clamped(0, count - 1)
}

// Which of the two segments that meet at a joint is wanted there.
type AtJoint = earlier | later

// Whether a distance is beyond the segments before this mark.
fn Mark.is_reached(self, distance: F64, at_joint: AtJoint) -> Bool {
  if at_joint == :earlier { @distance < distance } else { @distance <= distance }
}

// Steps from the segment `near` to the one that covers a distance. Beyond either end, that's the
// segment at that end.
inline fn Ruler.segment_at(self, distance: F64, at_joint: AtJoint, near: Int) -> Int {
  var i = near
  while i > 0 and not @marks[i].is_reached(distance, at_joint) { i -= 1 }
  while i + 2 < @marks.size and @marks[i + 1].is_reached(distance, at_joint) { i += 1 }
  i
}

// Beyond either end, the curve is taken to carry straight on. The search starts at `segment`, which
// becomes the point's own, so it's quick to read points in order.
pub fn Ruler.point_at(self, distance: F64, edit segment: Int) -> Vector {
  segment = @segment_at(distance, :earlier, segment)
  mark = @marks[segment]
  mark.point + mark.direction * (distance - mark.distance)
}

// A place on a curve, and the unit vector along which the curve goes on from there.
pub data Bearing { point: Vector, heading: Vector }

// This goes by the curve's points, as a caller gets them. So its point differs from `point_at` by
// rounding. Keeping out can magnify that, so swapping one for the other changes existing coats.
pub fn Ruler.bearing_at(self, distance: F64) -> Bearing {
  i = @segment_at(distance, :later, even_segment_at(distance, @first_length(), @marks.size - 1))
  heading = (@marks[i + 1].point - @marks[i].point).normalize_or_zero()
  Bearing { point: @marks[i].point + heading * (distance - @marks[i].distance), heading }
}

// The direction of each of `count` equally long parts of a curve.
pub fn even_directions(curve: Curve, count: Size) -> List<Vector> {
  // Measuring from the origin keeps a distant root from costing precision.
  ruler = Ruler.new(Curve { ..curve, root: Vector.zero() })
  part = ruler.length() / F64(count)
  var from = ruler.root(), direction = curve.segments[0].direction, directions = List<Vector>()
  var segment = 0
  for i in 0..count {
    to = ruler.point_at(part * F64(i + 1), edit segment)
    direction = (to - from).normalize() else direction  // A part may fold right back on itself.
    directions.push(direction)
    from = to
  }

  directions
}
