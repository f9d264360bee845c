// Follows a strand out from its root, and says what's wrong with each next segment.
import ./barriers { Barriers, Contact }
import ./curve { Curve }
import ./steering { Course, Plane }
import ./surface { Vector }

// A point keeps the gap if it keeps this much of it.
const enough = 0.99

// The gap opens by this much for each unit of length along a strand.
const opening = 0.1

// Within this share of the gap from a face, only rounding says which side a point is on.
const touching = 1e-6

// The end of the segments that have been placed so far. The next is the curve's `index`th.
pub type Progress {
  barriers: read Barriers,
  curve: read Curve,
  triangle: Int,
  pub readonly index: Size,
  pub readonly point: Vector,
  pub readonly distance: F64,
}

// `triangle` is the root's.
pub fn Progress.new(barriers: Barriers, curve: Curve, triangle: Int) -> Progress {
  Progress { barriers, curve, triangle, index: 0, point: curve.root, distance: 0.0 }
}

fn Progress.length(self) -> F64 { @curve.segments[@index].length }

fn Progress.end(self, direction: Vector) -> Vector { @point + direction * @length() }

// How much of the full gap has opened by the end of the next segment.
pub fn Progress.open_gap(self, gap: F64) -> F64 { min(gap, (@distance + @length()) * opening) }

pub fn Progress.advance(edit self, course: Course) {
  @point = @end(course.direction)
  @distance += @length()
  @index += 1
}

// Returns none if the next segment can take this course without going in or losing its gap.
pub fn Progress.objection(self, course: Course) -> Plane? {
  to = @end(course.direction)
  if @barriers.entry(@point, to, if @index == 0 { @triangle } else { none }) is some(face) {
    return Plane { normal: face.normal, height: face.height(@point) }
  }

  contact = try @barriers.nearest(to, course.gap * enough)
  plane_between(contact, @point, to, course.gap)
}

// The plane that keeps a face away from `to`, which is the end of a segment that starts at `from`.
fn plane_between(contact: Contact, from: Vector, to: Vector, gap: F64) -> Plane {
  (face, away, back) = (contact.face, to - contact.place, from - contact.place)
  if away.length() <= gap * touching {
    normal = if face.height(from) < -gap * touching { -face.normal } else { face.normal }
    return Plane { normal, height: back.dot(normal) }
  }

  normal = away / away.length()
  if back.dot(normal) >= -gap * touching { return Plane { normal, height: back.dot(normal) } }

  // The segment has gone past an edge, so that plane would ask too much. This one cuts off just the
  // ends that are within the gap of the place that it passed.
  span = back.length()
  rise = (gap * gap - span * span - (to - from).length_squared()) / (2.0 * span)
  Plane { normal: back / span, height: gap - rise }
}
