// Follows a strand out from its root, and says what's wrong with each next segment.
import ../curves/curve { Curve }
import ../geometry/vector { Vector }
import ./barriers { Barriers, Contact, Face }
import ./steering { Course, Plane }

// A point keeps the gap if it keeps this much of it.
const enough = 0.99

// The gap opens by this much for each unit of length along a strand.
const opening = 0.1

// A strand that's too slow in coming out from behind a face is turned out by 30 degrees.
const way_out_slope = 0.5

// Within this share of the gap from a face, only rounding says which side a point is on.
const touching = 1e-6

// The end of the segments that have been placed so far. The next is the curve's `index`th.
pub type Progress {
  barriers: read Barriers,
  curve: read Curve,
  triangle: Int,
  pub readonly index: Size,
  pub readonly point: Vector,
  pub readonly distance: F64,
  // The point is on its way out from behind something, and doesn't have its gap yet.
  is_coming_out: Bool = false,
}

// `triangle` is the root's.
pub fn Progress.new(barriers: Barriers, curve: Curve, triangle: Int) -> Progress {
  Progress { barriers, curve, triangle, index: 0, point: curve.root, distance: 0.0 }
}

// How long the next segment is.
pub fn Progress.length(self) -> F64 { @curve.segments[@index].length }

fn Progress.end(self, direction: Vector) -> Vector { @point + direction * @length() }

// How much of the full gap has opened by the end of the next segment.
pub fn Progress.open_gap(self, gap: F64) -> F64 { min(gap, (@distance + @length()) * opening) }

// The course has to be one to which there was no objection.
pub fn Progress.advance(edit self, course: Course) {
  @point = @end(course.direction)
  @distance += @length()
  @index += 1
  @is_coming_out = @barriers.nearest(@point, course.gap * enough, _ => true) is not none
}

// Returns none if the next segment can take this course without going in or losing its gap.
pub fn Progress.objection(self, course: Course) -> Plane? {
  to = @end(course.direction)
  if @barriers.entry(@point, to, if @index == 0 { @triangle } else { none }) is some(face) {
    return @plane_of(face, @is_coming_out)
  }

  contact = try @contact(to, course.gap, _ => true)
  if not (@is_coming_out or @is_way_out(contact, to, course.gap)) {
    return plane_between(contact, @point, to, course.gap)
  }

  // On its way out, it's let off each face that it climbs through as fast as the gap opens.
  slow = try @contact(to, course.gap, face => course.direction.dot(face.normal) < opening)
  @plane_of(slow.face, true)
}

// Like `objection`, for the axis of a curl. It runs from `center` to `to`, and passes any back.
pub fn Progress.objection_to_axis(self, center: Vector, to: Vector, gap: F64) -> Plane? {
  if @barriers.entry(center, to, none) is some(face) {
    return Plane { normal: face.normal, height: face.height(center) }
  }

  contact = try @barriers.nearest(to, gap * enough, face => not is_behind(face, to, gap))
  plane_between(contact, center, to, gap)
}

fn Progress.plane_of(self, face: Face, is_coming_out: Bool) -> Plane {
  max_slope = if is_coming_out { way_out_slope } else { F64.infinity() }
  Plane { normal: face.normal, height: face.height(@point), max_slope }
}

// A face that's too near to a point. A front comes before a back, which may have a front behind it.
fn Progress.contact(self, point: Vector, gap: F64, counts: fn(Face) -> Bool) -> Contact? {
  nearest = try @barriers.nearest(point, gap * enough, counts)
  if not is_behind(nearest.face, point, gap) { return nearest }
  @barriers.nearest(point, gap * enough, face => counts(face) and not is_behind(face, point, gap))
    else nearest
}

fn is_behind(face: Face, point: Vector, gap: F64) -> Bool { face.height(point) < -gap * touching }

// Whether a segment that ends at `to`, too near to a face, is coming out from behind that. It has
// to if there's no room for the gap behind it, as between a sunken scalp and its head.
fn Progress.is_way_out(self, contact: Contact, to: Vector, gap: F64) -> Bool {
  if is_behind(contact.face, to, gap) {
    far_side = contact.place + (to - contact.place).normalize_or_zero() * 2.0 * gap
    if @barriers.entry(to, far_side, none) is not none { return true }
  } else if not is_behind(contact.face, @point, gap) {
    return false
  }

  @barriers.is_left_by(@point, to) or @leads_out(to, gap)
}

// Whether the rest of the strand soon comes out of something, if the next segment ends at `start`.
fn Progress.leads_out(self, start: Vector, gap: F64) -> Bool {
  var from = start, left = gap / opening
  for segment in @curve.segments[@index + 1..] {
    to = from + segment.direction * segment.length
    if left < 0.0 or @barriers.entry(from, to, none) is not none { return false }
    if @barriers.is_left_by(from, to) { return true }
    from = to
    left -= segment.length
  }

  false
}

// The plane that keeps a face away from `to`, which is the end of a segment that starts at `from`.
fn plane_between(contact: Contact, from: Vector, to: Vector, gap: F64) -> Plane {
  (face, away, back) = (contact.face, to - contact.place, from - contact.place)
  if away.length() <= gap * touching {
    normal = if is_behind(face, from, gap) { -face.normal } else { face.normal }
    return Plane { normal, height: back.dot(normal) }
  }

  normal = away / away.length()
  if back.dot(normal) >= -gap * touching { return Plane { normal, height: back.dot(normal) } }

  // The segment has gone past an edge, so that plane would ask too much. This one cuts off just the
  // ends that are within the gap of the place that it passed.
  span = back.length()
  rise = (gap * gap - span * span - (to - from).length_squared()) / (2.0 * span)
  Plane { normal: back / span, height: gap - rise }
}
