// Finds a direction for one segment, as near as it can to the one that's wanted.
//
// Each try that fails gives a plane to stay in front of, and the next try heeds all of them. So a
// wall takes one more try, a crease two and a corner three. Planes can hide a way between things,
// so the last resort is to try directions all around.
import math { pi }
import vectors { vec3 }
import ../geometry/vector { Vector, level }

const max_planes = 24
const swept_directions = 256

// Where there's no room for the gap, it's narrowed by this factor until there is, but not below
// this share of itself.
const narrowing = 0.8
pub const min_share = 1e-6

// In choosing a direction, `aside` counts this much beside `onward`. It settles a near tie, such as
// which way to go along a crease that's met head on, and otherwise has little say.
const aside_weight = 0.1

// It's added to a vector that mustn't point exactly at a wall, and is square to no likely one.
const skew: Vector = vec3(0.8e-3, 0.5e-3, 0.3e-3)

// A plane from which a segment's end has to keep the gap. The segment starts `height` in front. It
// may fall short of the gap if it rises by `max_slope` of its length.
pub data Plane { normal: Vector, height: F64, max_slope: F64 = F64.infinity() }

// What's asked of a segment. If it can't have the `wanted` direction, it goes `onward` along what
// it meets. The more squarely it meets that, the more it turns toward `aside`.
pub data Wish { wanted: Vector, onward: Vector, aside: Vector, length: F64, gap: F64 }

// A direction, and the gap that it keeps.
pub data Course { direction: Vector, gap: F64 }

// `objection` returns the plane of something that's in a course's way, or none if it will do.
pub fn Wish.steer(self, objection: fn(Course) -> Plane?) -> Course? {
  var course = Course { direction: @wanted, gap: @gap }, planes = List<Plane>(), share = 1.0
  while objection(course) is some(plane) {
    if planes.size == max_planes { return none }
    planes.push(plane)
    course = try @widest_course(planes, edit share)
  }

  course
}

// Like `steer`, but tries directions all around, from `onward` to its opposite.
pub fn Wish.sweep(self, gap: F64, objection: fn(Course) -> Plane?) -> Course? {
  axis = @onward.normalize() else @wanted
  side = axis.unit_perpendicular() else panic("a direction isn't zero")
  for i in 0..swept_directions {
    // Turning by the golden angle spreads them evenly.
    angle = F64(i) * pi * (3.0 - 5.0.sqrt())
    cone = Cone { axis, slope: 1.0 - 2.0 * F64(i) / F64(swept_directions - 1) }
    course = Course {
      direction: cone.toward(side * angle.cos() + axis.cross(side) * angle.sin()),
      gap,
    }

    if objection(course) is none { return course }
  }

  none
}

// `share` is how much of the gap there may be room for.
fn Wish.widest_course(self, planes: [Plane], edit share: F64) -> Course? {
  while share > min_share {
    gap = @gap * share
    if @best_direction(planes, gap) is some(direction) { return Course { direction, gap } }
    share *= narrowing
  }

  none
}

// Apart from the wanted one, only directions that end just at the gap from one or two of the planes
// are considered, so that the segment doesn't bounce off.
fn Wish.best_direction(self, planes: [Plane], gap: F64) -> Vector? {
  cones = planes.map(plane => {
    Cone { axis: plane.normal, slope: min((gap - plane.height) / @length, plane.max_slope) }
  })

  // Narrowing the gap may have made room for it.
  if cones.all(cone => cone.allows(@wanted)) { return @wanted }

  var choices = List<Vector>()
  for i, cone in cones {
    if cone.slope.abs() > 1.0 { continue }
    choices.push(cone.toward(@heading_along(cone.axis)))
    for other in cones[..i] {
      if cone.meeting(other) is some(both) { choices.extend(both) }
    }
  }

  choices.retain(choice => cones.all(cone => cone.allows(choice)))
  try choices.max_by(choice => choice.dot(@onward + @aside * aside_weight))
}

// A unit vector along a plane.
fn Wish.heading_along(self, normal: Vector) -> Vector {
  lost = max(-@onward.dot(normal), 0.0)
  aside = level(@aside + skew, normal).normalize_or_zero()
  heading = level(@onward, normal) + aside * lost
  if heading.length() > 1e-3 { return heading.normalize_or_zero() }
  normal.unit_perpendicular() else panic("a normal isn't zero")
}

// The unit vectors whose part along `axis` is `slope`.
type Cone { axis: Vector, slope: F64 }

// Whether a direction rises at least as steeply, apart from rounding.
fn Cone.allows(self, direction: Vector) -> Bool { direction.dot(@axis) >= @slope - 1e-12 }

fn Cone.toward(self, heading: Vector) -> Vector {
  @axis * @slope + heading * (1.0 - @slope * @slope).sqrt()
}

// The two directions that are on both cones, if there are any.
fn Cone.meeting(self, other: Cone) -> [Vector; 2]? {
  along = try @axis.cross(other.axis).normalize()
  across = along.cross(@axis)
  sideways = (other.slope - @slope * @axis.dot(other.axis)) / across.dot(other.axis)
  left = 1.0 - @slope * @slope - sideways * sideways
  if not (left >= 0.0) { return none }
  middle = @axis * @slope + across * sideways
  [middle + along * left.sqrt(), middle - along * left.sqrt()]
}
