// How a strand's segments wind around the axis of its curl. The layers keep a curl in this form.
import math { tau }
import ../curves/coils { Coil }
import ../curves/curve { Curve }
import ../curves/ruler { Ruler }
import ../geometry/vector { Swerve, Vector, level }

// A segment heads along the unit vector `axis`, and its curl adds `sway` to that.
pub data Winding { axis: Vector, sway: Vector = Vector.zero() }

// The part of the sway that's square to the axis.
pub fn Winding.side(self) -> Vector { level(@sway, @axis) }

// The same curl, farther around its axis by the angle that has this cosine and sine.
pub fn Winding.turned(self, cos: F64, sin: F64) -> Winding {
  side = @side()
  Winding { ..self, sway: @sway - side + side * cos + @axis.cross(side) * sin }
}

// The same curl, around another axis.
pub fn Winding.tilted_to(self, axis: Vector) -> Winding {
  Winding { axis, sway: Swerve { from: @axis, to: axis }.apply(@sway) }
}

// How far this has to be turned to be in step with another.
pub fn Winding.angle_to(self, other: Winding) -> F64 {
  (from, to) = (@tilted_to(other.axis).side(), other.side())
  from.cross(to).dot(other.axis).atan2(from.dot(to))
}

// The windings of a curve that has no curl.
pub fn unwound(curve: Curve) -> List<Winding> {
  curve.segments.map(segment => Winding { axis: segment.direction })
}

// The windings of a curl that was drawn into the guides. There's none unless the curve's bends add
// up to over a full circle.
pub fn drawn_into(curve: Curve) -> List<Winding>? {
  var bending = 0.0
  for i in 1..curve.segments.size {
    bending += (curve.segments[i].direction - curve.segments[i - 1].direction).length()
  }

  if bending <= tau { return none }

  // In each turn, a helix bends by a full circle times the sine of its angle to its axis.
  length = curve.length()
  sine = (1.0 - (curve.reach().length() / length).powi(2)).sqrt()
  ruler = Ruler.new(curve)
  coil = try Coil.find(ruler, [length * tau * sine / bending])

  var distance = 0.0
  curve.segments.map(segment => {
    axis = coil.axis(distance + segment.length / 2.0).normalize() else segment.direction
    distance += segment.length
    Winding { axis, sway: segment.direction - axis }
  })
}
