// Points and directions in space.
import vectors { vec3 }

pub type Vector = vectors.Vec3<F64>

// A search for the nearest of some things is told this place for one that it should pass over.
pub const nowhere: Vector = vec3(1.0, 1.0, 1.0) * F64.infinity()

// The part of a vector that's square to a unit normal.
pub fn level(vector: Vector, normal: Vector) -> Vector { vector - normal * vector.dot(normal) }

// Turns a tangent by the smallest rotation that takes one unit normal to the other.
pub fn tilted(tangent: Vector, from: Vector, to: Vector) -> Vector {
  closeness = 1.0 + from.dot(to)

  // If the normals are opposite, the tangent is at right angles to both already.
  if closeness < 1e-9 { tangent } else { tangent - (from + to) * (tangent.dot(to) / closeness) }
}

// The smallest rotation that takes one unit vector to another.
pub data Swerve { from: Vector = Vector.zero(), to: Vector = Vector.zero() }

pub fn Swerve.apply(self, vector: Vector) -> Vector {
  if @from == @to { return vector }
  @to * vector.dot(@from) + tilted(level(vector, @from), @from, @to)
}

// Points that are equal have the same one.
pub type Place = (u64, u64, u64)

pub fn place_of(point: Vector) -> Place {
  unsigned = point + 0.0  // This turns -0.0 into 0.0.
  (unsigned.x.bits(), unsigned.y.bits(), unsigned.z.bits())
}
