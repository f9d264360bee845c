// The ways in which input can be refused. Each number is a position in one of the caller's lists.
import vectors { Vec3 }

// An area is found from the fourth power of a length, which has to fit in an F64.
pub const max_coordinate = 1e60

pub type Problem =
  | bad_vertex(Int)
  | bad_triangle(Int)
  | no_area
  | bad_density_size
  | bad_density(Int)
  | bad_uv(Int)
  | no_density
  // It holds the first triangle that mirrors an earlier one.
  | two_sided(Int)
  | bad_guide(Int)
  | guide_on_parting(Int)
  | bad_parting(Int)
  | bad_layer(Int)
  | bad_segments
  | bad_unguided_length
  | bad_gap
  | bad_obstacle(Int)
  | bad_tolerance
  // It holds the triangle of a root that no guide reaches.
  | unguided(Int)

pub Problem is Shown {
  fn text(self) -> Text {
    match self {
      :bad_vertex(i) => "vertex {i} has a coordinate that isn't a number within 1e60 of 0"
      :bad_triangle(i) => "triangle {i} names a vertex that doesn't exist"
      :no_area => "the surface has no area to grow on"
      :bad_density_size => "the density map's size doesn't match what it covers"
      :bad_density(i) => "density value {i} is negative or isn't finite"
      :bad_uv(i) => "vertex {i} has a texture coordinate that isn't from 0 to 1"
      :no_density => "the density is zero all over the surface"
      :two_sided(i) =>
        "triangle {i} is back to back with an earlier one: give the sheet just one side"
      :bad_guide(i) => "guide {i} needs two different points, and coordinates within 1e60 of 0"
      :guide_on_parting(i) => "guide {i} is rooted on a parting, and leans to neither side"
      :bad_parting(i) => "parting {i} needs two different points, and coordinates within 1e60 of 0"
      :bad_layer(i) => "layer {i} has a setting that's out of range"
      :bad_segments => "a strand needs at least one segment"
      :bad_unguided_length => "unguided_length has to be over 0 and at most 1e60"
      :bad_gap => "the gap has to be over 0 and at most 1e60"
      :bad_obstacle(i) =>
        "obstacle {i} names a missing vertex, or has a coordinate that isn't within 1e60 of 0"
      :bad_tolerance => "the tolerance has to be over 0 and at most 1e60"
      :unguided(i) => "no guide reaches a root on triangle {i}: add one, or set unguided_length"
    }
  }
}

// This is false for NaN too.
pub fn is_in_range(point: Vec3<F64>) -> Bool {
  point.is_finite() and point.max_abs_component() <= max_coordinate
}

pub fn is_length(length: F64) -> Bool { 0.0 < length <= max_coordinate }

pub fn is_fraction(x: F64) -> Bool { 0.0 <= x <= 1.0 }
