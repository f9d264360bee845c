// One triangle, given by its three corners. Edge k runs from corner k to the next corner.
import vectors { vec3 }
import ./vector { Vector }

pub const corner_weights: [Vector; 3] = [
  vec3(1.0, 0.0, 0.0),
  vec3(0.0, 1.0, 0.0),
  vec3(0.0, 0.0, 1.0),
]

pub fn next_corner(corner: Int) -> Int {
  if corner == 2 { 0 } else { corner + 1 }
}

// Unlike `map`, this doesn't allocate.
pub inline fn map_three<T: Plain, U: Plain>(items: [T; 3], f: fn(T) -> U) -> [U; 3] {
  [f(items[0]), f(items[1]), f(items[2])]
}

pub fn weighted_sum(values: [Vector; 3], weights: Vector) -> Vector {
  values[0] * weights.x + values[1] * weights.y + values[2] * weights.z
}

// The weights of the corners at the fraction `along` of an edge.
pub fn on_edge(index: Int, along: F64) -> Vector {
  corner_weights[index].mix(corner_weights[next_corner(index)], along)
}

// Points along a triangle's normal, and is as long as its area.
pub fn area_vector(points: [Vector; 3]) -> Vector {
  (points[1] - points[0]).cross(points[2] - points[0]) / 2.0
}

// Which edge is longest. A tie goes to the first.
pub fn longest_edge(corners: [Vector; 3]) -> Int {
  [a, b, c] = map_three([0, 1, 2], k => (corners[next_corner(k)] - corners[k]).length_squared())
  if a >= b and a >= c { 0 } else if b >= c { 1 } else { 2 }
}

// The same corners, starting with the ends of the longest edge.
pub fn longest_first(corners: [Vector; 3]) -> [Vector; 3] {
  from = longest_edge(corners)
  to = next_corner(from)
  [corners[from], corners[to], corners[next_corner(to)]]
}

// How long the longest edge is.
pub fn triangle_length(corners: [Vector; 3]) -> F64 {
  [from, to, _] = longest_first(corners)
  (to - from).length()
}
