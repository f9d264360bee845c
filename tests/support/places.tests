// Points and lines, and the generated numbers that choose them.
import fur { Vector }
import math { tau }
import vectors { vec3 }

pub const up: Vector = vec3(0.0, 0.0, 1.0)

// A whole turn gives exactly the angle that no turn does, so that seams close.
pub fn turn(fraction: F64) -> F64 { tau * fraction.floor_mod(1.0) }

pub fn is_near(a: Vector, b: Vector, tolerance: F64 = 1e-9) -> Bool {
  (a - b).length() <= tolerance
}

// A line on the ground.
pub fn line(points: [(F64, F64)]) -> List<Vector> { points.map(((x, y)) => vec3(x, y, 0.0)) }

// Generated numbers of this type often fall on a square's vertices and edges.
pub type Tick = Int where 0 <= it <= 24

pub fn on_square(x: Tick, y: Tick) -> Vector { vec3(F64(x), F64(y), 0.0) / 24.0 }

// Moves a place a little off that grid, to keep it off the partings that are drawn on it.
pub fn off_grid(at: Vector) -> Vector { at * 0.97 + vec3(0.0113, 0.0171, 0.0) }

// Generated numbers are often small, and the offsets keep these from bunching in a corner.
pub fn spread(ticks: [(Tick, Tick)]) -> List<Vector> {
  List.filled_by(ticks.size, i => on_square((ticks[i].0 + 7 * i) % 25, (ticks[i].1 + 16 * i) % 25))
}
