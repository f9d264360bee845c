// Surfaces for the tests.
import math { pi, tau }
import vectors { vec3 }
import ./surface { Mesh, Vector }

// A grid of quads, where `place` takes two numbers from 0 to 1.
pub fn sheet(columns: Int, rows: Int, place: fn(F64, F64) -> Vector) -> Mesh {
  var mesh = Mesh { vertices: [], triangles: [] }
  for row in 0..=rows {
    for column in 0..=columns {
      mesh.vertices.push(place(F64(column) / F64(columns), F64(row) / F64(rows)))
      if row == rows or column == columns { continue }
      low = row * (columns + 1) + column
      high = low + columns + 1
      mesh.triangles.extend([[low, low + 1, high + 1], [low, high + 1, high]])
    }
  }

  mesh
}

// The square from (0, 0) to (1, 1), facing up the z axis.
pub fn square(cells: Int) -> Mesh { sheet(cells, cells, (x, y) => vec3(x, y, 0.0)) }

// The unit sphere. As in a textured model, it repeats the vertices of its seam and its poles.
pub fn ball(rows: Int) -> Mesh {
  sheet(2 * rows, rows, (around, up) => {
    radius = if up == 1.0 { 0.0 } else { (pi * up).sin() }
    angle = turn(around)
    vec3(radius * angle.cos(), radius * angle.sin(), -(pi * up).cos())
  })
}

// A whole turn gives exactly the angle that no turn does, so that seams close.
pub fn turn(fraction: F64) -> F64 { tau * fraction.floor_mod(1.0) }

pub fn is_near(a: Vector, b: Vector, tolerance: F64 = 1e-9) -> Bool {
  (a - b).length() <= tolerance
}
