// Meshes for the demo, the benchmark and the tests. A real program would load its own.
import fur { Mesh, Vector }
import math { pi, tau }
import vectors { vec3 }

// A grid of quads, where `place` takes two numbers from 0 to 1.
pub fn sheet(columns: Int, rows: Int, place: fn(F64, F64) -> Vector) -> Mesh {
  var mesh = Mesh { vertices: [], triangles: [] }
  for row in 0..=rows {
    for column in 0..=columns {
      mesh.vertices.push(place(F64(column) / F64(columns), F64(row) / F64(rows)))
      if row == rows or column == columns { continue }
      low = row * (columns + 1) + column
      high = low + columns + 1
      mesh.triangles.extend([[low, low + 1, high + 1], [low, high + 1, high]])
    }
  }

  mesh
}

// The unit sphere. As in a textured model, it repeats the vertices of its seam and its poles.
// They're exactly equal, so they're joined.
pub fn ball(rows: Int) -> Mesh {
  sheet(2 * rows, rows, (around, up) => {
    radius = if up == 1.0 { 0.0 } else { (pi * up).sin() }
    angle = tau * around.floor_mod(1.0)
    vec3(radius * angle.cos(), radius * angle.sin(), -(pi * up).cos())
  })
}
