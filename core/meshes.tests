// Surfaces for the tests.
import math { pi, tau }
import vectors { vec3 }
import ./surface { Mesh, Vector }

// A grid of quads, where `place` takes two numbers from 0 to 1.
pub fn sheet(columns: Int, rows: Int, place: fn(F64, F64) -> Vector) -> Mesh {
  var mesh = Mesh { vertices: [], triangles: [] }
  for row in 0..=rows {
    for column in 0..=columns {
      mesh.vertices.push(place(F64(column) / F64(columns), F64(row) / F64(rows)))
      if row == rows or column == columns { continue }
      low = row * (columns + 1) + column
      high = low + columns + 1
      mesh.triangles.extend([[low, low + 1, high + 1], [low, high + 1, high]])
    }
  }

  mesh
}

// The square from (0, 0) to (1, 1), facing up the z axis.
pub fn square(cells: Int) -> Mesh { sheet(cells, cells, (x, y) => vec3(x, y, 0.0)) }

// The unit sphere. As in a textured model, it repeats the vertices of its seam and its poles.
pub fn ball(rows: Int) -> Mesh {
  sheet(2 * rows, rows, (around, up) => {
    radius = if up == 1.0 { 0.0 } else { (pi * up).sin() }
    angle = turn(around)
    vec3(radius * angle.cos(), radius * angle.sin(), -(pi * up).cos())
  })
}

// The unit sphere, made by splitting each of an octahedron's triangles in four, again and again.
pub fn split_octahedron(splits: Int) -> Mesh {
  var faces = List.filled_by(8, i => {
    [x, y, z] = [1, 2, 4].map(bit => if i & bit == 0 { 1.0 } else { -1.0 }) else panic("it's three")
    (a, b, c) = (vec3(x, 0.0, 0.0), vec3(0.0, y, 0.0), vec3(0.0, 0.0, z))
    if x * y * z > 0.0 { (a, b, c) } else { (a, c, b) }
  })

  for _ in 0..splits {
    faces = faces.flat_map(((a, b, c)) => {
      [ab, bc, ca] = [a + b, b + c, c + a].map(sum => sum / sum.length()) else panic("it's three")
      copy [(a, ab, ca), (ab, b, bc), (ca, bc, c), (ab, bc, ca)][..]
    })
  }

  Mesh {
    vertices: faces.flat_map(((a, b, c)) => copy [a, b, c][..]),
    triangles: List.filled_by(faces.size, i => [3 * i, 3 * i + 1, 3 * i + 2]),
  }
}

// A whole turn gives exactly the angle that no turn does, so that seams close.
pub fn turn(fraction: F64) -> F64 { tau * fraction.floor_mod(1.0) }

pub fn is_near(a: Vector, b: Vector, tolerance: F64 = 1e-9) -> Bool {
  (a - b).length() <= tolerance
}

// An open tube of radius 1 around the z axis, from 0 to 2.
pub fn tube(sides: Int) -> Mesh {
  sheet(sides, 8, (around, up) => vec3(turn(around).cos(), turn(around).sin(), 2.0 * up))
}

// Removes the triangles whose centers are in the hole.
pub fn with_hole(take mesh: Mesh, is_in_hole: fn(Vector) -> Bool) -> Mesh {
  kept = mesh.triangles.filter(corners => {
    [a, b, c] = corners
    not is_in_hole((mesh.vertices[a] + mesh.vertices[b] + mesh.vertices[c]) / 3.0)
  })

  Mesh { ..mesh, triangles: kept }
}

// Generated numbers of this type often fall on a square's vertices and edges.
pub type Tick = Int where 0 <= it <= 24

pub fn on_square(x: Tick, y: Tick) -> Vector { vec3(F64(x), F64(y), 0.0) / 24.0 }
