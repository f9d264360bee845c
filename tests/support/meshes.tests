// Meshes to grow on, and to use as obstacles.
import vectors { vec3 }
import ../../core/geometry/vector { Place, Vector, place_of }
import ../../core/partings/ground { Ground }
import ../../core/surface/surface { Mesh, Surface }
import ../../demo/shapes { ball, sheet }
import ./places { turn }

// The square from (0, 0) to (1, 1), facing up the z axis.
pub fn square(cells: Int) -> Mesh { sheet(cells, cells, (x, y) => vec3(x, y, 0.0)) }

// The unit sphere, made by splitting each of an octahedron's triangles in four, again and again.
pub fn split_octahedron(splits: Int) -> Mesh {
  var faces = List.filled_by(8, i => {
    [x, y, z] = [1, 2, 4].map(bit => if i & bit == 0 { 1.0 } else { -1.0 }) else panic("it's three")
    (a, b, c) = (vec3(x, 0.0, 0.0), vec3(0.0, y, 0.0), vec3(0.0, 0.0, z))
    if x * y * z > 0.0 { (a, b, c) } else { (a, c, b) }
  })

  for _ in 0..splits {
    faces = faces.flat_map(((a, b, c)) => {
      [ab, bc, ca] = [a + b, b + c, c + a].map(sum => sum / sum.length()) else panic("it's three")
      copy [(a, ab, ca), (ab, b, bc), (ca, bc, c), (ab, bc, ca)][..]
    })
  }

  Mesh {
    vertices: faces.flat_map(((a, b, c)) => copy [a, b, c][..]),
    triangles: List.filled_by(faces.size, i => [3 * i, 3 * i + 1, 3 * i + 2]),
  }
}

// The skin of a block from (-2.5, -8, -1) to (2.5, 3, 1), without the slot where |x| < 0.5 and
// y < 0. Each smoothing rounds its edges a little more.
pub fn body(cell: F64, smoothings: Int) -> Mesh {
  axes = [vec3(cell, 0.0, 0.0), vec3(0.0, cell, 0.0), vec3(0.0, 0.0, cell)]
  [wide, tall, deep] =
    [5.0, 11.0, 2.0].map(size => (size / cell).to_int_clamped(1, 100)) else panic("there are three")
  var mesh = Mesh { vertices: [], triangles: [] }, numbers = Map<Place, Int>()
  for i in 0..wide * tall * deep {
    place = vec3(F64(i % wide), F64(i / wide % tall), F64(i / wide / tall))
    center = vec3(-2.5, -8.0, -1.0) + (place + 0.5) * cell
    for k in 0..6 {
      sign = if k < 3 { 1.0 } else { -1.0 }
      (out, u, v) = (axes[k % 3] * sign, axes[(k + 1) % 3] * sign, axes[(k + 2) % 3])
      if not is_in_body(center) or is_in_body(center + out) { continue }
      var quad = List<Int>()
      for corner in [-u - v, u - v, u + v, v - u].map(aside => center + (out + aside) / 2.0) {
        quad.push(numbers.get_or_insert(place_of(corner), mesh.vertices.size))
        if numbers.size > mesh.vertices.size { mesh.vertices.push(corner) }
      }

      mesh.triangles.extend([[quad[0], quad[1], quad[2]], [quad[0], quad[2], quad[3]]])
    }
  }

  for _ in 0..smoothings { smooth(edit mesh) }
  mesh
}

fn is_in_body(at: Vector) -> Bool {
  at.x.abs() < 2.5 and -8.0 < at.y < 3.0 and at.z.abs() < 1.0 and (at.x.abs() > 0.5 or at.y > 0.0)
}

// Moves each vertex to the middle of the triangles around it.
fn smooth(edit mesh: Mesh) {
  var sums = mesh.vertices.map(_ => Vector.zero()), counts = mesh.vertices.map(_ => 0.0)
  for [a, b, c] in mesh.triangles {
    for vertex in [a, b, c] {
      sums[vertex] += mesh.vertices[a] + mesh.vertices[b] + mesh.vertices[c]
      counts[vertex] += 3.0
    }
  }

  mesh.vertices = List.filled_by(sums.size, i => sums[i] / counts[i])
}

// An open tube of radius 1 around the z axis, from 0 to 2.
pub fn tube(sides: Int) -> Mesh {
  sheet(sides, 8, (around, up) => vec3(turn(around).cos(), turn(around).sin(), 2.0 * up))
}

// A place on a doughnut around the z axis, whose radii are 1 and 0.3.
pub fn on_doughnut(around: F64, over: F64) -> Vector {
  radius = 1.0 + 0.3 * over.cos()
  vec3(radius * around.cos(), radius * around.sin(), 0.3 * over.sin())
}

pub fn doughnut(sides: Int) -> Mesh {
  sheet(3 * sides, sides, (around, over) => on_doughnut(turn(around), turn(over)))
}

// Removes the triangles whose centers are in the hole.
pub fn with_hole(take mesh: Mesh, is_in_hole: fn(Vector) -> Bool) -> Mesh {
  kept = mesh.triangles.filter(corners => {
    [a, b, c] = corners
    not is_in_hole((mesh.vertices[a] + mesh.vertices[b] + mesh.vertices[c]) / 3.0)
  })

  Mesh { ..mesh, triangles: kept }
}

// A parallelogram, which faces along `first.cross(second)`.
pub fn panel(corner: Vector, first: Vector, second: Vector) -> Mesh {
  Mesh {
    vertices: [corner, corner + first, corner + first + second, corner + second],
    triangles: [[0, 1, 2], [0, 2, 3]],
  }
}

pub fn flipped(mesh: Mesh) -> Mesh {
  Mesh { ..mesh, triangles: mesh.triangles.map(([a, b, c]) => [a, c, b]) }
}

pub fn moved(mesh: Mesh, scale: F64, offset: Vector) -> Mesh {
  Mesh { ..mesh, vertices: mesh.vertices.map(vertex => vertex * scale + offset) }
}

pub fn two_sided(mesh: Mesh) -> Mesh {
  Mesh { ..mesh, triangles: mesh.triangles + flipped(mesh).triangles }
}

// The unit cube, facing inward.
pub fn room() -> Mesh {
  Mesh {
    vertices: List.filled_by(8, i => vec3(F64(i % 2), F64(i / 2 % 2), F64(i / 4))),
    triangles: [
      [0, 1, 3],
      [0, 3, 2],
      [4, 7, 5],
      [4, 6, 7],
      [0, 5, 1],
      [0, 4, 5],
      [2, 3, 7],
      [2, 7, 6],
      [0, 2, 6],
      [0, 6, 4],
      [1, 7, 3],
      [1, 5, 7],
    ],
  }
}

// The kinds of ground that generated tests choose from.
pub type Land =
  | flat
  | steps
  | hills
  | pond
  | slot
  | round
  | fine_round
  | hollow
  | limb
  | ring
  | blocky

pub fn Land.mesh(self) -> Mesh {
  match self {
    :flat => square(3)
    :steps => sheet(8, 2, (x, y) => vec3(x, y, (3.0 * x).floor() / 6.0))
    :hills => sheet(6, 6, (x, y) => vec3(x, y, 0.2 * (7.0 * x).sin() * (5.0 * y).cos()))
    :pond => with_hole(square(6), at => (at - vec3(0.5, 0.5, 0.0)).length() < 0.25)
    :slot => with_hole(square(5), at => 0.4 < at.x < 0.6 and 0.2 < at.y < 0.6)
    :round => ball(6)
    :fine_round => ball(8)
    :hollow => flipped(ball(6))
    :limb => tube(12)
    :ring => doughnut(6)
    :blocky => body(1.0, 0)
  }
}

// A mesh with one parting laid on it.
pub fn parted_ground(mesh: Mesh, parting: List<Vector>) -> Ground {
  Ground.new(Surface.new(mesh), [parting])
}
