// Obstacles for the tests, and a plain model of going in that shares no code with the package.
import fur { Groom, KeepOut, Mesh, Strand, Vector }
import vectors { vec3 }
import extra/space { Bounds }
import extra/space/bvh

pub fn kept_out(groom: Groom, obstacles: List<Mesh> = [], gap: F64 = 0.01) -> Groom {
  Groom { ..groom, keep_out: KeepOut { gap, obstacles } }
}

// A parallelogram, which faces along `first.cross(second)`.
pub fn panel(corner: Vector, first: Vector, second: Vector) -> Mesh {
  Mesh {
    vertices: [corner, corner + first, corner + first + second, corner + second],
    triangles: [[0, 1, 2], [0, 2, 3]],
  }
}

pub fn flipped(mesh: Mesh) -> Mesh {
  Mesh { ..mesh, triangles: mesh.triangles.map(([a, b, c]) => [a, c, b]) }
}

pub fn two_sided(mesh: Mesh) -> Mesh {
  Mesh { ..mesh, triangles: mesh.triangles + flipped(mesh).triangles }
}

// The unit cube, facing inward.
pub fn room() -> Mesh {
  Mesh {
    vertices: List.filled_by(8, i => vec3(F64(i % 2), F64(i / 2 % 2), F64(i / 4))),
    triangles: [
      [0, 1, 3],
      [0, 3, 2],
      [4, 7, 5],
      [4, 6, 7],
      [0, 5, 1],
      [0, 4, 5],
      [2, 3, 7],
      [2, 7, 6],
      [0, 2, 6],
      [0, 6, 4],
      [1, 7, 3],
      [1, 5, 7],
    ],
  }
}

// Every triangle of a groom and its obstacles. The tree only saves trying those that are far off.
pub type Scene { faces: List<[Vector; 3]>, tree: bvh.Tree }

pub fn Scene.new(groom: Groom) -> Scene {
  var faces = List<[Vector; 3]>()
  for mesh in [groom.mesh] + (groom.keep_out?.obstacles else []) {
    for [a, b, c] in mesh.triangles {
      faces.push([mesh.vertices[a], mesh.vertices[b], mesh.vertices[c]])
    }
  }

  Scene { tree: bvh.new(faces.map(face => Bounds.from_points(face))), faces }
}

fn Scene.around(self, points: [Vector], margin: F64) -> List<[Vector; 3]> {
  var found = List<Int>()
  @tree.query_box(Bounds.from_points(points).expand(margin), edit found)
  found.map(i => @faces[i]).filter(face => normal(face) != Vector.zero())
}

fn normal(face: [Vector; 3]) -> Vector {
  (face[1] - face[0]).cross(face[2] - face[0]).normalize_or_zero()
}

fn height(face: [Vector; 3], point: Vector) -> F64 { (point - face[0]).dot(normal(face)) }

// Whether a point is straight over or under the face.
fn covers(face: [Vector; 3], point: Vector) -> Bool {
  up = normal(face)
  every k in 0..3 {
    (face[(k + 1) % 3] - face[k]).cross(point - face[k]).dot(up) >= 0.0
  }
}

// Whether a segment passes from over `margin` in front of some face to its back.
fn Scene.is_passed(self, from: Vector, to: Vector, margin: F64) -> Bool {
  @around([from, to], 0.0).any(face => {
    (start, end) = (height(face, from), height(face, to))
    start > margin and end < 0.0 and covers(face, from.mix(to, start / (start - end)))
  })
}

pub fn Scene.is_entered_by(self, strand: Strand) -> Bool {
  points = strand.points

  // The root is only on its triangle to within rounding.
  (points[1] - points[0]).dot(normal(@faces[strand.triangle])) < 0.0
    or @is_passed(points[0], points[1], 1e-12)
    or any i in 2..points.size { @is_passed(points[i - 1], points[i], -1e-300) }
}
