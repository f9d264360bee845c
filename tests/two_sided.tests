// Sheets whose triangles are repeated back to back.
import fur { Coat, Groom, Image, Mesh, Problem, Vector }
import vectors { vec2, vec3 }
import ./support/grooms { guide }
import ./support/meshes { square, two_sided }
import ./support/places { line }
import ./support/strands { grown, guide_numbers }

test "a two-sided sheet is refused" {
  groom = Groom {
    mesh: two_sided(square(4)),
    guides: [guide(0.5, 0.5)],
    unguided_length: each(none, some(0.1)),
  }

  expect Coat.new(groom) fails :two_sided(32)
  expect "{Problem.two_sided(32)}"
    == "triangle 32 is back to back with an earlier one: give the sheet just one side"
}

test "a back-to-back pair is accepted just if the density is zero all over both" {
  var mesh = square(4)
  mesh.vertices += line([(2.0, 0.0), (3.0, 0.0), (2.0, 1.0)])
  mesh.triangles += [[25, 26, 27], [27, 26, 25]]
  uvs = mesh.vertices.map(at => vec2(at.x / 3.0, at.y))
  groom = Groom {
    mesh,
    guides: [guide(0.5, 0.5)],
    density: each(
      :per_vertex(mesh.vertices.map(at => F64(Int(at.x < 2.0)))),
      // The last pixel is within the box around the pair, but isn't on it.
      :image(Image { width: 12, height: 4, values: List.filled_by(48, pixel), uvs }),
    ),
  }

  for strand in grown(groom, 100) { expect guide_numbers(strand) == [0] }
  expect Coat.new(Groom { ..groom, density: :even }) fails :two_sided(33)
}

fn pixel(i: Int) -> F64 { F64(Int(i % 12 < 6 or i == 47)) }

type Corner = Int where 0 <= it <= 4

// Each face has vertices of its own, and may have density at one of them.
data Face { corners: (Corner, Corner, Corner), is_lit: Bool }

// Three of the places are in a line.
fn Face.points(self) -> List<Vector> {
  places = line([(0.0, 0.0), (1.0, 0.0), (2.0, 0.0), (0.0, 1.0)]) + [vec3(1.0, 1.0, 1.0)]
  [@corners.0, @corners.1 + 1, @corners.2 + 3].map(corner => places[corner % 5])
}

fn Face.normal(self) -> Vector {
  points = @points()
  (points[1] - points[0]).cross(points[2] - points[0])
}

fn Face.clashes_with(self, other: Face) -> Bool {
  @points().all(point => other.points().has(point))
    and @normal().dot(other.normal()) < 0.0
    and (@is_lit or other.is_lit)
}

test "a mesh is refused just if a triangle mirrors an earlier one, and either has density" (
  drawn: [Face; 10],
) {
  faces = [Face { corners: (0, 0, 0), is_lit: true }] + drawn[..]
  groom = Groom {
    mesh: Mesh {
      vertices: faces.flat_map(face => face.points()),
      triangles: List.filled_by(faces.size, i => [3 * i, 3 * i + 1, 3 * i + 2]),
    },
    guides: [],
    density: :per_vertex(faces.flat_map(face => copy [0.0, F64(Int(face.is_lit)), 0.0][..])),
  }

  clashes = List.filled_by(faces.size, i => faces[..i].any(other => faces[i].clashes_with(other)))
  _ = Coat.new(groom) catch problem {
    expect clashes.find(true) is some(first) and problem == :two_sided(first)
    return
  }

  expect not clashes.has(true)
}
