import ../../demo/shapes as demo { ball, sheet }
import ../../tests/support/meshes { square, two_sided }
import ../../tests/support/places { is_near }

test "a mesh that can't be grown on is refused" {
  var mesh = square(1)
  mesh.vertices[2].y = each(F64.nan(), F64.infinity(), -1e61)
  expect Surface.new(mesh) fails :bad_vertex(2)

  mesh = square(1)
  mesh.triangles[1][2] = each(-1, 4)
  expect Surface.new(mesh) fails :bad_triangle(1)

  expect Surface.new(Mesh { ..square(1), triangles: [] }) fails :no_area
  expect Surface.new(Mesh { ..square(2), triangles: [[0, 1, 2], [3, 3, 4]] }) fails :no_area
}

test "a point is placed at the nearest spot" (x: i8, y: i8, z: i8) {
  ground = Surface.new(square(3))
  point = vec3(F64(x), F64(y), F64(z)) / 64.0
  below = vec3(point.x.clamp(0.0, 1.0), point.y.clamp(0.0, 1.0), 0.0)
  expect is_near(ground.position(ground.nearest_spot(point)), below)
}

test "a ball has no border at its seam or its poles" {
  skin = Surface.new(ball(6))
  for triangle in 0..skin.triangles.size {
    if skin.area(triangle) == 0.0 { continue }
    for index in 0..3 {
      edge = Edge { triangle, index }
      expect skin.twin(edge) is some(twin) and skin.twin(twin) == edge
    }
  }
}

test "a ball's normals point outward" {
  skin = Surface.new(ball(16))
  outward = each(vec3(1.0, 0.0, 0.0), vec3(0.0, 0.0, 1.0), vec3(-0.6, 0.48, -0.64))
  spot = skin.nearest_spot(outward)
  expect is_near(skin.normal(spot), outward, 0.01)
}

test "each side of a two-sided triangle keeps its own normal" {
  card = Surface.new(Mesh { ..square(1), triangles: [[0, 1, 2], [2, 1, 0]] })
  weights = vec3(0.2, 0.3, 0.5)
  expect card.normal(Spot { triangle: 0, weights }) == vec3(0.0, 0.0, 1.0)
  expect card.normal(Spot { triangle: 1, weights }) == vec3(0.0, 0.0, -1.0)
}

test "so does each side of a two-sided slope, whose normals cancel only within rounding" {
  card = Surface.new(two_sided(sheet(3, 3, (x, y) => vec3(x, y, 0.37 * x + 0.71 * y))))
  outward = vec3(-0.37, -0.71, 1.0).normalize_or_zero()
  for triangle in 0..36 {
    normal = card.normal(Spot { triangle, weights: vec3(0.2, 0.3, 0.5) })
    expect is_near(normal, if triangle < 18 { outward } else { -outward })
  }
}

test "a triangle that's only small, or only thin, isn't a sliver" {
  (length, width) = each((1e-7, 1e-7), (1.0, 1e-5))
  var mesh = square(1)
  mesh.vertices.extend([vec3(0.0, 0.0, 1.0), vec3(length, 0.0, 1.0), vec3(0.0, width, 1.0)])
  mesh.triangles.push([4, 5, 6])
  expect (Surface.new(mesh).area(2) / (length * width)).is_near(0.5, 1e-12)
}

type Corner = Int where 0 <= it <= 3

test "an edge is a border only if no triangle is left to run back along it" (
  extra: [(Corner, Corner, Corner)],
) {
  more = extra.first_items(12).map(((a, b, c)) => [Int(a), Int(b), Int(c)])
  skin = Surface.new(Mesh { ..square(1), triangles: square(1).triangles + more })
  var borders = Set<(Int, Int)>()
  for triangle, corners in skin.triangles {
    if is_collapsed(corners) { continue }
    for index in 0..3 {
      (edge, from, to) = (Edge { triangle, index }, corners[index], corners[next_corner(index)])
      if skin.twin(edge) is some(twin) {
        theirs = skin.triangles[twin.triangle]
        expect skin.twin(twin) == edge
        expect (theirs[twin.index], theirs[next_corner(twin.index)]) == (to, from)
      } else {
        expect not borders.has((to, from))
        borders.add((from, to))
      }
    }
  }
}
