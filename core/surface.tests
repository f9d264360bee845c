import ./meshes { ball, is_near, square }

test "a mesh that can't be grown on is refused" {
  var mesh = square(1)
  mesh.vertices[2].y = each(F64.nan(), F64.infinity(), -1e61)
  expect Surface.new(mesh) fails :bad_vertex(2)

  mesh = square(1)
  mesh.triangles[1][2] = each(-1, 4)
  expect Surface.new(mesh) fails :bad_triangle(1)

  expect Surface.new(Mesh { ..square(1), triangles: [] }) fails :no_area
  expect Surface.new(Mesh { ..square(2), triangles: [[0, 1, 2], [3, 3, 4]] }) fails :no_area
}

test "a point is placed at the nearest spot" (x: i8, y: i8, z: i8) {
  ground = Surface.new(square(3))
  point = vec3(F64(x), F64(y), F64(z)) / 64.0
  below = vec3(point.x.clamp(0.0, 1.0), point.y.clamp(0.0, 1.0), 0.0)
  expect is_near(ground.position(ground.nearest_spot(point)), below)
}

test "a ball has no border at its seam or its poles" {
  skin = Surface.new(ball(6))
  for triangle in 0..skin.triangles.size {
    if skin.area(triangle) == 0.0 { continue }
    for index in 0..3 {
      edge = Edge { triangle, index }
      expect skin.twin(edge) is some(twin) and skin.twin(twin) == edge
    }
  }
}

test "a ball's normals point outward" {
  skin = Surface.new(ball(16))
  outward = each(vec3(1.0, 0.0, 0.0), vec3(0.0, 0.0, 1.0), vec3(-0.6, 0.48, -0.64))
  spot = skin.nearest_spot(outward)
  expect is_near(skin.normal(spot), outward, 0.01)
}

test "each side of a two-sided triangle keeps its own normal" {
  card = Surface.new(Mesh { ..square(1), triangles: [[0, 1, 2], [2, 1, 0]] })
  weights = vec3(0.2, 0.3, 0.5)
  expect card.normal(Spot { triangle: 0, weights }) == vec3(0.0, 0.0, 1.0)
  expect card.normal(Spot { triangle: 1, weights }) == vec3(0.0, 0.0, -1.0)
}
