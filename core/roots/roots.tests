import vectors { vec3 }
import ../../demo/shapes { sheet }
import ../../tests/support/meshes { square }
import ../surface/surface { Mesh }
import ./density { Density, patches }

fn root_points(mesh: Mesh, map: Density, count: Size, seed: Int = 1) -> List<Vector> {
  ground = Surface.new(mesh)
  roots = Roots.new(ground, patches(map, mesh), seed)
  List.filled_by(count, rank => ground.position(roots.spot(ground, rank)))
}

// How many points each of 16 equal parts of the unit square has.
fn tally(points: [Vector]) -> List<Int> {
  List.filled_by(16, part => points.count(point => {
    (point.x * 4.0).floor() == F64(part % 4) and (point.y * 4.0).floor() == F64(part / 4)
  }))
}

test "any number of first roots covers the surface evenly" {
  mesh = square(each(1, 7, 40))
  count = each(160, 560, 1600)
  var strays = List<Int>()
  for seed in 0..5 {
    for found in tally(root_points(mesh, :even, count, seed)) { strays.push(found - count / 16) }
  }

  variance = F64(strays.sum(stray => stray * stray)) / F64(strays.size)
  variance_if_random = F64(count / 16) * 15.0 / 16.0
  expect variance < 0.4 * variance_if_random
}

test "large and small triangles are covered alike" {
  uneven = sheet(9, 9, (x, y) => vec3(x * x * x, y * y, 0.0))
  for found in tally(root_points(uneven, :even, 3200)) { expect 186 <= found <= 214 }
}

test "density is blended across a triangle" {
  mesh = square(each(1, 5))
  scale = each(1e-300, 1.0, 1e308)
  points = root_points(mesh, :per_vertex(mesh.vertices.map(vertex => vertex.x * scale)), 2000)

  // With a density of x, the share of the roots that are left of x is x squared.
  for x in [0.25, 0.5, 0.75] {
    expect F64(points.count(point => point.x < x)).is_near(2000.0 * x * x, 15.0)
  }
}

test "nothing grows where the density is zero" (seed: Int) {
  mesh = square(4)
  map = mesh.vertices.map(vertex => if vertex.x > 0.6 { 1.0 } else { 0.0 })
  expect root_points(mesh, :per_vertex(map), 50, seed).all(point => point.x > 0.5)
}

test "the density is over zero at every root" (is_lit: [Bool; 16], seed: Int, first: Size) {
  if not is_lit.has(true) { return }
  mesh = square(3)
  map = is_lit.map(lit => if lit { 1.0 } else { 0.0 })
  ground = Surface.new(mesh)
  roots = Roots.new(ground, patches(:per_vertex(map), mesh), seed)
  for rank in max(first - 50, 0)..max(first, 50) {
    spot = roots.spot(ground, rank)
    [a, b, c] = mesh.triangles[spot.triangle]
    expect spot.weights.dot(vec3(map[a], map[b], map[c])) > 0.0
  }
}

test "a root is inside its triangle, whatever its rank" (seed: Int, rank: Size) {
  ground = Surface.new(square(2))
  weights = Roots.new(ground, patches(:even, square(2)), seed).spot(ground, rank).weights
  expect weights.x >= 0.0 and weights.y >= 0.0 and weights.z >= 0.0
  expect (weights.x + weights.y + weights.z).is_near(1.0, 1e-12)
}

test "another seed gives other roots" {
  first = root_points(square(2), :even, 20, seed: 1)
  expect not root_points(square(2), :even, 20, seed: 2).any(point => first.has(point))
}

test "a bad density map is refused" {
  expect root_points(square(1), :per_vertex([1.0]), 1) fails :bad_density_size
  bad = each(-1.0, F64.nan(), F64.infinity())
  expect root_points(square(1), :per_vertex([1.0, 1.0, bad, 1.0]), 1) fails :bad_density(2)
  expect root_points(square(1), :per_vertex([0.0, 0.0, 0.0, 0.0]), 1) fails :no_density

  half = Mesh { ..square(1), triangles: [[0, 1, 3]] }
  expect root_points(half, :per_vertex([0.0, 0.0, 1.0, 0.0]), 1) fails :no_density
}
