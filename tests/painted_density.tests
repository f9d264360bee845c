import fur { Coat, Groom, Image }
import vectors { Vec2, vec2 }
import ./support/grooms { guide, lawn }
import ./support/meshes { square }
import ./support/places { Tick }
import ./support/strands as helpers { grown, root }

fn painted(cells: Int, width: Size, height: Size, values: List<F64>) -> Groom {
  mesh = square(cells)
  picture = Image { width, height, values, uvs: mesh.vertices.map(vertex => vertex.xy()) }
  Groom { mesh, guides: [guide(0.5, 0.5)], density: :image(picture), segments: 1 }
}

type Shade = Int where 0 <= it <= 3

test "each pixel gets its share of the roots, and a black one gets none" (
  shades: [Shade; 15],
  seed: Int,
) {
  total = shades.sum()
  if total == 0 { return }
  groom = Groom { ..painted(each(1, 4), 5, 3, shades.map(shade => F64(shade))), seed }
  var found = [0; 15]
  for strand in grown(groom, 600) {
    (column, row) =
      ((root(strand).x * 5.0).to_int_clamped(), (root(strand).y * 3.0).to_int_clamped())
    found[row * 5 + column] += 1
  }

  for i, shade in shades {
    expect if shade == 0 { found[i] == 0 } else { (found[i] - 600 * shade / total).abs() <= 12 }
  }
}

test "no root is on a black pixel, however the picture is turned, mirrored or squeezed" (
  is_lit: [Bool; 35],
  places: [(Tick, Tick); 9],
  seed: Int,
) {
  // These are off the grid, so that no triangle lies along the edge between two pixels.
  uvs = List.filled_by(9, i => {
    vec2(F64((places[i].0 + 7 * i) % 25) + 0.37, F64((places[i].1 + 16 * i) % 25) + 0.61) / 25.1
  })

  values = is_lit.map(lit => if lit { 1.0 } else { 0.0 })
  groom = Groom {
    ..painted(2, 7, 5, values),
    density: :image(Image { width: 7, height: 5, values, uvs }),
    seed,
  }

  strands = grown(groom, 100) catch :no_density {
    expect uvs.all(uv => not is_lit[pixel_at(uv)])
    return
  }

  for strand in strands {
    [a, b, c] = groom.mesh.triangles[strand.triangle]
    weights = strand.barycentric
    expect weights.x >= 0.0 and weights.y >= 0.0 and weights.z >= 0.0
    expect is_lit[pixel_at(uvs[a] * weights.x + uvs[b] * weights.y + uvs[c] * weights.z)]
  }
}

fn pixel_at(uv: Vec2<F64>) -> Int {
  (uv.y * 5.0).to_int_clamped(0, 4) * 7 + (uv.x * 7.0).to_int_clamped(0, 6)
}

test "one bright pixel in a large picture gets every root" {
  var values = List.filled(256 * 256, 0.0)
  values[200 * 256 + 17] = 0.5
  for strand in grown(painted(1, 256, 256, values), 50) {
    expect 17.0 <= root(strand).x * 256.0 <= 18.0 and 200.0 <= root(strand).y * 256.0 <= 201.0
  }
}

test "a mesh whose texture coordinates are all one point takes that pixel" {
  uvs = List.filled(4, vec2(each(0.5, 1.0), 1.0))
  groom = painted(1, 1, 1, [1.0])
  picture = Image { width: 2, height: 1, values: [0.0, 1.0], uvs }
  expect grown(Groom { ..groom, density: :image(picture) }, 10) == grown(groom, 10)
}

test "a picture that doesn't fit is refused" {
  expect Coat.new(painted(1, each(0, 3, 1 << 50), 1 << 20, [1.0])) fails :bad_density_size
  expect Coat.new(painted(1, 0, 0, [])) fails :no_density
  expect Coat.new(painted(1, 2, 1, [1.0, -1.0])) fails :bad_density(1)

  groom = painted(1, 1, 1, [1.0])
  var picture = Image { width: 1, height: 1, values: [1.0], uvs: List.filled(3, vec2(0.0, 0.0)) }
  expect Coat.new(Groom { ..groom, density: :image(picture) }) fails :bad_density_size
  picture.uvs.push(vec2(each(-0.1, 1.1, F64.nan()), 0.0))
  expect Coat.new(Groom { ..groom, density: :image(picture) }) fails :bad_uv(3)
}

test "only the ratios of the densities at vertices matter" {
  xs = lawn().mesh.vertices.map(at => at.x)
  expect grown(Groom { ..lawn(), density: :per_vertex(xs.map(_ => 7.0)) }, 1000)
    == grown(lawn(), 1000)
  expect grown(Groom { ..lawn(), density: :per_vertex(xs.map(x => 8.0 * x)) }, 1000)
    == grown(Groom { ..lawn(), density: :per_vertex(xs) }, 1000)
}
