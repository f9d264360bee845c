import fur { Coat, Groom, Mesh, Vector }
import vectors { vec3 }
import ../demo/shapes { ball, sheet }
import ./support/grooms { guide, lawn }
import ./support/meshes { square, tube }
import ./support/places { Tick, is_near, on_square, up }
import ./support/strands as helpers { grown, guide_numbers, length, reach, root }
import ./support/strands { weight_of }

test "on flat ground, every strand copies a lone guide" {
  shape = [Vector.zero(), vec3(0.0, 0.0, 0.1), vec3(0.06, -0.08, 0.1)]
  start = vec3(0.5, 0.5, each(0.0, 0.3))
  guides = [shape.map(point => start + point)]
  for strand in grown(Groom { mesh: square(each(1, 8)), guides, segments: 2 }, 50) {
    expect strand.guides == [fur.Influence { guide: 0, weight: 1.0 }]
    for i, point in strand.points { expect is_near(point, root(strand) + shape[i]) }
  }
}

test "a strand starts where its triangle and weights say" {
  mesh = ball(5)
  for rank, strand in grown(Groom { mesh, guides: [[up, up * 2.0]] }, 50) {
    [a, b, c] = mesh.triangles[strand.triangle]
    weights = strand.barycentric
    at = mesh.vertices[a] * weights.x + mesh.vertices[b] * weights.y + mesh.vertices[c] * weights.z
    expect strand.rank == rank and is_near(root(strand), at, 1e-14)
  }
}

test "one upright guide makes a whole ball bristle outward" {
  for strand in grown(Groom { mesh: ball(16), guides: [[up, up * 1.5]] }, 200) {
    expect is_near(reach(strand), root(strand) * 0.5, 0.02)
  }
}

test "a guide that's combed around a tube is followed all the way around" {
  guides: List<List<Vector>> = [[vec3(1.0, 0.0, 1.0), vec3(1.0, 0.2, 1.0)]]
  for strand in grown(Groom { mesh: tube(48), guides }, 200) {
    expect is_near(reach(strand), up.cross(root(strand)) * 0.2, 0.01)
  }
}

// This works from the README's words, and tries every guide.
fn plain_weights(roots: [Vector], at: Vector) -> List<F64> {
  distances = roots.map(point => (point - at).length())
  in_order = distances.sorted_by(distance => distance)
  fade = min(4.0 * in_order[0], in_order.get(4) else F64.infinity())
  shares = distances.map(distance => (max(1.0 / distance - 1.0 / fade, 0.0)).powi(2))
  shares.map(share => share / shares.sum())
}

test "weights and lengths match a plain model" (places: Set<(Tick, Tick)>, seed: Int) {
  roots = places.keys().map(((x, y)) => on_square(x, y))
  if roots.is_empty() { return }
  guides = List.filled_by(roots.size, i => {
    guide(roots[i].x, roots[i].y, vec3(F64(i % 3) - 1.0, 0.0, F64(i + 1)))
  })

  for strand in grown(Groom { mesh: square(4), guides, seed }, 10) {
    var expected_length = 0.0
    for i, weight in plain_weights(roots, root(strand)) {
      expect weight_of(strand, i).is_near(weight, 1e-6)
      expected_length += weight * (guides[i][1] - guides[i][0]).length()
    }

    expect length(strand).is_near(expected_length, 1e-5)
  }
}

test "guides that share a root don't spoil the weights" {
  guides = List.filled(each(2, 7), guide(0.5, 0.5))
  for strand in grown(Groom { mesh: square(2), guides }, 20) {
    expect strand.guides.sum(each => each.weight).is_near(1.0, 1e-12)
    expect is_near(reach(strand), up * 0.2)
  }
}

test "four guides on one root weigh the same, and five count as just the first" {
  guides =
    List.filled_by(5, i => guide(0.5, 0.5, vec3(0.1 * F64(i).cos(), 0.1 * F64(i).sin(), 0.2)))
  for strand in grown(Groom { ..lawn(), guides: guides[..4] }, 1000) {
    expect guide_numbers(strand).sorted() == [0, 1, 2, 3]
    expect strand.guides.all(each => each.weight.is_near(0.25, 1e-12))
  }

  expect grown(Groom { ..lawn(), guides }, 1000) == grown(lawn([], guides[0]), 1000)
}

test "nearness is measured over the surface, and not through the air" {
  // A strip that's folded into a hairpin, with a guide at each end.
  mesh = sheet(20, 2, (x, y) => vec3((1.0 - 2.0 * x).abs(), y * 0.1, x * 0.02))
  guides = [guide(1.0, 0.05), [vec3(1.0, 0.05, 0.02), vec3(1.0, 0.05, 0.2)]]
  for strand in grown(Groom { mesh, guides, unguided_length: 0.1 }, 100) {
    if root(strand).x > 0.7 {
      expect guide_numbers(strand) == [if root(strand).z < 0.01 { 0 } else { 1 }]
    }
  }
}

test "a strand that no guide reaches is refused, or stands upright if that's asked for" {
  groom = Groom { mesh: Mesh { ..square(1), triangles: [[0, 1, 2]] }, guides: [] }
  expect grown(groom, 0) == []
  expect grown(groom, 1) fails :unguided(0)
  expect Coat.new(groom).strand(3) fails :unguided(0)
  for strand in grown(Groom { ..groom, unguided_length: 0.3 }, 5) {
    expect strand.guides == [] and is_near(reach(strand), up * 0.3)
  }
}

test "bad guides and settings are refused" {
  groom = Groom { mesh: square(1), guides: [guide(0.5, 0.5)] }
  bad: List<Vector> = each([], [up], [up, up], [up, up * F64.nan()], [up, up * 1e61])
  expect Coat.new(Groom { ..groom, guides: [guide(0.0, 0.0), bad] }) fails :bad_guide(1)
  expect Coat.new(Groom { ..groom, segments: each(0, -1) }) fails :bad_segments
  expect Coat.new(Groom {
    ..groom,
    unguided_length: each(0.0, F64.nan()),
  }) fails :bad_unguided_length
}

test "a narrow row of triangles along a slab's edges keeps the grass within it upright" {
  marks = [0.0, 0.0, 0.01, 0.99, 1.0, 1.0]
  slab = sheet(5, 5, (u, v) => {
    [x, y] = [u, v].map(share => marks[(5.0 * share).round().to_int_clamped(0, 5)])
      else panic("there are two")
    vec3(x, y, if 0.0 < u < 1.0 and 0.0 < v < 1.0 { 0.0 } else { -0.2 })
  })

  for strand in grown(Groom { mesh: slab, guides: [guide(0.5, 0.5)] }, 200) {
    at = root(strand)
    if 0.01 < at.x < 0.99 and 0.01 < at.y < 0.99 { expect is_near(reach(strand), up * 0.2) }
  }
}

// It rises, and then droops toward `heading` to end 0.05 above the ground.
fn drooping(x: F64, y: F64, heading: Vector) -> List<Vector> {
  start = vec3(x, y, 0.0)
  [start, start + heading * 0.02 + up * 0.1, start + heading * 0.3 + up * 0.05]
}

test "strands between guides that are combed apart stay above the ground" {
  guides: List<List<Vector>> = if each(false, true) {
    List.filled_by(12, k => {
      heading = vec3((2.4 * F64(k)).cos(), (2.4 * F64(k)).sin(), 0.0)
      drooping((F64(k % 4) + 0.5) / 4.0, (F64(k / 4) + 0.5) / 3.0, heading)
    })
  } else {
    [drooping(0.3, 0.5, vec3(-1.0, 0.0, 0.0)), drooping(0.7, 0.5, vec3(1.0, 0.0, 0.0))]
  }

  strands = grown(Groom { mesh: square(4), guides }, 1000)
  expect strands.count(strand => strand.points.any(point => point.z < -1e-12)) == 0
  for strand in strands {
    expect length(strand).is_near(0.38641, 1e-5)
    for i, weight in plain_weights(guides.map(points => points[0]), root(strand)) {
      expect weight_of(strand, i).is_near(weight, 1e-6)
    }
  }
}
