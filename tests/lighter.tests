// Strands that leave out points, for a distant view.
import fur { Clump, Coat, Curl, Groom, Problem, Strand, Trim, Vector }
import vectors { vec3 }
import ./support/grooms { guide, lawn }
import ./support/lighter_model { expect_lighter }
import ./support/meshes { moved, square }
import ./support/places { is_near, line, up }
import ./support/strands { grown, root, tip }

fn cornered() -> Groom { lawn([], guide(0.5, 0.5) + [vec3(0.7, 0.5, 0.2)]) }

test "a straight strand keeps only its root and its tip" {
  coat = Coat.new(lawn([], [vec3(0.5, 0.5, 0.0), vec3(0.6, 0.5, 0.2)]))
  lighter = expect_lighter(coat, 1000, 0.001)
  for full in coat.grow(1000) {
    expect full.points.size == 13 and lighter[full.rank].points == [root(full), tip(full)]
  }
}

test "a strand of one segment is exactly the full strand" {
  coat = Coat.new(lawn([], [vec3(0.5, 0.5, 0.0), vec3(0.6, 0.5, 0.2)], 1))
  expect coat.grow_lighter(1000, 0.001) == coat.grow(1000)
}

test "a corner is kept, and nothing else" {
  coat = Coat.new(cornered())
  lighter = expect_lighter(coat, 1000, 0.001)
  for full in coat.grow(1000) {
    expect lighter[full.rank].points == [full.points[0], full.points[6], full.points[12]]
  }
}

test "a corner is left out only if it's within the tolerance" {
  coat = Coat.new(cornered())
  expect expect_lighter(coat, 1000, 0.15).all(strand => strand.points.size == 2)
  expect expect_lighter(coat, 1000, 0.14).all(strand => strand.points.size >= 3)
}

test "a strand that comes straight back keeps the point where it turns" {
  coat = Coat.new(lawn([], guide(0.5, 0.5, up * 0.3) + [vec3(0.5, 0.5, 0.1)], 10))
  for strand in expect_lighter(coat, 1000, 0.01) {
    expect strand.points.size == 3
    for i, height in [0.0, 0.3, 0.1] {
      expect is_near(strand.points[i], root(strand) + up * height)
    }
  }
}

test "one coat serves several tolerances, and its full strands don't change" {
  coat = Coat.new(lawn([:curl(Curl { radius: 0.02, pitch: 0.25 })], segments: 48))
  before = coat.grow(1000)
  expect expect_lighter(coat, 1000, 0.0001).all(strand => strand.points.size == 49)
  expect expect_lighter(coat, 1000, 0.01).all(strand => strand.points.size <= 18)
  expect expect_lighter(coat, 1000, 0.1).all(strand => strand.points.size == 2)
  expect coat.grow(1000) == before
}

test "a parted, clumped and trimmed coat loses most of its points" {
  coat = Coat.new(Groom {
    mesh: square(4),
    guides: [
      [vec3(0.3, 0.5, 0.0), vec3(0.25, 0.5, 0.1), vec3(0.1, 0.5, 0.15)],
      [vec3(0.7, 0.5, 0.0), vec3(0.75, 0.5, 0.1), vec3(0.9, 0.5, 0.15)],
    ],
    partings: [line([(0.5, 0.0), (0.5, 1.0)])],
    layers: [:clump(Clump { count: 80, strength: 0.8, taper: 1.0 }), :trim(Trim { ragged: 0.3 })],
    segments: 48,
  })

  lighter = expect_lighter(coat, 1000, 0.002)
  expect coat.grow(1000).sum(strand => strand.points.size) == 42_361
  expect lighter.sum(strand => strand.points.size) <= 5000
  expect coat.grow_lighter(100, 0.002) == lighter[..100]
  expect coat.lighter_strand(777, 0.002) == lighter[777]
}

test "a tolerance that isn't a positive length is refused" {
  tolerance = each(0.0, -1.0, F64.infinity(), 0.0 / 0.0, 2e60)
  coat = Coat.new(cornered())
  expect coat.grow_lighter(each(0, 1000), tolerance) fails :bad_tolerance
  expect coat.lighter_strand(0, tolerance) fails :bad_tolerance
  expect "{Problem.bad_tolerance}" == "the tolerance has to be over 0 and at most 1e60"
}

test "asking for no strands gives an empty list" {
  expect Coat.new(cornered()).grow_lighter(0, 0.01).is_empty()
}

test "the least and the greatest tolerances are accepted" {
  coat = Coat.new(cornered())
  expect expect_lighter(coat, 20, 5e-324).all(strand => strand.points.size >= 3)
  expect expect_lighter(coat, 20, 1e60).all(strand => strand.points.size == 2)
}

test "a root that no guide reaches fails as it does for full strands" {
  groom = Groom { ..cornered(), partings: [line([(0.9, 0.0), (0.9, 1.0)])] }
  coat = Coat.new(groom)
  upright = grown(Groom { ..groom, unguided_length: 0.1 }, 100)
  Strand { rank, triangle, .. } =
    upright.first_where(strand => strand.guides.is_empty()) else panic("some are past the parting")
  expect coat.grow(100) fails :unguided(found) and found == triangle
  expect coat.grow_lighter(100, 0.01) fails :unguided(found) and found == triangle
  expect coat.lighter_strand(rank, 0.01) fails :unguided(found) and found == triangle
  _ = expect_lighter(coat, rank, 0.01)
}

test "the same points are kept at any scale" {
  scale = each(2.0.powi(-100), 2.0.powi(190))
  groom = cornered()
  coat = Coat.new(Groom {
    mesh: moved(groom.mesh, scale, Vector.zero()),
    guides: [groom.guides[0].map(point => point * scale)],
  })

  for full in coat.grow(20) {
    expect coat.lighter_strand(full.rank, 0.001 * scale).points
      == [full.points[0], full.points[6], full.points[12]]
  }
}
