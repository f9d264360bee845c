import fur { Clump, Coat, Curl, Groom, Mesh, Trim, Vector }
import math { pi, tau }
import vectors { vec3 }
import ../demo/shapes { ball, sheet }
import ./support/grooms { guide }
import ./support/meshes { square }
import ./support/parting_model { is_across }
import ./support/places { Tick, is_near, line, off_grid, on_square, turn, up }
import ./support/strands { grown, guide_numbers, reach, root }

const leftward: Vector = vec3(-0.2, 0.0, 0.1)
const rightward: Vector = vec3(0.2, 0.0, 0.1)

test "each side of a parting follows its own guide, even where the other is nearer" {
  groom = Groom {
    mesh: square(each(1, 4, 5)),
    guides: [guide(0.49, 0.5, leftward), guide(1.0, 1.0, rightward)],
    partings: [line([(0.5, each(0.0, -3.0)), (0.5, 1.0)])],
  }

  for strand in grown(groom, 300) {
    is_left = root(strand).x < 0.5
    expect guide_numbers(strand) == [if is_left { 0 } else { 1 }]
    expect is_near(reach(strand), if is_left { leftward } else { rightward })
  }
}

test "guides mix again past the end of a parting" {
  groom = Groom {
    mesh: square(4),
    guides: [guide(0.3, 0.6), guide(0.7, 0.6)],
    partings: [line([(0.5, 0.0), (0.5, 0.5)])],
  }

  for strand in grown(groom, 300) {
    // The line to the guide on the other side passes x = 0.5 at this height.
    at = root(strand)
    passing = 0.6 + (at.y - 0.6) * 0.2 / (0.2 + (at.x - 0.5).abs())
    if passing < 0.5 { expect strand.guides.size == 1 }
    if at.y > 0.8 { expect strand.guides.size == 2 }
  }
}

test "a ring inside one triangle keeps its guide to itself" {
  ring = line([(0.6, 0.1), (0.9, 0.1), (0.9, 0.4), (0.6, 0.4), (0.6, 0.1)])
  guides = [guide(0.7, 0.2), guide(0.5, 0.2)]
  groom = Groom { mesh: square(1), guides, partings: [ring] }
  for strand in grown(groom, 300) {
    is_inside = 0.6 < root(strand).x < 0.9 and 0.1 < root(strand).y < 0.4
    expect guide_numbers(strand) == [if is_inside { 0 } else { 1 }]
  }
}

test "a parting around a ball keeps the two halves apart" {
  equator = List.filled_by(5, i => vec3(turn(F64(i) / 4.0).cos(), turn(F64(i) / 4.0).sin(), 0.0))
  (north, south) = (vec3(0.99, 0.0, 0.1), vec3(0.0, 0.6, -0.8))
  groom = Groom {
    mesh: ball(each(12, 13)),
    guides: [[north, north * 1.2], [south, south * 1.2]],
    partings: [equator],
  }

  for strand in grown(groom, 400) {
    if root(strand).z > 0.01 { expect guide_numbers(strand) == [0] }
    if root(strand).z < -0.01 { expect guide_numbers(strand) == [1] }
  }
}

test "a guide on a parting belongs to the side toward which it leans" {
  y = each(0.0, 0.5, 0.61)
  groom = Groom {
    mesh: square(each(1, 4)),
    guides: [guide(0.5, y, leftward), guide(0.5, y, rightward)],
    partings: [line([(0.5, 0.0), (0.5, 1.0)])],
  }

  for strand in grown(groom, 100) {
    expect guide_numbers(strand) == [if root(strand).x < 0.5 { 0 } else { 1 }]
  }

  undecided = guide(0.5, y, each(up, vec3(0.0, 0.2, 0.1)))
  expect Coat.new(Groom { ..groom, guides: [undecided] }) fails :guide_on_parting(0)
}

test "a guide that leans straight off a parting's end shapes both sides" {
  groom = Groom {
    mesh: square(each(1, 4)),
    guides: [guide(0.5, 0.6, vec3(each(0.0, 1e-9, -1e-9), 0.1, 0.1))],
    partings: [line([(0.5, 0.0), (0.5, 0.6)])],
  }

  for strand in grown(groom, 200) { expect guide_numbers(strand) == [0] }
}

test "recombing a guide on a parting, within its side, changes only the strands that record it" {
  // It's at the parting's middle or its end. Where it's fifth nearest, it sets the others' weights.
  y = each(0.4, 0.8)
  others = [guide(0.6, 0.1), guide(0.9, 0.3), guide(0.7, 0.6), guide(0.8, 0.9), guide(0.1, 0.9)]
  groom = Groom {
    mesh: square(each(1, 4)),
    guides: [guide(0.5, y, vec3(0.1, -0.2, 0.1))] + others,
    partings: [line([(0.5, 0.0), (0.5, 0.8)])],
  }

  before = grown(groom, 500)
  recombed = Groom { ..groom, guides: [guide(0.5, y, vec3(0.2, 0.1, 0.05))] + others }
  for strand in grown(recombed, 500) {
    if not guide_numbers(before[strand.rank]).has(0) { expect strand == before[strand.rank] }
  }
}

test "a side that has no guide doesn't fall back on the other's" {
  groom = Groom {
    mesh: square(3),
    guides: [guide(0.2, 0.5, leftward)],
    partings: [line([(0.5, 0.0), (0.5, 1.0)])],
  }

  expect grown(groom, 10) fails :unguided(_)
  for strand in grown(Groom { ..groom, unguided_length: 0.1 }, 100) {
    expect is_near(reach(strand), if root(strand).x < 0.5 { leftward } else { up * 0.1 })
  }
}

test "no strand borrows across any parting" (
  places: [(Tick, Tick)],
  joints: [(Tick, Tick)],
  seed: Int,
) {
  roots = places.map(((x, y)) => off_grid(on_square(x, y)))
  parting =
    [on_square(0, 7), on_square(12, 12)] + joints.first_items(5).map(((x, y)) => on_square(x, y))
  groom = Groom {
    mesh: square(each(1, 6)),
    guides: roots.map(at => guide(at.x, at.y, vec3(0.1, 0.0371, 0.1))),
    partings: [parting],
    seed,
    unguided_length: 0.1,
  }

  for strand in grown(groom, 20) {
    for number in guide_numbers(strand) {
      expect not is_across(root(strand), roots[number], parting)
    }
  }
}

test "a parting has no gap where it crosses a crack in the mesh" {
  // Rounding keeps this ball's seam from closing.
  cracked = sheet(24, 13, (around, rise) => {
    radius = (pi * rise).sin()
    vec3(radius * (tau * around).cos(), radius * (tau * around).sin(), -(pi * rise).cos())
  })

  equator = [1, 3, 5, 1].map(
    sixths => vec3(turn(F64(sixths) / 6.0).cos(), turn(F64(sixths) / 6.0).sin(), 0.0)
  )
  (north, south) = (vec3(0.99, 0.01, 0.1), vec3(0.99, -0.01, -0.1))
  groom = Groom {
    mesh: cracked,
    guides: [[north, north * 1.2], [south, south * 1.2]],
    partings: [equator],
  }

  for strand in grown(groom, 1000) {
    if root(strand).z.abs() > 0.01 {
      expect guide_numbers(strand) == [if root(strand).z > 0.0 { 0 } else { 1 }]
    }
  }
}

test "a parted and styled square gives the same first strands as it always has" {
  groom = Groom {
    mesh: Mesh {
      vertices: line([(0.0, 0.0), (1.0, 0.0), (1.0, 1.0), (0.0, 1.0)]),
      triangles: [[0, 1, 2], [0, 2, 3]],
    },
    guides: [
      [vec3(0.3, 0.5, 0.0), vec3(0.25, 0.5, 0.1), vec3(0.1, 0.5, 0.15)],
      [vec3(0.7, 0.5, 0.0), vec3(0.75, 0.5, 0.1), vec3(0.9, 0.5, 0.15)],
    ],
    density: :per_vertex([1.0, 1.0, 0.2, 0.2]),
    partings: [line([(0.5, 0.0), (0.5, 1.0)])],
    layers: [
      :curl(Curl { radius: 0.01, pitch: 0.12 }),
      :clump(Clump { count: 80 }),
      :trim(Trim { ragged: 0.3 }),
    ],
    seed: 7,
  }

  strands = grown(groom, 5000)
  expect strands.size == 5000
  expect strands[..3].map(strand => (strand.triangle, strand.guides[0].guide))
    == [(0, 1), (1, 0), (0, 1)]
}
