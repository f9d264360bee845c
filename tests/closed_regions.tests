// Partings that close off a region together, though none of them does by itself.
import fur { Groom, Vector }
import math { tau }
import vectors { vec3 }
import ./support/grooms { guide }
import ./support/meshes { doughnut, on_doughnut, square, with_hole }
import ./support/parting_model { is_across }
import ./support/places { Tick, line, turn }
import ./support/strands { grown, guide_numbers, root }

fn ring_at(angle: F64) -> List<Vector> {
  List.filled_by(9, k => on_doughnut(angle, turn(F64(k) / 8.0)))
}

fn lock_at(around: F64, over: F64 = 0.0) -> List<Vector> {
  [on_doughnut(around, over), on_doughnut(around, over) + vec3(0.05, 0.03, 0.1)]
}

fn angle_of(at: Vector) -> F64 { at.y.atan2(at.x).floor_mod(tau) }

test "two rings on a doughnut leave each region to its own guide" {
  groom = Groom {
    mesh: doughnut(16),
    guides: [lock_at(0.35), lock_at(2.3)],
    partings: [ring_at(0.05), ring_at(2.0)],
  }

  for strand in grown(groom, 3000) {
    angle = angle_of(root(strand))
    expect strand.guides.size == 1
    if min((angle - 0.05).abs(), (angle - 2.0).abs()) < 0.01 { continue }
    expect guide_numbers(strand) == [Int(not (0.05 < angle < 2.0))]
  }
}

// Each strand follows the second guide if it's in the outline, and the first if it isn't.
fn expect_closed_off(groom: Groom, outline: List<Vector>) {
  for strand in grown(groom, 500) {
    is_inside = is_across(vec3(-9.1, -7.3, 0.0), root(strand), outline + [outline[0]])
    expect guide_numbers(strand) == [Int(is_inside)]
  }
}

test "two partings from the border to a pond leave the rest of the lawn to its guide" {
  groom = Groom {
    mesh: with_hole(square(5), at => 0.4 < at.x < 0.6 and 0.4 < at.y < 0.6),
    guides: [guide(0.1, 0.1), guide(0.5, 0.1)],
    partings: [line([(0.3, 0.0), (0.45, 0.45)]), line([(0.7, 0.0), (0.55, 0.45)])],
  }

  expect_closed_off(groom, line([(0.3, 0.0), (0.45, 0.45), (0.55, 0.45), (0.7, 0.0)]))
}

test "so do two that cross, apart from what's behind their loose ends" {
  groom = Groom {
    mesh: square(each(1, 4)),
    guides: [guide(0.1, 0.1), guide(0.5, 0.1)],
    partings: [line([(0.25, 0.0), (0.51, 0.52)]), line([(0.75, 0.0), (0.49, 0.52)])],
    unguided_length: 0.1,
  }

  tails = [line([(0.5, 0.5), (0.51, 0.52)]), line([(0.5, 0.5), (0.49, 0.52)])]
  for strand in grown(groom, 500) {
    at = root(strand)
    if at.y < 0.5 - 2.0 * (at.x - 0.5).abs() {
      expect guide_numbers(strand) == [1]
    } else if not tails.any(tail => is_across(groom.guides[0][0], at, tail)) {
      expect guide_numbers(strand) == [0]
    } else if groom.partings.any(parting => is_across(groom.guides[0][0], at, parting)) {
      expect strand.guides == []
    }
  }
}

test "one ring on a doughnut closes nothing off, even with another around the hole" {
  equator = List.filled_by(25, k => on_doughnut(turn(F64(k) / 24.0), 3.0))
  groom = Groom {
    mesh: doughnut(16),
    guides: [lock_at(0.35)],
    partings: [ring_at(0.05), equator],
    unguided_length: 0.1,
  }

  behind = grown(groom, 500).filter(strand => angle_of(root(strand)) > 5.5)
  expect behind.size > 10 and behind.all(strand => strand.guides == [])
}

test "a ring that an open parting runs through is no window in it" {
  parting = line([(0.5, each(0.0, 0.1)), (0.5, 0.9)])
  groom = Groom {
    mesh: square(each(1, 4)),
    guides: [guide(0.1, 0.5)],
    partings: [parting, line([(0.4, 0.4), (0.6, 0.4), (0.6, 0.6), (0.4, 0.6), (0.4, 0.4)])],
    unguided_length: 0.1,
  }

  for strand in grown(groom, 500) {
    if is_across(groom.guides[0][0], root(strand), parting) { expect strand.guides == [] }
  }
}

type Spokes = Int where 3 <= it <= 5

fn around_hub(fraction: F64, radius: F64) -> Vector {
  vec3(0.5, 0.5, 0.0) + vec3(turn(fraction).cos(), turn(fraction).sin(), 0.0) * radius
}

test "each blade of a pinwheel follows its own guide, however the partings bend and meet" (
  count: Spokes,
  spin: Tick,
  swirls: [Tick; 2],
  is_one_unbroken: Bool,
  has_pond: Bool,
  seed: Int,
) {
  bends = [0.02 + F64(swirls[0]) / 200.0, 0.14 - F64(swirls[1]) / 200.0]
  starts = List.filled_by(count, i => F64(i) / F64(count) + F64(spin) / 24.0)
  spokes = starts.map(at => {
    radii = [(0.0, 0.0), (0.0, 0.2), (bends[0], 0.33), (bends[0] + bends[1], 0.46), (0.3, 3.0)]
    radii.map(((bend, radius)) => around_hub(at + bend, radius))
  })

  groom = Groom {
    mesh: with_hole(square(each(2, 7)), at => has_pond and (at - spokes[0][0]).length() < 0.05),
    guides: starts.map(at => around_hub(at + 0.5 / F64(count), 0.12)).map(at => guide(at.x, at.y)),
    partings: if is_one_unbroken {
      [spokes[0].reversed() + spokes[1][1..]] + spokes[2..]
    } else {
      spokes
    },
    seed,
    unguided_length: 0.1,
  }

  // Farther out, the border can cut a scrap off a blade.
  for strand in grown(groom, 100).filter(strand => (root(strand) - spokes[0][0]).length() < 0.45) {
    blades = List.filled_by(count, i => spokes[i] + spokes[(i + 1) % count].reversed())
    own = blades.find_where(blade => is_across(vec3(-9.1, -7.3, 0.0), root(strand), blade))
    expect own is some(blade) and guide_numbers(strand) == [blade]
  }
}

fn expect_ladder_regions(spin: Tick, width: Tick, twist: Tick, places: [Tick; 3], seed: Int) {
  // The rungs close off a patch of the band between the rings. They end between the rings' points.
  (first, span) = (0.05 + F64(spin) * 0.25, 0.8 + F64(width) * 0.1)
  low = 0.3 + F64(twist) * 0.25
  rungs = [low, low + 2.0].map(over => {
    List.filled_by(13, k => on_doughnut(first + span * F64(k) / 12.0, over))
  })

  shares = places.map(place => 0.1 + F64(place) / 30.0)
  groom = Groom {
    mesh: doughnut(11),
    guides: [
      lock_at(first + span * shares[0], low + 1.0),
      lock_at(first + span * shares[1], low + 2.6),
      lock_at(first + span + (tau - span) * shares[2], low),
    ],
    partings: [ring_at(first), ring_at(first + span)] + rungs,
    seed,
    unguided_length: 0.1,
  }

  for strand in grown(groom, 100) {
    at = root(strand)
    along = (angle_of(at) - first).floor_mod(tau)
    over = (at.z.atan2(at.xy().length() - 1.0) - low).floor_mod(tau)
    expect strand.guides.size == 1

    // Facets move the partings a little.
    if [0.0, span, tau].any(edge => (along - edge).abs() < 0.03) { continue }
    if [0.0, 2.0, tau].any(edge => (over - edge).abs() < 0.1) { continue }
    expect guide_numbers(strand) == [if along > span { 2 } else { Int(over > 2.0) }]
  }
}

test "rings on a doughnut, and rungs that end on them, leave each region to its own guide" (
  spin: Tick,
  width: Tick,
  twist: Tick,
  places: [Tick; 3],
  seed: Int,
) {
  expect_ladder_regions(spin, width, twist, places, seed)
}

test "a rung that facets carry just past its ring still closes off a region" {
  (spin, width, twist) = each((1, 4, 0), (13, 0, 9), (13, 0, 17))
  expect_ladder_regions(spin, width, twist, [0, 0, each(0, 12, 24)], 0)
}

test "two open partings that weave along one line on a doughnut are no window in each other" {
  arcs = [(9, 0.5), (14, 0.3)].map(((points, first)) => {
    List.filled_by(points, k => on_doughnut(first + 2.0 * F64(k) / F64(points - 1), 1.0))
  })

  groom = Groom {
    mesh: doughnut(each(11, 16)),
    guides: [lock_at(1.5, 0.5)],
    partings: arcs,
    unguided_length: 0.1,
  }

  behind = grown(groom, 3000).filter(strand => {
    at = root(strand)
    1.0 < angle_of(at) < 2.0 and 1.2 < at.z.atan2(at.xy().length() - 1.0) < 2.0
  })

  expect behind.size > 30 and behind.all(strand => strand.guides == [])
}

test "a way may pass through a square that four crossing strokes close off" {
  strokes = [0.4, 0.6].flat_map(at => {
    copy [line([(at, 0.39), (at, 0.61)]), line([(0.39, at), (0.61, at)])][..]
  })

  guides = [guide(0.1, 0.5), guide(0.5, 0.5)]
  groom = Groom { mesh: square(each(1, 5)), guides, partings: strokes, unguided_length: 0.1 }
  behind = grown(groom, 500).filter(strand => root(strand).x > 0.6 and 0.45 < root(strand).y < 0.55)
  expect behind.size > 10 and behind.all(strand => guide_numbers(strand) == [0])
}
