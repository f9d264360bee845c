// Generated partings on ground that has holes, or isn't flat.
import fur { Clump, Groom, Layer, Vector }
import vectors { vec3 }
import ../demo/shapes { ball, sheet }
import ./support/grooms { guide }
import ./support/meshes { square, with_hole }
import ./support/parting_model { crosses_closed_stretch, crossing, is_across, whole_lines }
import ./support/places { Tick, is_near, off_grid, spread, turn }
import ./support/strands { grown, guide_numbers, root }

const clumps: List<Layer> = [:clump(Clump { count: 3 }), :clump(Clump { count: 11 })]

// The holes are cells of a 6 by 6 grid.
type Cell = Int where 0 <= it < 36

fn cell_of(point: Vector) -> Int {
  (point.x * 6.0).to_int_clamped(0, 5) + 6 * (point.y * 6.0).to_int_clamped(0, 5)
}

// None of these is on a parting, or over a hole.
fn guide_roots(places: [(Tick, Tick)], holes: [Int]) -> List<Vector> {
  spread(places).map(off_grid).filter(at => not holes.has(cell_of(at)))
}

// Where the line from `from` to `to` first enters a hole, or `to` if it never does.
fn before_first_hole(from: Vector, to: Vector, holes: [Int]) -> Vector {
  var first = 1.0
  for hole in holes {
    low = (vec3(F64(hole % 6), F64(hole / 6), 0.0) / 6.0 - from).xy() / (to - from).xy()
    high = (vec3(F64(hole % 6 + 1), F64(hole / 6 + 1), 0.0) / 6.0 - from).xy() / (to - from).xy()
    enters = max(min(low.x, high.x), min(low.y, high.y))
    leaves = min(max(low.x, high.x), max(low.y, high.y))
    if 0.0 < enters < leaves { first = min(first, enters) }
  }

  from.mix(to, first)
}

// Whether ground joins the two sides of a straight parting, in one cell. If it doesn't, a line that
// crosses there can come back over a hole, as it would over the tip of a headland.
fn has_way_around(parting: [Vector], start: Int, holes: [Int]) -> Bool {
  var reached: List<(Int, Bool)> = [(start, true)], done = 0
  while reached.get(done) is some((cell, is_left)) {
    done += 1
    var edges_crossed = 0
    for (x, y) in [(1, 0), (0, 1), (-1, 0), (0, -1)] {
      middle = vec3(F64(2 * (cell % 6) + 1 + x), F64(2 * (cell / 6) + 1 + y), 0.0) / 12.0
      ends = [-1.0, 1.0].map(sign => middle + vec3(F64(y), F64(x), 0.0) * (sign / 12.0))
      edges_crossed += Int(is_across(ends[0], ends[1], parting))

      next = cell + x + 6 * y
      is_ground = 0 <= cell % 6 + x < 6 and 0 <= next < 36 and not holes.has(next)
      sides = ends.map(end => (parting[1] - parting[0]).cross(end - parting[0]).z > 0.0)
      if is_ground and sides.has(is_left) { _ = reached.push_unique((next, is_left)) }
    }

    if edges_crossed < 2 { _ = reached.push_unique((cell, not is_left)) }
  }

  reached.has((start, false))
}

// Whether the line between two points crosses another piece of the line that a parting is part of.
fn comes_back(from: Vector, to: Vector, parting: [Vector], all: List<List<Vector>>) -> Bool {
  whole_lines(all).any(line => {
    pieces = List.filled_by(line.size - 1, k => copy line[k..k + 2])
    pieces.any(piece => piece.has(parting[0]) and piece.has(parting[1]))
      and pieces.count(piece => is_across(from, to, piece)) > 1
  })
}

test "among holes, no strand borrows across a parting that's met before a gap" (
  places: [(Tick, Tick); 3],
  ends: [(Tick, Tick); 6],
  cells: [Cell; 5],
  seed: Int,
) {
  holes = List.filled_by(5, i => (cells[i] + 8 * i) % 36)
  roots = guide_roots(places, holes)

  // Each parting is straight, so that one crossing settles it, and runs along no hole's rim.
  points = spread(ends).map(at => at * 1.01 - vec3(0.0047, 0.0031, 0.0))
  partings = points.chunks(2).map(pair => copy pair).filter(pair => pair[0] != pair[1])
  groom = Groom {
    mesh: with_hole(square(6), point => holes.has(cell_of(point))),
    guides: roots.map(at => guide(at.x, at.y)),
    partings,
    layers: clumps,
    seed,
    unguided_length: 0.1,
  }

  for strand in grown(groom, 40) {
    for number in guide_numbers(strand) {
      for (from, to) in [(root(strand), roots[number]), (roots[number], root(strand))] {
        rim = before_first_hole(from, to, holes)
        for parting in partings {
          if comes_back(from, to, parting, partings) { continue }
          expect not is_across(from, rim, parting)
            or not has_way_around(parting, cell_of(crossing(from, rim, parting)), holes)
            or crosses_closed_stretch(
              from,
              rim,
              parting,
              partings,
              at => not holes.has(cell_of(at)),
            )
        }
      }
    }
  }
}

test "no strand borrows across a parting on the ground, however many holes are in the way" (
  places: [(Tick, Tick); 2],
  ends: [(Tick, Tick); 2],
  slots: [(Cell, Tick); 3],
  seed: Int,
) {
  // Each slot is a run of holes from south to north, in a column of its own.
  holes = [0, 1, 2].flat_map(i => {
    (column, first) = ((slots[i].0 + i) % 2 + 2 * i, slots[i].0 / 18)
    List.filled_by(5 - slots[i].1 % 3, row => column + 6 * (first + row))
  })

  roots = guide_roots(places, holes)
  parting = [
    vec3(0.2503 + F64((ends[0].0 + 7) % 25) / 48.0, F64(ends[0].1) / 60.0 - 0.1031, 0.0),
    vec3(0.2503 + F64((ends[1].0 + 8) % 25) / 48.0, 0.8031 - F64(ends[1].1) / 60.0, 0.0),
  ]

  groom = Groom {
    mesh: with_hole(square(6), point => holes.has(cell_of(point))),
    guides: roots.map(at => guide(at.x, at.y)),
    partings: [parting],
    layers: clumps,
    seed,
    unguided_length: 0.1,
  }

  for strand in grown(groom, 40) {
    for number in guide_numbers(strand) {
      (from, to) = (root(strand), roots[number])
      if not is_across(from, to, parting) { continue }

      // The part of a parting that overhangs is ignored.
      cell = cell_of(crossing(from, to, parting))
      expect holes.has(cell) or not has_way_around(parting, cell, holes)
    }
  }
}

// The x of a line that runs from the near border to the far one, by way of these.
fn divide_at(xs: [F64; 4], y: F64) -> F64 {
  part = (y * 3.0).to_int_clamped(0, 2)
  xs[part] + (xs[part + 1] - xs[part]) * (y * 3.0 - F64(part))
}

test "a parting from border to border keeps its sides apart, over hills and holes" (
  places: [(Tick, Tick); 4],
  bends: [Tick; 4],
  cells: [Cell; 4],
  height: Tick,
  seed: Int,
) {
  xs = [0, 1, 2, 3].map(i => 0.11 + 0.031 * F64((bends[i] + 9 * i) % 25))
  divide = [xs[0], xs[1], xs[2], xs[3]]
  holes = List.filled_by(4, i => (cells[i] + 8 * i) % 36)
  rise = F64(height) / 100.0

  // The parting is drawn on the hills, and the mesh only comes near them, so it may be laid a
  // little to one side. Roots that are that close to it aren't judged.
  roots = guide_roots(places, holes).filter(at => (at.x - divide_at(divide, at.y)).abs() > 0.05)
  groom = Groom {
    mesh: with_hole(sheet(18, 18, (x, y) => on_hills(x, y, rise)), at => holes.has(cell_of(at))),
    guides: roots.map(at => guide(at.x, at.y).map(point => point + hills_under(at, rise))),
    partings: [
      List.filled_by(39, i => {
        y = F64(i - 1) / 36.0
        on_hills(divide_at(divide, y), y, rise)
      }),
    ],
    layers: clumps,
    seed,
    unguided_length: 0.1,
  }

  for strand in grown(groom, 40) {
    aside = root(strand).x - divide_at(divide, root(strand).y)
    if aside.abs() <= 0.05 { continue }
    for number in guide_numbers(strand) {
      expect (roots[number].x > divide_at(divide, roots[number].y)) == (aside > 0.0)
    }
  }
}

test "a parting that divides the ground keeps no guide from its own side, whatever the holes" (
  places: [Tick; 2],
  bends: [Tick; 4],
  cells: [Cell; 4],
  is_ring: Bool,
  seed: Int,
) {
  // The guides are in two strips, down the west and the east, that have no holes.
  holes = List.filled_by(4, i => (cells[i] + 7 * i + 8) % 36).filter(cell => 0 < cell % 6 < 5)
  xs = [0, 1, 2, 3].map(i => 0.21 + 0.024 * F64((bends[i] + 13 * i) % 25))
  divide = [xs[0], xs[1], xs[2], xs[3]]
  across = List.filled_by(4, i => vec3(divide[i], F64(i) / 3.0, 0.0))
  around = [vec3(1.5, 1.5, 0.0), vec3(1.5, -0.5, 0.0), across[0]]
  groom = Groom {
    mesh: with_hole(square(6), at => holes.has(cell_of(at))),
    guides: [guide(0.1, F64(places[0]) / 24.0), guide(0.9, F64(places[1]) / 24.0)],
    partings: [if is_ring { across + around } else { across }],
    seed,
    unguided_length: 0.1,
  }

  for strand in grown(groom, 60) {
    at = root(strand)
    side = Int(at.x > divide_at(divide, at.y))
    expect guide_numbers(strand).all(number => number == side)

    // A root is cut off from its strip only by holes, and not if a wide lane leads there.
    has_lane = [-0.04, 0.0, 0.04].all(aside => {
      (from, to) = (vec3(at.x, at.y + aside, 0.0), vec3(F64(side), at.y + aside + 1e-9, 0.0))
      Int(from.x > divide_at(divide, from.y)) == side
        and not holes.has(cell_of(from))
        and is_near(before_first_hole(from, to, holes), to)
    })

    if has_lane { expect guide_numbers(strand) == [side] }
  }
}

fn on_hills(x: F64, y: F64, rise: F64) -> Vector {
  vec3(x, y, rise * (7.0 * x).sin() * (5.0 * y).cos())
}

fn hills_under(at: Vector, rise: F64) -> Vector { on_hills(at.x, at.y, rise) - at }

fn on_ball(at: Vector) -> Vector {
  z = 1.9 * at.y - 0.95
  radius = (1.0 - z * z).sqrt()
  vec3(radius * turn(at.x).cos(), radius * turn(at.x).sin(), z)
}

// Returns 1 or -1 if two great-circle arcs cross, by their directions, and 0 if they don't. Returns
// none if a faceted ball could blur that.
fn arcs_crossing(a: Vector, b: Vector, c: Vector, d: Vector) -> Int? {
  if a.dot(b) < -0.8 or c.dot(d) < -0.8 { return none }  // Opposite points have no one arc.
  (first, second) = (a.cross(b).normalize_or_zero(), c.cross(d).normalize_or_zero())
  sides = [first.dot(c), -first.dot(d), -second.dot(a), second.dot(b)]
  if sides.all(side => side > 0.05) { return 1 }
  if sides.all(side => side < -0.05) { return -1 }
  if sides.any(side => side > 0.05) and sides.any(side => side < -0.05) { 0 } else { none }
}

fn may_cross(from: Vector, to: Vector, arc: [Vector]) -> Bool {
  arcs_crossing(from, to, arc[0], arc[1]) != some(0)
}

// Whether the arc between two points plainly ends on the other side of a line of arcs.
fn is_plainly_across(from: Vector, to: Vector, parting: [Vector]) -> Bool {
  var net = 0
  for k in 1..parting.size {
    net += arcs_crossing(from, to, parting[k - 1], parting[k]) else return false
  }

  net != 0
}

test "on a ball, no strand borrows across any of several open partings" (
  places: [(Tick, Tick); 3],
  ends: [(Tick, Tick); 6],
  seed: Int,
) {
  roots = guide_roots(places, []).map(on_ball)
  points = spread(ends).map(on_ball)
  partings = points.chunks(2).map(pair => copy pair).filter(pair => pair[0] != pair[1])
  groom = Groom {
    mesh: ball(12),
    guides: roots.map(at => copy [at, at * 1.2 + vec3(0.03, 0.05, 0.07)][..]),
    partings,
    layers: clumps,
    seed,
    unguided_length: 0.1,
  }

  // Three arcs that all meet close off a triangle, which a way may enter and leave.
  may_close = partings.size == 3
    and [0, 1, 2].all(i => may_cross(partings[i][0], partings[i][1], partings[(i + 1) % 3]))
  for strand in grown(groom, 40) {
    for number in guide_numbers(strand) {
      (from, to) = (root(strand), roots[number])
      if may_close and partings.count(arc => may_cross(from, to, arc)) >= 2 { continue }
      expect not whole_lines(partings).any(arcs => is_plainly_across(from, to, arcs))
    }
  }
}
