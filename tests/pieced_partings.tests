// Partings that are drawn in pieces, end to end.
import fur { Coat, Groom, Vector }
import random
import vectors { vec3 }
import ./support/grooms { guide }
import ./support/meshes { Land, square }
import ./support/places { Tick, line, off_grid, on_square, spread, up }
import ./support/strands { grown, guide_numbers, root }

// Cuts a line at the points that `is_cut` picks, and shuffles and flips the pieces.
fn in_pieces(whole: [Vector], seed: Int, is_cut: fn(Int) -> Bool) -> List<List<Vector>> {
  var rng = random.new(seed), pieces = List<List<Vector>>(), start = 0
  for k in 1..whole.size {
    if k + 1 < whole.size and not is_cut(k) { continue }
    piece = copy whole[start..k + 1]
    pieces.push(if rng.below(2) == 0 { piece } else { piece.reversed() })
    start = k
  }

  rng.shuffle(edit pieces)
  pieces
}

test "a zigzag in twelve pieces parts the coat as the whole line does" {
  zigzag = List.filled_by(13, k => {
    vec3(if k % 2 == 0 { 0.56 } else { 0.44 }, -0.1 + 0.1 * F64(k), 0.0)
  })

  whole = Groom { mesh: square(10), guides: [guide(0.4, 0.2), guide(0.6, 0.8)], partings: [zigzag] }
  in_order = List.filled_by(12, k => copy zigzag[k..k + 2])
  pieces = Groom { ..whole, partings: each(in_order, in_pieces(zigzag, 1, _ => true)) }
  expect grown(pieces, 4000).map(guide_numbers) == grown(whole, 4000).map(guide_numbers)
}

test "two pieces aren't joined where a third ends too" {
  // The way from the guide to the north crosses both arms of the V, and passes its stem.
  arms = [line([(0.8, 0.3), (0.3, 0.5)]), line([(0.3, 0.5), (0.8, 0.7)])]
  stem = line([(0.3, 0.5), (0.2, 0.5)])
  has_stem = each(false, true)
  groom = Groom {
    mesh: square(4),
    guides: [guide(0.5, 0.1)],
    partings: if has_stem { arms + [stem] } else { arms },
    unguided_length: 0.1,
  }

  north = grown(groom, 500).filter(strand => root(strand).y > 0.8 and 0.4 < root(strand).x < 0.6)
  expect north.size > 10 and north.all(strand => strand.guides.is_empty() == has_stem)
}

test "a parting that's given twice parts the coat as it does once" {
  parting = line([(0.5, 0.1), (0.45, 0.4), (0.5, 0.7)])
  once = Groom { mesh: square(4), guides: [guide(0.3, 0.4), guide(0.7, 0.4)], partings: [parting] }
  finer: List<Vector> = [
    parting[0],
    parting[0].mix(parting[1], 0.3),
    parting[1],
    parting[1].mix(parting[2], 0.3),
    parting[2],
  ]
  twice = Groom { ..once, partings: [parting, each(parting, parting.reversed(), finer)] }
  expect grown(twice, 300) == grown(once, 300)
}

test "a bad piece is named by its place in the groom" {
  pieces = [line([(0.5, 0.0), (0.5, 0.5)]), line([(0.5, 0.5), (0.5, 1.0)]), line([(0.5, 1.0)])]
  expect Coat.new(Groom { mesh: square(1), guides: [], partings: pieces }) fails :bad_parting(2)
}

test "any line parts the coat in the same way, however it's cut, shuffled and flipped" (
  pick: u8,
  joints: [(Tick, Tick); 6],
  is_whole_at: [Bool; 7],
  is_ring: Bool,
  places: [(Tick, Tick); 2],
  seed: Int,
) {
  land = [Land.flat, :slot, :fine_round][Int(pick) % 3]

  // The offsets keep the points apart, and off the guides and the hole's rim.
  height = if land == :fine_round { 0.6 } else { 0.0 }
  on_grid = spread(joints)
  points = List.filled_by(6, i => {
    on_grid[i] * 1.1 + vec3(0.0013 * F64(i * i) - 0.05, 0.0017 * F64(i) - 0.04, height)
  })

  parting = if is_ring { points + [points[0]] } else { points }
  whole = Groom {
    mesh: land.mesh(),
    guides: places.map(((x, y)) => {
      at = off_grid(on_square(x, y)) + up * height
      copy [at, at + vec3(0.1, 0.0371, 0.1)][..]
    }),
    partings: [parting],
    seed,
    unguided_length: 0.1,
  }

  pieces = Groom { ..whole, partings: in_pieces(parting, seed, k => not is_whole_at[k]) }
  expected = grown(whole, 60)
  for strand in grown(pieces, 60) {
    // Rounding decides the order of two guides that weigh the same.
    found = strand.guides.sorted_by(each => each.guide)
    wanted = expected[strand.rank].guides.sorted_by(each => each.guide)
    expect found.map(each => each.guide) == wanted.map(each => each.guide)
    expect every i, each in found { (each.weight - wanted[i].weight).abs() <= 1e-9 }
  }
}
