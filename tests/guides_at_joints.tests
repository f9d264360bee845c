// Guides that are rooted at a parting's end, corner or crossing.
import fur { Groom, Vector }
import math { tau }
import vectors { vec3 }
import ./support/grooms { guide, lawn }
import ./support/meshes { square }
import ./support/places { Tick, line, turn, up }
import ./support/strands { grown, guide_numbers, root }

fn expect_recombing_is_recorded(groom: Groom, tip: Vector, count: Size) {
  before = grown(groom, count)
  var recombed = copy groom
  recombed.guides[0][1] = tip
  for strand in grown(recombed, count) {
    if not guide_numbers(before[strand.rank]).has(0) { expect strand == before[strand.rank] }
  }
}

// The first guide is the one to recomb, and the others stand upright at these places.
fn parted(first: List<Vector>, others: [(F64, F64)], partings: List<List<Vector>>) -> Groom {
  guides = [first] + others.map(((x, y)) => guide(x, y))
  Groom { ..lawn(), guides, partings, unguided_length: 0.1 }
}

const northeast: List<(F64, F64)> = [(0.6, 0.9), (0.9, 0.9), (0.9, 0.6), (0.7, 0.7)]

test "recombing a guide off a parting's end changes only the strands that record it" {
  first: List<Vector> = [vec3(0.5, 0.6, 0.0), vec3(0.5, 0.7, 0.1)]
  groom = parted(first, northeast, [line([(0.5, 0.0), (0.5, 0.6)])])
  expect_recombing_is_recorded(groom, vec3(0.5, 0.9, 0.1), 5000)
}

test "so does recombing one within its wedge of a crossing" {
  first: List<Vector> = [vec3(0.5, 0.5, 0.0), vec3(0.6, 0.6, 0.1)]
  groom = parted(first, northeast, [line([(0.5, 0.0), (0.5, 1.0)]), line([(0.0, 0.5), (1.0, 0.5)])])
  expect_recombing_is_recorded(groom, vec3(0.7, 0.6, 0.1), 5000)
}

test "so does recombing one within a corner" {
  first: List<Vector> = [vec3(0.5, 0.5, 0.0), vec3(0.6, 0.4, 0.1)]
  others = [(0.6, 0.1), (0.9, 0.1), (0.9, 0.4), (0.7, 0.3)]
  groom = parted(first, others, [line([(0.5, 0.0), (0.5, 0.5), (1.0, 0.5)])])
  expect_recombing_is_recorded(groom, vec3(0.7, 0.4, 0.1), 5000)
}

// Partings that run out from one place, in the middle of the square or on its near border.
data Star { spokes: Int where 2 <= it <= 5, skews: [Tick; 5], spin: Tick, is_on_border: Bool }

fn Star.center(self) -> Vector {
  vec3(0.5, if @is_on_border { 0.0 } else { 0.5 }, 0.0)
}

// The edges of the wedges, as fractions of a turn. On the border, that makes the first and last.
fn Star.edges(self) -> List<F64> {
  count = F64(@spokes)
  spokes = List.filled_by(@spokes, i => (F64(i) + 0.25 + F64(@skews[i]) / 48.0) / count)
  if @is_on_border { return [0.0] + spokes.map(at => at / 2.0) + [0.5] }
  (spokes + [spokes[0] + 1.0]).map(at => at + F64(@spin) / 24.0)
}

fn heading(fraction: F64) -> Vector { vec3(turn(fraction).cos(), turn(fraction).sin(), 0.0) }

test "a guide where partings meet shapes its own wedge, and is recombed without touching others" (
  star: Star,
  pick: u8,
  leans: [Tick; 2],
  rises: [Tick; 2],
) {
  (center, edges) = (star.center(), star.edges())
  wedge = Int(pick) % (edges.size - 1)
  (first, width) = (edges[wedge], edges[wedge + 1] - edges[wedge])
  tips = [0, 1].map(i => {
    share = 0.2 + F64((leans[i] + 11 * i) % 25) / 40.0
    center + heading(first + width * share) * 0.2 + up * (F64(rises[i]) / 240.0)
  })

  // The guide is the fifth nearest to some strands, where it sets the others' weights.
  others = [0.2, 0.4, 0.6, 0.8].map(share => center + heading(first + width * share) * 0.45)
  groom = Groom {
    mesh: square(each(1, 4)),
    guides: [[center, tips[0]]] + others.map(at => guide(at.x, at.y)),
    partings: edges[Int(star.is_on_border)..edges.size - 1].map(edge => {
      copy [center, center + heading(edge) * 2.0][..]
    }),
    unguided_length: 0.1,
  }

  expect_recombing_is_recorded(groom, tips[1], 60)
  for strand in grown(Groom { ..groom, guides: [[center, tips[1]]] }, 60) {
    from_center = root(strand) - center
    is_in_wedge = (from_center.y.atan2(from_center.x) - turn(first)).floor_mod(tau) < tau * width
    expect strand.guides.is_empty() != is_in_wedge
  }
}

type Side = Int where -1 <= it <= 1

test "a guide at a parting's end has three sides, and is recombed within any of them" (
  spin: Tick,
  side: Side,
  leans: [Tick; 2],
  rises: [Tick; 2],
) {
  (center, forward) = (vec3(0.5, 0.5, 0.0), F64(spin) / 24.0)
  tips = [0, 1].map(i => {
    aside = F64(side) * (0.05 + F64((leans[i] + 11 * i) % 25) / 60.0)
    center + heading(forward + aside) * 0.2 + up * F64((rises[i] + 7 * i) % 25) / 120.0
  })

  others = [-0.1, -0.03, 0.03, 0.1].map(aside => center + heading(forward + aside) * 0.4)
  groom = Groom {
    mesh: square(each(1, 4)),
    guides: [[center, tips[0]]] + others.map(at => guide(at.x, at.y)),
    partings: [[center - heading(forward), center]],
    unguided_length: 0.1,
  }

  expect_recombing_is_recorded(groom, tips[1], 60)
}
