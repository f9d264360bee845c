// Guides that are rooted at a parting's end, corner or crossing.
import fur { Groom, Vector }
import vectors { vec3 }
import ../core/meshes { square }
import ./helpers { grown, guide, guide_numbers, line }

fn expect_recombing_is_recorded(groom: Groom, tip: Vector, count: Size) {
  before = grown(groom, count)
  var recombed = copy groom
  recombed.guides[0][1] = tip
  for strand in grown(recombed, count) {
    if not guide_numbers(before[strand.rank]).has(0) { expect strand == before[strand.rank] }
  }
}

fn lawn(first: List<Vector>, others: [(F64, F64)], partings: List<List<Vector>>) -> Groom {
  guides = [first] + others.map(((x, y)) => guide(x, y))
  Groom { mesh: square(4), guides, partings, unguided_length: 0.1 }
}

const northeast: List<(F64, F64)> = [(0.6, 0.9), (0.9, 0.9), (0.9, 0.6), (0.7, 0.7)]

test "recombing a guide off a parting's end changes only the strands that record it" {
  first: List<Vector> = [vec3(0.5, 0.6, 0.0), vec3(0.5, 0.7, 0.1)]
  groom = lawn(first, northeast, [line([(0.5, 0.0), (0.5, 0.6)])])
  expect_recombing_is_recorded(groom, vec3(0.5, 0.9, 0.1), 5000)
}

test "so does recombing one within its wedge of a crossing" {
  first: List<Vector> = [vec3(0.5, 0.5, 0.0), vec3(0.6, 0.6, 0.1)]
  groom = lawn(first, northeast, [line([(0.5, 0.0), (0.5, 1.0)]), line([(0.0, 0.5), (1.0, 0.5)])])
  expect_recombing_is_recorded(groom, vec3(0.7, 0.6, 0.1), 5000)
}

test "so does recombing one within a corner" {
  first: List<Vector> = [vec3(0.5, 0.5, 0.0), vec3(0.6, 0.4, 0.1)]
  others = [(0.6, 0.1), (0.9, 0.1), (0.9, 0.4), (0.7, 0.3)]
  groom = lawn(first, others, [line([(0.5, 0.0), (0.5, 0.5), (1.0, 0.5)])])
  expect_recombing_is_recorded(groom, vec3(0.7, 0.4, 0.1), 5000)
}
