// Tries the rules on a whole head of hair, grown on all cores.
import fur { Clump, Coat, Curl, Groom, Layer, Strand, Trim }
import ../demo/grooms
import ../demo/shapes
import ./support/checks { insist }

const count = 100_000

fn length(strand: Strand) -> F64 {
  var total = 0.0
  for i in 1..strand.points.size { total += (strand.points[i] - strand.points[i - 1]).length() }
  total
}

fn main() {
  trim: Layer = :trim(Trim { max_length: 0.9, ragged: 0.25 })
  layers: List<Layer> = [
    :curl(Curl { radius: 0.06, pitch: 0.22 }),
    :clump(Clump { count: 200 }),
    trim,
    :clump(Clump { count: 5000 }),
  ]
  groom = grooms.head(shapes.ball(50), layers)
  strands = Coat.new(groom).grow(count)
  insist(strands.size == count, "every strand is grown")

  second = Coat.new(groom)
  for fewer in [1, 199, 4096, 33_333, count] {
    insist(second.grow(fewer) == strands[..fewer], "{fewer} from another coat are the first part")
  }

  insist(second.strand(count - 1) == strands[count - 1], "one strand is the same as in the list")

  plain = Coat.new(Groom { ..groom, layers: [trim] }).grow(count)
  :per_vertex(densities) = groom.density else panic("the hairline is given by vertex")
  for strand in strands {
    (root, before) = (strand.points[0], plain[strand.rank])
    insist(root == before.points[0], "no layer moves a root")
    insist(length(strand).is_near(length(before), 1e-13), "clumps and curls keep the length")
    insist(
      groom.mesh.triangles[strand.triangle].any(vertex => densities[vertex] > 0.0),
      "nothing grows on bare skin",
    )

    // The parting runs along x = 0 over the whole of the scalp.
    insist(
      not strand.guides.is_empty()
        and strand.guides.all(each => (groom.guides[each.guide][0].x > 0.0) == (root.x > 0.0)),
      "strand {strand.rank} borrows only from its own side",
    )
  }
}
