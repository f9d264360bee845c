// Keeps 100,000 strands out of a head and an obstacle that have 100,000 triangles each.
import fur { Clump, Coat, Curl, Groom, Layer, Mesh, Strand, Vector }
import vectors { vec3 }
import ../demo/grooms
import ../demo/shapes
import ./support/checks { dips, insist }

const count = 100_000

// The obstacle is a ball that overlaps the head, like a shoulder.
const shoulder: Vector = vec3(1.2, 0.0, -0.6)

fn step(strand: Strand, i: Int) -> F64 { (strand.points[i] - strand.points[i - 1]).length() }

fn main() {
  ball = shapes.ball(158)
  obstacle = Mesh { ..ball, vertices: ball.vertices.map(at => at + shoulder) }
  layers: List<Layer> = [:curl(Curl { radius: 0.06, pitch: 0.22 }), :clump(Clump { count: 200 })]
  groom = grooms.kept_head(ball, layers, [obstacle])
  strands = Coat.new(groom).grow(count)
  insist(Coat.new(groom).grow(33_333) == strands[..33_333], "fewer are the first part")

  plain = Coat.new(Groom { ..groom, keep_out: none }).grow(count)
  insist(plain.count(strand => dips(strand)) > 1000, "the head is in the way")
  insist(plain.count(strand => dips(strand, shoulder)) > 1000, "the shoulder is in the way")
  for strand in strands {
    before = plain[strand.rank]
    insist(not strand.is_blocked, "strand {strand.rank} isn't blocked")
    insist(strand.guides == before.guides, "the guides stay")
    insist(strand.triangle == before.triangle, "the root keeps its triangle")
    insist(strand.barycentric == before.barycentric, "the root keeps its weights")
    insist(strand.rank == before.rank, "the rank stays")
    insist(strand.points[0] == before.points[0], "the root stays")
    insist(not dips(strand), "strand {strand.rank} stays out of the head")

    // One that's rooted under the shoulder may stay there.
    is_free = (strand.points[0] - shoulder).length() > 1.0
    insist(not (is_free and dips(strand, shoulder)), "strand {strand.rank} stays off the shoulder")
    for i in 1..strand.points.size {
      insist((step(strand, i) - step(before, i)).abs() < 1e-13, "each segment keeps its length")
    }
  }
}
