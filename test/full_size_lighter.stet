// Lightens 100,000 strands that are kept out of a head, and a few that have a million segments.
import fur { Clump, Coat, Groom, Layer, Strand, Trim }
import ../demo/grooms
import ../demo/shapes
import ./support/checks { dips, distance, insist }

const count = 100_000

// None of these strands passes one place twice, so equal points are the same point.
fn check(lighter: Strand, full: Strand, tolerance: F64) {
  kept = lighter.points
  insist(Strand { ..lighter, points: full.points } == full, "only the points differ")
  insist(kept[0] == full.points[0], "the root stays")
  var next = 1
  for point in full.points[1..] {
    insist(next < kept.size, "the tip stays")
    if point == kept[next] {
      next += 1
    } else {
      insist(distance(point, kept[next - 1], kept[next]) <= tolerance + 1e-14, "it's near enough")
    }
  }

  insist(next == kept.size, "every point is one of the full strand's, in order")
}

fn main() {
  layers: List<Layer> = [:clump(Clump { count: 200 }), :trim(Trim { ragged: 0.25 })]
  groom = Groom { ..grooms.kept_head(shapes.ball(158), layers), segments: 48 }
  coat = Coat.new(groom)
  full = coat.grow(count)
  for tolerance in [0.01, 1.0] {
    lighter = coat.grow_lighter(count, tolerance)
    insist(lighter.size == count, "every strand is grown")
    insist(lighter.sum(strand => strand.points.size) < 8 * count, "most points are left out")
    insist(coat.grow_lighter(33_333, tolerance) == lighter[..33_333], "fewer are the first part")
    insist(coat.lighter_strand(count - 1, tolerance) == lighter[count - 1], "one is as in the list")
    for strand in lighter {
      check(strand, full[strand.rank], tolerance)
      insist(not dips(strand), "strand {strand.rank} stays out of the head")
    }
  }

  fine = Coat.new(Groom { ..groom, segments: 1_000_000, keep_out: none })
  for strand in fine.grow_lighter(4, 1e-4) {
    check(strand, fine.strand(strand.rank), 1e-4)
    insist(strand.points.size < 200, "a very fine strand is light too")
  }
}
