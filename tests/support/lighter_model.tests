// A plain model of the rules for lighter strands, which shares no code with the package.
import fur { Coat, Strand, Vector }
import vectors { vec3 }
import extra/space/shapes { closest_point_on_segment }
import ./places { up }

// Whether `kept` is `points` with some left out, each within `limit` of the segment that skips it.
// A strand can pass one place twice, so every way of matching them up is tried.
fn is_lighter(kept: [Vector], points: [Vector], limit: F64) -> Bool {
  if kept[0] != points[0] { return false }
  if kept.size == 1 { return points.size == 1 }
  for i in 1..points.size {
    if is_lighter(kept[1..], points[i..], limit) { return true }
    if (closest_point_on_segment(points[i], kept[0], kept[1]) - points[i]).length() > limit {
      return false
    }
  }

  false
}

// Returns a coat's lighter strands, and expects each to stand for the full one.
pub fn expect_lighter(coat: Coat, count: Size, tolerance: F64) -> List<Strand> {
  lighter = coat.grow_lighter(count, tolerance)
  expect lighter.size == count
  for rank, full in coat.grow(count) {
    expect Strand { ..lighter[rank], points: full.points } == full
    expect is_lighter(lighter[rank].points, full.points, tolerance + 1e-14)
  }

  lighter
}

test "the model refuses a lost end, a moved point, a wrong order and a point that's too far" {
  [a, b, c, d] = [up * 0.0, up, up + vec3(1.0, 0.0, 0.0), vec3(1.0, 0.0, 0.0)]
  expect is_lighter([a, d], [a, b, c, d], 1.0) and is_lighter([a, b, d], [a, b, c, d], 0.71)
  expect not is_lighter([a, d], [a, b, c, d], 0.99) and not is_lighter([a, b, d], [a, b, c, d], 0.7)
  expect not is_lighter([b, d], [a, b, c, d], 9.0) and not is_lighter([a, c], [a, b, c, d], 9.0)
  expect not is_lighter([a, b * 2.0, d], [a, b, c, d], 9.0)
  expect not is_lighter([a, c, b, d], [a, b, c, d], 9.0)
}
