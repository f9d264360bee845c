// Only a strand that's boxed in is blocked.
import fur { Curl, Groom, Layer, Mesh, Vector }
import vectors { vec3 }
import ../demo/shapes { ball, sheet }
import ./support/going_in_model { tried }
import ./support/grooms { guide, kept_out, lawn }
import ./support/meshes { flipped, moved, room, square, two_sided }
import ./support/places { Tick, turn, up }
import ./support/strands { grown, root }

type Comb = (i8, i8, i8)

fn combed(comb: Comb) -> List<List<Vector>> {
  [guide(0.5, 0.5, vec3(F64(comb.0), F64(comb.1), F64(comb.2) + 0.5) / 100.0)]
}

fn curls(size: Tick) -> List<Layer> { [:curl(Curl { radius: F64(size) / 300.0, pitch: 0.15 })] }

test "long segments find the way between things" {
  balls = List.filled_by(25, i => {
    moved(ball(6), 0.11, vec3(F64(i % 5) * 0.25, F64(i / 5) * 0.25, 0.3 + 0.03 * F64(i % 3)))
  })

  groom = Groom { mesh: square(2), guides: [guide(0.5, 0.5, up)], segments: each(1, 2, 12) }
  gap = each(0.01, 0.05)
  tried(kept_out(groom, balls, gap), 300).expect_gap(gap)
}

test "under a dome, only the strands that are too long for it are blocked" {
  middle = vec3(0.5, 0.5, 0.0)
  groom = Groom { mesh: square(2), guides: [guide(0.5, 0.5, up)], segments: 1 }
  for strand in grown(kept_out(groom, [flipped(moved(ball(12), 0.8, middle))]), 300) {
    // A root has to be 0.2 from the middle, and a little more for the dome's facets.
    distance = (root(strand) - middle).length()
    expect if strand.is_blocked { distance < 0.25 } else { distance > 0.2 }
  }
}

test "no strand is blocked in a crease, a pit or rough ground" (
  steepness: Tick,
  comb: Comb,
  segments: Tick,
  curl: Tick,
) {
  rise = F64(steepness * steepness) / 8.0
  mesh = each(
    sheet(2, 2, (x, y) => vec3(x, y, rise * (x - 0.5).abs())),
    sheet(2, 2, (x, y) => vec3(x, y, rise * ((x - 0.5).abs() + (y - 0.5).abs()))),
    sheet(8, 8, (x, y) => vec3(x, y, F64(steepness) / 60.0 * (2511.0 * x * y).sin())),
  )

  groom = Groom { mesh, guides: combed(comb), layers: curls(curl), unguided_length: 1.0 }
  _ = tried(kept_out(Groom { ..groom, segments: segments + 1 }), 20)
}

test "a strand that's driven into a funnel keeps the gap" (comb: Comb, segments: Tick, curl: Tick) {
  funnel = sheet(12, 1, (around, down) => {
    vec3(0.5 + down * turn(around).cos(), 0.5 + down * turn(around).sin(), 0.9 - 0.7 * down)
  })

  groom = Groom { mesh: square(1), guides: combed(comb), layers: curls(curl) }
  floor = flipped(square(1))  // This keeps strands from coming up through the ground.
  tried(kept_out(Groom { ..groom, segments: segments + 1 }, [two_sided(funnel), floor]), 20)
    .expect_gap()
}

test "grass finds its way out from under a crate that's just off the ground" {
  (low, high) = (vec3(0.3, 0.3, 0.001), vec3(0.7, 0.7, 0.2))
  crate =
    flipped(Mesh { ..room(), vertices: room().vertices.map(at => low + at.times(high - low)) })
  strands = tried(kept_out(lawn([], guide(0.5, 0.5, up * 0.3)), [crate]), 1000).after
  expect strands.count(strand => 0.3 < root(strand).x < 0.7 and 0.3 < root(strand).y < 0.7) == 162
  for strand in strands {
    expect not strand.points.any(at => at.max(low) == at and at.min(high) == at)
  }
}
