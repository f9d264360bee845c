// Times the package on large grooms. Time a built program, since a development run is far slower.
import fur { Clump, Coat, Curl, Groom, Image, Layer, Mesh, Problem, Strand, Trim, Vector }
import random
import vectors { vec3 }
import ../demo/grooms
import ../demo/shapes

const strands = 100_000

fn time(name: Str, groom: Groom) {
  start = Clock.monotonic()
  coat = Coat.new(groom)
  ready = Clock.monotonic()
  grown = coat.grow(strands)
  end = Clock.monotonic()
  blocked = grown.count(strand => strand.is_blocked)
  Console.print(
    "{name}: ready in {(ready - start).ms()} ms, {grown.size} strands in {(end - ready).ms()} ms, {blocked} blocked"
  )
}

// Compares lighter strands with full ones, in their points and in the best of three times.
fn time_lighter(name: Str, groom: Groom, tolerances: [F64], count: Size = strands) {
  coat = Coat.new(groom)
  Console.print("{name}: full, {measure(() => coat.grow(count))}")
  for tolerance in tolerances {
    Console.print("  at {tolerance}, {measure(() => coat.grow_lighter(count, tolerance))}")
  }
}

fn measure(grow: fn() -> List<Strand> fails Problem) -> Text {
  var best = 1h, points = 0
  for _ in 0..3 {
    start = Clock.monotonic()
    grown = grow()
    best = min(best, Clock.monotonic() - start)
    points = grown.sum(strand => strand.points.size)
  }

  "{points.with_commas()} points in {best.ms()} ms"
}

// Guides that rise from vertices picked at random.
fn scattered_guides(mesh: Mesh, count: Size) -> List<List<Vector>> {
  var rng = random.new(1), guides = List<List<Vector>>()
  for root in rng.sample(mesh.vertices, count) {
    guides.push([root, root * 1.1 + vec3(0.05, 0.03, 0.01)])
  }

  guides
}

// A ball that's covered in steep knobs, so that many guides need a detour.
fn knobbly_ball(rows: Int) -> Mesh {
  var mesh = shapes.ball(rows)
  for edit at in mesh.vertices {
    at *= 1.0 + 0.6 * (9.0 * at.x).sin() * (9.0 * at.y).sin() * (9.0 * at.z).sin()
  }

  mesh
}

fn knobbly_groom(guides: Size, layers: List<Layer>) -> Groom {
  mesh = knobbly_ball(158)
  Groom { guides: scattered_guides(mesh, guides), mesh, layers }
}

fn noisy_lawn(pixels: Size) -> Groom {
  lawn = grooms.lawn()
  :image(path) = lawn.density else panic("the lawn is painted")
  var rng = random.new(1), values = List<F64>()
  for _ in 0..pixels * pixels { values.push(rng.float()) }
  Groom { ..lawn, density: :image(Image { ..path, width: pixels, height: pixels, values }) }
}

// A dome on which the ends of the hair rest.
fn shoulders(rows: Int) -> Mesh {
  ball = shapes.ball(rows)
  Mesh {
    ..ball,
    vertices: ball.vertices.map(at => at.times(vec3(3.0, 3.0, 1.0)) - vec3(0.0, 0.0, 1.2)),
  }
}

// It faces the head, from less than two gaps away.
fn cap(rows: Int) -> Mesh {
  ball = shapes.ball(rows)
  Mesh {
    vertices: ball.vertices.map(at => at * 1.015),
    triangles: ball.triangles.map(([a, b, c]) => [a, c, b]),
  }
}

fn dressed(layers: List<Layer>, obstacle: Mesh) -> Groom {
  grooms.kept_head(shapes.ball(158), layers, [obstacle])
}

// Its hair is twice as long, and is combed into the head.
fn sunken(groom: Groom) -> Groom {
  guides = groom.guides.map(points => {
    List.filled_by(
      points.size,
      i => points[0] + (points[i] * (1.0 - 0.05 * F64(i)) - points[0]) * 2.0,
    )
  })

  Groom { ..groom, guides, segments: 48 }
}

// These are the quickest strands to grow, so lightening them adds the most.
fn one_guide(segments: Int) -> Groom {
  guide = List.filled_by(200, i => vec3(1.0 - (F64(i) / 99.0).cos(), 0.0, (F64(i) / 99.0).sin()))
  Groom { mesh: grooms.lawn().mesh, guides: [guide], segments }
}

fn main() {
  layers: List<Layer> = [
    :curl(Curl { radius: 0.06, pitch: 0.22 }),
    :clump(Clump { count: 1000 }),
    :trim(Trim { ragged: 0.25 }),
  ]

  time("10,000 triangles, 12 guides", grooms.head(shapes.ball(50), layers))
  time("100,000 triangles, 12 guides", grooms.head(shapes.ball(158), layers))
  time("1,000,000 triangles, 12 guides", grooms.head(shapes.ball(500), layers))

  time("10,000 triangles, kept out", grooms.kept_head(shapes.ball(50), layers))
  time("100,000 triangles, kept out", grooms.kept_head(shapes.ball(158), layers))
  time("1,000,000 triangles, kept out", grooms.kept_head(shapes.ball(500), layers))
  time("100,000 triangles, kept out of 100,000 more", dressed(layers, shoulders(158)))
  time("the same, with 48 segments that all go in", sunken(dressed(layers, shoulders(158))))
  time("100,000 triangles, under a cap with no room", dressed(layers, cap(158)))

  time("100,000 knobbly triangles, 12 guides", knobbly_groom(12, layers))
  time("100,000 knobbly triangles, 1,000 guides", knobbly_groom(1000, layers))
  time("a density map of 1024 by 1024", noisy_lawn(1024))

  tolerances = [0.001, 0.01, 0.03, 0.1]
  tufts: List<Layer> = [:clump(Clump { count: 1000 }), :trim(Trim { ragged: 0.25 })]
  time_lighter("clumped", grooms.head(shapes.ball(50), tufts), tolerances)
  time_lighter("clumped and kept out", grooms.kept_head(shapes.ball(50), tufts), tolerances)
  time_lighter("curled and kept out", grooms.kept_head(shapes.ball(50), layers), tolerances)
  time_lighter("kept out of 200,000 triangles", dressed([], shoulders(158)), tolerances)
  time_lighter("one guide, 48 segments", one_guide(48), tolerances)
  time_lighter("one guide, 10,000 segments", one_guide(10_000), tolerances, 1000)
}
