// Times grooms against others that should cost about as much.
import fur { Coat, Groom, KeepOut, Mesh, Strand, Vector }
import math { tau }
import random
import vectors { vec3 }
import ../demo/shapes
import ./support/checks { insist }

const count = 100_000

data Timed { strands: List<Strand>, seconds: F64 }

fn timed(groom: Groom, strands: Size) -> Timed {
  start = Clock.monotonic()
  grown = Coat.new(groom).grow(strands)
  Timed { strands: grown, seconds: (Clock.monotonic() - start).float_seconds() }
}

// Grows a groom, in at most `limit` times as long as `usual` takes. Other scripts run beside this
// one, so a near miss is timed again.
fn grown_in_time(
  name: Str,
  groom: Groom,
  usual: Groom,
  limit: F64,
  strands: Size = count,
) -> List<Strand> {
  var ratio = 0.0
  for _ in 0..4 {
    run = timed(groom, strands)
    ratio = run.seconds / timed(usual, strands).seconds
    Console.print("{name}: {run.seconds.to_fixed(2)} s, or {ratio.to_fixed(1)} times as long")
    if ratio <= limit { return run.strands }
    if ratio > 4.0 * limit { break }
  }

  panic("broken: {name} takes {ratio.to_fixed(1)} times as long, and not {limit}")
}

fn capped_ball(guides: Size) -> Groom {
  roots = List.filled_by(guides, i => {
    (z, angle) = (1.0 - 0.2 * (F64(i) + 0.5) / F64(guides), 2.4 * F64(i))
    radius = (1.0 - z * z).sqrt()
    vec3(radius * angle.cos(), radius * angle.sin(), z)
  })

  Groom { mesh: shapes.ball(160), guides: roots.map(at => copy [at, at * 1.1][..]) }
}

fn upright(x: F64, y: F64) -> List<Vector> { [vec3(x, y, 0.0), vec3(x, y, 0.05)] }

// Its guides are all on the left.
fn parted_square(columns: Size, rows: Size) -> Groom {
  Groom {
    mesh: shapes.sheet(224, 224, (x, y) => vec3(x, y, 0.0)),
    guides: List.filled_by(columns * rows, i => {
      upright((F64(i / rows) + 0.5) / F64(2 * columns), (F64(i % rows) + 0.5) / F64(rows))
    }),
    partings: [[vec3(0.5, 0.0, 0.0), vec3(0.5, 1.0, 0.0)]],
  }
}

fn with_right_guide(groom: Groom) -> Groom {
  Groom { ..groom, guides: [upright(0.75, 0.5)] + groom.guides }
}

fn try_many_guides() {
  for strand in grown_in_time("a crowd on a cap", capped_ball(2000), capped_ball(12), 3.0) {
    insist(not strand.guides.is_empty(), "strand {strand.rank} has a guide")
  }

  (many, usual) = (parted_square(40, 50), with_right_guide(parted_square(3, 4)))
  for strand in grown_in_time("a crowd beside a parting", with_right_guide(many), usual, 3.0) {
    is_right = strand.points[0].x > 0.5
    insist(
      not strand.guides.is_empty() and strand.guides.all(each => (each.guide == 0) == is_right),
      "strand {strand.rank} follows its own side",
    )
  }

  bare = Groom { ..many, unguided_length: 0.05 }
  for strand in grown_in_time("the same, with a bare side", bare, usual, 3.0) {
    insist(strand.guides.is_empty() == (strand.points[0].x > 0.5), "just the left is guided")
  }
}

// Most roots on these are far from the part where x is under 0.3, or can't see much of it.
fn awkward_grounds() -> List<(Text, Groom)> {
  square = shapes.sheet(100, 100, (x, y) => vec3(x, y, 0.0))
  ball = shapes.ball(80)
  limb = shapes.sheet(40, 200, (u, v) => {
    angle = tau * u.floor_mod(1.0)
    vec3(2.0 * v, 0.1 * angle.cos(), 0.1 * angle.sin())
  })

  parting = [vec3(0.3, 0.0, 0.0), vec3(0.3, 0.8, 0.0)]
  [
    ("a ball", bald(placed(ball, at => at + vec3(1.0, 0.0, 0.0)))),
    ("a thin ear", bald(placed(ball, at => vec3(0.3 + at.x / 20.0, at.y, at.z)))),
    ("a limb", bald(limb)),
    ("a slot", bald(cut(square, 0.9))),
    ("two islands", bald(cut(square, 1.0))),
    ("an open parting", Groom { ..bald(square), partings: [parting] }),
  ]
}

fn bald(mesh: Mesh) -> Groom { Groom { mesh, guides: [], unguided_length: 0.05 } }

fn placed(mesh: Mesh, place: fn(Vector) -> Vector) -> Mesh {
  Mesh { ..mesh, vertices: mesh.vertices.map(place) }
}

// Cuts a slot into a square, from y = 0 to `end`.
fn cut(square: Mesh, end: F64) -> Mesh {
  triangles = square.triangles.filter(corners => {
    at = square.vertices[corners[0]]
    not (0.3 < at.x < 0.33 and at.y < end)
  })

  Mesh { ..square, triangles }
}

fn with_guides_at_left(groom: Groom, guides: Size) -> Groom {
  var rng = random.new(1)
  roots = rng.sample(groom.mesh.vertices.filter(at => at.x < 0.295), guides)
  Groom { ..groom, guides: roots.map(at => copy [at, at + vec3(0.01, 0.02, 0.03)][..]) }
}

fn try_awkward_grounds() {
  for (name, ground) in awkward_grounds() {
    (many, few) = (with_guides_at_left(ground, 1000), with_guides_at_left(ground, 12))
    _ = grown_in_time("1,000 guides, with {name}", many, few, 3.0, 30_000)
  }
}

// The axis of a tilted tube, and two directions that are square to it.
const along: Vector = vec3(1.0, 1.0, 1.0) / 3.0.sqrt()
const out: Vector = vec3(1.0, -1.0, 0.0) / 2.0.sqrt()
const around: Vector = along.cross(out)

fn tube(sides: Int, rows: Int) -> Groom {
  mesh = shapes.sheet(sides, rows, (u, v) => {
    angle = tau * u.floor_mod(1.0)
    along * (4.0 * v) + (out * angle.cos() + around * angle.sin()) * 0.3
  })

  root = along * 2.0 + out * 0.3
  guide = [root, root + out * 0.1, root + around * 0.3]
  Groom { mesh, guides: [guide], segments: 48, keep_out: KeepOut { gap: 0.01 } }
}

fn try_tilted_tube() {
  for strand in grown_in_time("a tilted tube", tube(256, 1), tube(256, 100), 4.0) {
    insist(not strand.is_blocked, "strand {strand.rank} isn't blocked")
    insist(
      strand.points[1..].all(point => point.cross(along).length() > 0.3),
      "strand {strand.rank} stays out of the tube",
    )
  }
}

fn main() {
  try_tilted_tube()
  try_awkward_grounds()
  try_many_guides()
}
