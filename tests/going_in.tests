// What counts as going in, and which settings are refused.
import fur { Coat, Groom, Mesh }
import vectors { vec3 }
import ../core/keeping_out/barriers { Barriers }
import ../core/surface/surface { Surface }
import ../demo/shapes { ball }
import ./support/going_in_model { Scene }
import ./support/grooms { guide, kept_out, lawn }
import ./support/meshes { flipped, moved, panel, room, split_octahedron, square }
import ./support/places { up }
import ./support/strands { grown }

fn leaning() -> Groom { lawn([], guide(0.5, 0.5, vec3(0.2, 0.0, 0.1))) }

fn roof() -> Mesh {
  panel(vec3(0.0, 0.0, 0.05), vec3(0.0, 1.0, 0.0), vec3(1.0, 0.0, 0.0))
}

test "a gap that isn't a positive length is refused" {
  gap = each(0.0, -1.0, F64.infinity(), 0.0 / 0.0, 2e60)
  expect Coat.new(kept_out(leaning(), [], gap)) fails :bad_gap
}

test "the problem names the obstacle that has a missing vertex" {
  broken = Mesh { ..roof(), triangles: [[0, 1, 2], [0, 2, each(4, -1)]] }
  expect Coat.new(kept_out(leaning(), [roof(), room(), broken])) fails :bad_obstacle(2)
}

test "the problem names the obstacle that has a coordinate out of range" {
  var broken = roof()
  broken.vertices[3].y = each(-2e60, F64.infinity(), 0.0 / 0.0)
  expect Coat.new(kept_out(leaning(), [roof(), broken, room()])) fails :bad_obstacle(1)
}

test "an obstacle with no area gives the same coat as none" {
  // These are in a line that runs through the grass, apart from rounding.
  vertices = [0.1, 0.3, 0.7].map(t => vec3(0.1, 0.2, 0.03) + vec3(0.9, 0.7, 0.1) * t)
  obstacle = each(
    Mesh { vertices: [], triangles: [] },
    Mesh { vertices, triangles: [] },
    Mesh { vertices, triangles: [[0, 0, 0], [0, 1, 1], [0, 1, 2], [2, 1, 0]] },
  )

  expect grown(kept_out(leaning(), [obstacle]), 2000) == grown(kept_out(leaning()), 2000)
}

test "a segment that's too long for its room is blocked, and left as it was" {
  groom = Groom { mesh: room(), guides: [], unguided_length: 2.0, segments: 1 }
  before = grown(groom, 100)
  after = grown(kept_out(groom), 100)
  expect after.size == 100 and before.all(strand => not strand.is_blocked)
  for strand in after {
    expect strand.is_blocked and strand.points == before[strand.rank].points
  }
}

test "a copy of the mesh doesn't stop strands at their roots, whichever way it faces" {
  groom = Groom { mesh: ball(6), guides: [], unguided_length: 0.2 }
  expect grown(kept_out(groom, [each(ball(6), flipped(ball(6)))]), 300) == grown(groom, 300)
}

test "a sliver stops a strand, so it leaves no crack" {
  crack = panel(vec3(0.0, 0.5, 0.05), vec3(0.0, 1e-9, 0.0), vec3(1.0, 0.0, 0.0))
  start = vec3(0.3, 0.5 + 5e-10, 0.0)
  expect Barriers.new(Surface.new(square(1)), [crack]).is_entered_by([start, start + up], 1)
}

test "no segment slips through an edge or a corner" (splits: Bool, outside: (i8, i8, i8)) {
  mesh = moved(split_octahedron(if splits { 2 } else { 1 }), 0.3, vec3(0.1, 0.7, 5.0))
  barriers = Barriers.new(Surface.new(square(1)), [mesh])
  aside = vec3(F64(outside.0), F64(outside.1), F64(outside.2)) / 2000.0
  for [a, b, _] in mesh.triangles {
    for share in [0.0, 0.3, 0.5] {
      place = mesh.vertices[a].mix(mesh.vertices[b], share)
      out = place - vec3(0.1, 0.7, 5.0) + aside
      expect barriers.entry(place + out, place - out * 0.1, none) is not none
    }
  }
}

test "the strands that go in are those that plain geometry finds" (
  corners: [(i8, i8, i8); 9],
  comb: (i8, i8, i8),
  seed: Int,
) {
  heap = Mesh {
    vertices: corners.map(((x, y, z)) => vec3(F64(x) + 0.3, F64(y) + 0.6, F64(z) + 0.1) / 64.0),
    triangles: [[0, 1, 2], [3, 4, 5], [6, 7, 8], [0, 4, 8], [8, 4, 0]],
  }

  middle = vec3(0.3, 0.2, 1.0) + vec3(F64(comb.0), F64(comb.1), F64(comb.2) + 0.5) / 100.0
  groom = Groom { mesh: ball(4), guides: [[vec3(0.3, 0.2, 1.0), middle, up]], segments: 4, seed }
  barriers = Barriers.new(Surface.new(groom.mesh), [heap])
  scene = Scene.new(kept_out(groom, [heap]))
  for strand in grown(groom, 40) {
    expect barriers.is_entered_by(strand.points, strand.triangle) == scene.is_entered_by(strand)
  }
}
