// Keeping strands out leaves curls round and clumps together.
import fur { Clump, Coat, Curl, Groom, Layer, Mesh, Strand }
import vectors { vec3 }
import ./support/going_in_model { Trial, tried }
import ./support/grooms { guide, head, kept_out, ringlets, scalp, shoulders }
import ./support/meshes { panel, split_octahedron, square }
import ./support/places { up }
import ./support/strands as helpers { length, tip }
import ./support/strands { bends }

fn median(values: [F64]) -> F64 { values.sorted()[values.size / 2] }

// At the median, how much of its bending a strand has kept.
fn Trial.kept_bending(self) -> F64 {
  median(@after.map(strand => bends(strand).sum() / bends(@before[strand.rank]).sum()))
}

// How far each strand's tip is from its leader's, which is the one whose tip was nearest before.
fn Trial.spreads(self, strands: [Strand], leaders: Size) -> List<F64> {
  @before[leaders..].map(strand => {
    leader = @before[..leaders].find_min_by(each => (tip(each) - tip(strand)).length())
      else panic("there are leaders")
    (tip(strands[strand.rank]) - tip(strands[leader])).length()
  })
}

test "ringlets stay out of the head, and of a copy of it, in their style" {
  set_time_limit(120s)
  obstacles: List<Mesh> = if each(false, true) { [split_octahedron(5)] } else { [] }
  groom = kept_out(head(ringlets()), obstacles)
  trial = tried(groom)
  expect trial.before.all(strand => trial.scene.is_entered_by(strand))
  trial.expect_gap()
  expect 0.85 < trial.kept_bending() < 1.15

  near = trial.after.sum(strand => strand.points[1..].count(at => trial.scene.is_near(at, 0.02)))
  expect near < 2000 * 48 / 2
  expect (median(trial.spreads(trial.before, 100)) - 0.04).abs() < 0.001
  expect median(trial.spreads(trial.after, 100)) < 0.08

  coat = Coat.new(groom)
  expect coat.grow(300) == trial.after[..300] and coat.strand(1234) == trial.after[1234]
}

test "ringlets on a sunken scalp come out of the head, and stay out" {
  set_time_limit(120s)
  trial = tried(kept_out(head(ringlets(), scalp()), [split_octahedron(5)], 0.02))
  for strand in trial.after {
    expect trial.scene.is_kept_off_by(strand, 0.02, 0.3)
    for i, point in strand.points {
      expect length(strand) * F64(i) / 48.0 <= 0.3 or point.length() > 0.998
    }
  }
}

test "a curl that meets a ceiling lies along it, and is still round" {
  groom = Groom {
    mesh: square(1),
    guides: [guide(0.5, 0.5, vec3(each(0.0, 0.3, 2.0), 0.0, 3.0))],
    layers: [:curl(Curl { radius: 0.06, pitch: each(0.1, 0.25, 0.6) })],
    segments: 80,
  }

  ceiling = panel(vec3(-5.0, -5.0, 0.3), vec3(0.0, 10.0, 0.0), vec3(10.0, 0.0, 0.0))
  trial = tried(kept_out(groom, [ceiling]), 30)
  trial.expect_gap()
  expect 0.9 < trial.kept_bending() < 1.1
  for strand in trial.after {
    heights = strand.points[60..].map(point => point.z).sorted()
    (lowest, highest) = (heights[0], heights[heights.size - 1])
    expect highest > 0.27 and 0.1 < highest - lowest < 0.14
  }
}

test "ringlets stay round under a second curl, whether that's finer or too long to show" {
  other: Layer = :curl(each(Curl { radius: 0.004, pitch: 0.12 }, Curl { radius: 0.1, pitch: 9.0 }))
  trial = tried(kept_out(head([other] + ringlets(), split_octahedron(3))), 200)
  trial.expect_gap()
  expect 0.95 < trial.kept_bending() < 1.05
}

test "a curl straightens out gradually as it comes out from under a shelf" {
  layers: List<Layer> = [:curl(Curl { radius: 0.1, pitch: 0.4 })]
  groom = Groom {
    mesh: square(1),
    guides: [guide(0.5, 0.5, vec3(0.6, 0.0, 4.0))],
    layers,
    segments: 120,
  }

  shelf = panel(vec3(-1.0, -1.0, 0.6), vec3(0.0, 3.0, 0.0), vec3(2.2, 0.0, 0.0))
  trial = tried(kept_out(groom, [shelf]), 50)
  expect trial.after.all(strand => tip(strand).z > 0.8)

  // The curl's own bends are 0.3, and turning all at once would give over 1.
  expect median(trial.after.map(strand => bends(strand).max() else 0.0)) < 0.7
}

test "a faint curl doesn't make a strand bounce" {
  layers: List<Layer> = [:curl(Curl { radius: each(1e-12, 1e-5, 1e-4, 1e-3), pitch: 0.3 })]
  groom = Groom {
    mesh: square(1),
    guides: [guide(0.5, 0.5, vec3(0.5, 0.0, 1.0))],
    layers,
    segments: 24,
  }

  ceiling = panel(vec3(-5.0, -5.0, 0.3), vec3(0.0, 10.0, 0.0), vec3(10.0, 0.0, 0.0))
  for strand in tried(kept_out(groom, [ceiling]), 20).after {
    expect strand.points[10..].all(point => point.z > 0.286)
  }
}

test "a clump that meets something head on turns as one" {
  clump: Layer = :clump(Clump { count: 20, strength: 0.9, taper: each(0.25, 1.0) })
  curl: Layer = :curl(Curl { radius: 0.03, pitch: 0.2 })
  wisps: Layer = :clump(Clump { count: 60, strength: 0.5 })
  layers: List<Layer> = each([clump], [curl, clump], [clump, curl], [clump, wisps])
  groom = if each(false, true) {
    kept_out(head(layers, split_octahedron(3)), [shoulders()])
  } else {
    grass = Groom { mesh: square(1), guides: [guide(0.5, 0.5, up * 1.5)], layers, segments: 48 }
    kept_out(grass, [panel(vec3(-5.0, -5.0, 0.8), vec3(0.0, 10.0, 0.0), vec3(10.0, 0.0, 0.0))])
  }

  trial = tried(groom, 200)
  trial.expect_gap()

  // If each strand chose for itself, the grass's tips would be 0.5 or more apart.
  expect median(trial.spreads(trial.after, 20)) < median(trial.spreads(trial.before, 20)) + 0.06
}
