// Tries the rules in NOTES.md on generated grooms.
import fur { Clump, Coat, Curl, Groom, Layer, Mesh, Trim, Vector }
import vectors { vec3 }
import ../core/guides/attaching { attachment }
import ../core/partings/ground { Ground }
import ../core/surface/surface { Surface }
import ../demo/shapes { ball }
import ./support/going_in_model { Scene, expect_only_bent }
import ./support/grooms { guide, kept_out, shoulders }
import ./support/lighter_model { expect_lighter }
import ./support/meshes { Land, moved, square }
import ./support/parting_model { is_across }
import ./support/places { Tick, is_near, line, off_grid, on_square, up }
import ./support/strands { grown, guide_numbers, length, root }

type Styling = clump(Tick, Tick, Tick) | curl(Tick, Tick) | trim(Tick, Tick)
type Comb { at: (Tick, Tick), middle: (i8, i8, i8), tip: (i8, i8) }

type Plan {
  // Its guides and partings are placed to suit these.
  land: Land where it is :flat | :hills | :pond | :round,
  combs: List<Comb>,
  joints: List<(Tick, Tick)>,
  stylings: List<Styling>,
  segments: Tick,
  seed: Int,
}

const center: Vector = vec3(0.5, 0.5, 0.0)

fn fraction(tick: Tick) -> F64 { F64(tick) / 24.0 }

fn Styling.layer(self) -> Layer {
  match self {
    :clump(count, strength, taper) => :clump(Clump {
      count: count + 1,
      strength: fraction(strength),
      taper: 0.01 + 3.0 * fraction(taper),
    })
    :curl(radius, pitch) => :curl(Curl { radius: fraction(radius), pitch: 0.001 + fraction(pitch) })
    :trim(longest, ragged) =>
      :trim(Trim { max_length: 0.01 + fraction(longest), ragged: fraction(ragged) })
  }
}

fn Comb.points(self) -> List<Vector> {
  start = off_grid(on_square(@at.0, @at.1))
  middle = start + vec3(F64(@middle.0), F64(@middle.1), F64(@middle.2)) / 256.0
  [start, middle, middle + vec3(F64(@tip.0) + 0.3, F64(@tip.1) + 0.7, 20.0) / 256.0]
}

fn Plan.groom(self) -> Groom {
  joints = @joints.first_items(4).map(((x, y)) => on_square(x, y))

  // The first guide is upright, so it's off every line between two places on the grid.
  var guides = [guide(0.912, 0.073)] + @combs.first_items(12).map(comb => comb.points())

  // A guide that lands on a parting may be refused, so they're kept off the ball's equator, and
  // off the corners of the hole, to which those above it would be attached.
  if @land == :round {
    guides = guides.map(points => points.map(point => point + up * 0.3))
  }

  if @land == :pond {
    guides.retain(points => (points[0] - center).length() > 0.375)
  }

  Groom {
    mesh: @land.mesh(),
    guides,
    partings: [line([(0.0, 0.3), (0.5, 0.5)]) + joints],
    layers: @stylings.first_items(5).map(styling => styling.layer()),
    seed: @seed,
    segments: @segments + 1,
    unguided_length: 0.1,
  }
}

test "an upright guide that's exactly on a slanting parting is refused" {
  parting = [on_square(24, 0), on_square(6, 14)]
  groom = Groom { mesh: square(3), guides: [guide(0.91, 0.07)], partings: [parting] }
  expect Coat.new(groom) fails :guide_on_parting(0)
}

test "an upright guide over a hole is refused if it's attached where a parting runs" {
  groom = Groom {
    mesh: Land.pond.mesh(),
    guides: [guide(0.3346, 0.1788)],
    partings: [[on_square(8, 5), on_square(8, 0)]],
  }

  expect Coat.new(groom) fails :guide_on_parting(0)
}

test "fewer strands are exactly the first part of more" (plan: Plan, fewer: Tick) {
  // Two coats are made, so this also shows that a groom always gives the same one.
  more = grown(plan.groom(), 40)
  coat = Coat.new(plan.groom())
  expect coat.grow(fewer) == more[..fewer]
  expect coat.strand(39) == more[39]
}

test "clumping and curling keep each strand's length and root" (plan: Plan) {
  groom = plan.groom()
  plain = grown(Groom { ..groom, layers: groom.layers.filter(layer => layer is :trim(_)) }, 30)
  for strand in grown(groom, 30) {
    before = plain[strand.rank]
    expect length(strand).is_near(length(before), 1e-13)
    expect root(strand) == root(before)
    expect (strand.triangle, strand.barycentric) == (before.triangle, before.barycentric)
  }
}

test "no layer brings in a guide from across a parting" (plan: Plan) {
  groom = Plan { ..plan, land: :flat }.groom()
  for strand in grown(groom, 40) {
    for number in guide_numbers(strand) {
      expect not is_across(root(strand), groom.guides[number][0], groom.partings[0])
    }
  }
}

// On a curved mesh, a guide that's near the parting counts as on it.
fn changes_sides(groom: Groom, before: [Vector], after: [Vector]) -> Bool {
  ground = Ground.new(Surface.new(groom.mesh), groom.partings)
  first = attachment(ground, before[0], before[before.size - 1]) else return false
  second = attachment(ground, after[0], after[after.size - 1]) else return false
  ground.straight_way(first, second) == :stopped
}

test "recombing a guide changes only the strands that record it" (plan: Plan, pick: u8) {
  expect_recombing_is_recorded(plan.groom(), pick)
}

fn expect_recombing_is_recorded(take groom: Groom, pick: u8) {
  before = grown(groom, 40)
  number = Int(pick) % groom.guides.size
  start = groom.guides[number][0]
  combed = replace(edit groom.guides[number], [start, start + vec3(-0.3, 0.2, 0.4)])
  if changes_sides(groom, combed, groom.guides[number]) { return }
  for strand in grown(groom, 40) {
    if not guide_numbers(before[strand.rank]).has(number) { expect strand == before[strand.rank] }
  }
}

test "a strand lists each of its guides once, heaviest first, with weights that add up" (
  plan: Plan,
) {
  for strand in grown(plan.groom(), 30) {
    weights = strand.guides.map(each => each.weight)
    expect Set.of(guide_numbers(strand)).size == weights.size
    expect every i in 1..weights.size { weights[i - 1] >= weights[i] > 0.0 }
    expect weights.is_empty() or weights.sum().is_near(1.0, 1e-12)
  }
}

test "a coat is the same at any scale" {
  scale = each(2.0.powi(-100), 2.0.powi(100))
  groom = Groom {
    mesh: ball(6),
    guides: [guide(1.0, 0.1), guide(-0.7, 0.7), guide(0.1, -1.0)],
    partings: [line([(0.8, 0.6), (0.0, 1.0)])],
    layers: [:clump(Clump { count: 5 })],
    unguided_length: 0.1,
  }

  var scaled = Groom { ..groom, unguided_length: 0.1 * scale }
  for edit vertex in scaled.mesh.vertices { vertex *= scale }
  scaled.guides = groom.guides.map(points => points.map(point => point * scale))
  scaled.partings = groom.partings.map(points => points.map(point => point * scale))
  expected = grown(groom, 50)
  for strand in grown(scaled, 50) {
    for i, point in strand.points {
      expect is_near(point / scale, expected[strand.rank].points[i])
    }
  }
}

// From twice the width of the land down to about a ten-millionth of it.
fn tolerance_at(tick: Tick) -> F64 { 2.0.powi(1 - tick) }

test "a lighter strand is the full one, less some points within the tolerance" (
  plan: Plan,
  tick: Tick,
) {
  coat = Coat.new(plan.groom())
  _ = expect_lighter(coat, 30, tolerance_at(tick))
}

test "fewer lighter strands are exactly the first part of more" (
  plan: Plan,
  tick: Tick,
  fewer: Tick,
) {
  tolerance = tolerance_at(tick)
  more = Coat.new(plan.groom()).grow_lighter(30, tolerance)
  coat = Coat.new(plan.groom())
  expect coat.grow_lighter(fewer, tolerance) == more[..fewer]
  expect coat.lighter_strand(29, tolerance) == more[29]
}

// A heap of triangles over the land, which may cross it and each other, or have no area.
type Clutter { corners: [(Tick, Tick, Tick); 8], gap: Tick }

fn Clutter.gap_length(self) -> F64 { 0.001 + fraction(@gap) * fraction(@gap) / 5.0 }

fn Clutter.around(self, groom: Groom) -> Groom {
  vertices = @corners.map(((x, y, z)) => on_square(x, y) + up * (fraction(z) - 0.26))
  obstacles = [
    Mesh { vertices, triangles: [[0, 1, 2], [2, 1, 3], [3, 4, 5]] },
    Mesh { vertices, triangles: [[5, 6, 7], [7, 6, 5], [0, 4, 7]] },
  ]

  kept_out(groom, obstacles, @gap_length())
}

test "keeping out only bends, and leaves no strand going in unless it's blocked" (
  plan: Plan,
  clutter: Clutter,
) {
  groom = clutter.around(plan.groom())
  scene = Scene.new(groom)
  plain = grown(plan.groom(), 30)
  for strand in grown(groom, 30) {
    before = plain[strand.rank]
    expect_only_bent(before, strand)
    expect if strand.is_blocked {
      strand.points == before.points
    } else {
      not scene.is_entered_by(strand)
    }

    if not scene.is_entered_by(before) {
      expect not strand.is_blocked
      if scene.is_kept_off_by(before, clutter.gap_length()) { expect strand == before }
    }
  }
}

test "fewer strands that are kept out are exactly the first part of more" (
  plan: Plan,
  clutter: Clutter,
  fewer: Tick,
) {
  groom = clutter.around(plan.groom())
  more = grown(groom, 30)
  coat = Coat.new(groom)
  expect coat.grow(fewer) == more[..fewer] and coat.strand(29) == more[29]
}

test "no lighter strand goes in unless it's blocked" (plan: Plan, clutter: Clutter, tick: Tick) {
  groom = clutter.around(plan.groom())
  scene = Scene.new(groom)
  for strand in expect_lighter(Coat.new(groom), 30, tolerance_at(tick / 3)) {
    expect strand.is_blocked or not scene.is_entered_by(strand)
  }
}

test "a strand that's kept out still records every guide that shaped it" (
  plan: Plan,
  clutter: Clutter,
  pick: u8,
) {
  expect_recombing_is_recorded(clutter.around(plan.groom()), pick)
}

test "strands are kept out in the same way at any scale" {
  scale = each(2.0.powi(-100), 2.0.powi(100))
  coats = [1.0, scale].map(size => {
    groom = Groom {
      mesh: moved(ball(6), size, Vector.zero()),
      guides: [[up * size, vec3(1.5, 0.2, -1.0) * size]],
      layers: [:curl(Curl { radius: 0.06 * size, pitch: 0.25 * size })],
      segments: 40,
      unguided_length: size,
    }

    grown(kept_out(groom, [moved(shoulders(), size, Vector.zero())], 0.01 * size), 50)
  })

  for strand in coats[1] {
    expect not strand.is_blocked
    for i, point in strand.points {
      expect is_near(point / scale, coats[0][strand.rank].points[i])
    }
  }
}
