// How far below the level of its root a strand may go, on every kind of ground.
import fur { Clump, Curl, Groom, Layer, Strand, Trim, Vector }
import vectors { vec3 }
import ../core/geometry/triangle { weighted_sum }
import ../core/surface/surface { Spot, Surface }
import ../core/surface/walk { Site, no_turn }
import ./support/grooms { guide }
import ./support/meshes { Land, square }
import ./support/places { Tick }
import ./support/strands as helpers { grown, root, tip }
import ./support/strands { bends }

const rounding = 1e-12

// How far a strand's lowest point is below the level of its root.
fn depth(strand: Strand, surface: Surface) -> F64 {
  normal = surface.normal(Spot { triangle: strand.triangle, weights: strand.barycentric })
  strand.points.map(point => (root(strand) - point).dot(normal)).max() else panic("it has points")
}

// A guide from the middle of a triangle. Its points are given in the surface's own directions.
fn combed(surface: Surface, pick: u8, shape: [Vector]) -> List<Vector> {
  triangles = List.filled_by(surface.triangles.size, i => i).filter(i => surface.area(i) > 0.0)
  triangle = triangles[Int(pick) * triangles.size / 256]
  site = Site.new(surface, Spot { triangle, weights: vec3(1.0, 1.0, 1.0) / 3.0 })
  [site.position] + shape.map(point => site.position + weighted_sum(site.axes(no_turn), point))
}

type Gathering { count: Tick, strength: Tick, taper: Tick }

fn Gathering.layer(self) -> Layer {
  :clump(Clump {
    count: @count + 1,
    strength: 1.0 - F64(@strength) / 24.0,
    taper: 0.05 + F64(@taper) / 8.0,
  })
}

test "if no strand is headed below the level of its root, no clump takes one there" (
  land: Land,
  pick: u8,
  points: [(i8, i8, u8); 3],
  gatherings: (Gathering, Gathering?),
  radius: Tick?,
  ragged: Tick,
  segments: Tick,
  seed: Int,
) {
  surface = Surface.new(land.mesh())

  // It may lie flat, or droop, but it stays above the ground.
  shape = points.map(((x, y, z)) => vec3(F64(x) + 0.5, F64(y), F64(z)) / 500.0)
  curl: Layer = :curl(Curl { radius: F64(radius else 0) / 1000.0, pitch: 0.2 })
  plain = Groom {
    mesh: land.mesh(),
    guides: [combed(surface, pick, shape)],
    layers: [curl, :trim(Trim { ragged: F64(ragged) / 24.0 })],
    segments: 25 - segments,
    seed,
    unguided_length: 0.1,
  }

  // A curl can dip, and few segments can overshoot a sharp turn.
  if grown(plain, 50).any(strand => depth(strand, surface) > rounding / 10.0) { return }

  var groom = Groom { ..plain, layers: plain.layers + [gatherings.0.layer()] }
  if gatherings.1 is some(second) { groom.layers.push(second.layer()) }
  for strand in grown(groom, 50) { expect depth(strand, surface) <= rounding }
}

type Comb { pick: u8, points: [(i8, i8, i8); 2] }

// It rises a little, and may then go anywhere.
fn Comb.guide(self, surface: Surface) -> List<Vector> {
  shape = @points.map(((x, y, z)) => vec3(F64(x), F64(y), F64(z) + 64.0) / 500.0)
  combed(surface, @pick, [vec3(0.0, 0.0, 0.2), shape[0], shape[1]])
}

test "blending takes no strand farther below its root than the lowest of its guides would" (
  land: Land,
  combs: [Comb; 3],
  segments: Tick,
  seed: Int,
) {
  surface = Surface.new(land.mesh())
  groom = Groom {
    mesh: land.mesh(),
    guides: combs.map(comb => comb.guide(surface)),
    segments: 25 - segments,
    seed,
    unguided_length: 0.1,
  }

  // A lone guide takes every strand that it reaches equally far down.
  alone = groom.guides.map(points => {
    strands = grown(Groom { ..groom, guides: [points] }, 30)
    strands.map(strand => depth(strand, surface)).max() else panic("there are strands")
  })

  for strand in grown(groom, 30) {
    lowest = strand.guides.map(each => alone[each.guide]).max() else 0.0
    expect depth(strand, surface) <= lowest + rounding
  }
}

test "between guides that are combed apart and downward, hair goes as low as they do" {
  // On one root, they cancel exactly.
  apart = each(0.2, 0.0)
  guides = [-1.0, 1.0].map(side => guide(0.5 + side * apart, 0.5, vec3(side * 0.4, 0.0, -0.3)))
  for strand in grown(Groom { mesh: square(2), guides }, 200) {
    expect tip(strand).z.is_near(-0.3, rounding)

    // It doesn't dive and then turn off at that level.
    expect bends(strand).all(angle => angle < 1e-6)
  }
}
