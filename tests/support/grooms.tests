// Guides and grooms that several tests start from.
import fur { Clump, Curl, Groom, KeepOut, Layer, Mesh, Vector }
import vectors { vec3 }
import ./meshes { panel, split_octahedron, square, with_hole }
import ./places { up }

// A straight guide on the ground, from a root to a tip that's `reach` away.
pub fn guide(x: F64, y: F64, reach: Vector = vec3(0.0, 0.0, 0.2)) -> List<Vector> {
  [vec3(x, y, 0.0), vec3(x, y, 0.0) + reach]
}

// The unit square with one guide, which by default stands in its middle and is 1 tall.
pub fn lawn(
  layers: List<Layer> = [],
  comb: List<Vector> = guide(0.5, 0.5, up),
  segments: Int = 12,
) -> Groom {
  Groom { mesh: square(4), guides: [comb], layers, segments }
}

pub fn kept_out(groom: Groom, obstacles: List<Mesh> = [], gap: F64 = 0.01) -> Groom {
  Groom { ..groom, keep_out: KeepOut { gap, obstacles } }
}

// The unit ball with long hair that hangs from its top, or a scalp that's combed in the same way.
pub fn head(layers: List<Layer> = [], mesh: Mesh = split_octahedron(5)) -> Groom {
  guides = List.filled_by(8, i => {
    east = F64(45 * i).to_radians()
    var points = List.filled_by(8, k => {
      down = F64(20 + 10 * k).to_radians()
      at = vec3(down.sin() * east.cos(), down.sin() * east.sin(), down.cos())
      if k == 0 { at } else { at * 1.05 }
    })

    points.push(points[7] - vec3(0.0, 0.0, 1.3))
    points
  })

  density = mesh.vertices.map(at => max(0.0, at.z - 0.4))
  Groom { mesh, guides, density: :per_vertex(density), layers, segments: 48 }
}

// The upper half of a coarse ball, which is sunk into the head by up to 0.015.
pub fn scalp() -> Mesh { with_hole(split_octahedron(3), at => at.z < 0.0) }

pub fn ringlets() -> List<Layer> {
  [
    :curl(Curl { radius: 0.06, pitch: 0.25 }),
    :clump(Clump { count: 100, strength: 0.85, taper: 0.25 }),
  ]
}

pub fn shoulders() -> Mesh {
  panel(vec3(-3.0, -3.0, -1.2), vec3(6.0, 0.0, 0.0), vec3(0.0, 6.0, 0.0))
}
