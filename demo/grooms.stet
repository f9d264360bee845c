// A head of hair and a lawn. In both, z is up and the viewer looks along y.
import fur { Clump, Groom, Image, KeepOut, Layer, Mesh, Trim, Vector }
import vectors { vec3 }
import ./shapes

// The place on the head that's `back` radians over the top from the face, and `aside` to the right.
fn on_head(back: F64, aside: F64) -> Vector {
  vec3(aside.sin(), -aside.cos() * back.cos(), aside.cos() * back.sin())
}

// A guide that rises from the scalp, and then falls down the side of the head.
fn lock(back: F64, aside: F64) -> List<Vector> {
  List.filled_by(9, i => {
    along = F64(i) / 8.0
    on_head(back, aside + aside.sign() * along) * (1.0 + 0.22 * along.sqrt())
  })
}

// A dozen guides, combed away from a parting down the middle.
pub fn head(mesh: Mesh, layers: List<Layer>) -> Groom {
  var guides = List<List<Vector>>()
  for back in [0.9, 1.7, 2.7] {
    for aside in [-0.9, -0.15, 0.15, 0.9] { guides.push(lock(back, aside)) }
  }

  hairline = mesh.vertices.map(at => (6.0 * (at.z + 0.75 * at.y - 0.05)).clamp(0.0, 1.0))
  Groom {
    mesh,
    guides,
    density: :per_vertex(hairline),
    partings: [List.filled_by(5, i => on_head(0.5 + 0.9 * F64(i), 0.0))],
    layers,
    segments: 24,
  }
}

// The same, with its strands kept out of the head and any obstacles.
pub fn kept_head(mesh: Mesh, layers: List<Layer>, obstacles: List<Mesh> = []) -> Groom {
  Groom { ..head(mesh, layers), keep_out: KeepOut { gap: 0.01, obstacles } }
}

fn blade(x: F64, y: F64, height: F64, wind: F64) -> List<Vector> {
  List.filled_by(5, i => {
    along = F64(i) / 4.0
    vec3(x + wind * along * along, y, height * along * (1.0 - 0.3 * along))
  })
}

// Two triangles, three guides and a path that's painted on.
pub fn lawn() -> Groom {
  mesh = shapes.sheet(1, 1, (u, v) => vec3(2.4 * u - 1.2, 3.2 * v - 1.6, 0.0))
  pixels = 64
  values = List.filled_by(pixels * pixels, i => {
    (u, v) = (F64(i % pixels) / F64(pixels), F64(i / pixels) / F64(pixels))
    (10.0 * (u - 0.5 - 0.17 * (7.0 * v).sin()).abs() - 1.2).clamp(0.0, 1.0)
  })

  uvs = shapes.sheet(1, 1, (u, v) => vec3(u, v, 0.0)).vertices.map(at => at.xy())
  Groom {
    mesh,
    guides: [blade(-1.0, -1.0, 0.35, 0.05), blade(-0.5, 1.2, 0.7, 0.3), blade(1.0, 0.0, 0.5, -0.2)],
    density: :image(Image { width: pixels, height: pixels, values, uvs }),
    layers: [:clump(Clump { count: 90, strength: 0.5 }), :trim(Trim { ragged: 0.6 })],
    segments: 6,
  }
}
