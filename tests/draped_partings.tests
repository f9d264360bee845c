// Partings of a few points, where the line between two of them runs far from the surface.
import fur { Groom, Mesh, Vector }
import math { pi }
import vectors { vec3 }
import ../core/meshes { ball, with_hole }
import ./helpers { grown, guide_numbers, root }

// A place on a head of this width, `back` radians over the top from the face, and `aside` to the
// right.
fn on_head(width: F64, back: F64, aside: F64) -> Vector {
  vec3(width * aside.sin(), -aside.cos() * back.cos(), aside.cos() * back.sin())
}

// The top of a head, down to the height of the hairline.
fn scalp(width: F64, hairline: F64) -> Mesh {
  round = with_hole(ball(30), at => at.z < hairline)
  Mesh { ..round, vertices: round.vertices.map(at => at * vec3(width, 1.0, 1.0)) }
}

fn lock(width: F64, aside: F64) -> List<Vector> {
  [on_head(width, 1.2, aside), on_head(width, 1.2, 2.0 * aside) * 1.2]
}

test "a parting from hairline to hairline goes over the top of a narrow head" {
  groom = Groom {
    mesh: scalp(0.75, 0.3),
    guides: [lock(0.75, -0.3), lock(0.75, 0.3)],
    partings: [[on_head(0.75, 0.3, 0.0), on_head(0.75, pi - 0.3, 0.0)]],
    unguided_length: 0.1,
  }

  for strand in grown(groom, 300) {
    if root(strand).x.abs() > 0.02 { expect guide_numbers(strand) == [Int(root(strand).x > 0.0)] }
  }
}
