// Partings of a few points, where the line between two of them runs far from the surface.
import fur { Groom, Mesh, Vector }
import math { pi }
import vectors { vec3 }
import ../demo/shapes { ball, sheet }
import ./support/grooms { guide }
import ./support/meshes { with_hole }
import ./support/places { Tick, line }
import ./support/strands { grown, guide_numbers, root }

// A place on a head of this width, `back` radians over the top from the face, and `aside` to the
// right.
fn on_head(width: F64, back: F64, aside: F64) -> Vector {
  vec3(width * aside.sin(), -aside.cos() * back.cos(), aside.cos() * back.sin())
}

// The top of a head, down to the height of the hairline.
fn scalp(width: F64, hairline: F64) -> Mesh {
  round = with_hole(ball(30), at => at.z < hairline)
  Mesh { ..round, vertices: round.vertices.map(at => at * vec3(width, 1.0, 1.0)) }
}

fn lock(width: F64, aside: F64) -> List<Vector> {
  [on_head(width, 1.2, aside), on_head(width, 1.2, 2.0 * aside) * 1.2]
}

test "a parting from hairline to hairline goes over the top of a narrow head" {
  groom = Groom {
    mesh: scalp(0.75, 0.3),
    guides: [lock(0.75, -0.3), lock(0.75, 0.3)],
    partings: [[on_head(0.75, 0.3, 0.0), on_head(0.75, pi - 0.3, 0.0)]],
    unguided_length: 0.1,
  }

  for strand in grown(groom, 300) {
    if root(strand).x.abs() > 0.02 { expect guide_numbers(strand) == [Int(root(strand).x > 0.0)] }
  }
}

type Few = Int where 0 <= it <= 2

// The straight way between any two points at x = 0 stays there, since the surface is symmetrical.
// Facets move a parting a little, and it can then close off a scrap of a rim that runs beside it.
fn expect_parted_down_the_middle(groom: Groom) {
  for strand in grown(Groom { ..groom, unguided_length: 0.1 }, 100) {
    if root(strand).x.abs() > 0.06 { expect guide_numbers(strand) == [Int(root(strand).x > 0.0)] }
  }
}

test "a parting of a few points follows the straight way over any scalp, bald patch and all" (
  narrowness: Tick,
  overshoots: (Tick, Tick),
  hover: Tick,
  more_points: Few,
  bald_patch: Tick?,
) {
  width = 0.5 + F64(narrowness) / 40.0
  var mesh = scalp(width, 0.5)
  if bald_patch is some(tick) {
    center = on_head(width, 1.1 + F64(tick) / 25.0, 0.0)
    mesh = with_hole(mesh, at => (at - center).length() < 0.17)
  }

  (front, back) = (0.45 - F64(overshoots.0) / 80.0, pi - 0.45 + F64(overshoots.1) / 80.0)
  parting = List.filled_by(more_points + 2, i => {
    along = F64(i) / F64(more_points + 1)
    on_head(width, front + (back - front) * along, 0.0) * (1.0 + F64(hover) / 500.0)
  })

  guides = [lock(width, -0.4), lock(width, 0.4)]
  expect_parted_down_the_middle(Groom { mesh, guides, partings: [parting] })
}

test "a parting that's drawn through a mound, or over a hollow, follows the straight way" (
  height: Tick,
  overhang: Tick,
  is_hollow: Bool,
) {
  peak = (0.3 + F64(height) / 40.0) * if is_hollow { -1.0 } else { 1.0 }
  mesh = sheet(40, 20, (u, v) => {
    (x, y) = (2.0 * u - 1.0, 2.0 * v - 1.0)
    vec3(x, y, peak * (-12.0 * x * x - 6.0 * y * y).exp())
  })

  reach = 1.0 + F64(overhang) / 10.0
  guides = [guide(-0.9, 0.0), guide(0.9, 0.0)]
  partings = [line([(0.0, -reach), (0.0, reach)])]
  expect_parted_down_the_middle(Groom { mesh, guides, partings })
}
