// Guides that are rooted on a parting as it's drawn, which a curved mesh's facets then move.
import fur { Groom, Mesh, Vector }
import math { pi, tau }
import vectors { vec3 }
import ../core/meshes { Tick, ball, sheet, split_octahedron, turn }
import ./helpers { grown, guide, guide_numbers, line, root }

// A great circle of the unit ball, in the plane that's square to `across`.
data Ring { start: Vector, across: Vector }

fn Ring.at(self, angle: F64) -> Vector {
  @start * angle.cos() + @start.cross(@across) * angle.sin()
}

fn Ring.parting(self, first: F64, points: Int) -> List<Vector> {
  List.filled_by(points + 1, k => @at(first + turn(F64(k) / F64(points))))
}

// It's rooted `aside` from the ring, and its tip is `lean` from it.
fn Ring.lock(self, angle: F64, lean: F64, aside: F64 = 0.0) -> List<Vector> {
  [@at(angle) * aside.cos() + @across * aside.sin(), @at(angle) * 1.1 + @across * lean]
}

// Each strand that's clear of the ring follows just the guide for its side.
fn Ring.expect_sides(self, groom: Groom, count: Size, behind: Int, ahead: Int) {
  for strand in grown(groom, count) {
    aside = root(strand).dot(@across)
    if aside.abs() <= 0.02 { continue }
    expect guide_numbers(strand) == [if aside < 0.0 { behind } else { ahead }]
  }
}

fn turned_ring() -> Ring {
  Ring { start: vec3(0.0, -1.0, 0.0), across: vec3(0.3.cos(), 0.0, -(0.3.sin())) }
}

test "a pair of guides on a ball's parting take the sides toward which they lean" {
  ring = turned_ring()
  groom = Groom {
    mesh: split_octahedron(each(3, 5)),
    guides: [ring.lock(1.5, -0.3), ring.lock(1.5, 0.3)],
    partings: [ring.parting(0.1, 6)],
  }

  ring.expect_sides(groom, 2000, 0, 1)
}

test "guides that are rooted beside the parting keep their sides, though they lean over it" {
  ring = turned_ring()
  groom = Groom {
    mesh: split_octahedron(5),
    guides: [ring.lock(1.5, -0.3, 0.02), ring.lock(1.5, 0.3, -0.02)],
    partings: [ring.parting(0.1, each(6, 3))],
  }

  ring.expect_sides(groom, 2000, 1, 0)
}

test "on flat ground, a guide that's barely beside a parting keeps its side" {
  // The second is the top of a slab, whose sloping sides tilt its normals.
  slab = sheet(3, 3, (x, y) => {
    vec3(3.0 * x - 1.0, 3.0 * y - 1.0, if 0.0 < x < 1.0 and 0.0 < y < 1.0 { 0.0 } else { -2.0 })
  })

  (mesh, hover) = each((sheet(1, 1, (x, y) => vec3(x, y, 0.0)), 0.1), (slab, 0.0))
  parting = line([(0.5, 0.0), (0.5, 1.0)]).map(at => at + vec3(0.0, 0.0, hover))
  groom = Groom {
    mesh,
    guides: [guide(0.4999, 0.4, vec3(0.2, 0.0, 0.1)), guide(0.5001, 0.4, vec3(-0.2, 0.0, 0.1))],
    partings: [parting],
  }

  for strand in grown(groom, 500).filter(strand => root(strand).z == 0.0) {
    expect guide_numbers(strand) == [Int(root(strand).x > 0.5)]
  }
}
