// Guides that are rooted on a parting as it's drawn, which a curved mesh's facets then move.
import fur { Groom, Mesh, Vector }
import math { pi }
import vectors { vec3 }
import ../demo/shapes { ball, sheet }
import ./support/grooms { guide }
import ./support/meshes { split_octahedron, with_hole }
import ./support/places { Tick, line, turn }
import ./support/strands { grown, guide_numbers, root }

// A great circle of the unit ball, in the plane that's square to `across`.
data Ring { start: Vector, across: Vector }

fn Ring.at(self, angle: F64) -> Vector {
  @start * angle.cos() + @start.cross(@across) * angle.sin()
}

fn Ring.parting(self, first: F64, points: Int) -> List<Vector> {
  List.filled_by(points + 1, k => @at(first + turn(F64(k) / F64(points))))
}

// It's rooted `aside` from the ring, and its tip is `lean` from it.
fn Ring.lock(self, angle: F64, lean: F64, aside: F64 = 0.0) -> List<Vector> {
  [@at(angle) * aside.cos() + @across * aside.sin(), @at(angle) * 1.1 + @across * lean]
}

// Each strand that's clear of the ring follows just the guide for its side.
fn Ring.expect_sides(self, groom: Groom, count: Size, behind: Int, ahead: Int) {
  for strand in grown(groom, count) {
    aside = root(strand).dot(@across)
    if aside.abs() <= 0.02 { continue }
    expect guide_numbers(strand) == [if aside < 0.0 { behind } else { ahead }]
  }
}

fn turned_ring() -> Ring {
  Ring { start: vec3(0.0, -1.0, 0.0), across: vec3(0.3.cos(), 0.0, -(0.3.sin())) }
}

test "a pair of guides on a ball's parting take the sides toward which they lean" {
  ring = turned_ring()
  groom = Groom {
    mesh: split_octahedron(each(3, 5)),
    guides: [ring.lock(1.5, -0.3), ring.lock(1.5, 0.3)],
    partings: [ring.parting(0.1, 6)],
  }

  ring.expect_sides(groom, 2000, 0, 1)
}

test "guides that are rooted beside the parting keep their sides, though they lean over it" {
  ring = turned_ring()
  groom = Groom {
    mesh: split_octahedron(5),
    guides: [ring.lock(1.5, -0.3, 0.02), ring.lock(1.5, 0.3, -0.02)],
    partings: [ring.parting(0.1, each(6, 3))],
  }

  ring.expect_sides(groom, 2000, 1, 0)
}

test "on flat ground, a guide that's barely beside a parting keeps its side" {
  // The second is the top of a slab, whose sloping sides tilt its normals.
  slab = sheet(3, 3, (x, y) => {
    vec3(3.0 * x - 1.0, 3.0 * y - 1.0, if 0.0 < x < 1.0 and 0.0 < y < 1.0 { 0.0 } else { -2.0 })
  })

  (mesh, hover) = each((sheet(1, 1, (x, y) => vec3(x, y, 0.0)), 0.1), (slab, 0.0))
  parting = line([(0.5, 0.0), (0.5, 1.0)]).map(at => at + vec3(0.0, 0.0, hover))
  groom = Groom {
    mesh,
    guides: [guide(0.4999, 0.4, vec3(0.2, 0.0, 0.1)), guide(0.5001, 0.4, vec3(-0.2, 0.0, 0.1))],
    partings: [parting],
  }

  for strand in grown(groom, 500).filter(strand => root(strand).z == 0.0) {
    expect guide_numbers(strand) == [Int(root(strand).x > 0.5)]
  }
}

type Head = coarse | fine | globe | lumpy

fn Head.mesh(self) -> Mesh {
  match self {
    :coarse => split_octahedron(3)
    :fine => split_octahedron(4)
    :globe => ball(17)
    :lumpy => {
      // Its vertices are slid over the ball, so that no two triangles are alike.
      var mesh = split_octahedron(4)
      for edit at in mesh.vertices {
        slid = at + vec3((91.0 * at.y).sin(), (73.0 * at.z).sin(), (57.0 * at.x).sin()) * 0.02
        at = slid / slid.length()
      }

      mesh
    }
  }
}

// A ring, and a place on it for guides.
data Layout { head: Head, tilt: Tick, spin: Tick, more_points: Tick, place: Tick }

fn Layout.ring(self) -> Ring {
  (tilt, spin) = (0.3 + F64(@tilt) * 0.13, 0.2 + F64(@spin) * 0.26)
  across = vec3(tilt.sin() * spin.cos(), tilt.sin() * spin.sin(), tilt.cos())
  Ring { start: vec3(-spin.sin(), spin.cos(), 0.0), across }
}

fn Layout.angle(self) -> F64 { 0.5 + F64(@place) * 0.26 }

fn Layout.groom(self, guides: List<List<Vector>>) -> Groom {
  parting = @ring().parting(0.1, 4 + @more_points * @more_points / 6)
  Groom { mesh: @head.mesh(), guides, partings: [parting] }
}

test "on any head, a guide on the drawn parting takes the side toward which it leans" (
  layout: Layout,
  lean: Tick,
) {
  (ring, aside) = (layout.ring(), 0.01 + F64(lean) / 50.0)
  groom = layout.groom([ring.lock(layout.angle(), -aside), ring.lock(layout.angle(), aside)])
  ring.expect_sides(groom, 30, 0, 1)
}

test "where partings cross on any head, each guide takes the wedge toward which it leans" (
  layout: Layout,
  skew: Tick,
) {
  (first, angle, between) = (layout.ring(), layout.angle(), 0.6 + F64(skew) * 0.08)
  (crown, along) = (first.at(angle), first.at(angle + pi / 2.0))
  second = Ring { start: crown, across: first.across * between.cos() + along * between.sin() }
  leans = [(-1.0, -1.0), (1.0, -1.0), (-1.0, 1.0), (1.0, 1.0)].map(((a, b)) => {
    (first.across * a + second.across * b).normalize_or_zero()
  })

  var groom = layout.groom(leans.map(lean => copy [crown, crown * 1.1 + lean * 0.3][..]))
  groom.partings.push(second.parting(0.4, 5))
  for strand in grown(groom, 30) {
    (a, b) = (root(strand).dot(first.across), root(strand).dot(second.across))
    if min(a.abs(), b.abs()) <= 0.02 { continue }
    expect guide_numbers(strand) == [Int(a > 0.0) + 2 * Int(b > 0.0)]
  }
}

test "a guide that lands beside a head's parting, and leans to neither side, stays where it lands" (
  layout: Layout,
  is_ahead: Bool,
  along: Tick,
) {
  // It's as near as it can be, if the facets aren't to move the parting past it.
  (ring, side) = (layout.ring(), if is_ahead { 1.0 } else { -1.0 })
  start = ring.lock(layout.angle(), 0.0, side * 0.01)[0]
  tip = start * 1.1 + ring.at(layout.angle() + pi / 2.0) * (F64(along) / 50.0)
  groom = layout.groom([[start, tip], ring.lock(layout.angle(), -side, -0.3 * side)])
  ring.expect_sides(groom, 30, Int(is_ahead), Int(not is_ahead))
}

test "recombing a guide on a head's parting, within its side, changes only those that record it" (
  layout: Layout,
  is_ahead: Bool,
) {
  (ring, angle, side) = (layout.ring(), layout.angle(), if is_ahead { 1.0 } else { -1.0 })
  others = [-0.6, -0.2, 0.2, 0.6].map(along => ring.lock(angle + along, side, 0.7 * side))
  var groom = layout.groom([ring.lock(angle, 0.1 * side)] + others)
  groom.unguided_length = 0.1
  before = grown(groom, 40)
  groom.guides[0][1] = ring.lock(angle + 0.3, 0.4 * side)[1]
  for strand in grown(groom, 40) {
    if not guide_numbers(before[strand.rank]).has(0) { expect strand == before[strand.rank] }
  }
}

test "so does recombing one at the crown, where the parting ends or turns a corner" (
  layout: Layout,
  has_corner: Bool,
  pick: u8,
) {
  (ring, angle) = (layout.ring(), layout.angle())
  (crown, along) = (ring.at(angle), ring.at(angle + pi / 2.0))

  // Each lean is how far along the ring and across it. The corner turns across.
  sides = if has_corner {
    [((-1.0, 0.4), (-0.4, 1.0)), ((-1.0, -0.4), (0.4, 1.0)), ((1.0, 0.0), (0.0, -1.0))]
  } else {
    [((-1.0, 0.4), (1.0, 0.4)), ((-1.0, -0.4), (1.0, -0.4)), ((0.3, 0.0), (0.2, 0.0))]
  }

  (first, second) = sides[Int(pick) % 3]
  tips = [first, second].map(((a, b)) => crown * 1.1 + (along * a + ring.across * b) * 0.2)
  others = [-0.6, -0.2, 0.2, 0.6].map(aside => ring.lock(angle + 0.6, 0.1, aside))
  var groom = layout.groom([[crown, tips[0]]] + others)
  groom.partings = [[ring.at(angle - 1.0), crown]]
  if has_corner { groom.partings[0].push(ring.lock(angle, 0.0, 1.0)[0]) }
  groom.unguided_length = 0.1
  before = grown(groom, 100)
  groom.guides[0][1] = tips[1]
  for strand in grown(groom, 100) {
    if not guide_numbers(before[strand.rank]).has(0) { expect strand == before[strand.rank] }
  }
}

test "a pair of guides takes its sides along a parting that overhangs a narrow scalp" (
  layout: Layout,
  narrowness: Tick,
) {
  (ring, turned) = (turned_ring(), 0.26 * F64(layout.spin))
  squeeze = 0.3 * F64(narrowness) / 24.0
  var mesh = layout.head.mesh()
  for edit at in mesh.vertices {
    at = vec3(
      at.x * turned.cos() - at.y * turned.sin(),
      at.x * turned.sin() + at.y * turned.cos(),
      at.z,
    )
    at -= ring.across * (at.dot(ring.across) * squeeze)
  }

  // Longer spans can be laid beyond the leeway, as README.md says.
  (spans, angle) = (5 + layout.more_points / 6, 0.6 + F64(layout.place) * 0.08)
  groom = Groom {
    mesh: with_hole(mesh, at => at.dot(ring.at(pi / 2.0)) < 0.3),
    guides: [ring.lock(angle, -0.3), ring.lock(angle, 0.3)],
    partings: [List.filled_by(spans + 1, k => ring.at(pi * F64(k) / F64(spans)))],
    unguided_length: 0.1,
  }

  // The parting can cut a scrap off the jagged rim.
  for strand in grown(groom, 40).filter(strand => root(strand).dot(ring.at(pi / 2.0)) > 0.5) {
    aside = root(strand).dot(ring.across)
    if aside.abs() > 0.04 { expect guide_numbers(strand) == [Int(aside > 0.0)] }
  }
}
