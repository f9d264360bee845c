import fur { Density, Groom, Mesh, Vector }
import vectors { vec3 }
import extra/space { angle_between }
import ../core/surface/surface { Edge, Surface }
import ../demo/shapes { ball, sheet }
import ./support/grooms { guide }
import ./support/meshes { square, with_hole }
import ./support/places { is_near, line, turn, up }
import ./support/strands { grown, guide_numbers, reach, root }

const lean: Vector = vec3(0.1, 0.05, 0.1)

fn is_in_pond(point: Vector) -> Bool { 0.25 < point.x < 0.75 and 0.25 < point.y < 0.75 }

test "a guide reaches around a hole, and keeps its direction" {
  groom = Groom {
    mesh: with_hole(square(each(4, 16)), is_in_pond),
    guides: [guide(0.1, 0.5, lean)],
  }

  for strand in grown(groom, 500) { expect is_near(reach(strand), lean) }
}

test "a hole is no way past a parting" {
  groom = Groom {
    mesh: with_hole(square(8), is_in_pond),
    guides: [guide(0.2, 0.5), guide(0.8, 0.5)],
    partings: [line([(0.5, 0.0), (0.5, 1.0)])],
  }

  for strand in grown(groom, 500) {
    expect guide_numbers(strand) == [if root(strand).x < 0.5 { 0 } else { 1 }]
  }
}

test "every fold of a zigzag parting follows the guide on its own side" {
  zigzag = List.filled_by(11, i => vec3(if i % 2 == 0 { 0.4 } else { 0.6 }, F64(i) / 10.0, 0.0))
  groom = Groom {
    mesh: square(each(1, 10)),
    guides: [guide(0.3, 0.1), guide(0.7, 0.9)],
    partings: [zigzag],
  }

  for strand in grown(groom, 1000) {
    parting_x = 0.6 - 0.2 * ((root(strand).y * 10.0).floor_mod(2.0) - 1.0).abs()
    expect guide_numbers(strand) == [if root(strand).x < parting_x { 0 } else { 1 }]
  }
}

test "a detour doesn't go around the end of a parting" {
  groom = Groom {
    mesh: square(4),
    guides: [guide(0.4, 0.2)],
    partings: [line([(0.5, 0.0), (0.5, 0.5)])],
    unguided_length: 0.1,
  }

  for strand in grown(groom, 500) {
    at = root(strand)
    is_behind = at.x > 0.5 and at.y - 0.2 < 3.0 * (at.x - 0.4)
    expect strand.guides.is_empty() == is_behind
  }
}

test "a short parting on the rim of a thin fold is heeded" {
  hairpin = sheet(20, 10, (x, y) => vec3((1.0 - 2.0 * x).abs(), y, x * 0.02))
  groom = Groom {
    mesh: hairpin,
    guides: [[vec3(0.2, 0.5, 0.008), vec3(0.2, 0.5, -0.1)]],
    partings: [[vec3(0.0, 0.2, 0.01), vec3(0.0, 0.8, 0.01)]],
    unguided_length: 0.1,
  }

  for strand in grown(groom, 500) {
    if root(strand).z < 0.01 { expect guide_numbers(strand) == [0] }
    if root(strand).z > 0.01 and 0.3 < root(strand).y < 0.7 { expect strand.guides == [] }
  }
}

// A thin tube that winds nearly twice around the z axis.
fn on_coil(along: F64, around: F64) -> Vector {
  (angle, radius) = (12.0 * along, 1.0 + 0.1 * turn(around).cos())
  vec3(radius * angle.cos(), radius * angle.sin(), 0.1 * turn(around).sin() + along)
}

fn combed_along_coil(along: F64) -> List<Vector> {
  [on_coil(along, 0.0), on_coil(along + 0.002, 0.0)]
}

test "one guide reaches the whole of a coiled tail" {
  groom = Groom { mesh: sheet(120, 10, on_coil), guides: [combed_along_coil(0.0)] }
  for strand in grown(groom, 1000) { expect guide_numbers(strand) == [0] }
}

test "a dozen guides comb a coiled tail along its length, on every side" {
  guides = List.filled_by(12, i => combed_along_coil((F64(i) + 0.5) / 12.0))
  for strand in grown(Groom { mesh: sheet(120, 10, on_coil), guides }, 1000) {
    expect angle_between(reach(strand), up.cross(root(strand))).to_degrees() < 35.0
  }
}

test "a guide doesn't jump to a separate piece" {
  islands = with_hole(square(5), point => 0.4 < point.x < 0.6)
  for strand in grown(Groom { mesh: islands, guides: [guide(0.4, 0.5), guide(1.0, 1.0)] }, 200) {
    expect guide_numbers(strand) == [if root(strand).x < 0.5 { 0 } else { 1 }]
  }
}

test "a short cut around a tall fin doesn't get past a parting along its crest" {
  height = each(0.5, 2.0, 10.0)
  fin = sheet(10, 10, (x, y) => vec3(x, y, if x == 0.5 and 0.35 < y < 0.65 { height } else { 0.0 }))
  groom = Groom {
    mesh: fin,
    guides: [guide(0.3, 0.5)],
    density: :per_vertex(fin.vertices.map(at => if at.x > 0.65 { 1.0 } else { 0.0 })),
    partings: [[vec3(0.5, 0.4, height), vec3(0.5, 0.6, height)]],
    unguided_length: 0.1,
  }

  behind = grown(groom, 300).filter(strand => root(strand).x > 0.7 and 0.45 < root(strand).y < 0.55)
  expect behind.size > 10 and behind.all(strand => strand.guides == [])

  // Without the parting, the same strands are reached.
  expect grown(Groom { ..groom, partings: [] }, 300).all(strand => guide_numbers(strand) == [0])
}

test "a guide reaches all of its own side of a parting that bends through a pond" {
  // From the south, the straight way to the first guide crosses the parting on land, and comes back
  // over the water.
  groom = Groom {
    mesh: with_hole(square(10), point => 0.4 < point.x < 0.6 and 0.4 < point.y < 0.6),
    guides: [guide(0.45, 0.95), guide(0.1, 0.5)],
    partings: [line([(0.3, 0.0), (0.7, 0.3), (0.3, 0.7), (0.3, 1.0)])],
  }

  for strand in grown(groom, 500) {
    at = root(strand)
    parting_x = if at.y < 0.3 { 0.3 + at.y * 4.0 / 3.0 } else { max(1.0 - at.y, 0.3) }
    expect guide_numbers(strand) == [Int(at.x < parting_x)]
  }
}

test "a parting between two holes isn't passed by going around its end" {
  // The holes are long, so that the straight way is broken on both sides of the parting.
  groom = Groom {
    mesh: with_hole(square(10), p => 0.1 < p.y < 0.9 and (0.2 < p.x < 0.4 or 0.6 < p.x < 0.8)),
    guides: [guide(0.1, 0.5)],
    partings: [line([(0.5, 0.0), (0.5, 0.8)])],
    unguided_length: 0.1,
  }

  behind = grown(groom, 500).filter(strand => root(strand).x > 0.5 and root(strand).y < 0.8)
  expect behind.size > 100 and behind.all(strand => strand.guides == [])
}

test "a parting that cuts off a headland doesn't part the mainland behind it" {
  // From the south, the straight way to the guide runs over the sea, and lands on the headland.
  groom = Groom {
    mesh: with_hole(square(5), p => p.x > 0.2 and 0.2 < p.y < 0.6),
    guides: [guide(0.9, 0.95), guide(0.95, 0.62)],
    partings: [line([(0.5, 0.6), (1.0, 0.9)])],
  }

  for strand in grown(groom, 300) {
    at = root(strand)
    expect guide_numbers(strand) == [Int(0.5 < at.y < 0.3 + 0.6 * at.x)]
  }
}

test "a guide reaches into a spike on the jagged rim of a bald patch" {
  scalp = with_hole(ball(30), at => at.z < 0.5)
  narrow = Mesh { ..scalp, vertices: scalp.vertices.map(at => at * vec3(0.6, 1.0, 1.0)) }
  groom = Groom {
    mesh: with_hole(narrow, at => (at - vec3(0.0, 0.3233, 0.9463)).length() < 0.17),
    guides: [[vec3(0.23, -0.33, 0.86), vec3(0.3, -0.4, 1.0)]],
  }

  for strand in grown(groom, 2000) { expect guide_numbers(strand) == [0] }
}

test "a guide reaches every triangle that's joined to its own, however jagged the rim" (
  is_kept: [Bool; 60],
  seed: Int,
) {
  // Hair grows only on a patch of the rim, whose triangles are far smaller than the relays'
  // spacing.
  fine = square(50)
  is_in_patch = fine.vertices.map(at => 0.39 < at.x < 0.61 and at.y < 0.07)
  var mesh = Mesh { ..fine, triangles: [] }, tried = 0
  for corners in fine.triangles {
    is_at_risk = corners.all(vertex => is_in_patch[vertex])
    if not is_at_risk or is_kept[tried] != (tried % 3 != 0) { mesh.triangles.push(corners) }
    tried += Int(is_at_risk)
  }

  skin = Surface.new(mesh)
  var is_joined = List.filled(mesh.triangles.size, false)
  var ahead: List<Int> = [mesh.triangles.size - 1]
  while ahead.pop() is some(triangle) {
    if replace(edit is_joined[triangle], true) { continue }
    ahead += [0, 1, 2].filter_map(index => skin.twin(Edge { triangle, index })?.triangle)
  }

  density: Density = :per_vertex(is_in_patch.map(is_lit => F64(Int(is_lit))))
  groom = Groom { mesh, guides: [guide(0.9, 0.9)], density, seed, unguided_length: 0.1 }
  for strand in grown(groom, 100) {
    expect strand.guides.is_empty() != is_joined[strand.triangle]
  }
}
