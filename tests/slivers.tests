// A polygon that has three corners in a line is often split so that they make a triangle.
import fur { Groom, Mesh, Vector }
import vectors { vec3 }
import ./support/grooms { guide }
import ./support/meshes { square }
import ./support/places { Tick, is_near, line, on_square, up }
import ./support/strands { grown, guide_numbers, reach, root }

// Turns the ground into a slope, on which rounding gives a sliver some area.
fn on_slope(at: Vector) -> Vector {
  vec3(0.36, 0.48, -0.8) * at.x + vec3(-0.8, 0.6, 0.0) * at.y + vec3(0.48, 0.64, 0.6) * at.z
}

test "a sliver doesn't tilt the grass on a slope, even if a guide is rooted on it" {
  x = each(0.1, 0.3, 0.7)
  corners = line([(0.0, 0.0), (x, 0.0), (1.0, 0.0), (1.0, 1.0), (0.0, 1.0), (x, -1.0)])
  groom = Groom {
    mesh: Mesh {
      vertices: corners.map(on_slope),
      triangles: [[0, 1, 2], [0, 2, 3], [0, 3, 4], [1, 0, 5], [2, 1, 5]],
    },
    guides: [guide(0.6, each(0.6, 0.0)).map(on_slope)],
  }

  for strand in grown(groom, 100) { expect is_near(reach(strand), on_slope(up * 0.2)) }
}

test "a parting isn't swung aside where it overhangs a sliver" {
  groom = Groom {
    mesh: Mesh {
      vertices: line([(-1.0, 0.0), (0.3, 0.0), (1.0, 0.0), (1.0, 1.0), (-1.0, 1.0)]),
      triangles: [[0, 1, 2], [0, 2, 3], [0, 3, 4]],
    },
    guides: [guide(-0.9, 0.9), guide(0.9, 0.1)],
    partings: [line([(-0.9, -0.9), (1.0, 1.0)])],
  }

  for strand in grown(groom, 200) {
    expect guide_numbers(strand) == [Int(root(strand).x > root(strand).y)]
  }
}

// A place on one edge of one triangle.
data Split { triangle: u8, edge: Int where 0 <= it <= 2, along: Tick, is_outside: Bool }

// Adds a vertex on an edge, and a sliver that keeps the mesh whole. The surface doesn't change.
fn split(edit mesh: Mesh, at: Split) {
  triangle = Int(at.triangle) % mesh.triangles.size
  corners = mesh.triangles[triangle]
  (a, b, c) = (corners[at.edge], corners[(at.edge + 1) % 3], corners[(at.edge + 2) % 3])
  added = mesh.vertices.size
  mesh.vertices.push(mesh.vertices[a].mix(mesh.vertices[b], 0.26 + 0.02 * F64(at.along)))

  is_shared =
    mesh.triangles.any(other => any k in 0..3 { other[k] == b and other[(k + 1) % 3] == a })
  if at.is_outside and not is_shared {
    mesh.triangles.push([a, added, b])
  } else {
    mesh.triangles[triangle] = [a, added, c]
    mesh.triangles.extend([[added, b, c], [a, b, added]])
  }
}

// Where a modeling program put the ground, and how exactly it saved the coordinates.
data Pose { tilt: Tick, spin: Tick, is_single_precision: Bool }

fn Pose.place(self, at: Vector) -> Vector {
  (tilt, spin) = (0.1 + 0.26 * F64(@tilt), 0.2 + 0.26 * F64(@spin))
  y = at.y * tilt.cos() - at.z * tilt.sin()
  z = at.y * tilt.sin() + at.z * tilt.cos()
  placed = vec3(at.x * spin.cos() - y * spin.sin(), at.x * spin.sin() + y * spin.cos(), z) + 0.7
  if @is_single_precision { placed.to_f32().to_f64() } else { placed }
}

test "flat ground grows the same coat however it's split into triangles, and however it's turned" (
  splits: [Split; 5],
  pose: Pose,
  places: [Tick; 2],
  ends: (Tick, Tick),
) {
  var mesh = square(each(1, 2))
  for at in splits { split(edit mesh, at) }

  // The guides are on edges, and the parting overhangs the border at both ends.
  roots = [on_square(0, places[0]), on_square(24, places[1])]
  leans = [vec3(-0.1, 0.05, 0.1), vec3(0.1, 0.02, 0.2)]
  (near, far) = (0.2 + 0.025 * F64(ends.0), 0.8 - 0.025 * F64(ends.1))
  groom = Groom {
    mesh: Mesh { ..mesh, vertices: mesh.vertices.map(at => pose.place(at)) },
    guides: [0, 1].map(i => [roots[i], roots[i] + leans[i]].map(at => pose.place(at))),
    partings: [[-0.5, 1.5].map(y => pose.place(vec3(near + (far - near) * y, y, 0.0)))],
  }

  for strand in grown(groom, 40) {
    [a, b, c] = mesh.triangles[strand.triangle]
    weights = strand.barycentric
    at = mesh.vertices[a] * weights.x + mesh.vertices[b] * weights.y + mesh.vertices[c] * weights.z
    aside = at.x - near - (far - near) * at.y
    if aside.abs() < 1e-4 { continue }  // Rounding the coordinates may have moved the parting.

    side = Int(aside > 0.0)
    expect guide_numbers(strand) == [side]
    expect is_near(reach(strand), pose.place(leans[side]) - pose.place(Vector.zero()), 1e-4)
  }
}

test "a guide reaches over an edge that's split at one place from both of its sides" {
  // The two new vertices are joined, so four triangles run along each half of the diagonal.
  groom = Groom {
    mesh: Mesh {
      vertices: line([(0.0, 0.0), (1.0, 0.0), (0.0, 1.0), (1.0, 1.0), (0.5, 0.5), (0.5, 0.5)]),
      triangles: [[3, 4, 1], [4, 0, 1], [3, 5, 0], [3, 0, 4], [0, 5, 2], [5, 3, 2]],
    },
    guides: [guide(0.9, 0.1)],
  }

  for strand in grown(groom, 100) { expect guide_numbers(strand) == [0] }
}
