// A polygon that has three corners in a line is often split so that they make a triangle.
import fur { Groom, Mesh, Vector }
import vectors { vec3 }
import ../core/meshes { is_near }
import ./helpers { grown, guide, guide_numbers, line, reach, root, up }

// Turns the ground into a slope, on which rounding gives a sliver some area.
fn on_slope(at: Vector) -> Vector {
  vec3(0.36, 0.48, -0.8) * at.x + vec3(-0.8, 0.6, 0.0) * at.y + vec3(0.48, 0.64, 0.6) * at.z
}

test "a sliver doesn't tilt the grass on a slope, even if a guide is rooted on it" {
  x = each(0.1, 0.3, 0.7)
  corners = line([(0.0, 0.0), (x, 0.0), (1.0, 0.0), (1.0, 1.0), (0.0, 1.0), (x, -1.0)])
  groom = Groom {
    mesh: Mesh {
      vertices: corners.map(on_slope),
      triangles: [[0, 1, 2], [0, 2, 3], [0, 3, 4], [1, 0, 5], [2, 1, 5]],
    },
    guides: [guide(0.6, each(0.6, 0.0)).map(on_slope)],
  }

  for strand in grown(groom, 100) { expect is_near(reach(strand), on_slope(up * 0.2)) }
}

test "a parting isn't swung aside where it overhangs a sliver" {
  groom = Groom {
    mesh: Mesh {
      vertices: line([(-1.0, 0.0), (0.3, 0.0), (1.0, 0.0), (1.0, 1.0), (-1.0, 1.0)]),
      triangles: [[0, 1, 2], [0, 2, 3], [0, 3, 4]],
    },
    guides: [guide(-0.9, 0.9), guide(0.9, 0.1)],
    partings: [line([(-0.9, -0.9), (1.0, 1.0)])],
  }

  for strand in grown(groom, 200) {
    expect guide_numbers(strand) == [Int(root(strand).x > root(strand).y)]
  }
}
