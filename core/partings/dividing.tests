import ../../demo/shapes { ball, sheet }
import ../../tests/support/meshes { square, tube, with_hole }
import ../../tests/support/places { line, turn }
import ../surface/surface { Mesh }
import ./tracing { traced }

fn is_divided(mesh: Mesh, parting: List<Vector>) -> Bool {
  skin = Surface.new(mesh)
  divides(skin, traced(skin, [parting])[0])
}

fn ring(radius: F64, z: F64) -> List<Vector> {
  List.filled_by(
    9,
    i => vec3(radius * turn(F64(i) / 8.0).cos(), radius * turn(F64(i) / 8.0).sin(), z),
  )
}

test "a parting divides the ground if it runs from border to border, or is a ring" {
  mesh = square(each(1, 4, 5))
  expect is_divided(mesh, line([(0.5, 0.0), (0.5, 0.5), (0.5, 1.0)]))
  expect is_divided(mesh, line([(-1.0, 0.1), (2.0, 0.7)]))
  expect is_divided(mesh, line([(0.6, 0.1), (0.9, 0.1), (0.9, 0.4), (0.6, 0.1)]))
  expect not is_divided(mesh, line([(0.5, 0.0), (0.5, each(0.01, 0.999))]))
  expect not is_divided(mesh, line([(0.6, 0.1), (0.9, 0.1), (0.9, 0.4), (0.6, 0.11)]))
}

test "a parting that ends at a hole doesn't divide the ground, and one that goes through does" {
  pond = with_hole(square(5), p => 0.4 < p.x < 0.6 and 0.4 < p.y < 0.6)
  expect not is_divided(pond, line([(0.5, 0.0), (0.5, each(0.4, 0.5))]))
  expect is_divided(pond, line([(0.5, 0.0), (0.5, 1.0)]))
}

test "a ring divides a ball or a tube, but not a doughnut, and a line along a tube doesn't" {
  expect is_divided(ball(each(12, 13)), ring(1.0, 0.0))
  expect is_divided(tube(16), ring(1.0, each(1.0, 0.9)))
  expect not is_divided(tube(16), [vec3(1.0, 0.0, 0.0), vec3(1.0, 0.0, 2.0)])

  doughnut = sheet(16, 8, (around, over) => {
    radius = 1.0 + 0.4 * turn(over).cos()
    vec3(radius * turn(around).cos(), radius * turn(around).sin(), 0.4 * turn(over).sin())
  })

  expect not is_divided(doughnut, ring(1.4, 0.0))
}
