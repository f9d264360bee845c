// Poles and cones of long, thin triangles, at any tilt.
import fur { Groom, Mesh, Vector }
import vectors { vec3 }
import ../core/keeping_out/barriers { Barriers }
import ../core/surface/surface { Surface }
import ../demo/shapes { sheet }
import ./support/going_in_model { tried }
import ./support/grooms { guide, kept_out }
import ./support/meshes { panel }
import ./support/places { Tick, turn, up }

// It's 4 long, and its radius goes from 0.3 at the foot to anything less at the top.
type Pole { tilt: (i8, i8, i8), sides: Int where 2 <= it <= 8, narrowing: Tick, is_obstacle: Bool }

// A place that's `height` outside it. The others are fractions of the way around and along.
fn Pole.place(self, around: F64, along: F64, height: F64 = 0.0) -> Vector {
  axis = (vec3(F64(@tilt.0), F64(@tilt.1), F64(@tilt.2)) + up / 2.0).normalize_or_zero()
  side = axis.unit_perpendicular() else panic("the axis isn't zero")
  radius = 0.3 * (1.0 - along * F64(@narrowing) / 24.0) + height
  axis * (4.0 * along)
    + (side * turn(around).cos() + axis.cross(side) * turn(around).sin()) * radius
}

fn Pole.mesh(self) -> Mesh {
  sheet(1 << @sides, 1, (around, along) => @place(around, along))
}

fn Pole.barriers(self) -> Barriers {
  if not @is_obstacle { return Barriers.new(Surface.new(@mesh()), []) }
  ground = panel(up * -9.0, vec3(1.0, 0.0, 0.0), vec3(0.0, 1.0, 0.0))
  Barriers.new(Surface.new(ground), [@mesh()])
}

test "only a few triangles are looked at for a point beside a pole" (pole: Pole) {
  barriers = pole.barriers()
  var looks = 0
  for i in 0..50 {
    point = pole.place(0.618 * F64(i), F64(i) / 70.0, 0.01)
    _ = barriers.nearest(point, 0.01, _ => {
      looks += 1
      false
    })
  }

  expect looks / 50 <= 30
}

test "every part of a long triangle is found" (pole: Pole, around: u8, along: Tick) {
  (mesh, barriers) = (pole.mesh(), pole.barriers())
  corners = mesh.triangles[Int(around) % (mesh.triangles.size / 2) * 2]
  [a, b, c] = corners.map(vertex => mesh.vertices[vertex]) else panic("there are three")
  normal = (b - a).cross(c - a).normalize_or_zero()

  // These run from end to end, just inside both long edges and between them.
  for across in [0.001, 0.4, 0.999] {
    place = a.mix(b, across).mix(c, (F64(along) + 0.01) / 24.5)
    contact = barriers.nearest(place + normal * 1e-6, 1.001e-6, _ => true)
    expect contact is some(found) and (found.place - place).length() < 1e-9
    expect barriers.entry(place + normal * 1e-6, place - normal * 1e-6, none) is not none
  }
}

test "strands stay out of a tilted pole, whether they grow on it or beside it" {
  pole = Pole { tilt: (1, 1, 1), sides: each(5, 8), narrowing: each(0, 24), is_obstacle: false }
  groom = if each(false, true) {
    comb = [pole.place(0.0, 0.5), pole.place(0.0, 0.5, 0.1), pole.place(0.1, 0.5, -0.05)]
    kept_out(Groom { mesh: pole.mesh(), guides: [comb], segments: 24, unguided_length: 0.1 })
  } else {
    ground = panel(vec3(0.7, 0.7, 0.0), vec3(1.0, 0.0, 0.0), vec3(0.0, 1.0, 0.0))
    kept_out(Groom { mesh: ground, guides: [guide(1.0, 1.0, up * 2.0)], segments: 24 }, [
      pole.mesh(),
    ])
  }

  trial = tried(groom, 40)
  expect trial.before.any(strand => trial.scene.is_entered_by(strand))
  trial.expect_gap()
}
