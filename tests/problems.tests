// How a problem reads when it's shown.
import fur { Curl, Groom, Mesh, Trim }
import ./support/grooms { lawn }
import ./support/meshes { square }
import ./support/places { line, up }
import ./support/strands { grown }

fn complaint(groom: Groom) -> Text {
  _ = grown(groom, 1000) catch problem { return "{problem}" }
  panic("the groom was accepted")
}

test "a problem says what's wrong, and where" {
  expect complaint(Groom { ..lawn(), guides: lawn().guides + [[up]] })
    == "guide 1 needs two different points, and coordinates within 1e60 of 0"
  expect complaint(Groom { ..lawn(), partings: [line([(0.5, 0.0), (0.5, 1.0)])] })
    == "guide 0 is rooted on a parting, and leans to neither side"
  expect complaint(lawn([
    :curl(Curl { radius: 0.05, pitch: 0.4 }),
    :trim(Trim { max_length: 0.0 }),
  ])) == "layer 1 has a setting that's out of range"
  expect complaint(Groom { mesh: Mesh { ..square(1), triangles: [[0, 1, 2]] }, guides: [] })
    == "no guide reaches a root on triangle 0: add one, or set unguided_length"
}
