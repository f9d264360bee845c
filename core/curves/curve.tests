import vectors { vec3 }

const east: Vector = vec3(1.0, 0.0, 0.0)
const up: Vector = vec3(0.0, 0.0, 1.0)

fn curve(points: [Vector]) -> Curve { Curve.through(points) else panic("the points differ") }

test "a curve gives back its points, without repeats" {
  bent = curve([east, east, east + up * 3.0, east * 2.0 + up * 3.0])
  expect bent.points() == [east, east + up * 3.0, east * 2.0 + up * 3.0]
  expect bent.length() == 4.0
  expect Curve.through([]) is none and Curve.through([up, up]) is none
}

test "a segment that's aimed along a tiny or a huge vector keeps a unit direction" {
  var segment = Segment { direction: east, length: 1.0 }
  segment.aim(up * each(3.7535663909368754e-157, 1e-320, 1e300))
  expect segment.direction == up
}
