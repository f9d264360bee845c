const east: Vector = vec3(1.0, 0.0, 0.0)
const up: Vector = vec3(0.0, 0.0, 1.0)

fn curve(points: [Vector]) -> Curve { Curve.through(points) else panic("the points differ") }

test "a curve gives back its points, without repeats" {
  bent = curve([east, east, east + up * 3.0, east * 2.0 + up * 3.0])
  expect bent.points() == [east, east + up * 3.0, east * 2.0 + up * 3.0]
  expect bent.length() == 4.0
  expect Curve.through([]) is none and Curve.through([up, up]) is none
}

test "a tape carries straight on beyond both ends" {
  bent = curve([east, east + up, east * 2.0 + up])
  var tape = bent.tape()
  expect tape.advance_to(-1.0) == east - up
  expect tape.advance_to(1.5) == east * 1.5 + up
  expect tape.advance_to(4.0) == east * 4.0 + up
}

test "directions are taken at even distances, however the points were spaced" {
  expect curve([east, east + up * 3.0, east * 2.0 + up * 3.0]).even_directions(4)
    == [up, up, up, east]
  expect curve([east, up + east, east]).even_directions(1) == [up]
}

test "a segment that's aimed along a tiny or a huge vector keeps a unit direction" {
  var segment = Segment { direction: east, length: 1.0 }
  segment.aim(up * each(3.7535663909368754e-157, 1e-320, 1e300))
  expect segment.direction == up
}
