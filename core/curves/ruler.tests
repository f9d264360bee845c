import vectors { vec3 }
import ../../tests/support/places { Tick, is_near, up }

const east: Vector = vec3(1.0, 0.0, 0.0)

fn through(points: [Vector]) -> Curve { Curve.through(points) else panic("the points differ") }

test "a ruler carries straight on beyond both ends" {
  ruler = Ruler.new(through([east, east + up, east * 2.0 + up]))
  var segment = 0
  expect ruler.point_at(-1.0, edit segment) == east - up
  expect ruler.point_at(1.5, edit segment) == east * 1.5 + up
  expect ruler.point_at(4.0, edit segment) == east * 4.0 + up
}

test "at a joint, the bearing is that of the next segment" {
  ruler = Ruler.new(through([east, east + up, east * 2.0 + up]))
  expect ruler.bearing_at(1.0) == Bearing { point: east + up, heading: east }
}

test "the segment at a distance is found, however uneven they are" (
  lengths: [Tick; 7],
  at: u8,
  start: u8,
) {
  ends = List.filled_by(8, i => F64(lengths[..i].sum(length => length + 1)))
  ruler = Ruler.new(through(ends.map(end => up * end)))
  distance = F64(at) - 2.0
  var segment = Int(start) % 7
  expect ruler.segment_at(distance, :earlier, segment) == ends[1..7].count(end => end < distance)
  expect ruler.segment_at(distance, :later, segment) == ends[1..7].count(end => end <= distance)
  expect is_near(ruler.point_at(distance, edit segment), up * distance)
}

test "directions are taken at even distances, however the points were spaced" {
  expect even_directions(through([east, east + up * 3.0, east * 2.0 + up * 3.0]), 4)
    == [up, up, up, east]
  expect even_directions(through([east, up + east, east]), 1) == [up]
}
