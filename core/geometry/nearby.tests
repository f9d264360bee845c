import vectors { vec3 }

fn point(at: (i8, i8, i8)) -> Vector { vec3(F64(at.0), F64(at.1), F64(at.2)) }

test "it gives the points in the order that sorting them all would" (
  at: [(i8, i8, i8)],
  from: (i8, i8, i8),
  limit: u8,
) {
  points = at.map(point)
  center = point(from)
  in_order = List.filled_by(points.size, i => i).sorted_by(i => (points[i] - center).length())

  nearby = Nearby.new(points)
  var queue = nearby.around(center), taken = List<Int>()
  while queue.next(F64(limit)) is some(i) { taken.push(i) }
  expect taken == in_order.filter(i => (points[i] - center).length() <= F64(limit))

  // Without the limit, it goes on from there.
  while queue.next() is some(i) { taken.push(i) }
  expect taken == in_order
}

test "a point at the center is within a limit of 0" {
  nearby = Nearby.new([point((1, 0, 0)), point((1, 2, 3)), point((1, 2, 3))])
  var queue = nearby.around(point((1, 2, 3)))
  expect queue.next(0.0) == some(1) and queue.next(0.0) == some(2) and queue.next(0.0) is none
}
