import vectors { vec3 }

fn point(at: (i8, i8, i8)) -> Vector { vec3(F64(at.0), F64(at.1), F64(at.2)) }

test "it visits the points that sorting them all would" (
  at: [(i8, i8, i8)],
  from: (i8, i8, i8),
  limit: u8,
) {
  points = at.map(point)
  center = point(from)
  in_order = List.filled_by(points.size, i => i).sorted_by(i => (points[i] - center).length())

  var visited = List<Int>()
  Nearby.new(points).search(center, i => {
    visited.push(i)
    F64(limit)
  })

  // The first is visited before any limit is known.
  expect visited
    == in_order.filter(i => i == in_order[0] or (points[i] - center).length() <= F64(limit))
}
