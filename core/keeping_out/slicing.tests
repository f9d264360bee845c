import vectors { vec3 }
import ../../tests/support/places { Tick }
import ../geometry/triangle { map_three }

test "each place on a triangle is in a slice's box" (
  at: [(i8, i8, i8); 3],
  count: Tick,
  across: Tick,
  along: Tick,
) {
  corners = map_three(at, ((x, y, z)) => vec3(F64(x), F64(y), F64(z)))
  if area_vector(corners) == Vector.zero() { return }
  place = corners[0].mix(corners[1], F64(across) / 24.0).mix(corners[2], F64(along) / 24.0)
  expect slice_boxes(corners, count + 1).any(box => box.expand(1e-12).contains_point(place))
}

test "only long, slanting triangles are sliced, and only so often in all" {
  (origin, far, aside) = (Vector.zero(), vec3(1.0, 1.0, 1.0), vec3(1e-9, 0.0, 0.0))
  stout = [origin, vec3(1.0, 0.0, 0.0), far]
  upright = [origin, aside, vec3(0.0, 0.0, 1.0)]
  expect slice_counts([stout, upright, [origin, aside, far]]) == [1, 1, 256]
  expect slice_counts(List.filled(10_000, [origin, aside, far])).sum() <= 510_000
}
