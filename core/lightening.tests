import vectors { vec3 }
import ../tests/support/places { line }

fn kept_numbers(points: [Vector], tolerance: F64) -> List<Size> {
  Lightening { points, tolerance, triangle: 0, keeper: none }.kept_numbers()
}

test "a point that's exactly the tolerance away is left out" {
  peak = line([(0.0, 0.0), (1.0, 0.25), (2.0, 0.0)])
  expect kept_numbers(peak, 0.25) == [0, 2]
  expect kept_numbers(peak, 0.2499) == [0, 1, 2]
}

test "a point beyond either end of a segment is measured from that end" {
  overshoot = line([(0.0, 0.0), (each(-0.5, 1.5), 0.0), (1.0, 0.0)])
  expect kept_numbers(overshoot, 0.51) == [0, 2]
  expect kept_numbers(overshoot, 0.49) == [0, 1, 2]
}

test "a strand that ends at its root keeps both ends" {
  there_and_back = line([(0.0, 0.0), (0.5, 0.0), (1.0, 0.0), (0.5, 0.0), (0.0, 0.0)])
  expect kept_numbers(there_and_back, 0.1) == [0, 2, 4]
  expect kept_numbers(there_and_back, 1.0) == [0, 4]
}

test "points in the same place are left out" {
  expect kept_numbers(List.filled(each(2, 3, 9), vec3(1.0, 2.0, 3.0)), 1e-300).size == 2
}

test "a corner is found wherever it is" {
  corner = each(1..40)
  bent = List.filled_by(41, i => vec3(F64(min(i, corner)), F64(max(i - corner, 0)), 0.0))
  expect kept_numbers(bent, 0.01) == [0, corner, 40]
}

test "a corner of a very fine strand costs only a few points" {
  corner = each(1, 1000, 12_345, 19_999)
  bent = List.filled_by(20_001, i => vec3(F64(min(i, corner)), F64(max(i - corner, 0)), 0.0))
  kept = kept_numbers(bent, 0.01)
  expect kept.has(corner) and kept.size <= 5
}

test "a long zigzag keeps every point, and soon" {
  zigzag = List.filled_by(200_000, i => vec3(F64(i), F64(i % 2), 0.0))
  expect kept_numbers(zigzag, 0.1).size == zigzag.size
}
