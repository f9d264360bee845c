// Chooses the points of a strand that a distant view needs.
import ./surface { Vector }

// Returns the numbers of the points to keep, in order. The first and the last are among them.
pub fn kept_numbers(points: [Vector], tolerance: F64) -> List<Size> {
  require points.size >= 2

  tip = points.size - 1
  if is_straight(points, 0, tip, tolerance) { return [0, tip] }

  var kept: List<Size> = [0], last: Size = 0
  while last < tip {
    last = far_end(points, last, tolerance)
    kept.push(last)
  }

  kept
}

// Finds a point far along to which the strand can go straight from `start`. The stride doubles
// until that fails, and is then halved. Trying each point in turn, or splitting the strand at its
// worst point, can take time that grows with the square of its size.
fn far_end(points: [Vector], start: Size, tolerance: F64) -> Size {
  var reached = start + 1, missed = points.size
  while missed - reached > 1 {
    end = if missed == points.size {
      min(2 * reached - start, missed - 1)
    } else {
      (reached + missed) / 2
    }

    if is_straight(points, start, end, tolerance) { reached = end } else { missed = end }
  }

  reached
}

// Whether the points between two others are within the tolerance of the segment that joins those.
fn is_straight(points: [Vector], start: Size, end: Size, tolerance: F64) -> Bool {
  (from, step) = (points[start], points[end] - points[start])
  per_square = 1.0 / step.length_squared()
  for i in start + 1..end {
    offset = points[i] - from
    along = offset.dot(step) * per_square

    // It's NaN if the segment's ends are in the same place.
    share = if along > 0.0 { min(along, 1.0) } else { 0.0 }
    if not ((offset - step * share).length() <= tolerance) { return false }
  }

  true
}
