// Chooses the points of a strand that a distant view needs.
import ./keeping_out { Keeper }
import ./surface { Vector }

// A segment's end is only looked for to within one part in this many of the points that it spans.
// Each try goes over all of them, so finding it exactly would be slow for a very fine strand.
const precision = 32

// A full strand that's rooted on `triangle`. With a keeper, no shortcut may go in.
pub data Lightening { points: [Vector], tolerance: F64, triangle: Int, keeper: read Keeper? }

// Returns the numbers of the points to keep, in order. The first and the last are among them.
pub fn Lightening.kept_numbers(self) -> List<Size> {
  require @points.size >= 2

  tip = @points.size - 1
  if @can_skip(0, tip) { return [0, tip] }

  var kept: List<Size> = [0], last: Size = 0
  while last < tip {
    last = @far_end(last)
    kept.push(last)
  }

  kept
}

// Finds a point far along to which the strand can go straight from `start`. The stride doubles
// until that fails, and is then halved. Trying each point in turn, or splitting the strand at its
// worst point, can take time that grows with the square of its size.
fn Lightening.far_end(self, start: Size) -> Size {
  var reached = start + 1, missed = @points.size
  while missed - reached > max(1, (reached - start) / precision) {
    end = if missed == @points.size {
      min(2 * reached - start, missed - 1)
    } else {
      (reached + missed) / 2
    }

    if @can_skip(start, end) { reached = end } else { missed = end }
  }

  reached
}

fn Lightening.can_skip(self, start: Size, end: Size) -> Bool {
  is_straight(@points, start, end, @tolerance) and not @goes_in(start, end)
}

fn Lightening.goes_in(self, start: Size, end: Size) -> Bool {
  @keeper is some(keeper)
    and keeper.is_entered_between(
      @points[start],
      @points[end],
      if start == 0 { @triangle } else { none },
    )
}

// Whether the points between two others are within the tolerance of the segment that joins those.
fn is_straight(points: [Vector], start: Size, end: Size, tolerance: F64) -> Bool {
  (from, step) = (points[start], points[end] - points[start])
  per_square = 1.0 / step.length_squared()
  for i in start + 1..end {
    offset = points[i] - from
    along = offset.dot(step) * per_square

    // It's NaN if the segment's ends are in the same place.
    share = if along > 0.0 { min(along, 1.0) } else { 0.0 }
    if not ((offset - step * share).length() <= tolerance) { return false }
  }

  true
}
