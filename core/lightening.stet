// Chooses the points of a strand that a distant view needs.
import ./geometry/vector { Vector }
import ./keeping_out/keeping_out { Keeper }

// A segment's end is only looked for to within one part in this many of the points that it spans.
// Each try goes over all of them, so finding it exactly would be slow for a very fine strand.
const precision = 32

// A full strand that's rooted on `triangle`. With a keeper, no shortcut may go in.
pub data Lightening { points: [Vector], tolerance: F64, triangle: Int, keeper: read Keeper? }

// Whether `lighter` has only points of `full`, in order and with both ends, and each that's left
// out is within the tolerance of the segment that skips it.
pub spec fn is_lighter(lighter: [Vector], full: [Vector], tolerance: F64) -> Bool {
  any numbers: List<Size> { is_lighter_by(numbers, lighter, full, tolerance) }
}

spec fn is_lighter_by(numbers: [Size], lighter: [Vector], full: [Vector], tolerance: F64) -> Bool {
  numbers.size == lighter.size
    and numbers.size >= 2
    and numbers[0] == 0
    and numbers[numbers.size - 1] == full.size - 1
    and every k, number in numbers { number < full.size and identical(lighter[k], full[number]) }
    and every k in 1..numbers.size {
      numbers[k - 1] < numbers[k] and skips_only_near(full, numbers[k - 1], numbers[k], tolerance)
    }
}

spec fn skips_only_near(points: [Vector], start: Int, end: Int, tolerance: F64) -> Bool {
  0 <= start < end < points.size
    and every i in start + 1..end { is_near(points[i], points[start], points[end], tolerance) }
}

// Whether some place on a segment is within the tolerance of a point.
spec fn is_near(point: Vector, from: Vector, to: Vector, tolerance: F64) -> Bool {
  any share: F64 {
    0.0 <= share <= 1.0 and ((point - from) - (to - from) * share).length() <= tolerance
  }
}

// They're in a new list, so that the caller doesn't hold the room for all of the points.
pub fn Lightening.kept_points(self) -> List<Vector> {
  require @points.size >= 2

  claim is_lighter(result, @points, @tolerance)
  claim if @keeper is some(keeper) and keeper.lets_all_pass(@points, @triangle) {
    keeper.lets_all_pass(result, @triangle)
  }

  @kept_numbers().map(i => @points[i])
}

// Whether the lighter strand may have a segment from one of these points to the other.
spec fn Lightening.may_join(self, start: Size, end: Size) -> Bool {
  skips_only_near(@points, start, end, @tolerance)
    and if end > start + 1 and @keeper is some(keeper) {
      keeper.lets_pass(@points[start], @points[end], if start == 0 { @triangle } else { none })
    }
}

fn Lightening.kept_numbers(self) -> List<Size> {
  require @points.size >= 2

  claim result.size >= 2 and result[0] == 0 and result[result.size - 1] == @points.size - 1
  claim every k in 1..result.size { @may_join(result[k - 1], result[k]) }

  tip = @points.size - 1
  if @can_skip(0, tip) { return [0, tip] }

  var kept: List<Size> = [0], last: Size = 0
  while last < tip {
    invariant kept.size >= 1 and kept[0] == 0 and kept[kept.size - 1] == last and last <= tip

    // Each segment was checked when its end was chosen, and later ones don't change it.
    invariant every k in 1..kept.size { @may_join(kept[k - 1], kept[k]) }

    last = @far_end(last)
    kept.push(last)
  }

  kept
}

// Finds a point far along to which the strand can go straight from `start`. The stride doubles
// until that fails, and is then halved. Trying each point in turn, or splitting the strand at its
// worst point, can take time that grows with the square of its size.
fn Lightening.far_end(self, start: Size) -> Size {
  require start + 1 < @points.size

  claim @may_join(start, result)

  var reached = start + 1, missed = @points.size
  while missed - reached > max(1, (reached - start) / precision) {
    invariant @may_join(start, reached) and missed <= @points.size

    end = if missed == @points.size {
      min(2 * reached - start, missed - 1)
    } else {
      (reached + missed) / 2
    }

    if @can_skip(start, end) { reached = end } else { missed = end }
  }

  reached
}

fn Lightening.can_skip(self, start: Size, end: Size) -> Bool {
  is_straight(@points, start, end, @tolerance) and not @goes_in(start, end)
}

fn Lightening.goes_in(self, start: Size, end: Size) -> Bool {
  @keeper is some(keeper)
    and keeper.is_entered_between(
      @points[start],
      @points[end],
      if start == 0 { @triangle } else { none },
    )
}

// Whether the points between two others are within the tolerance of the segment that joins those.
fn is_straight(points: [Vector], start: Size, end: Size, tolerance: F64) -> Bool {
  require start < end < points.size

  claim if result { skips_only_near(points, start, end, tolerance) }

  (from, step) = (points[start], points[end] - points[start])
  per_square = 1.0 / step.length_squared()
  for i in start + 1..end {
    offset = points[i] - from
    along = offset.dot(step) * per_square

    // It's NaN if the segment's ends are in the same place.
    share = if along > 0.0 { min(along, 1.0) } else { 0.0 }
    if not ((offset - step * share).length() <= tolerance) { return false }
  }

  true
}
