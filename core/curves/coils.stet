// Finds the axis around which a curled strand winds, so that the curl can be turned as a whole.
import ../geometry/vector { Vector, level }
import ./curve { Curve }

// A curve that has `turn_length` of strand in each turn of its curl. That's 0 if it has none.
pub type Coil { points: List<Vector>, distances: List<F64>, pub readonly turn_length: F64 }

// It takes the first of these curls that shows.
pub fn Coil.new(curve: Curve, turn_lengths: [F64]) -> Coil {
  var distances: List<F64> = [0.0]
  for i, segment in curve.segments { distances.push(distances[i] + segment.length) }

  // Less than a turn, or a turn of under three segments, doesn't look like a curl.
  (shortest, longest) = (3.0 * curve.segments[0].length, curve.length())
  turn_length = turn_lengths.first_where(length => shortest <= length <= longest) else 0.0
  Coil { points: curve.points(), distances, turn_length }
}

fn Coil.length(self) -> F64 { @distances[@distances.size - 1] }

// Where the segment that covers a distance along the curve starts.
fn Coil.index(self, distance: F64) -> Int {
  @distances[1..@distances.size - 1].partition_point(end => end <= distance)
}

fn Coil.point(self, distance: F64) -> Vector {
  i = @index(distance)
  @points[i] + (@points[i + 1] - @points[i]).normalize_or_zero() * (distance - @distances[i])
}

// The way that the curve is heading at a distance along it, leaving its curl aside.
pub fn Coil.axis(self, distance: F64) -> Vector {
  if @turn_length == 0.0 {
    i = @index(distance)
    return (@points[i + 1] - @points[i]).normalize_or_zero()
  }

  start = max(min(distance - @turn_length / 2.0, @length() - @turn_length), 0.0)
  (@point(start + @turn_length) - @point(start)).normalize_or_zero()
}

// From the curve straight to its axis, which is halfway between points half a turn apart.
pub fn Coil.spoke(self, distance: F64) -> Vector {
  ahead = distance + @turn_length / 2.0
  opposite = @point(if ahead <= @length() { ahead } else { ahead - @turn_length })
  level(opposite - @point(distance), @axis(distance)) / 2.0
}
