// Measures a curl from a curve's shape alone, given how much of the curve goes into each turn.
//
// That's how the layers find a curl that was drawn into the guides. It's also how keeping out sees
// the widest curl, which has to be as the last layer left it.
import ../geometry/vector { Vector, level }
import ./ruler { Ruler }

// A curve that shows a curl.
pub type Coil { ruler: read Ruler, pub readonly turn_length: F64 }

// Takes the first of these curls that shows. Less than a turn, or a turn of under three segments,
// doesn't look like a curl.
pub fn Coil.find(ruler: Ruler, turn_lengths: [F64]) -> Coil? {
  (shortest, longest) = (3.0 * ruler.first_length(), ruler.length())
  Coil { ruler, turn_length: try turn_lengths.first_where(length => shortest <= length <= longest) }
}

fn Coil.point(self, distance: F64) -> Vector { @ruler.bearing_at(distance).point }

// The way that the curve is heading at a distance along it, leaving its curl aside.
pub fn Coil.axis(self, distance: F64) -> Vector {
  start = max(min(distance - @turn_length / 2.0, @ruler.length() - @turn_length), 0.0)
  (@point(start + @turn_length) - @point(start)).normalize_or_zero()
}

// From the curve straight to its axis, which is halfway between points half a turn apart.
pub fn Coil.spoke(self, distance: F64) -> Vector {
  ahead = distance + @turn_length / 2.0
  opposite = @point(if ahead <= @ruler.length() { ahead } else { ahead - @turn_length })
  level(opposite - @point(distance), @axis(distance)) / 2.0
}
