// Winds a curve into a helix around its own path.
import math { tau }
import ../curves/curve { is_only_bent }
import ../geometry/vector { tilted }
import ../problem { is_length }
import ./hair { Hair }
import ./windings { unwound }

// Both are in the mesh's units. `pitch` is how far the helix advances in one turn. Each turn needs
// six or more segments to look round.
pub data Curl { radius: F64, pitch: F64 }

internal fn Curl.is_valid(self) -> Bool {
  (@radius == 0.0 or is_length(@radius)) and is_length(@pitch)
}

// How much of a strand goes into one turn.
internal fn Curl.turn_length(self) -> F64 { (tau * @radius).hypot(@pitch) }

// `phase` is the fraction of a turn at which the helix starts.
internal fn Curl.apply(self, edit hair: Hair, phase: F64) {
  claim is_only_bent(old hair.curve, hair.curve) and identical(hair.influences, old hair.influences)

  if hair.windings is none and @radius > 0.0 { hair.windings = unwound(hair.curve) }

  turn_length = @turn_length()
  var axis = hair.curve.segments[0].direction, distance = 0.0
  var side = axis.unit_perpendicular() else panic("a direction isn't zero")
  for i, edit segment in hair.curve.segments {
    side = tilted(side, axis, segment.direction)
    axis = segment.direction
    middle = distance + segment.length / 2.0
    distance += segment.length

    // The helix opens over its first half turn, so that the strand leaves the skin as it was
    // combed.
    opening = min(2.0 * middle / turn_length, 1.0)
    angle = tau * (phase + middle.floor_mod(turn_length) / turn_length)
    around = side * angle.cos() + axis.cross(side) * angle.sin()
    segment.aim(axis * (@pitch / turn_length) + around * (opening * tau * @radius / turn_length))
    if edit hair.windings is some(windings) { windings[i].sway += segment.direction - axis }
  }
}
