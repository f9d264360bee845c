// Cuts the tip off a curve.
import ./curve { Curve }
import ./problem { is_fraction }

// Each strand is cut to `max_length`, and then loses a random share of up to `ragged` of what's
// left.
pub data Trim { max_length: F64 = F64.infinity(), ragged: F64 = 0.0 }

internal fn Trim.is_valid(self) -> Bool { @max_length > 0.0 and is_fraction(@ragged) }

// `luck` is at least 0 and less than 1.
internal fn Trim.apply(self, edit curve: Curve, luck: F64) {
  claim identical(curve.root, old curve.root)

  full_length = curve.length()
  var left = min(full_length, @max_length) * (1.0 - @ragged * luck)
  if left >= full_length { return }

  // Without this slack, rounding could leave a last segment whose two ends are the same point.
  slack = left * 1e-12
  for i in 0..curve.segments.size {
    length = curve.segments[i].length
    if left <= length + slack {
      curve.segments[i].length = min(left, length)
      curve.segments.truncate(i + 1)
      return
    }

    left -= length
  }
}
