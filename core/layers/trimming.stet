// Cuts the tip off a curve.
import ../curves/curve { Curve }
import ../problem { is_fraction }
import ./hair { Hair }

// Each strand is cut to `max_length`, and then loses a random share of up to `ragged` of what's
// left.
pub data Trim { max_length: F64 = F64.infinity(), ragged: F64 = 0.0 }

internal fn Trim.is_valid(self) -> Bool { @max_length > 0.0 and is_fraction(@ragged) }

// What a trim leaves of a strand's segments. It depends on their lengths and not their directions.
internal spec fn Trim.leaves(self, lengths: [F64], luck: F64) -> [F64] {
  kept = min(lengths.sum(), @max_length) * (1.0 - @ragged * luck)
  if kept >= lengths.sum() { lengths } else { cut_from(lengths, 0, kept, kept * 1e-12) }
}

spec fn cut_from(lengths: [F64], i: Int, left: F64, slack: F64) -> [F64] {
  decreases lengths.size - i

  if not (0 <= i < lengths.size) { return lengths }
  if left <= lengths[i] + slack { return lengths[..i] + [min(left, lengths[i])] }
  cut_from(lengths, i + 1, left - lengths[i], slack)
}

// `luck` is at least 0 and less than 1.
internal fn Trim.apply(self, edit hair: Hair, luck: F64) {
  @cut(edit hair.curve, luck)
  if edit hair.windings is some(windings) { windings.truncate(hair.curve.segments.size) }
}

fn Trim.cut(self, edit curve: Curve, luck: F64) {
  claim identical(curve.root, old curve.root)
  claim identical(curve.lengths(), @leaves((old curve).lengths(), luck))

  full_length = curve.length()
  var left = min(full_length, @max_length) * (1.0 - @ragged * luck)
  if left >= full_length { return }

  // Without this slack, rounding could leave a last segment whose two ends are the same point.
  slack = left * 1e-12
  for i in 0..curve.segments.size {
    invariant identical(cut_from(curve.lengths(), i, left, slack), @leaves(curve.lengths(), luck))

    length = curve.segments[i].length
    if left <= length + slack {
      curve.segments[i].length = min(left, length)
      curve.segments.truncate(i + 1)
      return
    }

    left -= length
  }
}
