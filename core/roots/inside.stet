// Why a root stays inside its triangle, though each step toward it rounds. This file is only here
// for its proofs.
import ../geometry/vector { Vector }

// Whether weights are those of a place in their triangle, to within `slack`.
pub spec fn is_inside(weights: Vector, slack: F64) -> Bool {
  -slack <= weights.x <= 1.0 + slack
    and -slack <= weights.y <= 1.0 + slack
    and -slack <= weights.z <= 1.0 + slack
    and (weights.x + weights.y + weights.z - 1.0).abs() <= slack
}

// The same, with the slack that this many mixes can use up.
pub spec fn is_inside_after(weights: Vector, mixes: Int) -> Bool {
  opaque
  0 <= mixes <= 200 and is_inside(weights, F64(mixes) * 2.5e-14)
}

pub proof fn mixing_stays_inside(a: Vector, b: Vector, t: F64, mixes: Int) {
  require mixes < 200, is_inside_after(a, mixes), is_inside_after(b, mixes), 0.0 <= t <= 1.0

  claim is_inside_after(a.mix(b, t), mixes + 1)

  one_mix(a, b, t, F64(mixes) * 2.5e-14)
  prove F64(mixes) * 2.5e-14 + 2e-14 <= F64(mixes + 1) * 2.5e-14
}

proof fn one_mix(a: Vector, b: Vector, t: F64, slack: F64) {
  require 0.0 <= slack <= 1e-9, is_inside(a, slack), is_inside(b, slack), 0.0 <= t <= 1.0

  claim is_inside(a.mix(b, t), slack + 2e-14)
}

pub proof fn the_middle_stays_inside(a: Vector, b: Vector, mixes: Int) {
  require mixes < 200, is_inside_after(a, mixes), is_inside_after(b, mixes)

  claim is_inside_after((a + b) / 2.0, mixes + 1)

  prove is_inside((a + b) / 2.0, F64(mixes) * 2.5e-14 + 2e-14)
  prove F64(mixes) * 2.5e-14 + 2e-14 <= F64(mixes + 1) * 2.5e-14
}

pub proof fn all_stay_inside(corners: [Vector], mixes: Int, more: Int) {
  require mixes <= more <= 200, every corner in corners { is_inside_after(corner, mixes) }

  claim every corner in corners { is_inside_after(corner, more) } by {
    stays_inside(corner, mixes, more)
  }
}

pub proof fn stays_inside(weights: Vector, mixes: Int, more: Int) {
  require mixes <= more <= 200, is_inside_after(weights, mixes)

  claim is_inside_after(weights, more)

  if mixes < more { prove F64(mixes) * 2.5e-14 <= F64(more) * 2.5e-14 }
}

pub proof fn the_crossing_is_between(here: F64, there: F64) {
  require min(here, there) < 0.0 < max(here, there), here.abs() <= 1e20, there.abs() <= 1e20

  claim 0.0 <= here / (here - there) <= 1.0
}

// How often a run of pixels can be halved.
pub spec fn log2(size: Int) -> Int {
  claim result >= 0
  decreases max(size, 0)

  if size <= 1 { 0 } else { 1 + log2((size + 1) / 2) }
}

pub proof fn log2_rises(small: Int, large: Int) {
  require small <= large

  claim log2(small) <= log2(large)
}

pub proof fn log2_is_small(size: Int, bits: Int) {
  require 0 <= bits, size <= 1 << bits

  claim log2(size) <= bits
}
