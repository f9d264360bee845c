// How far rounding can move a strand's points. This file is only here for its proofs.
import ../geometry/vector { Vector }
import ./curve { is_step, is_unit }

// The scales for which the bound is proved. The prover needs fixed ones.
pub spec fn is_ordinary(from: Vector, length: F64) -> Bool {
  from.x.abs() <= 1e3 and from.y.abs() <= 1e3 and from.z.abs() <= 1e3 and 1e-9 <= length <= 1e3
}

// Measuring between two of a strand's points gives the length of their segment.
pub proof fn a_step_measures_its_length(from: Vector, to: Vector, length: F64) {
  claim if is_step(from, to, length) and is_ordinary(from, length) {
    ((to - from).length() - length).abs() <= 1e-10
  }

  prove every direction: Vector {
    if is_unit(direction) and is_ordinary(from, length) {
      (((from + direction * length) - from).length() - length).abs() <= 1e-10
    }
  } by {
    along(from, direction, length)
  }
}

proof fn along(from: Vector, direction: Vector, length: F64) {
  require is_unit(direction), is_ordinary(from, length)

  spec meant = direction * length
  spec measured = (from + meant) - from
  claim (measured.length() - length).abs() <= 1e-10

  prove direction.x.abs() <= 1.01 and direction.y.abs() <= 1.01 and direction.z.abs() <= 1.01

  // The prover needs this for only one axis, but the argument is the same for each.
  on_one_axis(from.x, direction.x, length)
  on_one_axis(from.y, direction.y, length)  // As for x.
  on_one_axis(from.z, direction.z, length)  // As for x.
  on_all_axes(measured, meant, length)
  square_root(measured.length_squared(), length)
}

// Whether the squares of two parts of a segment differ only by rounding.
spec fn squares_agree(measured: F64, meant: F64, length: F64) -> Bool {
  measured.abs() <= 1.02 * length
    and meant.abs() <= 1.02 * length
    and (measured * measured - meant * meant).abs() <= 1e-11 * length
}

proof fn on_one_axis(from: F64, direction: F64, length: F64) {
  require 1e-9 <= length <= 1e3, from.abs() <= 1e3, direction.abs() <= 1.01

  spec meant = direction * length
  spec measured = (from + meant) - from
  claim squares_agree(measured, meant, length)

  prove (measured - meant).abs() <= 1e-12
}

proof fn on_all_axes(measured: Vector, meant: Vector, length: F64) {
  require 1e-9 <= length <= 1e3
  require squares_agree(measured.x, meant.x, length)
  require squares_agree(measured.y, meant.y, length)
  require squares_agree(measured.z, meant.z, length)
  require (meant.length_squared() - length * length).abs() <= 2e-14 * length * length

  claim (measured.length_squared() - length * length).abs() <= 6e-11 * length
}

proof fn square_root(square: F64, length: F64) {
  require 1e-9 <= length <= 1e3, 0.0 <= square <= 1e7
  require (square - length * length).abs() <= 6e-11 * length

  claim (square.sqrt() - length).abs() <= 1e-10
}
