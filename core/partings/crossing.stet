// Finds whether two steps in one triangle cross.
import vectors { Vec2 }
import ../geometry/vector { Vector }
import ../surface/walk { Step }

// Steps that come this close, as a fraction of their triangle, count as touching. It's far more
// than rounding can add up to, so no way slips through a joint in a parting.
const margin = 1e-12

// Where a way crosses a parting. It's at the fraction `along` of one of the parting's steps.
pub data Crossing { parting: Int, step: Int, along: F64, direction: Int }

pub fn Crossing.reversed(self) -> Crossing { Crossing { ..self, direction: -@direction } }

// Returns 1 if `cut` crosses `step` from its right to its left, -1 if it crosses the other way, and
// 0 if it doesn't cross.
pub fn direction_across(step: Step, cut: Step) -> Int {
  if touch(step, cut) {
    Int(is_left_of(step, cut.to)) - Int(is_left_of(step, cut.from))
  } else {
    0
  }
}

// The fraction of `cut` at which it crosses `step`.
pub fn fraction_across(step: Step, cut: Step) -> F64 {
  (first, last) = (leftness(step, cut.from), leftness(step, cut.to))
  first / (first - last)
}

fn is_left_of(step: Step, point: Vector) -> Bool { leftness(step, point) > 0.0 }

fn leftness(step: Step, point: Vector) -> F64 {
  (step.to - step.from).xy().cross((point - step.from).xy())
}

// Two of a spot's three weights serve as coordinates in its triangle.
pub fn touch(first: Step, second: Step) -> Bool {
  (a, b, c, d) = (first.from.xy(), first.to.xy(), second.from.xy(), second.to.xy())
  box_gap = a.min(b).max(c.min(d)) - a.max(b).min(c.max(d))
  box_gap.x <= margin and box_gap.y <= margin and straddles(a, b, c, d) and straddles(c, d, a, b)
}

// Whether the segment from `c` to `d` meets the endless line through `a` and `b`.
fn straddles(a: Vec2<F64>, b: Vec2<F64>, c: Vec2<F64>, d: Vec2<F64>) -> Bool {
  (side_of_c, side_of_d) = ((b - a).cross(c - a), (b - a).cross(d - a))
  min(side_of_c, side_of_d) <= margin and max(side_of_c, side_of_d) >= -margin
}
