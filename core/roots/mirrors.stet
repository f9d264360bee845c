// Finds triangles that are back to back. A guide or a parting could land on either of them, so the
// coat would be wrong.
import ../surface/surface { Surface }
import ./density { Patch }

// Returns the first triangle that has an earlier one's corners and faces the other way. A pair is
// let off if it has no area, or if the density is zero all over both.
pub fn first_mirror(surface: Surface, patches: [Patch]) -> Int? {
  var is_lit = List.filled(surface.triangles.size, false)
  for patch in patches {
    if patch.mass(surface) > 0.0 { is_lit[patch.triangle] = true }
  }

  // For each set of corners in order, whether any triangle that has them is lit.
  var seen = Map<[Int; 3], Bool>()
  for triangle, corners in surface.triangles {
    if surface.area(triangle) == 0.0 { continue }
    [a, b, c] = lowest_first(corners)
    if seen.get([a, c, b]) is some(is_other_lit) and (is_other_lit or is_lit[triangle]) {
      return triangle
    }

    edit is_any_lit = seen.get_or_insert([a, b, c], false)
    is_any_lit = is_any_lit or is_lit[triangle]
  }

  none
}

fn lowest_first(corners: [Int; 3]) -> [Int; 3] {
  [a, b, c] = corners
  if a < min(b, c) { [a, b, c] } else if b < c { [b, c, a] } else { [c, a, b] }
}
