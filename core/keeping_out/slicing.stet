// Covers triangles with boxes that fit them closely.
//
// The box around a long, slanting triangle is mostly empty, and overlaps its neighbors' boxes. So
// such a triangle is sliced across, and each slice gets a box of its own.
import extra/space { Bounds }
import ../geometry/triangle { area_vector, longest_first }
import ../geometry/vector { Vector }

// A slice's box is about this many times as thick as its triangle is wide.
const looseness = 1.5

// These bound the time and the memory that slicing takes. Fewer slices only make searches slower.
const max_slices = 256.0
const max_extra_slices = 500_000.0

// How many slices to make of each triangle. They all have to have area.
pub fn slice_counts(triangles: [[Vector; 3]]) -> List<Size> {
  extras = triangles.map(corners => wanted_slices(corners) - 1.0)
  share = min(max_extra_slices / extras.sum(), 1.0)
  extras.map(extra => 1 + Size((extra * share).to_int() else panic("it has area")))
}

fn wanted_slices(corners: [Vector; 3]) -> F64 {
  [a, b, _] = longest_first(corners)
  width = 2.0 * area_vector(corners).length() / (b - a).length()

  // The box around an edge that runs along an axis is thin, however long it is.
  size = (b - a).abs()
  thickness = max(min(size.x, size.y), min(max(size.x, size.y), size.z))
  (thickness / (looseness * width)).floor().clamp(1.0, max_slices)
}

// The boxes around `count` slices of a triangle. Rounding can leave a little of it outside them.
pub fn slice_boxes(corners: [Vector; 3], count: Size) -> List<Bounds<F64>> {
  [a, b, apex] = longest_first(corners)

  // Each cut runs square from the longest edge to one of the others. The apex is over its `foot`.
  foot = (apex - a).dot(b - a) / (b - a).length_squared()
  cuts = List.filled_by(count + 1, i => {
    along = F64(i) / F64(count)
    far = if along < foot {
      a.mix(apex, along / foot)
    } else if along > foot {
      b.mix(apex, (1.0 - along) / (1.0 - foot))
    } else {
      apex
    }

    Bounds.from_points([a.mix(b, along), far])
  })

  var boxes = List.filled_by(count, i => cuts[i].union(cuts[i + 1]))
  edit at_apex = boxes[(foot * F64(count)).to_int_clamped(0, count - 1)]
  at_apex = at_apex.expand_to_point(apex)
  boxes
}
