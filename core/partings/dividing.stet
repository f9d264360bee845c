// Finds whether a parting divides the surface, so that there's no way around it.
import vectors { vec3 }
import ../geometry/triangle { on_edge }
import ../geometry/vector { Vector }
import ../surface/surface { Edge, Surface }
import ../surface/walk { Step }
import ./crossing { direction_across }
import ./tracing { Trace }

// The search goes from a hub in each triangle to a door in each edge. Both are off center, where no
// parting is likely to have a joint.
const hub: Vector = vec3(0.2718, 0.3142, 0.414)
const door = 0.4142135

// It does if it has no loose end, and every round trip crosses it as often in one direction as in
// the other. One from a border to a hole doesn't, and nor does one ring around a handle.
pub fn divides(surface: Surface, parting: Trace) -> Bool {
  if parting.has_loose_end { return false }

  steps = parting.steps()
  cuts = steps.group_by(step => step.triangle)

  // Each hub's side is the sum of the crossings on the way there, and all ways have to agree.
  var sides = List<Int?>.filled(surface.triangles.size, none), ahead = List<(Int, Int)>()
  for first in steps {
    if sides[first.triangle] is not none { continue }
    sides[first.triangle] = 0
    ahead.push((first.triangle, 0))
    while ahead.pop() is some((triangle, side)) {
      for index in 0..3 {
        edge = Edge { triangle, index }
        twin = surface.twin(edge) else continue
        along = if triangle < twin.triangle { door } else { 1.0 - door }
        beyond = side + crossings(cuts, edge, along) - crossings(cuts, twin, 1.0 - along)
        if sides[twin.triangle] is some(known) {
          if known != beyond { return false }
        } else {
          sides[twin.triangle] = beyond
          ahead.push((twin.triangle, beyond))
        }
      }
    }
  }

  true
}

// Adds up the crossings from a triangle's hub to a place on its edge.
fn crossings(cuts: Map<Int, List<Step>>, edge: Edge, along: F64) -> Int {
  here = cuts.get(edge.triangle) else return 0
  step = Step { triangle: edge.triangle, from: hub, to: on_edge(edge.index, along) }
  here.sum(cut => direction_across(step, cut))
}
