// Finds the wedges into which partings cut the surface around a site.
import math { tau }
import ./ground { Ground }
import ./surface { Vector }
import ./walk { Site }

// Directions that are within this many radians of each other count as one.
const same_angle = 1e-4

// The directions in which partings leave a circle around a site. They're unit vectors along the
// surface. There's one at an end, two along a line or at a corner, and more where partings meet.
pub fn spokes(ground: Ground, site: Site, radius: F64) -> List<Vector> {
  var found = List<Vector>()
  for (from, to) in ground.lines_within(site, radius) {
    for (inner, outer) in [(from, to), (to, from)] {
      if (outer - site.position).length() <= radius { continue }
      direction = site.level(outer - inner).normalize() else continue
      if found.all(other => (other - direction).length() > same_angle) { found.push(direction) }
    }
  }

  found
}

// The direction halfway from one of the edges to the next on its left.
pub fn bisector(site: Site, edge: Vector, edges: [Vector]) -> Vector {
  left = site.normal.cross(edge)
  angles = edges
    .filter(other => other != edge)
    .map(other => other.dot(left).atan2(other.dot(edge)).floor_mod(tau))
  half = (angles.min() else tau) / 2.0
  edge * half.cos() + left * half.sin()
}
