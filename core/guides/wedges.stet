// Finds the wedges into which partings cut the surface around a site.
import math { tau }
import ../geometry/vector { Vector, level }
import ../partings/ground { Ground }
import ../surface/walk { Site }

// Directions that are within this many radians of each other count as one.
const same_angle = 1e-4

// A parting that leaves a circle around a site. `exit` points from the site to where it leaves, and
// `heading` along it from there. Both are unit vectors along the surface.
pub data Spoke { exit: Vector, heading: Vector }

// There's one at an end, two along a line or at a corner, and more where partings meet.
pub fn spokes(ground: Ground, site: Site, radius: F64) -> List<Spoke> {
  var found = List<Spoke>()
  for line in ground.lines_within(site, radius) {
    for (inner, outer) in [(line.from, line.to), (line.to, line.from)] {
      if (outer - site.position).length() <= radius { continue }
      along = (outer - inner).normalize() else continue
      foot = (inner - site.position) - along * (inner - site.position).dot(along)
      exit = foot + along * max(radius * radius - foot.length_squared(), 0.0).sqrt()
      heading = level(along, site.normal).normalize() else continue
      if found.any(other => (other.heading - heading).length() <= same_angle) { continue }
      found.push(Spoke { exit: level(exit, site.normal).normalize_or_zero(), heading })
    }
  }

  found
}

// The direction halfway from one of the edges to the next on its left.
pub fn bisector(site: Site, edge: Vector, edges: [Vector]) -> Vector {
  half = (edges.map(other => angle_to(site, edge, other)).min() else tau) / 2.0
  edge * half.cos() + site.normal.cross(edge) * half.sin()
}

pub fn next_on_right(site: Site, edge: Vector, edges: [Vector]) -> Vector {
  edges.min_by(other => angle_to(site, other, edge)) else edge
}

// How far one direction has to turn left to reach another. It's a whole turn back to itself.
fn angle_to(site: Site, from: Vector, to: Vector) -> F64 {
  if from == to {
    tau
  } else {
    to.dot(site.normal.cross(from)).atan2(to.dot(from)).floor_mod(tau)
  }
}
