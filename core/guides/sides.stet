// Finds the sides into which partings cut the surface around a site, and directions into each.
import math { tau }
import ../geometry/vector { Vector, level }
import ../partings/ground { Ground }
import ../surface/walk { Site }

// Directions that are within this many radians of each other count as one.
const same_angle = 1e-4

// Two spokes that are over 120 degrees apart count as one line. A direction that's square to either
// then passes over 30 degrees clear of the other, so it still leads well into a side.
const max_line_cosine = -0.5

// A parting that leaves a circle around a site. `exit` points from the site to where it leaves, and
// `heading` along it from there. Both are unit vectors along the surface.
pub data Spoke { exit: Vector, heading: Vector }

// There's one spoke at an end, two along a line or at a corner, and more where partings meet.
pub type Sides { site: Site, spokes: List<Spoke> }

pub fn Sides.around(ground: Ground, site: Site, radius: F64) -> Sides {
  var found = List<Spoke>()
  for line in ground.lines_within(site, radius) {
    for (inner, outer) in [(line.from, line.to), (line.to, line.from)] {
      if (outer - site.position).length() <= radius { continue }
      along = (outer - inner).normalize() else continue
      foot = (inner - site.position) - along * (inner - site.position).dot(along)
      exit = foot + along * max(radius * radius - foot.length_squared(), 0.0).sqrt()
      heading = level(along, site.normal).normalize() else continue
      if found.any(other => (other.heading - heading).length() <= same_angle) { continue }
      found.push(Spoke { exit: level(exit, site.normal).normalize_or_zero(), heading })
    }
  }

  Sides { site, spokes: found }
}

// The side to which a guide leans. Beside an end or a line, it holds the unit vector that's square
// to the parting, on that side.
pub type Side = off_end | beside_end(Vector) | beside_line(Vector) | in_wedge

// `left` is square to the parting. At an end, a guide has to lean by over `min_lean` to be beside
// it.
pub fn Sides.leaned_to(self, lean: Vector, left: Vector, min_lean: F64) -> Side {
  square = if lean.dot(left) > 0.0 { left } else { -left }
  match @spokes {
    [_] => if lean.dot(square) > min_lean { :beside_end(square) } else { :off_end }
    [first, second] if first.heading.dot(second.heading) < max_line_cosine => :beside_line(square)
    else => :in_wedge
  }
}

// The spoke that heads most nearly the way that a guide leans.
pub fn Sides.nearest_spoke(self, lean: Vector) -> Spoke? {
  try @spokes.max_by(spoke => spoke.heading.dot(lean))
}

// Directions into all of the wedges, from a site that's where the spokes meet. The middles come
// first. At an end, the one middle is straight off it.
pub fn Sides.ways_into_wedges(self) -> List<Vector> {
  edges = @spokes.map(spoke => spoke.heading)
  middles = edges.map(edge => bisector(@site, edge, edges))

  // These serve a wedge that a border cuts short.
  diagonals = edges.flat_map(edge => {
    [1.0, -1.0].map(sign => (edge + @site.normal.cross(edge) * sign).normalize_or_zero())
  })

  middles + diagonals
}

// The direction to the middle of the circle's arc on one side of a spoke. It goes by where the
// spokes leave the circle, so the site needn't be on them.
pub fn Sides.way_into_arc(self, spoke: Spoke, is_left: Bool) -> Vector {
  exits = @spokes.map(each => each.exit)
  right_edge = if is_left { spoke.exit } else { next_on_right(@site, spoke.exit, exits) }
  bisector(@site, right_edge, exits)
}

// The direction halfway from one of the edges to the next on its left.
fn bisector(site: Site, edge: Vector, edges: [Vector]) -> Vector {
  half = (edges.map(other => angle_to(site, edge, other)).min() else tau) / 2.0
  edge * half.cos() + site.normal.cross(edge) * half.sin()
}

fn next_on_right(site: Site, edge: Vector, edges: [Vector]) -> Vector {
  edges.min_by(other => angle_to(site, other, edge)) else edge
}

// How far one direction has to turn left to reach another. It's a whole turn back to itself.
fn angle_to(site: Site, from: Vector, to: Vector) -> F64 {
  if from == to {
    tau
  } else {
    to.dot(site.normal.cross(from)).atan2(to.dot(from)).floor_mod(tau)
  }
}
