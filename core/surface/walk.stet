// Finds the straight way over the surface between two spots.
//
// That's the line along which the surface is cut by an upright plane through both of them. It's a
// straight line on flat ground and a great circle on a ball.
import vectors { Vec2, vec2, vec3 }
import ../geometry/triangle { map_three, next_corner, on_edge }
import ../geometry/vector { Vector, tilted }
import ./surface { Edge, Spot, Surface }

// The plane is aimed this far inside each end's triangle, so that it cuts that triangle even if the
// end is on an edge or a corner.
const inset = 1e-9

// A way that's over this many times as long as the gap between its ends doesn't count as straight.
// Half of a circle is 1.57 times as long.
pub const max_bend = 2.0

const max_twist_cosine = 0.866  // This is 30 degrees.

// The part of a way that lies in one triangle. Its ends are given as spots' weights.
pub data Step { triangle: Int, from: Vector, to: Vector }

// One end of a way. It's a spot, with what every walk from there would otherwise work out again.
pub type Site {
  pub readonly spot: Spot,
  pub readonly position: Vector,
  pub readonly normal: Vector,
  // Any unit vector along the surface. Headings at this site are measured from it.
  tangent: Vector,
  // The plane passes through `base + aim`. Adding those would lose the inset to rounding, on a mesh
  // that's far from the origin.
  base: Vector,
  aim: Vector,
}

pub fn Site.new(surface: Surface, spot: Spot) -> Site {
  [base, b, c] = surface.corners(spot.triangle)
  inside = spot.weights.mix(vec3(1.0, 1.0, 1.0) / 3.0, inset)
  aim = (b - base) * inside.y + (c - base) * inside.z
  normal = surface.normal(spot)
  tangent = normal.unit_perpendicular() else panic("a normal isn't zero")
  Site { spot, position: surface.position(spot), normal, tangent, base, aim }
}

pub fn Site.nearest(surface: Surface, point: Vector) -> Site {
  Site.new(surface, surface.nearest_spot(point))
}

pub fn Site.gap(self, other: Site) -> F64 { (other.position - @position).length() }

// The cosine and sine of an angle about a site's normal.
pub type Turn = Vec2<F64>

pub const no_turn: Turn = vec2(1.0, 0.0)

// The surface's own directions at a site: a heading, the direction to its left, and the normal.
pub fn Site.axes(self, heading: Turn) -> [Vector; 3] {
  forward = @tangent * heading.x + @normal.cross(@tangent) * heading.y
  [forward, @normal.cross(forward), @normal]
}

// A heading that's carried along the way without steering arrives rotated by `turn`.
pub data Way { length: F64, turn: Turn }

pub fn Way.reversed(self) -> Way { Way { ..self, turn: vec2(@turn.x, -@turn.y) } }

pub fn Way.followed_by(self, next: Way) -> Way {
  Way { length: @length + next.length, turn: @turn.rotate(next.turn) }
}

pub type Outcome =
  | arrived(Way)
  // The caller refused a step.
  | stopped
  // The way ran off a border, came back to its start or grew too long.
  | lost

// What a way does where it runs off a border. It may leap to where the plane next meets the
// surface.
pub type AtBorder = stop | leap

// Offers each step of the way to `may_take` in turn, with the way's length at its end, apart from
// any that's past `max_length`.
pub fn walk(
  surface: Surface,
  start: Site,
  goal: Site,
  max_length: F64,
  may_take: fn(Step, F64) -> Bool,
  at_border: AtBorder = :stop,
) -> Outcome {
  left = plane_normal(start, goal)
  var triangle = start.spot.triangle, from = start.spot.weights
  var position = start.position, length = 0.0, normal = start.normal, tangent = start.tangent
  var landed_at = 0.0
  while triangle != goal.spot.triangle {
    corners = surface.corners(triangle)
    offsets = map_three(corners, corner => start.offset(corner, left))

    // The exit depends only on which side each vertex is on. Neighbors agree about that whatever
    // the rounding, so a way can't slip between them.
    index = [0, 1, 2].find_where(k => offsets[k] < 0.0 and offsets[next_corner(k)] >= 0.0)
      else return :lost
    next = next_corner(index)
    along = offsets[index] / (offsets[index] - offsets[next])
    exit = corners[index].mix(corners[next], along)
    length += (exit - position).length()
    if length > max_length { return :lost }
    if not may_take(Step { triangle, from, to: on_edge(index, along) }, length) { return :stopped }

    vertices = surface.triangles[triangle]
    smooth =
      surface.vertex_normals[vertices[index]].mix(surface.vertex_normals[vertices[next]], along)
    if smooth.normalize() is some(next_normal) {
      (tangent, normal) = (tilted(tangent, normal, next_normal), next_normal)
    }

    if surface.twin(Edge { triangle, index }) is some(entry) {
      (triangle, from, position) = (entry.triangle, on_edge(entry.index, 1.0 - along), exit)
    } else {
      if at_border == :stop { return :lost }
      landing = far_rim(surface, start, goal, exit, landed_at) else return :lost
      (triangle, from, position) = (landing.triangle, landing.weights, surface.position(landing))
      length += (position - exit).length()
      landed_at = progress(position, start, goal)
    }

    if triangle == start.spot.triangle { return :lost }
  }

  length += (goal.position - position).length()
  if length > max_length { return :lost }
  if not may_take(Step { triangle, from, to: goal.spot.weights }, length) { return :stopped }

  tangent = tilted(tangent, normal, goal.normal)
  [forward, leftward, _] = goal.axes(no_turn)
  :arrived(Way { length, turn: vec2(tangent.dot(forward), tangent.dot(leftward)) })
}

// Whether the surface twists between two sites. On flat ground or a ball it never does, and each
// one's normal is the mirror image of the other's.
pub fn is_twisted(start: Site, goal: Site) -> Bool {
  along = chord(start, goal).normalize_or_zero()
  mirrored = start.normal - along * (2.0 * start.normal.dot(along))
  mirrored.dot(goal.normal) < max_twist_cosine
}

// Whether two sites face the same way, and the straight way between them never doubles back.
pub fn is_over_ridge(surface: Surface, start: Site, goal: Site) -> Bool {
  if start.normal.dot(goal.normal) <= 0.0 { return false }
  slack = 1e-6 * chord(start, goal).length_squared()  // This allows for rounding and the inset.
  var farthest = 0.0
  outcome = walk(surface, start, goal, F64.infinity(), (step, _) => {
    end = surface.position(Spot { triangle: step.triangle, weights: step.to })
    reached = progress(end, start, goal)
    farthest = max(farthest, reached)
    reached >= farthest - slack
  })

  outcome is :arrived(_)
}

// Where a way that left the surface at `exit` comes back onto it. Each landing is farther on than
// the last, so a way can't leap forever.
fn far_rim(surface: Surface, start: Site, goal: Site, exit: Vector, landed_at: F64) -> Spot? {
  left = plane_normal(start, goal)

  // The rims of a crack may overlap, so the landing can be a little way behind the exit.
  passed = max(landed_at, (landed_at + progress(exit, start, goal)) / 2.0)
  surface.nearest_on_border(exit, max_bend * (exit - goal.base - goal.aim).length(), edge => {
    corners = surface.corners(edge.triangle)
    first = start.offset(corners[edge.index], left)
    second = start.offset(corners[next_corner(edge.index)], left)
    if first < 0.0 or second >= 0.0 { return none }
    spot = Spot { triangle: edge.triangle, weights: on_edge(edge.index, first / (first - second)) }
    if progress(surface.position(spot), start, goal) > passed { spot } else { none }
  })
}

fn progress(point: Vector, start: Site, goal: Site) -> F64 {
  start.offset(point, chord(start, goal))
}

// How far a point is from this site in some direction.
fn Site.offset(self, point: Vector, direction: Vector) -> F64 {
  (point - @base - @aim).dot(direction)
}

fn chord(start: Site, goal: Site) -> Vector { (goal.base - start.base) + (goal.aim - start.aim) }

// It points to the left of the way. It's zero if no plane is upright, and the walk is then lost.
fn plane_normal(start: Site, goal: Site) -> Vector {
  (start.normal + goal.normal).cross(chord(start, goal)).normalize_or_zero()
}
