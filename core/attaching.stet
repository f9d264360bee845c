// Finds where a guide is attached.
//
// One that's rooted on a parting belongs to the side toward which it leans, and so is attached a
// little way to that side. The place depends only on the side. It sets other guides' weights, so if
// recombing moved it, strands that don't record the guide would change.
import ./ground { Ground }
import ./surface { Vector }
import ./walk { Site }
import ./wedges { bisector, spokes }

// A guide that's rooted on a parting is moved aside by at most this many times the parting's width.
const max_strides = 50

// Returns none if the guide is on a parting, and leans to neither side.
pub fn attachment(ground: Ground, root: Vector, tip: Vector) -> Site? {
  site = Site.nearest(ground.surface, root)
  if not ground.is_on_parting(site) { return site }

  lean = site.level(try (tip - root).normalize())
  leaning = try step_aside(ground, site, lean)
  for direction in ways_off(ground, site, lean) {
    aside = step_aside(ground, site, direction) else continue
    if is_in_sight(ground, aside, leaning) { return aside }
  }

  leaning
}

// Both sites have to be off the partings. Two that are in one place may have no straight way, if
// they're in different triangles.
fn is_in_sight(ground: Ground, first: Site, second: Site) -> Bool {
  first.gap(second) <= ground.parting_width() or ground.straight_way(first, second) is :arrived(_)
}

// The directions in which to try moving a guide off a parting. Each side has one from which the
// whole of that side is in sight.
fn ways_off(ground: Ground, site: Site, lean: Vector) -> List<Vector> {
  width = ground.parting_width()
  (from, to) = ground.lines_within(site, width).max_by(line => (line.1 - line.0).length())
    else panic("the site is on a parting")
  left = site.normal.cross(to - from).normalize_or_zero()
  square = if lean.dot(left) > 0.0 { left } else { -left }

  edges = spokes(ground, site, 2.0 * width)
  middles = edges.map(edge => bisector(site, edge, edges))
  is_off_end = edges.size == 1 and lean.dot(square) * F64(max_strides) <= 1.0
  is_line = edges.size == 1 or (edges.size == 2 and edges[0].dot(edges[1]) < -0.5)
  squares: List<Vector> = if is_line and not is_off_end { [square, -square] } else { [] }

  // These serve a wedge that a border cuts short.
  diagonals = edges.flat_map(edge => {
    [1.0, -1.0].map(sign => (edge + site.normal.cross(edge) * sign).normalize_or_zero())
  })

  squares + middles + diagonals
}

// No stride is long enough to clear a parting, so this stops short of the next one. Returns none if
// it never gets off the first.
fn step_aside(ground: Ground, site: Site, direction: Vector) -> Site? {
  var moved: Site? = none
  for stride in 1..=max_strides {
    aside = site.position + direction * (F64(stride) * ground.parting_width())
    next = Site.nearest(ground.surface, aside)
    if not ground.is_on_parting(next) { moved = next } else if moved is not none { break }
  }

  moved
}
