// Finds where a guide is attached.
//
// One that's rooted on a parting belongs to the side toward which it leans, and so is attached a
// little way to that side. The place depends only on the side. It sets other guides' weights, so if
// recombing moved it, strands that don't record the guide would change.
import ../geometry/vector { Vector, level }
import ../partings/ground { Ground }
import ../partings/line { widest_leeway }
import ../surface/walk { Site }
import ./wedges { bisector, next_on_right, spokes }

// A guide that's rooted on a parting is moved aside by at most this many times the parting's width.
const max_strides = 50

// Beside a parting, a guide has to lean by this fraction of its reach to be moved across. Facets
// make an upright one seem to lean a little.
const min_lean = 0.05

// Returns none if the guide lands right on a parting, and leans to neither side.
pub fn attachment(ground: Ground, root: Vector, tip: Vector) -> Site? {
  landing = Site.nearest(ground.surface, root)
  lean = level((tip - root).normalize_or_zero(), landing.normal)
  site = if ground.is_on_parting(landing) {
    try stepped_off(ground, landing, lean)
  } else {
    landing
  }

  // Facets may have moved the guide to the wrong side of a parting that it was drawn on.
  reach = leeway(ground, landing, (root - landing.position).length())
  if reach <= ground.parting_width() or lean.length() <= min_lean { return site }
  radius = reach + 4.0 * ground.parting_width()  // This gets clear of the parting.
  direction = side_leaned_to(ground, landing, radius, lean, site) else return site
  moved = Site.nearest(ground.surface, landing.position + direction * radius)
  if ground.is_on_parting(moved) or is_in_sight(ground, site, moved) { site } else { moved }
}

// The most leeway of any parting that a root could have been drawn on, or 0 if there's none.
fn leeway(ground: Ground, landing: Site, lift: F64) -> F64 {
  var widest = 0.0
  for line in ground.lines_within(landing, widest_leeway(ground.surface, landing)) {
    own = line.leeway(ground.surface, landing, lift)
    if line.distance(landing.position) < own { widest = max(widest, own) }
  }

  widest
}

// Partings cut a circle around the landing into arcs. This points to the middle of the one on the
// side to which a guide leans. If it leans along a parting, it keeps the side that `site` is on.
// An end has only one arc, so there this points square to the parting.
fn side_leaned_to(ground: Ground, landing: Site, radius: F64, lean: Vector, site: Site) -> Vector? {
  around = spokes(ground, landing, radius)
  nearest = try around.max_by(spoke => spoke.heading.dot(lean))
  left = landing.normal.cross(nearest.heading)
  is_decided = lean.dot(left).abs() > min_lean
  toward = if is_decided { lean } else { site.position - landing.position - nearest.exit * radius }
  is_left = toward.dot(left) > 0.0
  if around.size == 1 {
    if not is_decided { return none }
    return if is_left { left } else { -left }
  }

  exits = around.map(spoke => spoke.exit)
  right_edge = if is_left { nearest.exit } else { next_on_right(landing, nearest.exit, exits) }
  bisector(landing, right_edge, exits)
}

// Moves a guide that's right on a parting to the side toward which it leans.
fn stepped_off(ground: Ground, site: Site, lean: Vector) -> Site? {
  leaning = try step_aside(ground, site, lean)
  for direction in ways_off(ground, site, lean) {
    aside = step_aside(ground, site, direction) else continue
    if is_in_sight(ground, aside, leaning) { return aside }
  }

  leaning
}

// Both sites have to be off the partings. Two that are in one place may have no straight way, if
// they're in different triangles.
fn is_in_sight(ground: Ground, first: Site, second: Site) -> Bool {
  first.gap(second) <= ground.parting_width() or ground.straight_way(first, second) is :arrived(_)
}

// The directions in which to try moving a guide off a parting. Each side has one from which the
// whole of that side is in sight.
fn ways_off(ground: Ground, site: Site, lean: Vector) -> List<Vector> {
  width = ground.parting_width()
  underfoot = ground.lines_within(site, width).max_by(line => line.length())
    else panic("the site is on a parting")
  left = site.normal.cross(underfoot.to - underfoot.from).normalize_or_zero()
  square = if lean.dot(left) > 0.0 { left } else { -left }

  edges = spokes(ground, site, 2.0 * width).map(spoke => spoke.heading)
  middles = edges.map(edge => bisector(site, edge, edges))
  is_off_end = edges.size == 1 and lean.dot(square) * F64(max_strides) <= 1.0
  is_line = edges.size == 1 or (edges.size == 2 and edges[0].dot(edges[1]) < -0.5)
  squares: List<Vector> = if is_line and not is_off_end { [square, -square] } else { [] }

  // These serve a wedge that a border cuts short.
  diagonals = edges.flat_map(edge => {
    [1.0, -1.0].map(sign => (edge + site.normal.cross(edge) * sign).normalize_or_zero())
  })

  squares + middles + diagonals
}

// No stride is long enough to clear a parting, so this stops short of the next one. Returns none if
// it never gets off the first.
fn step_aside(ground: Ground, site: Site, direction: Vector) -> Site? {
  var moved: Site? = none
  for stride in 1..=max_strides {
    aside = site.position + direction * (F64(stride) * ground.parting_width())
    next = Site.nearest(ground.surface, aside)
    if not ground.is_on_parting(next) { moved = next } else if moved is not none { break }
  }

  moved
}
