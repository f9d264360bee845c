// Finds where a guide is attached.
//
// One that's rooted on a parting belongs to the side toward which it leans, and so is attached a
// little way to that side. The place depends only on the side. It sets other guides' weights, so if
// recombing moved it, strands that don't record the guide would change.
import ../geometry/vector { Vector, level }
import ../partings/ground { Ground }
import ../partings/line { widest_leeway }
import ../surface/walk { Site }
import ./sides { Sides }

// On a parting, a guide has to lean aside by over this fraction of its reach to be beside it.
const min_lean_on_parting = 1.0 / 50.0

// A guide is stepped off a parting in strides of its width. This many take it clear just if it
// leans by more than that, so running out of them is what refuses a guide that leans to neither
// side.
const max_strides = (1.0 / min_lean_on_parting).round().to_int() else panic("it's finite")

// One that's only within a parting's leeway has to lean by more to be moved across. Facets make an
// upright one seem to lean a little.
const min_lean_in_leeway = 0.05

// Returns none if the guide lands right on a parting, and leans to neither side.
pub fn attachment(ground: Ground, root: Vector, tip: Vector) -> Site? {
  landing = Site.nearest(ground.surface, root)
  lean = level((tip - root).normalize_or_zero(), landing.normal)

  // First it has to be clear of the partings as they're laid.
  site = if ground.is_on_parting(landing) {
    try stepped_off(ground, landing, lean)
  } else {
    landing
  }

  // But facets may have moved it to the wrong side of one that it was drawn on.
  reach = leeway(ground, landing, (root - landing.position).length())
  moved_across(ground, landing, lean, site, reach) else site
}

// Moves a guide that's right on a parting to the side toward which it leans. Stepping the way that
// it leans finds the side, and the first of the fixed directions that leads there gives the place.
fn stepped_off(ground: Ground, landing: Site, lean: Vector) -> Site? {
  leaning = try step_aside(ground, landing, lean)
  for direction in ways_off(ground, landing, lean) {
    aside = step_aside(ground, landing, direction) else continue
    if is_on_same_side(ground, aside, leaning) { return aside }
  }

  leaning
}

// Each side has one of these from which the whole of that side is in sight.
fn ways_off(ground: Ground, landing: Site, lean: Vector) -> List<Vector> {
  width = ground.parting_width()
  sides = Sides.around(ground, landing, 2.0 * width)
  underfoot = ground.lines_within(landing, width).max_by(line => line.length())
    else panic("the site is on a parting")
  left = landing.normal.cross(underfoot.to - underfoot.from).normalize_or_zero()
  match sides.leaned_to(lean, left, min_lean_on_parting) {
    :beside_end(square) | :beside_line(square) => [square, -square] + sides.ways_into_wedges()
    :off_end | :in_wedge => sides.ways_into_wedges()
  }
}

// No stride is long enough to clear a parting, so this stops short of the next one. Returns none if
// it never gets off the first.
fn step_aside(ground: Ground, site: Site, direction: Vector) -> Site? {
  var moved: Site? = none
  for stride in 1..=max_strides {
    aside = site.position + direction * (F64(stride) * ground.parting_width())
    next = Site.nearest(ground.surface, aside)
    if not ground.is_on_parting(next) { moved = next } else if moved is not none { break }
  }

  moved
}

// Moves a guide from `site` to the side toward which it leans, of any partings within `reach` of
// its landing. Returns none if it should stay where it is.
fn moved_across(ground: Ground, landing: Site, lean: Vector, site: Site, reach: F64) -> Site? {
  if reach <= ground.parting_width() or lean.length() <= min_lean_in_leeway { return none }
  radius = reach + 4.0 * ground.parting_width()  // This gets clear of the parting.
  direction = try way_across(ground, landing, lean, site, radius)
  moved = Site.nearest(ground.surface, landing.position + direction * radius)
  if ground.is_on_parting(moved) or is_on_same_side(ground, site, moved) { none } else { moved }
}

fn way_across(ground: Ground, landing: Site, lean: Vector, site: Site, radius: F64) -> Vector? {
  sides = Sides.around(ground, landing, radius)
  nearest = try sides.nearest_spoke(lean)
  left = landing.normal.cross(nearest.heading)
  match sides.leaned_to(lean, left, min_lean_in_leeway) {
    :off_end => none
    :beside_end(square) => square
    :beside_line(_) | :in_wedge => {
      // One that leans along a parting keeps the side of it that `site` is on.
      is_along = lean.dot(left).abs() <= min_lean_in_leeway
      toward = if is_along {
        site.position - landing.position - nearest.exit * radius
      } else {
        lean
      }

      sides.way_into_arc(nearest, toward.dot(left) > 0.0)
    }
  }
}

// The most leeway of any parting that a root could have been drawn on, or 0 if there's none.
fn leeway(ground: Ground, landing: Site, lift: F64) -> F64 {
  var widest = 0.0
  for line in ground.lines_within(landing, widest_leeway(ground.surface, landing)) {
    own = line.leeway(ground.surface, landing, lift)
    if line.distance(landing.position) < own { widest = max(widest, own) }
  }

  widest
}

// Both sites have to be off the partings. Two that are in one place may have no straight way, if
// they're in different triangles.
fn is_on_same_side(ground: Ground, first: Site, second: Site) -> Bool {
  first.gap(second) <= ground.parting_width() or ground.straight_way(first, second) is :arrived(_)
}
