// A step of a parting, in space.
import extra/space/shapes
import ./surface { Surface, Vector, weighted_sum }
import ./walk { Site, Step }

// What's drawn on a parting is taken to land within this fraction of a triangle's length from it.
const max_leeway = 0.125

// `span` holds the two drawn points between which it was laid.
pub data Line { from: Vector, to: Vector, span: (Vector, Vector) }

pub fn Line.of(surface: Surface, step: Step, span: (Vector, Vector)) -> Line {
  corners = surface.corners(step.triangle)
  Line { from: weighted_sum(corners, step.from), to: weighted_sum(corners, step.to), span }
}

pub fn Line.length(self) -> F64 { (@to - @from).length() }

pub fn Line.nearest(self, point: Vector) -> Vector {
  shapes.closest_point_on_segment(point, @from, @to)
}

pub fn Line.distance(self, point: Vector) -> F64 { (@nearest(point) - point).length() }

// How far from this line facets may have put something that was drawn on it. That lies at `site`,
// having been moved there by `lift`. Facets tilt the direction in which things are moved onto the
// surface, so there's no leeway on flat ground.
pub fn Line.leeway(self, surface: Surface, site: Site, lift: F64) -> F64 {
  foot = @nearest(site.position)
  own_lift = (shapes.closest_point_on_segment(foot, @span.0, @span.1) - foot).length()
  triangle = site.spot.triangle
  min(2.0 * surface.tilt(triangle) * (lift + own_lift), widest_leeway(surface, site))
}

pub fn widest_leeway(surface: Surface, site: Site) -> F64 {
  max_leeway * surface.length(site.spot.triangle)
}
