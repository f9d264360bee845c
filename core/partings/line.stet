// A step of a parting, in space.
import extra/space/shapes
import ../geometry/triangle { weighted_sum }
import ../geometry/vector { Vector }
import ../surface/surface { Surface }
import ../surface/walk { Site, Step }

// What's drawn on a parting is taken to land within this fraction of a triangle's length from it.
const max_leeway = 0.125

// `lift` is the most that its span of the parting was moved, to lay it on the surface.
pub data Line { from: Vector, to: Vector, lift: F64 }

// A step of a parting, both within its triangle and in space.
pub data LaidStep { step: Step, line: Line }

pub fn LaidStep.new(surface: Surface, step: Step, lift: F64) -> LaidStep {
  corners = surface.corners(step.triangle)
  (from, to) = (weighted_sum(corners, step.from), weighted_sum(corners, step.to))
  LaidStep { step, line: Line { from, to, lift } }
}

// The steps that were laid between two drawn points.
pub fn span(surface: Surface, steps: [Step], from: Vector, to: Vector) -> List<LaidStep> {
  drawn = Line { from, to, lift: 0.0 }
  lines = steps.map(step => LaidStep.new(surface, step, 0.0).line)
  lift = lines.map(line => max(drawn.distance(line.from), drawn.distance(line.to))).max() else 0.0
  steps.map(step => LaidStep.new(surface, step, lift))
}

pub fn Line.length(self) -> F64 { (@to - @from).length() }

pub fn Line.nearest(self, point: Vector) -> Vector {
  shapes.closest_point_on_segment(point, @from, @to)
}

pub fn Line.distance(self, point: Vector) -> F64 { (@nearest(point) - point).length() }

// The points of this line where another crosses it or ends on it, to within `width`.
pub fn Line.meetings(self, other: Line, width: F64) -> List<Vector> {
  var points: List<Vector> = [@nearest(other.from), @nearest(other.to)]
  across = (@to - @from).cross(other.to - other.from).cross(other.to - other.from)
  (first, last) = ((@from - other.from).dot(across), (@to - other.from).dot(across))
  if first != last {
    points.push(@from.mix(@to, (first / (first - last)).clamp(0.0, 1.0)))
  }

  points.filter(point => other.distance(point) <= width)
}

// How far from this line facets may have put something that was drawn on it. That lies at `site`,
// having been moved there by `lift`. Facets tilt the direction in which things are moved onto the
// surface, so there's no leeway on flat ground.
pub fn Line.leeway(self, surface: Surface, site: Site, lift: F64) -> F64 {
  min(2.0 * surface.tilt(site.spot.triangle) * (lift + @lift), widest_leeway(surface, site))
}

pub fn widest_leeway(surface: Surface, site: Site) -> F64 {
  max_leeway * surface.length(site.spot.triangle)
}
