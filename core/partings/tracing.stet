// Lays parting lines, which are drawn in space, onto the surface as steps within its triangles.
import ../geometry/triangle { next_corner }
import ../geometry/vector { Vector }
import ../surface/surface { Edge, Spot, Surface }
import ../surface/walk { Site, Step, max_bend, walk }
import ./joining { joined }
import ./line { LaidStep, Line, span }

// Where a parting runs off the surface, the place is found to this fraction of the surface's size.
const precision = 1e-6

// Spans are split off center, so that a symmetrical line can't seem to lie flat when it doesn't.
const split_at = 0.382

// A parting that's drawn over a crease follows it down and up again, if that's at most this many
// times as far.
const max_crease_depth = 20.0

// A line that has to be split is first draped over the surface, at about this many points.
const drape_points = 16.0

// A point of the drawn line, and the nearest place on the surface. It overhangs if that place is on
// a border and the point isn't.
type Pin { drawn: Vector, site: Site, is_on_border: Bool, overhangs: Bool }

// A parting as it's laid. Its steps run in the direction in which it was drawn. An end is loose if
// it's neither on a border nor joined to the other end.
pub data Trace { laid: List<LaidStep>, has_loose_end: Bool }

pub fn Trace.steps(self) -> List<Step> { @laid.map(each => each.step) }

pub fn Trace.lines(self) -> List<Line> { @laid.map(each => each.line) }

type Tracer {
  surface: read Surface,
  border_vertices: List<Bool>,
  // Those of the span that's being traced.
  steps: List<Step> = [],
  has_loose_end: Bool = false,
}

// Within this distance of a parting, the error in tracing it could decide which side a point is on.
pub fn parting_width(surface: Surface) -> F64 { 4.0 * precision * surface.size() }

// Partings that continue each other end to end are laid as one.
pub fn traced(surface: Surface, partings: [List<Vector>]) -> List<Trace> {
  var tracer = Tracer { surface, border_vertices: surface.border_vertices() }
  var all = List<Trace>()
  for points in joined(partings) {
    ends = [points[0], points[points.size - 1]]
    tracer.has_loose_end = ends[0] != ends[1] and ends.any(end => not tracer.pin(end).is_on_border)
    var laid = List<LaidStep>()
    for k in 1..points.size {
      tracer.trace_line(points[k - 1], points[k])
      laid += span(surface, tracer.steps, points[k - 1], points[k])
      tracer.steps.clear()
    }

    all.push(Trace { laid, has_loose_end: tracer.has_loose_end })
  }

  all
}

fn Tracer.pin(self, drawn: Vector) -> Pin {
  // A pin that's all but on an edge is put exactly on it, so that no chink is left at a border.
  nearest = @surface.nearest_spot(drawn)
  kept = nearest.weights.map(weight => if weight < precision { 0.0 } else { weight })
  site = Site.new(@surface, Spot { ..nearest, weights: kept / (kept.x + kept.y + kept.z) })

  is_on_border = @is_on_border(site.spot)
  is_off_surface = (drawn - site.position).length() > precision * @surface.size()
  Pin { drawn, site, is_on_border, overhangs: is_on_border and is_off_surface }
}

fn Tracer.is_on_border(self, spot: Spot) -> Bool {
  for k, vertex in @surface.triangles[spot.triangle] {
    weight = spot.weights.component(k)
    opposite = Edge { triangle: spot.triangle, index: next_corner(k) }
    if weight == 1.0 and @border_vertices[vertex] { return true }
    if weight == 0.0 and @surface.twin(opposite) is none { return true }
  }

  // No pin is placed on a sliver, so one that's beyond it stops at the edge before.
  is_on_edge = any k in 0..3 { spot.weights.component(k) == 0.0 }
  is_on_edge and @surface.is_by_slivers_border(@surface.position(spot))
}

// Joins two points by the straight way. Where that won't do, as at a border or a hole, the line is
// split into shorter spans. Spans beyond a border are left out.
fn Tracer.trace_line(edit self, from: Vector, to: Vector) {
  (first, last) = (@pin(from), @pin(to))
  if not (first.overhangs or last.overhangs) and @join(first.site, last.site, max_bend) { return }

  var start = first, ahead = [last] + @draped(first, last).reversed()
  while ahead.pop() is some(end) {
    tolerance = min(@tolerance(start), @tolerance(end))
    if (end.drawn - start.drawn).length() <= tolerance {
      if not (start.overhangs and end.overhangs) { @bridge(start.site, end.site) }
      start = end
      continue
    }

    middle = @pin(start.drawn.mix(end.drawn, split_at))
    drift = (middle.site.position - start.site.position.mix(end.site.position, split_at)).length()
    is_straight = drift <= min(tolerance, @tolerance(middle))
    seems_outside = is_straight and start.is_on_border and middle.overhangs and end.is_on_border

    // Pulling an overhanging end onto the surface could swing the whole span to one side.
    may_join = not (start.overhangs or end.overhangs) or (is_straight and not middle.overhangs)
    is_done = if seems_outside {
      is_clear(start, end)
    } else {
      may_join and @join(start.site, end.site, max_bend)
    }

    if is_done { start = end } else { ahead.extend([end, middle]) }
  }
}

// Pins a line between its ends, close to the surface. Its chord may pass deep under a dome, where
// the nearest place is off to one side.
fn Tracer.draped(self, first: Pin, last: Pin) -> List<Pin> {
  chord = last.drawn - first.drawn
  left = (first.site.normal + last.site.normal).cross(chord).normalize_or_zero()
  gap = first.site.gap(last.site)
  var points = List<Vector>(), next_length = gap / drape_points, passed = 0.0
  outcome = walk(@surface, first.site, last.site, max_bend * gap, (step, length) => {
    // The sites of overhanging ends may be beside the line, so each point is moved back onto it.
    reached = @surface.position(Spot { triangle: step.triangle, weights: step.to })
    point = reached - left * (reached - first.drawn).dot(left)
    along = (point - first.drawn).dot(chord)
    if length >= next_length and passed < along < chord.length_squared() {
      points.push(point)
      (next_length, passed) = (length + gap / drape_points, along)
    }

    true
  }, :leap)

  if outcome is :arrived(_) { points.map(point => @pin(point)) } else { [] }
}

// How exactly the line is followed near a pin. Far from the surface or the origin, rounding allows
// less, and asking for more would split a span forever.
fn Tracer.tolerance(self, pin: Pin) -> F64 {
  max(precision * max(@surface.size(), pin.clearance()), 1e-15 * pin.drawn.max_abs_component())
}

// Whether a span is too short to reach the surface from either end. A longer one may cross a strip
// of it between its pins, such as a bridge between two holes.
fn is_clear(start: Pin, end: Pin) -> Bool {
  (end.drawn - start.drawn).length() <= start.clearance() + end.clearance()
}

fn Pin.clearance(self) -> F64 { (@drawn - @site.position).length() }

// Adds the straight way between two sites, or returns false if there's none that's short enough.
fn Tracer.join(edit self, start: Site, end: Site, max_ratio: F64) -> Bool {
  // Sites in one place may be in different triangles, and the way between them isn't quite empty.
  max_length = max(max_ratio * start.gap(end), precision * @surface.size())
  before = @steps.size
  has_arrived = @follow(start, end, max_length)
  if not has_arrived { @steps.truncate(before) }
  has_arrived
}

// Handles a span that's too short to split. Its ends can still land far apart, on either side of a
// crease or a crack. At a crack, each side is carried right up to the rim so that nothing gets
// past.
fn Tracer.bridge(edit self, start: Site, end: Site) {
  if @join(start, end, max_crease_depth) { return }
  @run_to_rim(start, end)
  before = @steps.size
  @run_to_rim(end, start)
  for edit step in @steps[before..] { swap(edit step.from, edit step.to) }
}

fn Tracer.run_to_rim(edit self, start: Site, toward: Site) {
  before = @steps.size
  _ = @follow(start, toward, max_bend * start.gap(toward))
  reached = if @steps[before..].last() is some(step) {
    Spot { triangle: step.triangle, weights: step.to }
  } else {
    start.spot
  }

  if not @is_on_border(reached) { @has_loose_end = true }
}

// Adds as much of the straight way as it can, and returns whether that was all of it.
fn Tracer.follow(edit self, start: Site, end: Site, max_length: F64) -> Bool {
  outcome = walk(@surface, start, end, max_length, (step, _) => {
    @steps.push(step)
    true
  })

  outcome is :arrived(_)
}
