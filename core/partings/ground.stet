// The surface with its partings laid on it, which says whether a way crosses one.
import parallel
import ../geometry/vector { Vector }
import ../surface/surface { Surface }
import ../surface/walk { AtBorder, Outcome, Site, Step, is_over_ridge, is_twisted, max_bend, walk }
import ./abutting { abutted }
import ./crossing { direction_across, fraction_across, touch }
import ./dividing { divides }
import ./enclosures { Enclosures }
import ./line { Line }
import ./tracing

// `index` is the step's position in its parting.
type Cut { parting: Int, index: Int, step: Step }

pub type Ground {
  pub readonly surface: Surface,
  // For each triangle, the steps that partings take in it.
  cuts: List<List<Cut>>,
  // The partings' steps in space, as far as they were drawn.
  lines: List<Line>,
  // For each parting, whether there's no way around it.
  is_dividing: List<Bool>,
  // This is none unless there are several partings, and some don't divide the surface alone.
  enclosures: Enclosures?,
}
  claim if @is_dividing.is_empty() {
    every in_triangle in @cuts { in_triangle.is_empty() }
  }

pub fn Ground.new(take surface: Surface, partings: [List<Vector>]) -> Ground {
  drawn = tracing.traced(surface, partings)
  lines = drawn.flat_map(laid => laid.lines)
  traces = abutted(surface, drawn)
  var cuts = List.filled(surface.triangles.size, List<Cut>())
  for parting, laid in traces {
    for index, step in laid.steps { cuts[step.triangle].push(Cut { parting, index, step }) }
  }

  is_dividing = parallel.map(traces, laid => divides(surface, laid))
  may_enclose = traces.size > 1 and is_dividing.has(false)
  enclosures = if may_enclose { some(Enclosures.new(surface, traces)) } else { none }
  Ground { surface, cuts, lines, is_dividing, enclosures }
}

pub fn Ground.parting_width(self) -> F64 { tracing.parting_width(@surface) }

pub fn Ground.is_on_parting(self, site: Site) -> Bool {
  width = @parting_width()
  @lines.any(line => line.distance(site.position) <= width)
}

pub fn Ground.lines_within(self, site: Site, radius: F64) -> List<Line> {
  @lines.filter(line => line.distance(site.position) <= radius)
}

fn Ground.meets_parting(self, step: Step) -> Bool {
  @cuts[step.triangle].any(cut => touch(step, cut.step))
}

// What the parting rule allows: the straight way from the root to the guide meets no parting. Or
// else some detour meets none, and a short, untwisted straight way doesn't end across one.
pub spec fn Ground.may_borrow(self, root: Site, guide: Site) -> Bool {
  @is_clear(root, guide) or (@has_detour(guide, root) and not @ends_across(root, guide))
}

pub spec fn Ground.is_clear(self, start: Site, goal: Site) -> Bool {
  @straight_way(start, goal) is :arrived(_)
}

// Whether a chain of straight ways that meet no parting joins two sites. None leaves a part of the
// surface that partings and borders close off.
pub spec fn Ground.has_detour(self, start: Site, goal: Site) -> Bool {
  opaque
  any route: Route { @is_detour(route, start, goal) }
}

spec data Route { stops: List<Site> }

spec fn Ground.is_detour(self, route: Route, start: Site, goal: Site) -> Bool {
  stops = route.stops
  stops.size > 0
    and identical(stops[0], start)
    and identical(stops[stops.size - 1], goal)
    and every i in 1..stops.size { @is_leg(stops[i - 1], stops[i]) }
}

pub spec fn Ground.is_leg(self, a: Site, b: Site) -> Bool { @is_clear(a, b) or @is_clear(b, a) }

pub proof fn a_leg_is_a_detour(ground: Ground, start: Site, goal: Site) {
  claim if ground.is_leg(start, goal) { ground.has_detour(start, goal) }

  if ground.is_leg(start, goal) {
    prove ground.is_detour(Route { stops: [start, goal] }, start, goal)
  }
}

pub proof fn a_leg_extends_a_detour(ground: Ground, start: Site, stop: Site, goal: Site) {
  claim if ground.has_detour(start, stop) and ground.is_leg(stop, goal) {
    ground.has_detour(start, goal)
  }

  prove every route: Route {
    if ground.is_detour(route, start, stop) and ground.is_leg(stop, goal) {
      ground.is_detour(Route { stops: route.stops + [goal] }, start, goal)
    }
  }
}

pub proof fn detours_join(ground: Ground, start: Site, stop: Site, goal: Site) {
  claim if ground.has_detour(start, stop) and ground.has_detour(stop, goal) {
    ground.has_detour(start, goal)
  }

  prove every first: Route, second: Route {
    if ground.is_detour(first, start, stop) and ground.is_detour(second, stop, goal) {
      ground.is_detour(Route { stops: first.stops + second.stops[1..] }, start, goal)
    }
  }
}

pub proof fn staying_is_a_detour(ground: Ground, site: Site) {
  claim ground.has_detour(site, site)

  prove ground.is_detour(Route { stops: [site] }, site, site)
}

// Whether the straight way is short and untwisted, and ends on the other side of a parting. One
// that has to leap a gap is judged only against the partings that have a way around them.
pub spec fn Ground.ends_across(self, start: Site, goal: Site) -> Bool {
  if @cuts.all(in_triangle => in_triangle.is_empty()) { return false }
  if is_twisted(start, goal) { return false }
  limit = max_bend * start.gap(goal)
  if @survey(start, goal, limit, :stop) is some(whole) {
    @crosses_over(whole.crossings, goal)
  } else {
    @survey(start, goal, limit, :leap) is some(leaping)
      and @crosses_over(@avoidable(leaping.crossings), goal)
  }
}

// Whether a way ends on the other side of some parting, even without the stretches that close off
// a region.
spec fn Ground.crosses_over(self, crossings: [Crossing], goal: Site) -> Bool {
  any parting: Int {
    net_crossings(crossings, parting) != 0
      and net_crossings(@unexcused(crossings, goal), parting) != 0
  }
}

spec fn net_crossings(crossings: [Crossing], parting: Int) -> Int {
  crossings.sum(crossing => if crossing.parting == parting { crossing.direction } else { 0 })
}

// Walks straight from one site to another, and stops at the first parting.
pub fn Ground.straight_way(self, start: Site, goal: Site) -> Outcome {
  walk(@surface, start, goal, max_bend * start.gap(goal), (step, _) => not @meets_parting(step))
}

// Whether the way between two sites crosses some parting more often in one direction than in the
// other, and so ends on its other side. That's the straight way if it's short and direct, leaping
// any holes. Otherwise it's the shortest way, whose crossings `shortest` returns. The sites have to
// be joined by a detour of `detour_length` that meets no parting.
pub fn Ground.is_across(
  self,
  start: Site,
  goal: Site,
  detour_length: F64,
  shortest: fn() -> List<Crossing>,
) -> Bool {
  claim if not result { not @ends_across(start, goal) }

  if @is_dividing.is_empty() { return false }
  if @short_way(start, goal) is some(way) {
    if not @is_uneven(way.crossings, goal) { return false }

    // A way between twisted ends swings to one side, and may cross a parting for no good reason.
    if way.length <= detour_length or not is_twisted(start, goal) { return true }
  } else if @is_across_ridge(start, goal) {
    return true
  }

  @has_avoidable_parting() and @is_uneven(@avoidable(shortest()), goal)
}

// The straight way, if it's short. One that has to leap a gap is judged only against the partings
// that have a way around them.
fn Ground.short_way(self, start: Site, goal: Site) -> Survey? {
  limit = max_bend * start.gap(goal)
  if @survey(start, goal, limit, :stop) is some(whole) { return whole }
  leaping = try @survey(start, goal, limit, :leap)
  Survey { ..leaping, crossings: @avoidable(leaping.crossings) }
}

pub fn Ground.has_avoidable_parting(self) -> Bool { @is_dividing.has(false) }

// A way that climbs over a ridge is long, but doesn't wander. So a parting along the crest is
// heeded, even if there's a short cut around the ridge.
fn Ground.is_across_ridge(self, start: Site, goal: Site) -> Bool {
  is_over_ridge(@surface, start, goal)
    and @survey(start, goal, F64.infinity(), :stop) is some(over)
    and @is_uneven(over.crossings, goal)
}

// Keeps the crossings of partings that have a way around them. A detour shows that its ends are on
// one side of any other, so a broken way that crosses that comes back over a gap.
fn Ground.avoidable(self, crossings: [Crossing]) -> List<Crossing> {
  crossings.filter(crossing => not @is_dividing[crossing.parting])
}

// Leaves out the crossings of stretches that close off a region. A detour shows that its ends are
// in one region, so a way that leaves it comes back.
fn Ground.unexcused(self, crossings: [Crossing], goal: Site) -> List<Crossing> {
  enclosures = @enclosures else return crossings
  crossings.filter(each => not enclosures.excuse(goal, each.parting, each.step, each.along))
}

// It's at the fraction `along` of one of the parting's steps.
pub type Crossing { parting: Int, step: Int, along: F64, direction: Int }

pub fn Crossing.reversed(self) -> Crossing { Crossing { ..self, direction: -@direction } }

pub data Survey { crossings: List<Crossing>, length: F64 }

// Walks straight from one site to another, through any partings. Returns none if it doesn't arrive.
pub fn Ground.survey(
  self,
  start: Site,
  goal: Site,
  max_length: F64,
  at_border: AtBorder,
) -> Survey? {
  var crossings = List<Crossing>()
  outcome = walk(@surface, start, goal, max_length, (step, _) => {
    for cut in @cuts[step.triangle] {
      direction = direction_across(step, cut.step)
      if direction == 0 { continue }
      along = fraction_across(step, cut.step)
      crossings.push(Crossing { parting: cut.parting, step: cut.index, along, direction })
    }

    true
  }, at_border)

  if outcome is :arrived(way) { Survey { crossings, length: way.length } } else { none }
}

fn Ground.is_uneven(self, crossings: [Crossing], goal: Site) -> Bool {
  claim if not result { not @crosses_over(crossings, goal) }

  all = totals(crossings)
  all.any((_, total) => total != 0)
    and totals(@unexcused(crossings, goal))
      .any((parting, total) => total != 0 and (all.get(parting) else 0) != 0)
}

fn totals(crossings: [Crossing]) -> Map<Int, Int> {
  claim every parting: Int {
    (result.get(parting) else 0) == net_crossings(crossings, parting)
  }

  var net = Map<Int, Int>()
  for i, crossing in crossings {
    invariant every parting: Int {
      (net.get(parting) else 0) == net_crossings(crossings[..i], parting)
    }

    net.get_or_insert(crossing.parting, 0) += crossing.direction
  }

  net
}
