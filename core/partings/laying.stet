// Lays the partings on the surface, and keeps what's known about them there.
import parallel
import ../geometry/vector { Vector }
import ../surface/surface { Surface }
import ../surface/walk { Site, Step }
import ./abutting { abutted }
import ./crossing { Crossing, direction_across, fraction_across, touch }
import ./dividing { divides }
import ./enclosures { Enclosures }
import ./line { Line }
import ./tracing { traced }

// `index` is the step's position in its parting.
type Cut { parting: Int, index: Int, step: Step }

pub type Partings {
  // For each triangle, the steps that partings take in it.
  cuts: List<List<Cut>>,
  // The partings' steps in space, as far as they were drawn.
  pub readonly lines: List<Line>,
  // For each parting, whether there's no way around it.
  is_dividing: List<Bool>,
  // This is none unless there are several partings, and some don't divide the surface alone.
  enclosures: Enclosures?,
}
  claim if @is_dividing.is_empty() { @cut_nothing() }

pub spec fn Partings.cut_nothing(self) -> Bool { @cuts.all(in_triangle => in_triangle.is_empty()) }

pub fn Partings.new(surface: Surface, partings: [List<Vector>]) -> Partings {
  drawn = traced(surface, partings)
  lines = drawn.flat_map(trace => trace.lines())
  traces = abutted(surface, drawn)
  var cuts = List.filled(surface.triangles.size, List<Cut>())
  for parting, trace in traces {
    for index, step in trace.steps() { cuts[step.triangle].push(Cut { parting, index, step }) }
  }

  is_dividing = parallel.map(traces, trace => divides(surface, trace))
  may_enclose = traces.size > 1 and is_dividing.has(false)
  enclosures = if may_enclose { some(Enclosures.new(surface, traces)) } else { none }
  Partings { cuts, lines, is_dividing, enclosures }
}

// Whether the groom has no partings.
pub fn Partings.is_empty(self) -> Bool { @is_dividing.is_empty() }

// Whether any has a way around it.
pub fn Partings.is_any_avoidable(self) -> Bool { @is_dividing.has(false) }

pub fn Partings.meet(self, step: Step) -> Bool {
  @cuts[step.triangle].any(cut => touch(step, cut.step))
}

// Adds each place where a step of a way crosses a parting.
pub fn Partings.add_crossings(self, step: Step, edit crossings: List<Crossing>) {
  for cut in @cuts[step.triangle] {
    direction = direction_across(step, cut.step)
    if direction == 0 { continue }
    along = fraction_across(step, cut.step)
    crossings.push(Crossing { parting: cut.parting, step: cut.index, along, direction })
  }
}

// Keeps the crossings of partings that have a way around them. A detour shows that its ends are on
// one side of any other, so a broken way that crosses that comes back over a gap.
pub fn Partings.avoidable(self, crossings: [Crossing]) -> List<Crossing> {
  crossings.filter(crossing => not @is_dividing[crossing.parting])
}

// Leaves out the crossings of stretches that close off a region. A detour shows that its ends are
// in one region, so a way that leaves it comes back.
pub fn Partings.on_open_stretches(self, crossings: [Crossing], goal: Site) -> List<Crossing> {
  enclosures = @enclosures else return crossings
  crossings.filter(each => not enclosures.closes_off(goal, each.parting, each.step, each.along))
}
