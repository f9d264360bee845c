// Closes the chink that facets or rounding leave where one parting was drawn to end on another.
import ../geometry/vector { Vector }
import ../surface/surface { Surface }
import ../surface/walk { Site, Step, max_bend, walk }
import ./line { LaidStep, Line }
import ./network { Network }
import ./tracing { Trace, parting_width }

// Carries each loose end on to the nearest other parting, if it's within that one's leeway.
pub fn abutted(surface: Surface, take traces: List<Trace>) -> List<Trace> {
  if traces.size < 2 { return traces }
  network = Network.new(traces)
  for parting, edit trace in traces {
    if not trace.has_loose_end or trace.laid.is_empty() { continue }
    (first, last) = (trace.laid[0].line, trace.laid[trace.laid.size - 1].line)
    before = way_on(surface, network, parting, first, first.from)
      .reversed()
      .map(step => Step { ..step, from: step.to, to: step.from })
    after = way_on(surface, network, parting, last, last.to)
    trace.laid = before.map(step => LaidStep.new(surface, step, first.lift))
      + trace.laid
      + after.map(step => LaidStep.new(surface, step, last.lift))
  }

  traces
}

fn way_on(surface: Surface, network: Network, parting: Int, own: Line, end: Vector) -> List<Step> {
  (start, width) = (Site.nearest(surface, end), parting_width(surface))
  others = network.candidates(surface, start, own.lift)
    .map(each => each.member)
    .filter(other => other.parting != parting)
  nearest = others.min_by(other => other.line.distance(end)) else return []
  goal = Site.nearest(surface, nearest.line.nearest(end))
  var steps = List<Step>()
  outcome = walk(surface, start, goal, max(width, max_bend * start.gap(goal)), (step, _) => {
    steps.push(step)
    true
  })

  if outcome is :arrived(_) { steps } else { [] }
}
