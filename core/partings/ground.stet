// The surface with its partings, and the ways that can be walked over it.
import ../geometry/vector { Vector }
import ../surface/surface { Surface }
import ../surface/walk { AtBorder, Outcome, Site, max_bend, walk }
import ./crossing { Crossing }
import ./laying { Partings }
import ./line { Line }
import ./tracing

pub type Ground { pub readonly surface: Surface, pub readonly partings: Partings }

pub fn Ground.new(take surface: Surface, partings: [List<Vector>]) -> Ground {
  Ground { partings: Partings.new(surface, partings), surface }
}

pub fn Ground.parting_width(self) -> F64 { tracing.parting_width(@surface) }

pub fn Ground.is_on_parting(self, site: Site) -> Bool {
  width = @parting_width()
  @partings.lines.any(line => line.distance(site.position) <= width)
}

pub fn Ground.lines_within(self, site: Site, radius: F64) -> List<Line> {
  @partings.lines.filter(line => line.distance(site.position) <= radius)
}

// Walks straight from one site to another, and stops at the first parting.
pub fn Ground.straight_way(self, start: Site, goal: Site) -> Outcome {
  walk(@surface, start, goal, max_bend * start.gap(goal), (step, _) => not @partings.meet(step))
}

pub data Survey { crossings: List<Crossing>, length: F64 }

// Walks straight from one site to another, through any partings. Returns none if it doesn't arrive.
pub fn Ground.survey(
  self,
  start: Site,
  goal: Site,
  max_length: F64,
  at_border: AtBorder,
) -> Survey? {
  var crossings = List<Crossing>()
  outcome = walk(@surface, start, goal, max_length, (step, _) => {
    @partings.add_crossings(step, edit crossings)
    true
  }, at_border)

  if outcome is :arrived(way) { Survey { crossings, length: way.length } } else { none }
}
