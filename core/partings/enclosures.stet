// Finds which stretches of the partings close off a region, so that there's no way around them.
//
// A stretch runs between places where its parting meets a parting or a border. It closes something
// off if it has a different region on each side, and is loose if it has the same one.
import ../geometry/vector { Vector }
import ../surface/surface { Surface }
import ../surface/walk { Site }
import ./line { Line }
import ./network { Network }
import ./regions { Regions }
import ./tracing { Trace, parting_width }

// A stretch's sides are looked at this far along it. That's off center, where a corner is unlikely.
const look_at = 0.4142

// Meetings that are within this many widths of each other count as one.
const min_stretch = 4.0

// A parting that was drawn to end on another may overshoot it by up to this many leeways, there and
// back. That stub counts as part of the stretch before it.
const max_stub = 3.0

// A region is thin if it's narrower than this fraction of a stretch that borders it.
const max_thinness = 0.125

// `start` is a distance along the parting. It has no sides if they can't be told, as along a
// border.
type Stretch { start: F64, sides: Sides? }

// `is_thin` says that one side is a thin region, beyond which the other carries on.
type Sides { left: Size, right: Size, is_thin: Bool }

type Parting {
  // How far along it each step begins, and then its length.
  distances: List<F64>,
  stretches: List<Stretch>,
  // The regions in which it has a loose stretch.
  loose_in: List<Size>,
}

pub type Enclosures { regions: Regions, partings: List<Parting> }

type Surveyor { surface: read Surface, regions: read Regions, network: Network, width: F64 }

pub fn Enclosures.new(surface: Surface, traces: [Trace]) -> Enclosures {
  regions = Regions.new(surface, traces.flat_map(trace => trace.steps()))
  width = parting_width(surface)
  surveyor = Surveyor { surface, regions, network: Network.new(traces), width }
  partings = List.filled_by(traces.size, i => surveyor.parting(i, traces[i].lines()))
  Enclosures { regions, partings }
}

// Whether a parting only closes off a region, at the fraction `along` of one of its steps. A way
// between two places in the region of `site` may cross it there, since it has to come back.
pub fn Enclosures.closes_off(self, site: Site, parting: Int, step: Int, along: F64) -> Bool {
  own = @partings[parting]
  distance = own.distances[step] + (own.distances[step + 1] - own.distances[step]) * along
  stretch = own.stretches.last_where(each => each.start <= distance) else return false
  sides = stretch.sides else return false
  region = @regions.at(site.spot) else return false
  if sides.left == sides.right { return false }

  // An open parting doesn't get a window where it runs through a ring, or weaves over another.
  not own.loose_in.has(region) or ([sides.left, sides.right].has(region) and not sides.is_thin)
}

fn Surveyor.parting(self, parting: Int, lines: [Line]) -> Parting {
  var distances: List<F64> = [0.0]
  for i, line in lines { distances.push(distances[i] + line.length()) }

  var stretches = List<Stretch>(), start = 0.0
  for end in @breaks(parting, lines, distances).sorted() + [distances[lines.size]] {
    if end - start < min_stretch * @width { continue }
    stretches.push(Stretch { start, sides: @sides(lines, distances, start, end) })
    start = end
  }

  loose = stretches.filter_map(each => each.sides).filter(sides => sides.left == sides.right)
  Parting { distances, stretches, loose_in: loose.map(sides => sides.left) }
}

// The distances along a parting at which its stretches end.
fn Surveyor.breaks(self, parting: Int, lines: [Line], distances: [F64]) -> List<F64> {
  var breaks = List<F64>()
  for i, line in lines {
    is_broken = i > 0 and (line.from - lines[i - 1].to).length() > @width
    if is_broken or @surface.is_by_border(line.from, @width) { breaks.push(distances[i]) }

    for other in @network.around([line.from, line.to], @width) {
      for point in line.meetings(other.line, @width) {
        distance = distances[i] + (point - line.from).length()
        is_next_step = other.parting == parting
          and (distances[other.step] + (point - other.line.from).length() - distance).abs()
            <= 4.0 * @width
        if not is_next_step { breaks.push(distance) }
      }
    }
  }

  (first, last) = (lines.first() else return [], lines[lines.size - 1])
  (low, high) = (@stub(first, first.from), distances[lines.size] - @stub(last, last.to))
  breaks.filter(distance => low < distance < high)
}

fn Surveyor.stub(self, own: Line, end: Vector) -> F64 {
  candidates = @network.candidates(@surface, Site.nearest(@surface, end), own.lift)
  max_stub * (candidates.map(each => each.leeway).max() else 0.0)
}

fn Surveyor.sides(self, lines: [Line], distances: [F64], start: F64, end: F64) -> Sides? {
  distance = start + (end - start) * look_at
  i = distances[1..].partition_point(each => each <= distance)
  heading = try (lines[i].to - lines[i].from).normalize()
  site = Site.nearest(@surface, lines[i].from + heading * (distance - distances[i]))
  (left, right) = try @beside(site, heading, 2.0 * @width)
  far = max_thinness * (end - start)
  Sides { left, right, is_thin: @beside(site, heading, far) is some((a, b)) and a == b }
}

// The regions to the left and the right of a site.
fn Surveyor.beside(self, site: Site, heading: Vector, distance: F64) -> (Size, Size)? {
  aside = site.normal.cross(heading).normalize_or_zero() * distance
  left = try @regions.at(@surface.nearest_spot(site.position + aside))
  (left, try @regions.at(@surface.nearest_spot(site.position - aside)))
}
