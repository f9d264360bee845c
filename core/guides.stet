// Chooses the guides that a root borrows from, and blends them into a curve.
import vectors { vec3 }
import ./curve { Curve, Segment }
import ./ground { Ground }
import ./nearby { Nearby }
import ./problem { Problem, is_in_range }
import ./sources { Source, Sources }
import ./surface { Vector, weighted_sum }
import ./walk { Site }

// The directions are in the surface's own axes at the root. See `axes`.
type Guide { site: Site, tangent: Vector, length: F64, directions: List<Vector> }

pub type Guides { items: List<Guide>, nearby: Nearby }

// A guide's part in shaping a strand. `guide` is its position in the caller's list.
pub data Influence { guide: Int, weight: F64 }

pub data Blend { curve: Curve, influences: List<Influence> }

pub fn Guides.new(ground: Ground, curves: [List<Vector>], segments: Size) -> Guides {
  var items = List<Guide>()
  for i, points in curves {
    if not points.all(is_in_range) { fail Problem.bad_guide(i) }
    curve = Curve.through(points) else fail Problem.bad_guide(i)
    site =
      ground.attachment(curve.root, points[points.size - 1]) else fail Problem.guide_on_parting(i)
    tangent = site.normal.unit_perpendicular() else panic("a normal isn't zero")
    [x, y, z] = axes(tangent, site.normal)
    directions = curve.even_directions(segments).map(d => vec3(d.dot(x), d.dot(y), d.dot(z)))
    items.push(Guide { site, tangent, length: curve.length(), directions })
  }

  Guides { nearby: Nearby.new(items.map(guide => guide.site.position)), items }
}

fn axes(tangent: Vector, normal: Vector) -> [Vector; 3] { [tangent, normal.cross(tangent), normal] }

// Returns none if the root may not borrow from this guide.
pub fn Guides.source(self, ground: Ground, guide: Int, root: Site) -> Source? {
  item = @items[guide]
  :arrived(distance) = ground.straight_way(root, item.site) else return none
  Source { guide, distance, tangent: walk.carried(item.tangent, item.site, root) }
}

fn Guides.nearest_sources(self, ground: Ground, root: Site) -> Sources {
  var found = Sources.new()
  @nearby.search(root.position, guide => {
    if @source(ground, guide, root) is some(source) { found.add(source) }

    // No way is shorter than the gap between its ends, so farther guides can't matter.
    found.fade_distance()
  })

  found
}

// Returns none if no guide reaches the root.
pub fn Guides.blend(self, ground: Ground, root: Site) -> Blend? {
  found = @nearest_sources(ground, root)
  nearest = try found.items.first()

  // Directions and lengths are blended apart, or guides that disagree would give a stunted strand.
  var sums = List.filled(@items[nearest.guide].directions.size, Vector.zero())
  var length = 0.0, influences = List<Influence>()
  for i, weight in found.weights() {
    source = found.items[i]
    guide = @items[source.guide]
    here = axes(source.tangent, root.normal)
    for k, direction in guide.directions { sums[k] += weighted_sum(here, direction) * weight }
    length += guide.length * weight
    influences.push(Influence { guide: source.guide, weight })
  }

  // Where guides cancel exactly, the strand stands up between them.
  segments = sums.map(sum => Segment {
    direction: sum.normalize() else root.normal,
    length: length / F64(sums.size),
  })

  Blend { curve: Curve { root: root.position, segments }, influences }
}
