// Chooses the guides that a root borrows from, and blends them into a curve.
import vectors { vec3 }
import ./curve { Curve, Segment }
import ./ground { Ground }
import ./nearby { Nearby }
import ./problem { Problem, is_in_range }
import ./surface { Vector, weighted_sum }
import ./walk { Site }

// A root blends at most this many guides.
const max_blended = 4

// A guide has no effect from this many times as far away as the nearest one.
const reach_ratio = 4.0

// The directions are in the surface's own axes at the root. See `axes`.
type Guide { site: Site, tangent: Vector, length: F64, directions: List<Vector> }

pub type Guides { items: List<Guide>, nearby: Nearby }

// A guide as it's seen from a root: how far off it is over the surface, and its tangent once that
// has been carried to the root.
pub data Source { guide: Int, distance: F64, tangent: Vector }

// A guide's part in shaping a strand. `guide` is its position in the caller's list.
pub data Influence { guide: Int, weight: F64 }

pub data Blend { curve: Curve, influences: List<Influence> }

pub fn Guides.new(ground: Ground, curves: [List<Vector>], segments: Size) -> Guides {
  var items = List<Guide>()
  for i, points in curves {
    if not points.all(is_in_range) { fail Problem.bad_guide(i) }
    curve = Curve.through(points) else fail Problem.bad_guide(i)
    site =
      ground.attachment(curve.root, points[points.size - 1]) else fail Problem.guide_on_parting(i)
    tangent = site.normal.unit_perpendicular() else panic("a normal isn't zero")
    [x, y, z] = axes(tangent, site.normal)
    directions = curve.even_directions(segments).map(d => vec3(d.dot(x), d.dot(y), d.dot(z)))
    items.push(Guide { site, tangent, length: curve.length(), directions })
  }

  Guides { nearby: Nearby.new(items.map(guide => guide.site.position)), items }
}

fn axes(tangent: Vector, normal: Vector) -> [Vector; 3] { [tangent, normal.cross(tangent), normal] }

// Returns none if the root may not borrow from this guide.
pub fn Guides.source(self, ground: Ground, guide: Int, root: Site) -> Source? {
  item = @items[guide]
  :arrived(distance) = ground.straight_way(root, item.site) else return none
  Source { guide, distance, tangent: walk.carried(item.tangent, item.site, root) }
}

// The nearest guides that the root may borrow from, nearest first. It may end with one more than
// is blended.
fn Guides.nearest_sources(self, ground: Ground, root: Site) -> List<Source> {
  var sources = List<Source>()
  @nearby.search(root.position, guide => {
    if @source(ground, guide, root) is some(source) {
      sources.insert(sources.partition_point(other => other.distance <= source.distance), source)
      sources.truncate(max_blended + 1)
    }

    // No way is shorter than the gap between its ends, so farther guides can't matter.
    fade_distance(sources)
  })

  sources
}

// The distance at which a weight falls to zero. A guide fades out just as another takes its place,
// so no seam shows where the choice of guides changes.
fn fade_distance(sources: [Source]) -> F64 {
  nearest = sources.first() else return F64.infinity()
  min(reach_ratio * nearest.distance, sources.get(max_blended)?.distance else F64.infinity())
}

// The weights of the first few sources, which are positive and add up to 1. They're Franke and
// Little's inverse-distance weights, so a root that's at a guide takes just that guide's shape.
fn weights(sources: [Source]) -> List<F64> {
  fade = fade_distance(sources)
  nearest = sources[0].distance
  if nearest >= fade { return [1.0] }

  var shares = List<F64>()
  for source in sources {
    if source.distance >= fade { break }
    shares.push(((fade - source.distance) / fade * nearest / source.distance).powi(2))
  }

  total = shares.sum()
  shares.map(share => share / total)
}

// Returns none if no guide reaches the root.
pub fn Guides.blend(self, ground: Ground, root: Site) -> Blend? {
  sources = @nearest_sources(ground, root)
  nearest = try sources.first()

  // Directions and lengths are blended apart, or guides that disagree would give a stunted strand.
  var sums = List.filled(@items[nearest.guide].directions.size, Vector.zero())
  var length = 0.0, influences = List<Influence>()
  for i, weight in weights(sources) {
    guide = @items[sources[i].guide]
    here = axes(sources[i].tangent, root.normal)
    for k, direction in guide.directions { sums[k] += weighted_sum(here, direction) * weight }
    length += guide.length * weight
    influences.push(Influence { guide: sources[i].guide, weight })
  }

  // Where guides cancel exactly, the strand stands up between them.
  segments = sums.map(sum => Segment {
    direction: sum.normalize() else root.normal,
    length: length / F64(sums.size),
  })

  Blend { curve: Curve { root: root.position, segments }, influences }
}
