// Chooses the guides that a root borrows from, and blends them into a curve.
import vectors { vec3 }
import ../curves/curve { Curve, Segment }
import ../curves/ruler { even_directions }
import ../geometry/triangle { weighted_sum }
import ../geometry/vector { Vector }
import ../partings/ground { Ground }
import ../problem { Problem, is_in_range }
import ../surface/walk { Site, no_turn }
import ./attaching { attachment }
import ./search { Finder }
import ./sources { is_allowed }

// Rounding can leave a strand too low by about this fraction of its length.
const rounding = 1e-14

// The directions are in the surface's own axes at the root. `depth` is how far below the root's
// level they take a strand of this length.
type Shape { length: F64, directions: List<Vector>, depth: F64 }

fn Shape.new(length: F64, take directions: List<Vector>) -> Shape {
  var shape = Shape { length, directions, depth: 0.0 }, height = 0.0
  for k in 0..shape.directions.size {
    height += shape.rise(k)
    shape.depth = max(shape.depth, -height)
  }

  shape
}

// How far one of its segments rises.
fn Shape.rise(self, k: Int) -> F64 { @directions[k].z * (@length / F64(@directions.size)) }

pub type Guides { shapes: List<Shape>, finder: Finder }

// A guide's part in shaping a strand. `guide` is its position in the caller's list.
pub data Influence { guide: Int, weight: F64 }

// A strand as its guides shape it, before any layer.
pub data Blend { curve: Curve, influences: List<Influence> }

// Whether these guides were laid out on this ground.
pub spec fn Guides.suit(self, ground: Ground) -> Bool { @finder.suits(ground) }

pub spec fn Guides.sites(self) -> [Site] { @finder.sites() }

// Whether the parting rule lets a strand at `root` borrow from each of these.
pub spec fn Guides.allow(self, influences: [Influence], ground: Ground, root: Site) -> Bool {
  every each in influences { is_allowed(each.guide, ground, root, @finder.sites()) }
}

// Whether a guide that's drawn through these points is attached at `site`.
pub spec fn is_attached(points: [Vector], ground: Ground, site: Site) -> Bool {
  points.size > 0
    and attachment(ground, points[0], points[points.size - 1]) is some(found)
    and identical(found, site)
}

pub fn Guides.new(ground: Ground, curves: [List<Vector>], segments: Size) -> Guides {
  claim if succeeds { result.suit(ground) }
  claim if succeeds {
    result.sites().size == curves.size
      and every i, points in curves { is_attached(points, ground, result.sites()[i]) }
  }

  var shapes = List<Shape>(), sites = List<Site>()
  for i, points in curves {
    invariant sites.size == i and every k in 0..i { is_attached(curves[k], ground, sites[k]) }

    if not points.all(is_in_range) { fail Problem.bad_guide(i) }
    curve = Curve.through(points) else fail Problem.bad_guide(i)
    tip = points[points.size - 1]
    site = attachment(ground, curve.root, tip) else fail Problem.guide_on_parting(i)
    [x, y, z] = site.axes(no_turn)
    directions = even_directions(curve, segments).map(d => vec3(d.dot(x), d.dot(y), d.dot(z)))
    shapes.push(Shape.new(curve.length(), directions))
    sites.push(site)
  }

  Guides { shapes, finder: Finder.new(ground, sites) }
}

pub fn Guides.has_straight_way(self, ground: Ground, guide: Int, root: Site) -> Bool {
  claim if result { is_allowed(guide, ground, root, @finder.sites()) }

  ground.straight_way(root, @finder.sites()[guide]) is :arrived(_)
}

// Returns none if no guide reaches the root.
pub fn Guides.blend(self, ground: Ground, root: Site) -> Blend? {
  proved require @suit(ground)

  claim if result is some(blend) { identical(blend.curve.root, root.position) }
  claim if result is some(blend) { @allow(blend.influences, ground, root) }

  found = @finder.nearest(ground, root)
  nearest = try found.items.first()

  // Directions and lengths are blended apart, or guides that disagree would give a stunted strand.
  var sums = List.filled(@shapes[nearest.guide].directions.size, Vector.zero())
  var length = 0.0, influences = List<Influence>()
  for i, weight in found.weights() {
    source = found.items[i]
    shape = @shapes[source.guide]
    here = root.axes(source.way.turn)
    for k, direction in shape.directions { sums[k] += weighted_sum(here, direction) * weight }
    length += shape.length * weight
    influences.push(Influence { guide: source.guide, weight })
  }

  // Where guides cancel exactly, the strand stands up between them.
  part = length / F64(sums.size)
  var segments = sums.map(sum => Segment.along(sum, part) else Segment.upright(root.normal, part))
  if influences.size > 1 { @keep_above(edit segments, influences, root.normal) }
  Blend { curve: Curve { root: root.position, segments }, influences }
}

// Where guides droop apart, their headings cancel and only their fall is left, so a blend can dive
// lower than any of them. A strand that rose and fell by the mean of its guides never would. So all
// of its segments are turned the same share of the way to that, which leaves no hook at its tip.
fn Guides.keep_above(self, edit segments: [Segment], influences: [Influence], up: Vector) {
  depth = influences.map(each => @shapes[each.guide].depth).max() else panic("it has guides")
  slack = rounding * segments.sum(segment => segment.length)
  var lifts = List<F64>(), height = 0.0, lifted = 0.0, share = 0.0
  for k, segment in segments {
    mean = influences.sum(each => @shapes[each.guide].rise(k) * each.weight)
    lifts.push(max(mean - segment.rise(up), 0.0))
    height += segment.rise(up)
    lifted += lifts[k]

    // Only rounding can ask for more than all of the way.
    if height + depth < -slack { share = max(share, min((-depth - height) / lifted, 1.0)) }
  }

  if share == 0.0 { return }
  for k, edit segment in segments {
    segment.rise_at_least(segment.rise(up) + lifts[k] * share, up)
  }
}
