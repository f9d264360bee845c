// Finds the regions into which partings and borders divide the surface.
//
// A triangle that partings cut is sliced into upright slabs, wherever a step ends or crosses
// another. The steps then divide each slab into rooms, and a region is a set of rooms that adjoin.
import graph { UnionFind }
import vectors { Vec2, vec2 }
import ../geometry/triangle { corner_weights, next_corner, on_edge }
import ../geometry/vector { Vector }
import ../surface/surface { Edge, Spot, Surface }
import ../surface/walk { Step }

// An opening that's narrower than this fraction of a triangle is closed. Steps are only laid to
// within a hundredth of it.
const min_opening = 1e-7

// A slab that's narrower than this comes from rounding, and could open a chink at a joint.
const min_slab = 1e-11

// Each triangle is drawn with its corners at (0, 0), (1, 0) and (apex, 1). That's off center, so
// that no parting is likely to be upright.
const apex = 0.3819

type Point = Vec2<F64>

// A step, from left to right.
type Wall { from: Point, to: Point }

// The walls run right across it. They and the rooms are in order from the floor up.
type Slab { left: F64, walls: List<Wall>, first_room: Size }

// A triangle that no parting cuts has no slabs, and is a room with the triangle's own number.
pub type Regions { slabs: Map<Int, List<Slab>>, region_of_room: List<Size> }

pub fn Regions.new(surface: Surface, steps: [Step]) -> Regions {
  var regions = Regions { slabs: Map(), region_of_room: [] }
  var rooms: Size = surface.triangles.size, joined = UnionFind.new()
  for triangle, own in steps.group_by(step => step.triangle) {
    slabs = sliced(own.map(Wall.of), edit rooms)
    for i in 1..slabs.size { join_slabs(slabs[i - 1], slabs[i], edit joined) }
    regions.slabs[triangle] = slabs
  }

  for triangle in 0..surface.triangles.size {
    for index in 0..3 {
      edge = Edge { triangle, index }
      if surface.twin(edge) is some(twin) and triangle < twin.triangle {
        regions.join_triangles(edge, twin, edit joined)
      }
    }
  }

  regions.region_of_room = joined.labels(rooms)
  regions
}

// Returns none for a spot that's on a parting.
pub fn Regions.at(self, spot: Spot) -> Size? { @region_of_room[try @room_at(spot)] }

fn Regions.room_at(self, spot: Spot) -> Size? {
  slabs = @slabs.get(spot.triangle) else return Size(spot.triangle)
  point = drawn(spot.weights)
  slabs[slabs[1..].partition_point(slab => slab.left <= point.x)].room_at(point)
}

fn Slab.room_at(self, point: Point) -> Size? {
  below = @walls.partition_point(wall => wall.height(point.x) < point.y - min_opening)
  if @walls.get(below) is some(wall) and wall.height(point.x) <= point.y + min_opening {
    return none
  }

  @first_room + below
}

fn drawn(weights: Vector) -> Point { vec2(weights.y + apex * weights.z, weights.z) }

fn Wall.of(step: Step) -> Wall {
  (from, to) = (drawn(step.from), drawn(step.to))
  if from.x < to.x { Wall { from, to } } else { Wall { from: to, to: from } }
}

fn Wall.height(self, x: F64) -> F64 { @from.mix(@to, (x - @from.x) / (@to.x - @from.x)).y }

// The x at which two walls cross.
fn Wall.crossing(self, other: Wall) -> F64? {
  (left, right) = (max(@from.x, other.from.x), min(@to.x, other.to.x))
  if left >= right { return none }
  (first, last) = (@height(left) - other.height(left), @height(right) - other.height(right))
  if first * last < 0.0 { left + (right - left) * first / (first - last) } else { none }
}

// Numbers the new rooms from `rooms` on.
fn sliced(walls: [Wall], edit rooms: Size) -> List<Slab> {
  var xs: List<F64> = [1.0]
  for i, wall in walls {
    xs.extend([wall.from.x, wall.to.x])
    xs += walls[..i].filter_map(other => wall.crossing(other))
  }

  var slabs = List<Slab>(), left = 0.0
  for right in xs.sorted() {
    if right - left < min_slab { continue }
    middle = (left + right) / 2.0
    across = walls.filter(wall => wall.from.x < middle < wall.to.x)
    slabs.push(Slab {
      left,
      walls: across.sorted_by(wall => wall.height(middle)),
      first_room: rooms,
    })

    rooms += across.size + 1
    left = right
  }

  slabs
}

fn join_slabs(first: Slab, second: Slab, edit joined: UnionFind) {
  x = second.left
  roof = min(x / apex, (1.0 - x) / (1.0 - apex))
  for y in openings((first.walls + second.walls).map(wall => wall.height(x)), roof) {
    join(first.room_at(vec2(x, y)), second.room_at(vec2(x, y)), edit joined)
  }
}

fn Regions.join_triangles(self, edge: Edge, twin: Edge, edit joined: UnionFind) {
  for along in openings(@marks(edge) + @marks(twin).map(mark => 1.0 - mark), 1.0) {
    here = Spot { triangle: edge.triangle, weights: on_edge(edge.index, along) }
    there = Spot { triangle: twin.triangle, weights: on_edge(twin.index, 1.0 - along) }
    join(@room_at(here), @room_at(there), edit joined)
  }
}

// How far along an edge each slab begins.
fn Regions.marks(self, edge: Edge) -> List<F64> {
  slabs = @slabs.get(edge.triangle) else return []
  from = drawn(corner_weights[edge.index]).x
  to = drawn(corner_weights[next_corner(edge.index)]).x
  slabs.map(slab => (slab.left - from) / (to - from))
}

// The middles of the gaps that marks leave between 0 and `end`.
fn openings(take marks: List<F64>, end: F64) -> List<F64> {
  marks.retain(mark => 0.0 < mark < end)
  marks.push(end)
  marks.sort()
  var middles = List<F64>(), last = 0.0
  for mark in marks {
    if mark - last > min_opening { middles.push((last + mark) / 2.0) }
    last = mark
  }

  middles
}

fn join(first: Size?, second: Size?, edit joined: UnionFind) {
  if first is some(a) and second is some(b) { _ = joined.union(a, b) }
}
