// The triangles that stop strands: the mesh's own, and then those of the obstacles.
import extra/space { Bounds }
import extra/space/bvh
import extra/space/shapes { Ray, closest_point_on_triangle }
import ../geometry/triangle { area_vector, map_three, triangle_length }
import ../geometry/vector { Vector, nowhere }
import ../problem { Problem, is_in_range }
import ../surface/surface { Mesh, Surface }
import ./slicing { slice_boxes, slice_counts }

// Rounding moves a point by less than this fraction of its largest coordinate.
const rounding = 1e-14

// The normal is a unit vector that points to the front.
pub data Face { corners: [Vector; 3], normal: Vector }

fn Face.new(corners: [Vector; 3]) -> Face {
  Face { corners, normal: area_vector(corners).normalize_or_zero() }
}

// How far a point is in front of the face's plane.
pub fn Face.height(self, point: Vector) -> F64 { (point - @corners[0]).dot(@normal) }

// How far off the face rounding can leave a point that was meant to be on it.
fn Face.slack(self) -> F64 {
  [a, b, c] = map_three(@corners, corner => corner.max_abs_component())
  rounding * max(a, max(b, c))
}

// This is stricter than the surface's own test, since strands would slip through its slivers.
fn Face.has_area(self) -> Bool {
  2.0 * area_vector(@corners).length() > triangle_length(@corners) * @slack()
}

// Whether an endless line passes through the face. Each corner is slid along the line onto one
// plane, in the same way for every face that has it, so no line slips between two faces.
fn Face.is_on_line(self, point: Vector, direction: Vector) -> Bool {
  axis = direction.dominant_axis()
  slant = direction / direction.component(axis)
  [a, b, c] = map_three(@corners, corner => {
    offset = corner - point
    offset - slant * offset.component(axis)
  })

  [x, y, z] = map_three([a.cross(b), b.cross(c), c.cross(a)], turn => turn.component(axis))
  min(x, min(y, z)) >= 0.0 or max(x, max(y, z)) <= 0.0
}

// How far along a segment it meets the face, from 0 to 1. This and `nearest_place` go by heights,
// which stay exact on a vast floor, where a mix of its corners wouldn't.
fn Face.crossing(self, from: Vector, to: Vector) -> F64? {
  (start, end) = (@height(from), @height(to))
  share = start / (start - end)
  if 0.0 <= share <= 1.0 and @is_on_line(from, to - from) { share } else { none }
}

fn Face.nearest_place(self, point: Vector) -> Vector {
  [a, b, c] = @corners
  if @is_on_line(point, @normal) {
    point - @normal * @height(point)
  } else {
    closest_point_on_triangle(point, a, b, c)
  }
}

// The tree's items are slices of the faces, in order, and `owners` has each one's face. A search
// takes a slice for its whole face, since the place that it finds there is in one of the slices.
pub type Barriers { faces: List<Face>, owners: List<Int>, tree: bvh.Tree }

pub fn Barriers.new(surface: Surface, obstacles: [Mesh]) -> Barriers {
  var faces = List.filled_by(surface.triangles.size, i => Face.new(surface.corners(i)))
  for i, obstacle in obstacles {
    if not is_sound(obstacle) { fail Problem.bad_obstacle(i) }
    for corners in obstacle.triangles {
      faces.push(Face.new(map_three(corners, vertex => obstacle.vertices[vertex])))
    }
  }

  solid = List.filled_by(faces.size, i => i).filter(i => faces[i].has_area())
  var boxes = List<Bounds<F64>>(), owners = List<Int>()
  for k, count in slice_counts(solid.map(i => faces[i].corners)) {
    face = faces[solid[k]]
    owners.grow_by(count, solid[k])
    if count == 1 {
      boxes.push(Bounds.from_points(face.corners))
    } else {
      for box in slice_boxes(face.corners, count) { boxes.push(box.expand(face.slack())) }
    }
  }

  Barriers { faces, owners, tree: bvh.new(boxes) }
}

fn is_sound(obstacle: Mesh) -> Bool {
  obstacle.vertices.all(is_in_range)
    and obstacle.triangles.all(corners => corners.all(i => 0 <= i < obstacle.vertices.size))
}

// Whether a strand that's rooted on this triangle of the mesh goes in anywhere.
pub fn Barriers.is_entered_by(self, points: [Vector], triangle: Int) -> Bool {
  any i in 1..points.size {
    @entry(points[i - 1], points[i], if i == 1 { triangle } else { none }) is not none
  }
}

// Returns the first face by which a segment goes in. If it starts at a strand's root, `rooted_on`
// is that root's triangle.
pub fn Barriers.entry(self, from: Vector, to: Vector, rooted_on: Int?) -> Face? {
  step = to - from
  triangle = rooted_on else return @first_met(from, to, face => step.dot(face.normal) < 0.0)
  own = @faces[triangle]
  if step.dot(own.normal) < 0.0 { return own }

  // A strand doesn't pass through a face on which it starts, whichever side rounding puts it on.
  @first_met(from, to, face => step.dot(face.normal) < 0.0 and face.height(from) > own.slack())
}

// Whether a segment passes through a face from back to front. Leaving a face that it starts on
// doesn't count.
pub fn Barriers.is_left_by(self, from: Vector, to: Vector) -> Bool {
  @first_met(from, to, face => face.height(from) < -face.slack()) is not none
}

fn Barriers.first_met(self, from: Vector, to: Vector, counts: fn(Face) -> Bool) -> Face? {
  ray = try Ray.new(from, to - from)
  hit = try @tree.cast_ray(ray, 1.0, i => {
    face = @face_of(i)
    if counts(face) { face.crossing(from, to) } else { none }
  })

  @face_of(hit.item)
}

fn Barriers.face_of(self, slice: Int) -> read Face { @faces[@owners[slice]] }

// A face that's near a point, and the place on it that's nearest.
pub data Contact { face: Face, place: Vector }

// Returns the nearest face that counts, within `distance` of a point.
pub fn Barriers.nearest(self, point: Vector, distance: F64, counts: fn(Face) -> Bool) -> Contact? {
  nearest = try @tree.nearest(point, distance, i => {
    face = @face_of(i)
    if counts(face) { face.nearest_place(point) } else { nowhere }
  })

  Contact { face: @face_of(nearest.item), place: nearest.point }
}
