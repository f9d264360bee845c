// A triangle mesh, with the neighbors and smooth normals that are needed to travel over it.
import vectors { vec3 }
import extra/space { Bounds }
import extra/space
import extra/space/bvh
import extra/space/shapes
import ../geometry/triangle { area_vector, map_three, next_corner, triangle_length, weighted_sum }
import ../geometry/vector { Place, Vector, nowhere, place_of }
import ../problem { Problem, is_in_range }

// A sliver's corners are in a line, apart from rounding, so its normal could point anywhere. It's a
// triangle whose width is at most these fractions of the mesh's size and of its own length. The
// first allows for coordinates that were saved in single precision.
const sliver_of_mesh = 1e-6
const sliver_of_length = 1e-2

// Strands grow on the side from which a triangle's corners run counterclockwise.
pub data Mesh { vertices: List<Vector>, triangles: List<[Int; 3]> }

// A place on the surface. The weights are those of the triangle's three corners, and add up to 1.
pub data Spot { triangle: Int, weights: Vector }

// Edge k of a triangle runs from its corner k to the next corner.
pub data Edge { triangle: Int, index: Int }

pub type Surface {
  pub readonly vertices: List<Vector>,
  // Where the mesh has several vertices in one place, as on a texture's seam, these use the first.
  pub readonly triangles: List<[Int; 3]>,
  pub readonly vertex_normals: List<Vector>,
  // For each edge of each triangle, the same edge in its neighbor.
  twins: List<[Edge?; 3]>,
  // A sliver's is zero. Nothing is ever placed on a triangle that has no area.
  areas: List<F64>,
  tree: bvh.Tree,
  borders: List<Edge>,
  border_tree: bvh.Tree,
}

pub fn Surface.new(mesh: Mesh) -> Surface {
  if mesh.vertices.find_where(vertex => not is_in_range(vertex)) is some(i) {
    fail Problem.bad_vertex(i)
  }

  for i, corners in mesh.triangles {
    if corners.any(vertex => not (0 <= vertex < mesh.vertices.size)) {
      fail Problem.bad_triangle(i)
    }
  }

  triangles = welded_triangles(mesh)
  faces = triangles.map(corners => map_three(corners, vertex => mesh.vertices[vertex]))
  size = size_of(faces)
  areas = faces.map(face => if is_sliver(face, size) { 0.0 } else { area_vector(face).length() })
  if areas.all(area => area == 0.0) { fail Problem.no_area }

  boxes = List.filled_by(faces.size, i => {
    if areas[i] > 0.0 { Bounds.from_points(faces[i]) } else { Bounds.empty() }
  })

  twins = paired_edges(triangles)
  borders = unpaired_edges(triangles, twins)
  border_boxes = borders.map(edge => Bounds.from_points(ends_of(edge, faces[edge.triangle])))
  Surface {
    vertices: mesh.vertices,
    vertex_normals: smooth_normals(mesh.vertices, triangles, areas),
    twins,
    triangles,
    areas,
    tree: bvh.new(boxes),
    borders,
    border_tree: bvh.new(border_boxes),
  }
}

fn size_of(faces: [[Vector; 3]]) -> F64 {
  var bounds = Bounds<F64>.empty()
  for face in faces { bounds = bounds.union(Bounds.from_points(face)) }
  bounds.size().length()
}

fn is_sliver(face: [Vector; 3], mesh_size: F64) -> Bool {
  length = triangle_length(face)
  max_width = min(sliver_of_mesh * mesh_size, sliver_of_length * length)
  area_vector(face).length() <= length * max_width / 2.0
}

fn smooth_normals(vertices: [Vector], triangles: [[Int; 3]], areas: [F64]) -> List<Vector> {
  var sums = List.filled(vertices.size, Vector.zero())
  for triangle, corners in triangles {
    if areas[triangle] == 0.0 { continue }
    points = map_three(corners, vertex => vertices[vertex])
    normal = area_vector(points) / areas[triangle]

    // Weighting by angle makes the normal independent of how a flat face was split.
    for k in 0..3 {
      angle = space.angle_between(points[(k + 1) % 3] - points[k], points[(k + 2) % 3] - points[k])
      sums[corners[k]] += normal * angle
    }
  }

  // Where faces are back to back, all that's left of their normals is rounding.
  sums.map(sum => if sum.length() < 1e-9 { Vector.zero() } else { sum.normalize_or_zero() })
}

fn welded_triangles(mesh: Mesh) -> List<[Int; 3]> {
  var first_at = Map<Place, Int>(), welded = List<Int>()
  for i, vertex in mesh.vertices { welded.push(first_at.get_or_insert(place_of(vertex), i)) }

  mesh.triangles.map(corners => map_three(corners, vertex => welded[vertex]))
}

// Two triangles are neighbors if they run along one edge in opposite directions.
fn paired_edges(triangles: [[Int; 3]]) -> List<[Edge?; 3]> {
  var twins = List<[Edge?; 3]>.filled(triangles.size, [none; 3])

  // Several edges may be waiting in one place. Each then names the one that came before it.
  var unpaired = Map<(Int, Int), Edge>(), earlier = Map<Edge, Edge>()
  for triangle, corners in triangles {
    // The neighbors of a collapsed triangle meet each other directly.
    if is_collapsed(corners) { continue }

    for index in 0..3 {
      (from, to) = (corners[index], corners[next_corner(index)])
      edge = Edge { triangle, index }
      if unpaired.swap_remove((to, from)) is some(twin) {
        twins[triangle][index] = twin
        twins[twin.triangle][twin.index] = edge
        if earlier.get(twin) is some(next) { unpaired[(to, from)] = next }
      } else {
        if unpaired.get((from, to)) is some(waiting) { earlier[edge] = waiting }
        unpaired[(from, to)] = edge
      }
    }
  }

  twins
}

fn unpaired_edges(triangles: [[Int; 3]], twins: [[Edge?; 3]]) -> List<Edge> {
  var edges = List<Edge>()
  for triangle, corners in triangles {
    if is_collapsed(corners) { continue }
    for index in 0..3 {
      if twins[triangle][index] is none { edges.push(Edge { triangle, index }) }
    }
  }

  edges
}

fn ends_of(edge: Edge, face: [Vector; 3]) -> [Vector; 2] {
  [face[edge.index], face[next_corner(edge.index)]]
}

fn is_collapsed(corners: [Int; 3]) -> Bool {
  any k in 0..3 { corners[k] == corners[next_corner(k)] }
}

pub fn Surface.bounds(self) -> Bounds<F64> { @tree.bounds() }

pub fn Surface.size(self) -> F64 { @bounds().size().length() }

pub fn Surface.corners(self, triangle: Int) -> [Vector; 3] {
  map_three(@triangles[triangle], vertex => @vertices[vertex])
}

pub fn Surface.area(self, triangle: Int) -> F64 { @areas[triangle] }

pub fn Surface.length(self, triangle: Int) -> F64 { triangle_length(@corners(triangle)) }

// The most that a corner's smooth normal differs from a triangle's own, roughly in radians.
pub fn Surface.tilt(self, triangle: Int) -> F64 {
  flat = area_vector(@corners(triangle)).normalize_or_zero()
  [a, b, c] = map_three(@triangles[triangle], vertex => (@vertex_normals[vertex] - flat).length())
  max(a, max(b, c))
}

// Returns none at the surface's border.
pub fn Surface.twin(self, edge: Edge) -> Edge? { @twins[edge.triangle][edge.index] }

// Flags each vertex that's on a border.
pub fn Surface.border_vertices(self) -> List<Bool> {
  var is_on_border = List.filled(@vertices.size, false)
  for edge in @borders { is_on_border[@triangles[edge.triangle][edge.index]] = true }
  is_on_border
}

pub fn Surface.is_by_border(self, point: Vector, distance: F64) -> Bool {
  @border_tree.nearest(point, distance, i => {
    [from, to] = ends_of(@borders[i], @corners(@borders[i].triangle))
    shapes.closest_point_on_segment(point, from, to)
  }) is not none
}

// Whether a point is no farther from a sliver's border than a sliver can be wide.
pub fn Surface.is_by_slivers_border(self, point: Vector) -> Bool {
  var near = List<Int>()
  width = sliver_of_mesh * @size()
  @border_tree.query_box(Bounds.from_points([point]).expand(width), edit near)
  near.any(i => {
    edge = @borders[i]
    [from, to] = ends_of(edge, @corners(edge.triangle))
    @areas[edge.triangle] == 0.0
      and (shapes.closest_point_on_segment(point, from, to) - point).length() <= width
  })
}

// Returns the nearest of the spots that `spot_on` picks, each on one edge of a border.
pub fn Surface.nearest_on_border(
  self,
  point: Vector,
  max_distance: F64,
  spot_on: fn(Edge) -> Spot?,
) -> Spot? {
  nearest = try @border_tree.nearest(point, max_distance, i => {
    if spot_on(@borders[i]) is some(spot) { @position(spot) } else { nowhere }
  })

  spot_on(@borders[nearest.item])
}

pub fn Surface.position(self, spot: Spot) -> Vector {
  weighted_sum(@corners(spot.triangle), spot.weights)
}

// The unit normal at a spot, which turns smoothly from one triangle to the next.
pub fn Surface.normal(self, spot: Spot) -> Vector {
  flat = area_vector(@corners(spot.triangle)).normalize() else panic("a spot's triangle has area")
  normals = map_three(@triangles[spot.triangle], vertex => @vertex_normals[vertex])

  // At a knife's edge, the normals around a vertex can cancel or point into this triangle.
  if weighted_sum(normals, spot.weights).normalize() is some(smooth) and smooth.dot(flat) > 0.0 {
    smooth
  } else {
    flat
  }
}

pub fn Surface.nearest_spot(self, point: Vector) -> Spot {
  nearest = @tree.nearest(point, F64.infinity(), triangle => {
    [a, b, c] = @corners(triangle)
    shapes.closest_point_on_triangle(point, a, b, c)
  }) else panic("the surface has a triangle with area")

  Spot { triangle: nearest.item, weights: weights_of(nearest.point, @corners(nearest.item)) }
}

// Each corner's weight is the area of the triangle that the point makes with the other two.
fn weights_of(point: Vector, corners: [Vector; 3]) -> Vector {
  [a, b, c] = corners
  areas = vec3(
    area_vector([point, b, c]).length(),
    area_vector([point, c, a]).length(),
    area_vector([point, a, b]).length(),
  )

  total = areas.x + areas.y + areas.z

  // In a tiny triangle, rounding can leave no area at all.
  if total > 0.0 { areas / total } else { vec3(1.0, 1.0, 1.0) / 3.0 }
}
