// Turns a density map into patches of the surface, over each of which the density is linear.
import ../geometry/triangle { corner_weights, map_three, weighted_sum }
import ../geometry/vector { Vector }
import ../problem { Problem }
import ../surface/surface { Mesh, Surface }
import ./image { Image }
import ./inside { is_inside_after }

// How thickly strands grow from place to place. Only the values' ratios matter.
pub type Density =
  | even
  // One value for each vertex, blended across each triangle.
  | per_vertex(List<F64>)
  | image(Image)

// A triangular part of one of the surface's triangles. Each corner is given as a spot's weights.
pub data Patch { triangle: Int, corners: [Vector; 3], densities: [F64; 3] }

// A picture's width and height can each be halved 56 times.
pub spec fn Patch.is_in_triangle(self) -> Bool {
  every corner in @corners { is_inside_after(corner, 112) }
}

// Whether the density is zero all over one of the mesh's triangles.
pub spec fn Density.is_zero_on(self, mesh: Mesh, triangle: Int) -> Bool {
  vertices = mesh.triangles.get(triangle) else return true
  match self {
    :even => false
    :per_vertex(values) => every vertex in vertices { values.get(vertex) == some(0.0) }
    :image(picture) => picture.is_black_around(vertices)
  }
}

pub spec fn Patch.is_bare(self) -> Bool {
  every value in @densities { value == 0.0 }
}

pub spec fn Patch.heeds(self, density: Density, mesh: Mesh) -> Bool {
  @is_bare() or not density.is_zero_on(mesh, @triangle)
}

// The densities are scaled to at most 1, so that their totals can't overflow.
pub fn patches(density: Density, mesh: Mesh) -> List<Patch> {
  claim if succeeds {
    every patch in result { patch.is_in_triangle() and patch.heeds(density, mesh) }
  }

  match density {
    :even => whole_triangles(mesh, List.filled(mesh.vertices.size, 1.0))
    :per_vertex(values) => {
      if values.size != mesh.vertices.size { fail Problem.bad_density_size }
      whole_triangles(mesh, scaled(values))
    }
    :image(picture) => {
      picture.check_fit(mesh)
      dimmed = Image { ..picture, values: scaled(picture.values) }
      var found = List<Patch>()
      for triangle, vertices in mesh.triangles {
        invariant every patch in found { patch.is_in_triangle() and patch.heeds(density, mesh) }

        prove if picture.is_black_around(vertices) { dimmed.is_black_around(vertices) }
        dimmed.add_patches(triangle, vertices, edit found)
      }

      found
    }
  }
}

fn scaled(values: [F64]) -> List<F64> {
  claim if succeeds {
    result.size == values.size and every i, value in values {
      if value == 0.0 { result[i] == 0.0 }
    }
  }

  claim if succeeds {
    every value in result { value == value }
  }

  var highest = 0.0
  for i, value in values {
    invariant highest.is_finite()
      and highest >= 0.0
      and every k in 0..i { 0.0 <= values[k] <= highest }

    if not (value.is_finite() and value >= 0.0) { fail Problem.bad_density(i) }
    highest = max(highest, value)
  }

  if highest == 0.0 { fail Problem.no_density }
  values.map(value => value / highest)
}

// This reads the mesh and not the welded surface, since the two sides of a seam may differ.
fn whole_triangles(mesh: Mesh, values: [F64]) -> List<Patch> {
  List.filled_by(mesh.triangles.size, triangle => Patch {
    triangle,
    corners: corner_weights,
    densities: map_three(mesh.triangles[triangle], vertex => values[vertex]),
  })
}

// The patch's area times its mean density, to which its share of the strands is proportional.
pub fn Patch.mass(self, surface: Surface) -> F64 {
  claim if result > 0.0 { not @is_bare() }

  [a, b, c] = @corners
  share_of_triangle = (b - a).xy().cross((c - a).xy()).abs()
  surface.area(@triangle) * share_of_triangle * @densities.sum() / 3.0
}

pub fn Patch.center(self, surface: Surface) -> Vector {
  [a, b, c] = @corners
  weighted_sum(surface.corners(@triangle), (a + b + c) / 3.0)
}
