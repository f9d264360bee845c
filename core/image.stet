// Cuts triangles along the edges of a painted density map's pixels.
import vectors { Vec2, vec2, vec3 }
import ./density { Patch }
import ./problem { Problem, is_fraction }
import ./surface { Mesh, Vector, corner_weights, map_three }

// A picture that's stretched over the mesh. The density is constant over each pixel.
pub data Image {
  width: Size,
  height: Size,
  // Row by row, starting from the pixel at the texture coordinates (0, 0).
  values: List<F64>,
  // Each vertex's texture coordinates, from 0 to 1.
  uvs: List<Vec2<F64>>,
}

// The pixels from `low` up to `high`. Index 0 is the column, and 1 is the row.
type Block { low: [Int; 2], high: [Int; 2] }

// The part of a triangle that's in a block. It's convex, and its corners are given as spots'
// weights.
type Piece { block: Block, outline: List<Vector> }

internal fn Image.check_fit(self, mesh: Mesh) {
  if @width.checked_mul(@height) != @values.size or @uvs.size != mesh.vertices.size {
    fail Problem.bad_density_size
  }

  if @uvs.find_where(uv => not (is_fraction(uv.x) and is_fraction(uv.y))) is some(i) {
    fail Problem.bad_uv(i)
  }
}

// Halves a triangle's block until each part has one value, so flat areas of the picture are cheap.
internal fn Image.add_patches(self, triangle: Int, vertices: [Int; 3], edit patches: List<Patch>) {
  [a, b, c] = map_three(vertices, vertex => @uvs[vertex] * vec2(F64(@width), F64(@height)))
  var pieces: List<Piece> = [
    Piece {
      block: @block_around(a.min(b).min(c), a.max(b).max(c)),
      outline: copy corner_weights[..],
    },
  ]

  while pieces.pop() is some(piece) {
    (block, outline) = (piece.block, piece.outline)
    if outline.size < 3 { continue }
    if @sole_value(block) is some(value) {
      for k in 2..outline.size {
        corners = [outline[0], outline[k - 1], outline[k]]
        patches.push(Patch { triangle, corners, densities: [value; 3] })
      }

      continue
    }

    axis = if block.high[0] - block.low[0] >= block.high[1] - block.low[1] { 0 } else { 1 }
    middle = (block.low[axis] + block.high[axis]) / 2
    [at_a, at_b, at_c] = map_three([a, b, c], place => place.component(axis) - F64(middle))
    past_middle = vec3(at_a, at_b, at_c)
    var first = block, second = block
    first.high[axis] = middle
    second.low[axis] = middle
    pieces.push(Piece { block: second, outline: clipped(outline, past_middle) })
    pieces.push(Piece { block: first, outline: clipped(outline, -past_middle) })
  }
}

// The block has at least one pixel, even if the box is flat or is on the picture's far edge.
fn Image.block_around(self, low: Vec2<F64>, high: Vec2<F64>) -> Block {
  (column, row) = (low.x.to_int_clamped(0, @width - 1), low.y.to_int_clamped(0, @height - 1))
  Block {
    low: [column, row],
    high: [
      high.x.ceil().to_int_clamped(column + 1, @width),
      high.y.ceil().to_int_clamped(row + 1, @height),
    ],
  }
}

fn Image.sole_value(self, block: Block) -> F64? {
  first = @values[block.low[1] * @width + block.low[0]]
  for row in block.low[1]..block.high[1] {
    start = row * @width
    if @values[start + block.low[0]..start + block.high[0]].any(value => value != first) {
      return none
    }
  }

  first
}

// Keeps the part of an outline where a linear function isn't negative. `levels` has its value at
// each of the triangle's corners.
fn clipped(outline: [Vector], levels: Vector) -> List<Vector> {
  var kept = List<Vector>()
  for i, from in outline {
    to = outline[(i + 1) % outline.size]
    (here, there) = (from.dot(levels), to.dot(levels))
    if here >= 0.0 { kept.push(from) }
    if min(here, there) < 0.0 < max(here, there) { kept.push(from.mix(to, here / (here - there))) }
  }

  kept
}
