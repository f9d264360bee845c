// Cuts triangles along the edges of a painted density map's pixels.
import vectors { Vec2, vec2, vec3 }
import ../geometry/triangle { corner_weights, map_three }
import ../geometry/vector { Vector }
import ../problem { Problem, is_fraction }
import ../surface/surface { Mesh }
import ./density { Patch }
import ./inside {
  all_stay_inside, is_inside_after, log2, log2_is_small, log2_rises, mixing_stays_inside,
  stays_inside, the_crossing_is_between,
}

// A picture that's stretched over the mesh. The density is constant over each pixel.
pub data Image {
  width: Size,
  height: Size,
  // Row by row, starting from the pixel at the texture coordinates (0, 0).
  values: List<F64>,
  // Each vertex's texture coordinates, from 0 to 1.
  uvs: List<Vec2<F64>>,
}

// The pixels from `low` up to `high`. Index 0 is the column, and 1 is the row.
type Block { low: [Int; 2], high: [Int; 2] }

// The part of a triangle that's in a block. It's convex, and its corners are given as spots'
// weights.
type Piece { block: Block, outline: List<Vector> }

// Each cut adds to the rounding in a piece's outline, but a block can only be halved so often.
spec fn Block.cuts(self) -> Int { 112 - log2(@high[0] - @low[0]) - log2(@high[1] - @low[1]) }

internal spec fn Image.has_sound_uvs(self) -> Bool {
  every uv in @uvs { 0.0 <= uv.x <= 1.0 and 0.0 <= uv.y <= 1.0 }
}

// Whether every pixel is zero in the box around a triangle's texture coordinates.
pub spec fn Image.is_black_around(self, vertices: [Int; 3]) -> Bool {
  box = @block_around(@in_pixels(vertices))
  every row in box.low[1]..box.high[1] {
    every column in box.low[0]..box.high[0] { @values.get(row * @width + column) == some(0.0) }
  }
}

spec fn Block.is_within(self, outer: Block) -> Bool {
  every axis in 0..2 {
    outer.low[axis] <= @low[axis] and @high[axis] <= outer.high[axis]
  }
}

spec fn Image.holds(self, block: Block) -> Bool {
  0 <= block.low[0] < block.high[0] <= @width and 0 <= block.low[1] < block.high[1] <= @height
}

spec fn Image.is_sound(self, piece: Piece) -> Bool {
  @holds(piece.block)
    and every corner in piece.outline { is_inside_after(corner, piece.block.cuts()) }
}

// Whether the new patches are on this triangle, and are bare if the picture is black there.
internal spec fn Image.has_added(
  self,
  before: [Patch],
  after: [Patch],
  triangle: Int,
  vertices: [Int; 3],
) -> Bool {
  after.size >= before.size and every i, patch in after {
    if i < before.size {
      identical(patch, before[i])
    } else {
      patch.triangle == triangle and (patch.is_bare() or not @is_black_around(vertices))
    }
  }
}

internal fn Image.check_fit(self, mesh: Mesh) {
  claim if succeeds { @has_sound_uvs() }

  if @width.checked_mul(@height) != @values.size or @uvs.size != mesh.vertices.size {
    fail Problem.bad_density_size
  }

  if @uvs.find_where(uv => not (is_fraction(uv.x) and is_fraction(uv.y))) is some(i) {
    fail Problem.bad_uv(i)
  }
}

// Halves a triangle's block until each part has one value, so flat areas of the picture are cheap.
internal fn Image.add_patches(self, triangle: Int, vertices: [Int; 3], edit patches: List<Patch>) {
  proved require @has_sound_uvs()
  proved require every value in @values { value == value }
  proved require every patch in patches { patch.is_in_triangle() }

  claim every patch in patches { patch.is_in_triangle() }
  claim @has_added(old patches, patches, triangle, vertices)

  [a, b, c] = @in_pixels(vertices)
  var pieces: List<Piece> = [
    Piece { block: @block_around([a, b, c]), outline: copy corner_weights[..] },
  ]

  spec whole = pieces[0].block
  proof log2_is_small(whole.high[0] - whole.low[0], 56)
  proof log2_is_small(whole.high[1] - whole.low[1], 56)
  prove every corner in corner_weights { is_inside_after(corner, 0) }
  proof all_stay_inside(corner_weights, 0, whole.cuts())
  while pieces.pop() is some(piece) {
    invariant every each in pieces { @is_sound(each) and each.block.is_within(whole) }
    invariant @has_added(old patches, patches, triangle, vertices)
    invariant every patch in patches { patch.is_in_triangle() }

    (block, outline) = (piece.block, piece.outline)
    proof all_stay_inside(outline, block.cuts(), 112)
    if outline.size < 3 { continue }
    if @sole_value(block) is some(value) {
      for k in 2..outline.size {
        invariant @has_added(old patches, patches, triangle, vertices)
        invariant every patch in patches { patch.is_in_triangle() }

        corners = [outline[0], outline[k - 1], outline[k]]
        patches.push(Patch { triangle, corners, densities: [value; 3] })
      }

      continue
    }

    axis = if block.high[0] - block.low[0] >= block.high[1] - block.low[1] { 0 } else { 1 }
    middle = (block.low[axis] + block.high[axis]) / 2
    [at_a, at_b, at_c] = map_three([a, b, c], place => place.component(axis) - F64(middle))
    past_middle = vec3(at_a, at_b, at_c)
    var first = block, second = block
    first.high[axis] = middle
    second.low[axis] = middle
    spec size = block.high[axis] - block.low[axis]
    prove size >= 2
    proof log2_rises(middle - block.low[axis], (size + 1) / 2)
    proof log2_rises(block.high[axis] - middle, (size + 1) / 2)
    prove first.cuts() > block.cuts() and second.cuts() > block.cuts()
    before = clipped(outline, -past_middle, proof_only(block.cuts()))
    beyond = clipped(outline, past_middle, proof_only(block.cuts()))
    proof all_stay_inside(before, block.cuts() + 1, first.cuts())
    proof all_stay_inside(beyond, block.cuts() + 1, second.cuts())
    pieces.push(Piece { block: second, outline: beyond })
    pieces.push(Piece { block: first, outline: before })
  }
}

fn Image.in_pixels(self, vertices: [Int; 3]) -> [Vec2<F64>; 3] {
  map_three(vertices, vertex => @uvs[vertex] * vec2(F64(@width), F64(@height)))
}

// The block has at least one pixel, even if the box is flat or is on the picture's far edge.
fn Image.block_around(self, corners: [Vec2<F64>; 3]) -> Block {
  claim @holds(result)

  [a, b, c] = corners
  (low, high) = (a.min(b).min(c), a.max(b).max(c))
  (column, row) = (low.x.to_int_clamped(0, @width - 1), low.y.to_int_clamped(0, @height - 1))
  Block {
    low: [column, row],
    high: [
      high.x.ceil().to_int_clamped(column + 1, @width),
      high.y.ceil().to_int_clamped(row + 1, @height),
    ],
  }
}

fn Image.sole_value(self, block: Block) -> F64? {
  claim if result is some(value)
      and @values.get(block.low[1] * @width + block.low[0]) == some(0.0) {
    value == 0.0
  }

  claim if block.high[0] == block.low[0] + 1
      and block.high[1] == block.low[1] + 1
      and every value in @values { value == value } {
    result is not none
  }

  first = @values[block.low[1] * @width + block.low[0]]
  for row in block.low[1]..block.high[1] {
    start = row * @width
    if @values[start + block.low[0]..start + block.high[0]].any(value => value != first) {
      return none
    }
  }

  first
}

// Keeps the part of an outline where a linear function isn't negative. `levels` has its value at
// each of the triangle's corners.
fn clipped(outline: [Vector], levels: Vector, cuts: ProofOnly<Int>) -> List<Vector> {
  proved require levels.x.abs() <= 1e18 and levels.y.abs() <= 1e18 and levels.z.abs() <= 1e18
  proved require cuts < 200 and every corner in outline { is_inside_after(corner, cuts) }

  claim every corner in result { is_inside_after(corner, cuts + 1) }

  var kept = List<Vector>()
  for i, from in outline {
    invariant every corner in kept { is_inside_after(corner, cuts + 1) }

    to = outline[(i + 1) % outline.size]
    (here, there) = (from.dot(levels), to.dot(levels))
    proof stays_inside(from, cuts, cuts + 1)
    if here >= 0.0 { kept.push(from) }
    if min(here, there) < 0.0 < max(here, there) {
      prove here.abs() <= 1e20 and there.abs() <= 1e20
      proof the_crossing_is_between(here, there)
      proof mixing_stays_inside(from, to, here / (here - there), cuts)
      kept.push(from.mix(to, here / (here - there)))
    }
  }

  kept
}
