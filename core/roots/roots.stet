// Gives each rank a root, in such a way that the first few, however many, cover the surface evenly.
//
// The surface is laid out along the line from 0 to 1, with nearby places close together and each
// taking room in proportion to its density. Ranks visit that line in the order of a scrambled van
// der Corput sequence, in which the first 2^k fall one in each of 2^k equal parts.
import random
import extra/space { Bounds }
import ../geometry/triangle { longest_edge, map_three, next_corner, weighted_sum }
import ../geometry/vector { Vector }
import ../problem { Problem }
import ../surface/surface { Spot, Surface }
import ./density { Patch }
import ./inside {
  all_stay_inside, is_inside, is_inside_after, mixing_stays_inside, the_middle_stays_inside,
}

// This many halvings keep 16 million roots apart in one patch. Any more are placed at random.
const halvings = 24

pub type Roots {
  patches: List<Patch>,
  // The total mass of each patch and those before it.
  running_mass: List<F64>,
  seed: Int,
  scrambling_keys: [u64; 4],
}
  claim every patch in @patches { patch.is_in_triangle() }

pub spec fn Roots.has_patch_on(self, triangle: Int) -> Bool {
  any patch in @patches { patch.triangle == triangle }
}

// Whether each patch that can get a root is one of these, and has some density.
pub spec fn Roots.are_among(self, patches: [Patch]) -> Bool {
  every own in @patches {
    not own.is_bare() and any patch in patches { identical(patch, own) }
  }
}

pub fn Roots.new(surface: Surface, take patches: List<Patch>, seed: Int) -> Roots {
  proved require every patch in patches { patch.is_in_triangle() }

  claim if succeeds { result.are_among(old patches) }

  patches.retain(patch => patch.mass(surface) > 0.0)
  if patches.is_empty() { fail Problem.no_density }

  bounds = surface.bounds()
  keys = patches.map(patch => morton_key(patch.center(surface), bounds))
  var order = List.filled_by(patches.size, i => i)
  order.sort_by_int(i => keys[i])

  var running_mass = List<F64>(), total = 0.0
  for i in order {
    total += patches[i].mass(surface)
    running_mass.push(total)
  }

  var rng = random.stream(seed, -1)  // The streams from 0 up belong to the ranks.
  scrambling_keys = [rng.next(), rng.next(), rng.next(), rng.next()]
  Roots { patches: order.map(i => patches[i]), running_mass, seed, scrambling_keys }
}

// Interleaves the bits of a point's coordinates, so that sorting keeps nearby points together.
fn morton_key(point: Vector, bounds: Bounds<F64>) -> Int {
  scaled = (point - bounds.low) / bounds.size().max_abs_component() * F64(1 << 20)
  cell = map_three([scaled.x, scaled.y, scaled.z], x => x.to_int_clamped(0, (1 << 20) - 1))
  var key = 0
  for bit in 0..20 {
    for axis in 0..3 { key |= ((cell[axis] >> bit) & 1) << (3 * bit + axis) }
  }

  key
}

pub fn Roots.spot(self, surface: Surface, rank: Size) -> Spot {
  claim is_inside(result.weights, 1e-11) and @has_patch_on(result.triangle)

  mass = @fraction(rank) * @running_mass[@running_mass.size - 1]

  // The last patch takes whatever is left, so it isn't searched.
  i = @running_mass[..@running_mass.size - 1].partition_point(total => total <= mass)
  before = if i == 0 { 0.0 } else { @running_mass[i - 1] }
  [a, b, c] = narrowed(@patches[i], surface, (mass - before) / (@running_mass[i] - before))

  var rng = random.stream(@seed, rank)
  (toward_edge, along_edge) = (fraction_from(edit rng).sqrt(), fraction_from(edit rng))
  proof mixing_stays_inside(b, c, along_edge, 136)
  proof mixing_stays_inside(a, b.mix(c, along_edge), toward_edge, 137)
  Spot { triangle: @patches[i].triangle, weights: a.mix(b.mix(c, along_edge), toward_edge) }
}

fn fraction_from(edit rng: random.Rng) -> F64 {
  claim 0.0 <= result <= 1.0

  rng.float()
}

// A rank's place on the line, which is at least 0 and less than 1.
fn Roots.fraction(self, rank: Size) -> F64 {
  // Each step changes a bit only according to the bits below it, which keeps the parts even.
  var bits = u64(rank)
  for key in @scrambling_keys {
    bits = bits +% (key >> 32)
    bits ^= bits *% (key <<% 1)
  }

  F64(bits.reverse_bits() >> 11) / F64(1 << 53)
}

// Carries the line on inside a patch, by halving it across its longest edge again and again.
// Returns the corners of the tiny triangle that lies at `fraction` of the patch's mass.
fn narrowed(patch: Patch, surface: Surface, fraction: F64) -> [Vector; 3] {
  proved require patch.is_in_triangle()

  // A patch's corners have been mixed up to 112 times, and each halving is one more.
  claim every corner in result { is_inside_after(corner, 136) }

  triangle = surface.corners(patch.triangle)
  var corners = patch.corners, densities = patch.densities, left = fraction
  var points = map_three(corners, weights => weighted_sum(triangle, weights))
  for done in 0..halvings {
    invariant every corner in corners { is_inside_after(corner, 112 + done) }

    from = longest_edge(points)
    to = next_corner(from)
    middle = (densities[from] + densities[to]) / 2.0

    // The halves have equal areas, so their masses are as the sums of their corners' densities.
    shared = middle + densities[next_corner(to)]
    first_share = (densities[from] + shared) / (densities[from] + densities[to] + 2.0 * shared)
    is_first = left < first_share
    left = if is_first { left / first_share } else { (left - first_share) / (1.0 - first_share) }

    moved = if is_first { to } else { from }
    proof the_middle_stays_inside(corners[from], corners[to], 112 + done)
    proof all_stay_inside(corners, 112 + done, 113 + done)
    corners[moved] = (corners[from] + corners[to]) / 2.0
    points[moved] = (points[from] + points[to]) / 2.0
    densities[moved] = middle
  }

  corners
}
