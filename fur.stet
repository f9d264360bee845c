// Grows hair, fur or grass on a triangle mesh from a few guide curves.
//
//     coat = fur.Coat.new(fur.Groom { mesh, guides })
//     strands = coat.grow(10_000)

pub module

import parallel
import ./core/curves/curve { Curve, Segment, is_spaced_by }
import ./core/geometry/vector
import ./core/guides/guides { Blend, Guides, is_attached }
import ./core/keeping_out/keeping_out { Keeper }
import ./core/layers/clumping
import ./core/layers/curling
import ./core/layers/hair { Hair }
import ./core/layers/layers { Layers, after_cuts, seeded, trims_in, turn_lengths }
import ./core/layers/trimming
import ./core/lightening { Lightening, is_lighter }
import ./core/partings/ground { Ground }
import ./core/problem { is_length }
import ./core/roots/density
import ./core/roots/image
import ./core/roots/mirrors { first_mirror }
import ./core/roots/roots { Roots }
import ./core/surface/surface { Spot, Surface }
import ./core/surface/walk { Site }

pub type Vector = vector.Vector
pub type Mesh = surface.Mesh
pub type Density = density.Density
pub type Image = image.Image
pub type Layer = layers.Layer
pub type Clump = clumping.Clump
pub type Curl = curling.Curl
pub type Trim = trimming.Trim
pub type KeepOut = keeping_out.KeepOut
pub type Influence = guides.Influence
pub type Problem = problem.Problem

// Everything that decides how a coat looks.
pub data Groom {
  mesh: Mesh,
  // Each runs from its root to its tip, and is attached where the surface is nearest to its root.
  guides: List<List<Vector>>,
  density: Density = :even,
  // Lines on or near the surface, across which no strand borrows from a guide.
  partings: List<List<Vector>> = [],
  // These are applied in order, after blending.
  layers: List<Layer> = [],
  seed: Int = 0,
  // How many segments a strand has before it's trimmed.
  segments: Int = 12,
  // If this is set, a strand that no guide reaches stands upright at this length. Otherwise,
  // growing it fails.
  unguided_length: F64? = none,
  // If this is set, strands are turned aside by the mesh and any obstacles, after the layers.
  keep_out: KeepOut? = none,
}

pub data Strand {
  rank: Size,
  // The root's triangle, and the weights of that triangle's corners at the root.
  triangle: Int,
  barycentric: Vector,
  // From the root to the tip.
  points: List<Vector>,
  // The guides that shaped it, heaviest first. The weights add up to 1, unless there are none.
  guides: List<Influence>,
  // No way was found to keep it from going in, so it's as the layers left it.
  is_blocked: Bool = false,
}

// A groom that has been checked and made ready to grow. It stands for an endless list of strands.
pub type Coat {
  ground: Ground,
  roots: Roots,
  guides: Guides,
  layers: Layers,
  segments: Size,
  unguided_length: F64?,
  keeper: Keeper?,
}
  claim @guides.suit(@ground)

// Whether the parting rule lets a strand borrow from each guide that it records.
internal spec fn Coat.heeds_partings(self, strand: Strand) -> Bool {
  spot = Spot { triangle: strand.triangle, weights: strand.barycentric }
  @guides.allow(strand.guides, @ground, Site.new(@ground.surface, spot))
}

// The lengths of a strand's segments. Of the layers, only the trims have a say.
internal spec fn Coat.lengths(self, rank: Size) -> [F64] {
  blend = @unstyled(Site.new(@ground.surface, @roots.spot(@ground.surface, rank))) else return []
  after_cuts(blend.curve.lengths(), @layers.cuts(), rank)
}

// Whether a coat has the groom's surface, partings and guides.
internal spec fn Coat.is_laid_out_as(self, groom: Groom) -> Bool {
  Surface.new(groom.mesh) returns skin
    and Ground.new(skin, groom.partings) returns parted
    and identical(@ground, parted)
    and @guides.sites().size == groom.guides.size
    and every i, points in groom.guides { is_attached(points, @ground, @guides.sites()[i]) }
}

// Whether a coat has the roots, the blending and the trims that the groom gives, whatever its other
// layers are.
internal spec fn Coat.is_made_from(self, groom: Groom) -> Bool {
  density.patches(groom.density, groom.mesh) returns patches
    and Roots.new(@ground.surface, patches, groom.seed) returns placed
    and identical(@roots, placed)
    and @segments == groom.segments
    and Guides.new(@ground, groom.guides, @segments) returns laid
    and identical(@guides, laid)
    and identical(@unguided_length, groom.unguided_length)
    and identical(@layers.cuts(), seeded(trims_in(groom.layers), groom.seed))
}

// Whether a coat has the layers that the groom gives, and keeps strands out as it asks.
internal spec fn Coat.is_styled_as(self, groom: Groom) -> Bool {
  Layers.new(groom.layers, groom.seed, @ground, @roots, @guides) returns ready
    and identical(@layers, ready)
    and match groom.keep_out {
      some(settings) => Keeper.new(
        settings,
        @ground.surface,
        turn_lengths(groom.layers),
      ) returns keeper and identical(@keeper, some(keeper))
      none => @keeper is none
    }
}

// Whether a strand goes into the mesh or an obstacle, in a coat whose strands are kept out.
internal spec fn Coat.is_entered_by(self, strand: Strand) -> Bool {
  @keeper is some(keeper) and keeper.is_entered_by(strand.points, strand.triangle)
}

pub fn Coat.new(groom: Groom) -> Coat fails Problem {
  claim if succeeds { identical(result.unguided_length, groom.unguided_length) }
  claim if succeeds { result.is_laid_out_as(groom) }
  claim if succeeds { result.is_made_from(groom) }
  claim if succeeds { result.is_styled_as(groom) }

  segments = Size.of(groom.segments) else fail :bad_segments
  if segments == 0 { fail :bad_segments }
  if groom.unguided_length is some(length) and not is_length(length) { fail :bad_unguided_length }

  ground = Ground.new(Surface.new(groom.mesh), groom.partings)
  patches = density.patches(groom.density, groom.mesh)
  if first_mirror(ground.surface, patches) is some(triangle) { fail :two_sided(triangle) }
  roots = Roots.new(ground.surface, patches, groom.seed)
  guides = Guides.new(ground, groom.guides, segments)
  layers = Layers.new(groom.layers, groom.seed, ground, roots, guides)
  keeper =
    groom.keep_out.map(settings => Keeper.new(settings, ground.surface, turn_lengths(groom.layers)))
  Coat { ground, roots, guides, layers, segments, unguided_length: groom.unguided_length, keeper }
}

// Grows the strands of ranks 0 to `count - 1`, on all cores. It fails only with `:unguided`.
pub fn Coat.grow(self, count: Size) -> List<Strand> fails Problem {
  claim succeeds == every rank in 0..count { @sprout(rank) is not none }
  claim if succeeds {
    result.size == count and every rank in 0..count { identical(some(result[rank]), @sprout(rank)) }
  }

  @gathered(parallel.filled_by(count, rank => @sprout(rank)))
}

// Grows one strand, without those before it. It fails only with `:unguided`.
pub fn Coat.strand(self, rank: Size) -> Strand fails Problem {
  claim succeeds == (@sprout(rank) is not none)
  claim if succeeds { identical(some(result), @sprout(rank)) }

  @sprout(rank) else fail @unguided(rank)
}

// Like `grow`, but each strand leaves out points that are within `tolerance` of what's left of it.
// That's a length in the mesh's units. It fails only with `:bad_tolerance` or `:unguided`.
pub fn Coat.grow_lighter(self, count: Size, tolerance: F64) -> List<Strand> fails Problem {
  claim succeeds == (is_length(tolerance) and every rank in 0..count { @sprout(rank) is not none })
  claim if succeeds {
    result.size == count and every rank in 0..count {
      identical(some(result[rank]), @lighter_sprout(rank, tolerance))
    }
  }

  if not is_length(tolerance) { fail :bad_tolerance }
  @gathered(parallel.filled_by(count, rank => @lighter_sprout(rank, tolerance)))
}

// Grows one of the strands of `grow_lighter`, without those before it.
pub fn Coat.lighter_strand(self, rank: Size, tolerance: F64) -> Strand fails Problem {
  claim succeeds == (is_length(tolerance) and @sprout(rank) is not none)
  claim if succeeds { identical(some(result), @lighter_sprout(rank, tolerance)) }

  if not is_length(tolerance) { fail :bad_tolerance }
  @lighter_sprout(rank, tolerance) else fail @unguided(rank)
}

// Fails at the first rank that didn't sprout.
fn Coat.gathered(self, take sprouts: List<Strand?>) -> List<Strand> fails Problem {
  var strands = List<Strand>()
  for rank, sprout in take sprouts { strands.push(sprout else fail @unguided(rank)) }
  strands
}

fn Coat.unguided(self, rank: Size) -> Problem {
  :unguided(@roots.spot(@ground.surface, rank).triangle)
}

// Returns none if no guide reaches the root, and there's no `unguided_length`.
fn Coat.sprout(self, rank: Size) -> Strand? {
  // The root is where the strand says it is, whatever the guides and layers are.
  spec spot = @roots.spot(@ground.surface, rank)
  claim if result is some(strand) {
    strand.rank == rank
      and strand.triangle == spot.triangle
      and identical(strand.barycentric, spot.weights)
      and identical(strand.points[0], @ground.surface.position(spot))
  }

  claim if result is some(strand) { @heeds_partings(strand) }
  claim if result is some(strand) { is_spaced_by(strand.points, @lengths(rank)) }
  claim if result is some(strand) { strand.is_blocked == @is_entered_by(strand) }
  claim if @unguided_length is not none { result is not none }

  root = Site.new(@ground.surface, @roots.spot(@ground.surface, rank))
  var hair = Hair.new(try @unstyled(root))
  @layers.apply(edit hair, rank, root, @ground, @guides)
  var is_blocked = false
  if @keeper is some(keeper) {
    match keeper.kept_out(hair.curve, root.spot.triangle, hair.clump_path?.value) {
      some(kept) => hair.curve = kept
      none => is_blocked = true
    }
  }

  Strand {
    rank,
    triangle: root.spot.triangle,
    barycentric: root.spot.weights,
    points: hair.curve.points(),
    guides: hair.influences,
    is_blocked,
  }
}

fn Coat.lighter_sprout(self, rank: Size, tolerance: F64) -> Strand? {
  claim (result is none) == (@sprout(rank) is none)
  claim if result is some(lighter) and @sprout(rank) is some(full) {
    is_lighter(lighter.points, full.points, tolerance)
      and identical(Strand { ..lighter, points: full.points }, full)
  }

  claim if result is some(lighter) { lighter.is_blocked or not @is_entered_by(lighter) }

  var strand = try @sprout(rank)
  lightening = Lightening {
    points: strand.points,
    tolerance,
    triangle: strand.triangle,
    keeper: if strand.is_blocked { none } else { @keeper },
  }

  strand.points = lightening.kept_points()
  strand
}

// A strand before any layer is applied.
fn Coat.unstyled(self, root: Site) -> Blend? {
  @guides.blend(@ground, root) else @upright(root, try @unguided_length)
}

fn Coat.upright(self, root: Site, length: F64) -> Blend {
  segment = Segment.upright(root.normal, length / F64(@segments))
  Blend {
    curve: Curve { root: root.position, segments: List.filled(@segments, segment) },
    influences: [],
  }
}
