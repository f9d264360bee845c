// Rules about more than one call. This file is only here for its proofs.
import ./core/curves/curve { is_spaced_by, is_step }
import ./core/curves/rounding { a_step_measures_its_length, is_ordinary }
import ./core/layers/layers { trims_in }
import ./core/lightening { is_lighter }
import ./core/roots/inside { is_inside }
import ./fur { Coat, Groom, Strand, Vector }

// If the longer list can be grown, so can the shorter, and it's the longer one's first part.
pub fn fewer_is_first_part(coat: Coat, fewer: Size, more: Size) -> ProofOnly<Bool> {
  require fewer <= more

  claim result

  long = coat.grow(more) catch _ { return proof_only(true) }
  short = coat.grow(fewer) catch _ { return proof_only(false) }
  proof_only(identical(short[..], long[..fewer]))
}

// Every guide that a strand records is one of the groom's, and isn't across any of its partings.
pub proof fn no_strand_borrows_across(groom: Groom, count: Size) {
  claim if Coat.new(groom) returns coat and coat.grow(count) returns strands {
    coat.is_laid_out_as(groom) and every strand in strands { coat.heeds_partings(strand) }
  }
}

// Adding, removing or changing clumps and curls, before or after any trims, leaves a strand with
// the same root and the same lengths between its points.
pub proof fn bending_keeps_root_and_lengths(plain: Groom, styled: Groom, count: Size) {
  require identical(styled, Groom { ..plain, layers: styled.layers })
  require identical(trims_in(styled.layers), trims_in(plain.layers))

  claim if Coat.new(plain) returns first
      and Coat.new(styled) returns second
      and first.grow(count) returns before
      and second.grow(count) returns after {
    every rank in 0..count {
      identical(after[rank].points[0], before[rank].points[0])
        and is_spaced_by(before[rank].points, first.lengths(rank))
        and is_spaced_by(after[rank].points, first.lengths(rank))
    }
  }
}

// When strands are kept out, the ones that are marked as blocked are exactly those that go in.
pub proof fn only_blocked_strands_go_in(groom: Groom, count: Size) {
  claim if Coat.new(groom) returns coat and coat.grow(count) returns strands {
    coat.is_styled_as(groom)
      and every strand in strands { strand.is_blocked == coat.is_entered_by(strand) }
  }
}

// Keeping a strand out leaves it with the same root, guides and lengths between its points. One
// that's blocked has the same points too.
pub proof fn keeping_out_only_bends(plain: Groom, kept: Groom, count: Size) {
  require identical(plain, Groom { ..kept, keep_out: none })

  claim if Coat.new(plain) returns first
      and Coat.new(kept) returns second
      and first.grow(count) returns before
      and second.grow(count) returns after {
    every rank in 0..count {
      after[rank].rank == before[rank].rank
        and after[rank].triangle == before[rank].triangle
        and identical(after[rank].barycentric, before[rank].barycentric)
        and identical(after[rank].points[0], before[rank].points[0])
        and identical(after[rank].guides, before[rank].guides)
        and is_spaced_by(before[rank].points, first.lengths(rank))
        and is_spaced_by(after[rank].points, first.lengths(rank))
        and if after[rank].is_blocked { identical(after[rank].points, before[rank].points) }
    }
  }
}

// Those lengths are what a caller finds by measuring, within rounding.
pub proof fn points_measure_their_lengths(coat: Coat, count: Size, rank: Size, i: Size) {
  require rank < count

  claim if coat.grow(count) returns strands and i + 1 < strands[rank].points.size {
    (from, to) = (strands[rank].points[i], strands[rank].points[i + 1])
    length = coat.lengths(rank)[i]
    if is_ordinary(from, length) { ((to - from).length() - length).abs() <= 1e-10 }
  }

  prove every from: Vector, to: Vector, length: F64 {
    if is_step(from, to, length) and is_ordinary(from, length) {
      ((to - from).length() - length).abs() <= 1e-10
    }
  } by {
    a_step_measures_its_length(from, to, length)
  }
}

// A root's weights are those of a place in its triangle, within rounding.
pub proof fn roots_are_inside(coat: Coat, count: Size) {
  claim if coat.grow(count) returns strands {
    every strand in strands { is_inside(strand.barycentric, 1e-11) }
  }
}

// A root's triangle is one of the mesh's, and isn't one on which the density is zero throughout.
pub proof fn nothing_grows_on_a_bare_triangle(groom: Groom, count: Size) {
  claim if Coat.new(groom) returns coat and coat.grow(count) returns strands {
    every strand in strands {
      0 <= strand.triangle < groom.mesh.triangles.size
        and not groom.density.is_zero_on(groom.mesh, strand.triangle)
    }
  }
}

// Two coats from one groom are the same, so the first rule above holds between them too.
pub fn two_coats_agree(groom: Groom, fewer: Size, more: Size) -> ProofOnly<Bool> {
  require fewer <= more

  claim result

  first = Coat.new(groom) catch _ { return proof_only(true) }
  long = first.grow(more) catch _ { return proof_only(true) }
  second = Coat.new(groom) catch _ { return proof_only(false) }
  short = second.grow(fewer) catch _ { return proof_only(false) }
  proof_only(identical(short[..], long[..fewer]))
}

// A lighter strand is the full one, less some points that are within the tolerance.
pub proof fn lighter_only_leaves_out_near_points(coat: Coat, count: Size, tolerance: F64) {
  claim if coat.grow(count) returns full and coat.grow_lighter(count, tolerance) returns lighter {
    lighter.size == count and every rank in 0..count {
      is_lighter(lighter[rank].points, full[rank].points, tolerance)
        and identical(Strand { ..lighter[rank], points: full[rank].points }, full[rank])
    }
  }
}

// Leaving points out never takes a strand into the mesh or an obstacle.
pub proof fn only_blocked_lighter_strands_go_in(groom: Groom, count: Size, tolerance: F64) {
  claim if Coat.new(groom) returns coat and coat.grow_lighter(count, tolerance) returns strands {
    coat.is_styled_as(groom)
      and every strand in strands { strand.is_blocked or not coat.is_entered_by(strand) }
  }
}

// At any one tolerance, fewer lighter strands are the first part of more.
pub fn fewer_lighter_is_first_part(
  coat: Coat,
  fewer: Size,
  more: Size,
  tolerance: F64,
) -> ProofOnly<Bool> {
  require fewer <= more

  claim result

  long = coat.grow_lighter(more, tolerance) catch _ { return proof_only(true) }
  short = coat.grow_lighter(fewer, tolerance) catch _ { return proof_only(false) }
  proof_only(identical(short[..], long[..fewer]))
}
