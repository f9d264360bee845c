// Rules about more than one call. This file is only here for its proofs.
import ./fur { Coat, Groom }

// If the longer list can be grown, so can the shorter, and it's the longer one's first part.
pub fn fewer_is_first_part(coat: Coat, fewer: Size, more: Size) -> ProofOnly<Bool> {
  require fewer <= more

  claim result

  long = coat.grow(more) catch _ { return proof_only(true) }
  short = coat.grow(fewer) catch _ { return proof_only(false) }
  proof_only(identical(short[..], long[..fewer]))
}

// Every guide that a strand records is one of the groom's, and isn't across any of its partings.
pub proof fn no_strand_borrows_across(groom: Groom, count: Size) {
  claim if Coat.new(groom) returns coat and coat.grow(count) returns strands {
    coat.is_laid_out_as(groom) and every strand in strands { coat.heeds_partings(strand) }
  }
}
