// Grows strands, and measures them.
import fur { Coat, Groom, Strand, Vector }
import extra/space { angle_between }
import extra/space/shapes { closest_point_on_segment }

pub fn grown(groom: Groom, count: Size) -> List<Strand> { Coat.new(groom).grow(count) }

pub fn root(strand: Strand) -> Vector { strand.points[0] }

pub fn tip(strand: Strand) -> Vector { strand.points[strand.points.size - 1] }

pub fn reach(strand: Strand) -> Vector { tip(strand) - root(strand) }

pub fn length(strand: Strand) -> F64 {
  var total = 0.0
  for i in 1..strand.points.size { total += (strand.points[i] - strand.points[i - 1]).length() }
  total
}

// The angle at each point between the root and the tip.
pub fn bends(strand: Strand) -> List<F64> {
  at = strand.points
  List.filled_by(at.size - 2, i => angle_between(at[i + 1] - at[i], at[i + 2] - at[i + 1]))
}

pub fn guide_numbers(strand: Strand) -> List<Int> { strand.guides.map(each => each.guide) }

// It's 0 for a guide that the strand doesn't record.
pub fn weight_of(strand: Strand, guide: Int) -> F64 {
  strand.guides.first_where(each => each.guide == guide)?.weight else 0.0
}

// The mean distance from a tip to the nearest place along the leader whose root is nearest to its
// own. The leaders are left out of it.
pub fn mean_stray(strands: [Strand], leaders: Size) -> F64 {
  var total = 0.0
  for strand in strands[leaders..] {
    leader = strands[..leaders].min_by(each => (root(each) - root(strand)).length())
      else panic("there are leaders")
    var least = F64.infinity()
    for i in 1..leader.points.size {
      place = closest_point_on_segment(tip(strand), leader.points[i - 1], leader.points[i])
      least = min(least, (place - tip(strand)).length())
    }

    total += least
  }

  total / F64(strands.size - leaders)
}
