// Decides whether a guide is across a parting from a place that it has reached by a detour.
import ../surface/walk { Site, is_over_ridge, is_twisted, max_bend }
import ./crossing { Crossing }
import ./ground { Ground, Survey }
import ./rule { crosses_over, ends_across, net_crossings }

// Whether the way between two sites crosses some parting more often in one direction than in the
// other, and so ends on its other side. That's the straight way if it's short and direct, leaping
// any holes. Otherwise it's the shortest way, whose crossings `shortest` returns. The sites have to
// be joined by a detour of `detour_length` that meets no parting.
pub fn is_across(
  ground: Ground,
  start: Site,
  goal: Site,
  detour_length: F64,
  shortest: fn() -> List<Crossing>,
) -> Bool {
  claim if not result { not ends_across(ground, start, goal) }

  if ground.partings.is_empty() { return false }
  if short_way(ground, start, goal) is some(way) {
    if not ends_on_other_side(ground, way.crossings, goal) { return false }

    // A way between twisted ends swings to one side, and may cross a parting for no good reason.
    if way.length <= detour_length or not is_twisted(start, goal) { return true }
  } else if is_across_ridge(ground, start, goal) {
    return true
  }

  ground.partings.is_any_avoidable()
    and ends_on_other_side(ground, ground.partings.avoidable(shortest()), goal)
}

// The straight way, if it's short. One that has to leap a gap is judged only against the partings
// that have a way around them.
fn short_way(ground: Ground, start: Site, goal: Site) -> Survey? {
  limit = max_bend * start.gap(goal)
  if ground.survey(start, goal, limit, :stop) is some(whole) { return whole }
  leaping = try ground.survey(start, goal, limit, :leap)
  Survey { ..leaping, crossings: ground.partings.avoidable(leaping.crossings) }
}

// A way that climbs over a ridge is long, but doesn't wander. So a parting along the crest is
// heeded, even if there's a short cut around the ridge.
fn is_across_ridge(ground: Ground, start: Site, goal: Site) -> Bool {
  is_over_ridge(ground.surface, start, goal)
    and ground.survey(start, goal, F64.infinity(), :stop) is some(over)
    and ends_on_other_side(ground, over.crossings, goal)
}

// Whether a way with these crossings ends on the other side of some parting. It has to do so both
// with and without the stretches that close off a region.
fn ends_on_other_side(ground: Ground, crossings: [Crossing], goal: Site) -> Bool {
  claim if not result { not crosses_over(ground, crossings, goal) }

  all = totals(crossings)
  all.any((_, total) => total != 0)
    and totals(ground.partings.on_open_stretches(crossings, goal))
      .any((parting, total) => total != 0 and (all.get(parting) else 0) != 0)
}

// How much more often each parting is crossed in one direction than in the other.
fn totals(crossings: [Crossing]) -> Map<Int, Int> {
  claim every parting: Int {
    (result.get(parting) else 0) == net_crossings(crossings, parting)
  }

  var net = Map<Int, Int>()
  for i, crossing in crossings {
    invariant every parting: Int {
      (net.get(parting) else 0) == net_crossings(crossings[..i], parting)
    }

    net.get_or_insert(crossing.parting, 0) += crossing.direction
  }

  net
}
