// The parting rule, as the claims state it. The code that it judges is in across.stet, and is kept
// apart so that one slip can't change both.
import ../surface/walk { Site, is_twisted, max_bend }
import ./crossing { Crossing }
import ./ground { Ground }
import ./routes { has_detour, is_clear }

// What the parting rule allows: the straight way from the root to the guide meets no parting. Or
// else some detour meets none, and a short, untwisted straight way doesn't end across one.
pub spec fn may_borrow(ground: Ground, root: Site, guide: Site) -> Bool {
  is_clear(ground, root, guide)
    or (has_detour(ground, guide, root) and not ends_across(ground, root, guide))
}

// Whether the straight way is short and untwisted, and ends on the other side of a parting. One
// that has to leap a gap is judged only against the partings that have a way around them.
pub spec fn ends_across(ground: Ground, start: Site, goal: Site) -> Bool {
  if ground.partings.cut_nothing() { return false }
  if is_twisted(start, goal) { return false }
  limit = max_bend * start.gap(goal)
  if ground.survey(start, goal, limit, :stop) is some(whole) {
    crosses_over(ground, whole.crossings, goal)
  } else {
    ground.survey(start, goal, limit, :leap) is some(leaping)
      and crosses_over(ground, ground.partings.avoidable(leaping.crossings), goal)
  }
}

// Whether a way ends on the other side of some parting, even without the stretches that close off
// a region.
internal spec fn crosses_over(ground: Ground, crossings: [Crossing], goal: Site) -> Bool {
  any parting: Int {
    net_crossings(crossings, parting) != 0
      and net_crossings(ground.partings.on_open_stretches(crossings, goal), parting) != 0
  }
}

internal spec fn net_crossings(crossings: [Crossing], parting: Int) -> Int {
  crossings.sum(crossing => if crossing.parting == parting { crossing.direction } else { 0 })
}
