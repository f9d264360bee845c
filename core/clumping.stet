// Draws strands toward the leaders of their clumps.
import ./curve { Curve, Segment, is_only_bent }
import ./ground { Ground }
import ./guides { Blend, Guides, Influence }
import ./nearby { Nearby }
import ./problem { is_fraction }
import ./surface { Vector }
import ./walk { Site }

// A strand that may join none of this many nearest clumps stays loose.
const max_tried = 6

// The strands of the first `count` ranks each lead a clump, and the others join the nearest. A
// point that's the fraction t along a strand moves `strength * t^taper` of the way to its leader.
// So a low taper makes ropes, and a high one gathers only the tips.
pub data Clump { count: Size, strength: F64 = 0.8, taper: F64 = 1.0 }

internal fn Clump.is_valid(self) -> Bool {
  @count >= 1 and is_fraction(@strength) and @taper > 0.0 and @taper.is_finite()
}

// A leading strand, as the earlier layers left it.
pub data Leader { root: Site, blend: Blend }

pub type Clumps { settings: Clump, leaders: List<Leader>, nearby: Nearby }

pub fn Clumps.new(settings: Clump, take leaders: List<Leader>) -> Clumps {
  Clumps { settings, nearby: Nearby.new(leaders.map(leader => leader.root.position)), leaders }
}

pub fn Clumps.apply(self, edit blend: Blend, root: Site, ground: Ground, guides: Guides) {
  claim is_only_bent(old blend.curve, blend.curve)
  claim if guides.allow(old blend.influences, ground, root) {
    guides.allow(blend.influences, ground, root)
  }

  if @settings.strength == 0.0 { return }
  leader = @leaders[@nearest_joinable(blend, root, ground, guides) else return]
  blend.lead = leader.blend.lead
  if leader.root.spot == root.spot { return }

  @settings.bend(edit blend.curve, leader.blend.curve, root.normal)
  mean_pull = @settings.strength / (@settings.taper + 1.0)
  blend.influences = mixed(blend.influences, leader.blend.influences, mean_pull)
}

// Following a leader borrows from its guides. Near the end of a parting, a leader that's in sight
// may have a guide that isn't, so each of those is checked too.
fn Clumps.nearest_joinable(self, blend: Blend, root: Site, ground: Ground, guides: Guides) -> Int? {
  claim if result is some(i) and guides.allow(blend.influences, ground, root) {
    0 <= i < @leaders.size and guides.allow(@leaders[i].blend.influences, ground, root)
  }

  var chosen: Int? = none, tried = 0
  @nearby.search(root.position, i => {
    leader = @leaders[i]
    may_join = ground.straight_way(root, leader.root) is :arrived(_)
      and leader.blend.influences.all(theirs => {
        blend.influences.any(own => own.guide == theirs.guide)
          or guides.is_in_sight(ground, theirs.guide, root)
      })

    if may_join { chosen = i }
    tried += 1
    if may_join or tried == max_tried { -1.0 } else { F64.infinity() }
  })

  chosen
}

// `up` is the surface's normal at the strand's root.
fn Clump.bend(self, edit curve: Curve, leader: Curve, up: Vector) {
  claim is_only_bent(old curve, curve)

  // Where hair lies flat, a strand may start ahead of its leader. It's matched with the part of the
  // leader that's beside it, or it would have to double back.
  forward = leader.reach().normalize_or_zero()
  head_start = (curve.root - leader.root).dot(forward)

  // One that starts behind is led along the surface until it comes to the leader's root.
  approach = forward - up * forward.dot(up)

  full_length = curve.length()
  var tape = leader.tape(), distance = 0.0
  start = curve.root
  var unbent = start, last_target = start, reached = start
  for edit segment in curve.segments {
    distance += segment.length
    unbent += segment.direction * segment.length
    pull = @strength * (distance / full_length).pow(@taper)
    beside = distance + head_start
    lead = if beside < 0.0 { leader.root + approach * beside } else { tape.advance_to(beside) }
    target = unbent.mix(lead, pull)

    // A segment can't stretch or shrink to end on its target. Only the sideways part of the miss is
    // made up in the next one, since making up for an overshoot would kink the strand.
    step = target - last_target
    along = step.normalize_or_zero()
    miss = last_target - reached
    segment.aim(step + miss - along * miss.dot(along))

    // Making up for a miss mustn't take it into the skin.
    if (target - start).dot(up) >= 0.0 { keep_above(edit segment, (reached - start).dot(up), up) }
    reached += segment.direction * segment.length
    last_target = target
  }
}

// Turns a segment up just enough that it falls by no more than `height`.
fn keep_above(edit segment: Segment, height: F64, up: Vector) {
  claim identical(segment.length, old segment.length)

  (slope, lowest) = (segment.direction.dot(up), -max(height, 0.0) / segment.length)
  if slope < lowest {
    level = (segment.direction - up * slope).normalize_or_zero()
    segment.aim(level * (1.0 - lowest * lowest).sqrt() + up * lowest)
  }
}

spec fn has_guide(influences: [Influence], guide: Int) -> Bool {
  any each in influences { each.guide == guide }
}

// Moves `share` of the weight to the leader's guides.
fn mixed(own: [Influence], leaders: [Influence], share: F64) -> List<Influence> {
  claim every each in result { has_guide(own, each.guide) or has_guide(leaders, each.guide) }

  var all = own.map(each => Influence { ..each, weight: each.weight * (1.0 - share) })
  for each in leaders {
    if all.find_where(other => other.guide == each.guide) is some(i) {
      all[i].weight += each.weight * share
    } else {
      all.push(Influence { ..each, weight: each.weight * share })
    }
  }

  all.sort_by(each => -each.weight)
  all
}
