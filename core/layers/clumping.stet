// Draws strands toward the leaders of their clumps.
import ../curves/curve { Curve, is_only_bent }
import ../geometry/nearby { Nearby }
import ../geometry/vector { Vector }
import ../guides/guides { Guides, Influence }
import ../partings/ground { Ground }
import ../problem { is_fraction }
import ../surface/walk { Site }
import ./hair { Hair }
import ./leading { Counterpart, Leader }
import ./windings { Winding }

// A strand that may join none of this many nearest clumps stays loose.
const max_tried = 6

// A strand may go this many times as far below the level of its root as it or its leader goes below
// its own. That leaves hanging hair free to gather, and a slight dip doesn't let it be buried.
const max_sinking = 2.0

// A clump that's at least this strong brings its curls fully in step.
const strength_in_step = 1.0 / 3.0

// Drawing a curl aside quickly would pull it straight. So at the tip, a tight one is drawn by at
// most this much of each segment's length. A looser one may be drawn faster, as may one nearer the
// root.
const max_stretch = 0.4

// The strands of the first `count` ranks each lead a clump, and the others join the nearest. A
// point that's the fraction t along a strand moves `strength * t^taper` of the way to its leader.
// So a low taper makes ropes, and a high one gathers only the tips.
pub data Clump { count: Size, strength: F64 = 0.8, taper: F64 = 1.0 }

internal fn Clump.is_valid(self) -> Bool {
  @count >= 1 and is_fraction(@strength) and @taper > 0.0 and @taper.is_finite()
}

pub type Clumps { settings: Clump, leaders: List<Leader>, nearby: Nearby }

pub fn Clumps.new(settings: Clump, take leaders: List<Leader>) -> Clumps {
  Clumps { settings, nearby: Nearby.new(leaders.map(leader => leader.root.position)), leaders }
}

pub fn Clumps.apply(self, edit hair: Hair, root: Site, ground: Ground, guides: Guides) {
  claim is_only_bent(old hair.curve, hair.curve)
  claim if guides.allow(old hair.influences, ground, root) {
    guides.allow(hair.influences, ground, root)
  }

  if @settings.strength == 0.0 { return }
  leader = @leaders[@nearest_joinable(hair, root, ground, guides) else return]
  hair.clump_path = leader.clump_path
  if leader.root.spot == root.spot { return }

  in_step = @settings.in_step(hair, leader)
  counterparts = leader.counterparts(hair.curve, in_step, root.normal)
  targets = @settings.targets(hair, in_step, counterparts)
  follow(edit hair.curve, targets, counterparts, root.normal)
  hair.windings = in_step

  mean_pull = @settings.strength / (@settings.taper + 1.0)
  hair.influences = mixed(hair.influences, leader.influences, mean_pull)
}

// Following a leader borrows from its guides. Near the end of a parting, a leader that's in sight
// may have a guide that isn't, so each of those is checked too.
fn Clumps.nearest_joinable(self, hair: Hair, root: Site, ground: Ground, guides: Guides) -> Int? {
  claim if result is some(i) and guides.allow(hair.influences, ground, root) {
    0 <= i < @leaders.size and guides.allow(@leaders[i].influences, ground, root)
  }

  var queue = @nearby.around(root.position)
  for _ in 0..max_tried {
    i = try queue.next()
    leader = @leaders[i]
    may_join = ground.straight_way(root, leader.root) is :arrived(_)
      and leader.influences.all(theirs => {
        hair.influences.any(own => own.guide == theirs.guide)
          or guides.has_straight_way(ground, theirs.guide, root)
      })

    if may_join { return i }
  }

  none
}

// A strand's curl, turned toward being in step with its leader's. Two curls that are out of step
// would cancel when they're mixed.
fn Clump.in_step(self, hair: Hair, leader: Leader) -> List<Winding>? {
  windings = try hair.windings
  turn = leader.lag(hair.curve, windings) * min(@strength / strength_in_step, 1.0)
  windings.map(winding => winding.turned(turn.cos(), turn.sin()))
}

// Where the end of each segment is drawn to. That's part of the way to its counterpart, from where
// it would be if the strand's curl were `in_step`.
fn Clump.targets(
  self,
  hair: Hair,
  in_step: List<Winding>?,
  counterparts: [Counterpart],
) -> List<Vector> {
  full_length = hair.curve.length()
  var unbent = hair.curve.root, distance = 0.0, pull = 0.0
  List.filled_by(counterparts.size, i => {
    (segment, counterpart) = (hair.curve.segments[i], counterparts[i].point)
    distance += segment.length
    unbent += segment.direction * segment.length
    along = distance / full_length
    var most = 1.0
    if hair.windings is some(before) and in_step is some(after) {
      unbent += (after[i].sway - before[i].sway) * segment.length
      stride = max_stretch * segment.length / (along * after[i].side().length())
      most = pull + stride / (counterpart - unbent).length()
    }

    pull = min(@strength * along.pow(@taper), most)
    unbent.mix(counterpart, pull)
  })
}

// Bends a curve toward its targets. `up` is the surface's normal at its root.
fn follow(edit curve: Curve, targets: [Vector], counterparts: [Counterpart], up: Vector) {
  claim is_only_bent(old curve, curve)

  start = curve.root
  var last_target = start, reached = start, own_dip = 0.0
  for i, edit segment in curve.segments {
    target = targets[i]
    own_dip -= segment.rise(up)

    // A segment can't stretch or shrink to end on its target. Only the sideways part of the miss is
    // made up in the next one, since making up for an overshoot would kink the strand.
    step = target - last_target
    along = step.normalize_or_zero()
    miss = last_target - reached
    segment.aim(step + miss - along * miss.dot(along))

    // A target can be in the skin just because that curves away to the leader's root. So whether
    // the leader is headed down is judged by its own level.
    dip = max(own_dip, counterparts[i].dip)
    depth = if dip > 0.0 and (start - target).dot(up) > 0.0 { max_sinking * dip } else { 0.0 }
    segment.rise_at_least(min((start - reached).dot(up) - depth, 0.0), up)
    reached += segment.direction * segment.length
    last_target = target
  }
}

spec fn has_guide(influences: [Influence], guide: Int) -> Bool {
  any each in influences { each.guide == guide }
}

// Moves `share` of the weight to the leader's guides.
fn mixed(own: [Influence], leaders: [Influence], share: F64) -> List<Influence> {
  claim every each in result { has_guide(own, each.guide) or has_guide(leaders, each.guide) }

  var all = own.map(each => Influence { ..each, weight: each.weight * (1.0 - share) })
  for each in leaders {
    if all.find_where(other => other.guide == each.guide) is some(i) {
      all[i].weight += each.weight * share
    } else {
      all.push(Influence { ..each, weight: each.weight * share })
    }
  }

  all.sort_by(each => -each.weight)
  all
}
