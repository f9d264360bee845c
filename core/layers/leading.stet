// Matches each point of a strand with a place on its leader.
import ../curves/curve { Curve }
import ../curves/ruler { Ruler, even_segment_at }
import ../geometry/vector { Vector, level }
import ../guides/guides { Influence }
import ../surface/walk { Site }
import ./hair { Hair }
import ./windings { Winding }

// A leading strand, as the earlier layers left it.
pub data Leader {
  root: Site,
  ruler: Frozen<Ruler>,
  influences: List<Influence>,
  windings: List<Winding>?,
  clump_path: Frozen<Ruler>,
}

pub fn Leader.new(root: Site, take hair: Hair) -> Leader {
  ruler = Frozen.of(Ruler.new(hair.curve))

  // A small clump in a large one follows the large one's path.
  clump_path = hair.clump_path else ruler
  Leader { root, ruler, influences: hair.influences, windings: hair.windings, clump_path }
}

// The place on a leader that's beside one of a strand's points. `dip` is how far the leader is
// below the level of its own root there, or at its nearer end.
pub data Counterpart { point: Vector, dip: F64 }

// Where hair lies flat, a strand may start ahead of its leader. It's matched with the part of the
// leader that's beside it, or it would have to double back.
fn Leader.head_start(self, curve: Curve) -> F64 { (curve.root - @ruler.root()).dot(@ruler.forward) }

// Returns a counterpart for the end of each of a strand's segments. `windings` is its curl, and
// `up` is the normal at its root.
//
// Beyond the leader's ends, they wind as the strand itself does, so that it keeps its curl.
pub fn Leader.counterparts(
  self,
  curve: Curve,
  windings: List<Winding>?,
  up: Vector,
) -> List<Counterpart> {
  (length, head_start) = (@ruler.length(), @head_start(curve))

  // One that starts behind is led along the surface until it comes to the leader's root, and one
  // that reaches farther goes on along the axis of the leader's curl.
  approach = level(@ruler.forward, up)
  onward = @windings?.last()?.axis else @ruler.last_direction()

  var counterparts = List<Counterpart>(), beside = head_start, behind = 0
  var past_tip = onward * max(head_start - length, 0.0), leaders_segment = 0
  counterparts.reserve(curve.segments.size)
  for i, segment in curve.segments {
    beside += segment.length
    on_leader = @ruler.point_at(beside.clamp(0.0, length), edit leaders_segment)
    if beside < 0.0 { behind += 1 }
    if beside > length {
      sway = if windings is some(own) { own[i].tilted_to(onward).sway } else { Vector.zero() }
      past_tip += (onward + sway) * min(segment.length, beside - length)
    }

    counterparts.push(Counterpart {
      point: on_leader + approach * min(beside, 0.0) + past_tip,
      dip: (@ruler.root() - on_leader).dot(@root.normal),
    })
  }

  if windings is some(own) {
    var to_root = Vector.zero()
    for i, winding in reverse own[..behind] {
      counterparts[i].point -= to_root
      to_root += winding.side() * curve.segments[i].length
    }
  }

  counterparts
}

// How far a strand's curl has to be turned to be in step with the leader's, where they last run
// side by side. It's 0 if the leader isn't curled.
pub fn Leader.lag(self, curve: Curve, windings: [Winding]) -> F64 {
  leading = @windings else return 0.0
  (head_start, part) = (@head_start(curve), curve.segments[0].length)
  i = even_segment_at(@ruler.length() - head_start - part / 2.0, part, windings.size)
  k = even_segment_at(head_start + part * (F64(i) + 0.5), @ruler.first_length(), leading.size)
  windings[i].angle_to(leading[k])
}
