// Finds the place toward which a leader draws each point of a strand.
import ../curves/curve { Curve }
import ../curves/ruler { Ruler, even_segment_at }
import ../geometry/vector { Vector, level }
import ../guides/guides { Blend, Influence }
import ../surface/walk { Site }
import ./windings { Winding }

// A leading strand, as the earlier layers left it.
pub data Leader {
  root: Site,
  ruler: Frozen<Ruler>,
  influences: List<Influence>,
  windings: List<Winding>,
  lead: Frozen<Ruler>,
}

pub fn Leader.new(root: Site, take blend: Blend) -> Leader {
  ruler = Frozen.of(Ruler.new(blend.curve))

  // A small clump in a large one follows the large one's lead.
  lead = blend.lead else ruler
  Leader { root, ruler, influences: blend.influences, windings: blend.windings, lead }
}

// `dip` is how far the leader is below the level of its own root there, or at its nearer end.
pub data Lead { point: Vector, dip: F64 }

// Where hair lies flat, a strand may start ahead of its leader. It's matched with the part of the
// leader that's beside it, or it would have to double back.
fn Leader.head_start(self, curve: Curve) -> F64 { (curve.root - @ruler.root()).dot(@ruler.forward) }

// Returns a lead for the end of each of a strand's segments. `up` is the normal at its root.
//
// Beyond the leader's ends, the leads wind as the strand itself does, so that it keeps its curl.
pub fn Leader.leads(self, strand: Blend, up: Vector) -> List<Lead> {
  (length, head_start) = (@ruler.length(), @head_start(strand.curve))

  // One that starts behind is led along the surface until it comes to the leader's root, and one
  // that reaches farther goes on along the axis of the leader's curl.
  approach = level(@ruler.forward, up)
  onward = @windings.last()?.axis else @ruler.last_direction()

  var leads = List<Lead>(), beside = head_start, behind = 0
  var past_tip = onward * max(head_start - length, 0.0)
  for i, segment in strand.curve.segments {
    beside += segment.length
    on_lock = @ruler.point_at(beside.clamp(0.0, length))
    if beside < 0.0 { behind += 1 }
    if beside > length {
      sway = strand.windings.get(i)?.tilted_to(onward).sway else Vector.zero()
      past_tip += (onward + sway) * min(segment.length, beside - length)
    }

    leads.push(Lead {
      point: on_lock + approach * min(beside, 0.0) + past_tip,
      dip: (@ruler.root() - on_lock).dot(@root.normal),
    })
  }

  var to_root = Vector.zero()
  for i, winding in reverse strand.windings.first_items(behind) {
    leads[i].point -= to_root
    to_root += winding.side() * strand.curve.segments[i].length
  }

  leads
}

// How far a strand's curl has to be turned to be in step with the leader's, where they last run
// side by side. It's 0 unless both are curled.
pub fn Leader.lag(self, strand: Blend) -> F64 {
  if strand.windings.is_empty() or @windings.is_empty() { return 0.0 }
  (head_start, part) = (@head_start(strand.curve), strand.curve.segments[0].length)
  i = even_segment_at(@ruler.length() - head_start - part / 2.0, part, strand.windings.size)
  k = even_segment_at(head_start + part * (F64(i) + 0.5), @ruler.first_length(), @windings.size)
  strand.windings[i].angle_to(@windings[k])
}
