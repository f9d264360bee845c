// Finds the place toward which a leader draws each point of a strand.
import ../curves/curve { Curve }
import ../geometry/vector { Vector, level }
import ../guides/guides { Blend }
import ../surface/walk { Site }

// A leading strand, as the earlier layers left it.
pub data Leader { root: Site, blend: Blend }

// `dip` is how far the leader is below the level of its own root there, or at its nearer end.
pub data Lead { point: Vector, dip: F64 }

fn Leader.forward(self) -> Vector { @blend.curve.reach().normalize_or_zero() }

// Where hair lies flat, a strand may start ahead of its leader. It's matched with the part of the
// leader that's beside it, or it would have to double back.
fn Leader.head_start(self, curve: Curve) -> F64 { (curve.root - @blend.curve.root).dot(@forward()) }

// Returns a lead for the end of each of a strand's segments. `up` is the normal at its root.
//
// Beyond the leader's ends, the leads wind as the strand itself does, so that it keeps its curl.
pub fn Leader.leads(self, strand: Blend, up: Vector) -> List<Lead> {
  (lock, head_start) = (@blend.curve, @head_start(strand.curve))
  (length, last) = (lock.length(), lock.segments.size - 1)

  // One that starts behind is led along the surface until it comes to the leader's root, and one
  // that reaches farther goes on along the axis of the leader's curl.
  approach = level(@forward(), up)
  onward = @blend.windings.get(last)?.axis else lock.segments[last].direction

  var leads = List<Lead>(), tape = lock.tape(), beside = head_start, behind = 0
  var past_tip = onward * max(head_start - length, 0.0)
  for i, segment in strand.curve.segments {
    beside += segment.length
    on_lock = tape.advance_to(beside.clamp(0.0, length))
    if beside < 0.0 { behind += 1 }
    if beside > length {
      sway = strand.windings.get(i)?.tilted_to(onward).sway else Vector.zero()
      past_tip += (onward + sway) * min(segment.length, beside - length)
    }

    leads.push(Lead {
      point: on_lock + approach * min(beside, 0.0) + past_tip,
      dip: (lock.root - on_lock).dot(@root.normal),
    })
  }

  var to_root = Vector.zero()
  for i, winding in reverse strand.windings.first_items(behind) {
    leads[i].point -= to_root
    to_root += winding.side() * strand.curve.segments[i].length
  }

  leads
}

// How far a strand's curl has to be turned to be in step with the leader's, where they last run
// side by side. It's 0 unless both are curled.
pub fn Leader.lag(self, strand: Blend) -> F64 {
  if strand.windings.is_empty() or @blend.windings.is_empty() { return 0.0 }
  (lock, head_start) = (@blend.curve, @head_start(strand.curve))
  part = strand.curve.segments[0].length
  i = segment_at(strand.curve, lock.length() - head_start - part / 2.0)
  k = segment_at(lock, head_start + part * (F64(i) + 0.5))
  strand.windings[i].angle_to(@blend.windings[k])
}

// The segment that's nearest to a distance along a strand. All but its last are equally long.
fn segment_at(curve: Curve, distance: F64) -> Int {
  (distance / curve.segments[0].length).to_int_clamped(0, curve.segments.size - 1)
}
