// The steps of all the partings, for finding where they meet.
import extra/space { Bounds }
import extra/space/bvh
import ../geometry/vector { Vector }
import ../surface/surface { Surface }
import ../surface/walk { Site }
import ./line { Line, widest_leeway }
import ./tracing { Trace, parting_width }

// `step` is its position in its parting.
pub data Member { parting: Int, step: Int, line: Line }

pub type Network { members: List<Member>, tree: bvh.Tree }

pub fn Network.new(traces: [Trace]) -> Network {
  var members = List<Member>()
  for parting, trace in traces {
    for step, line in trace.lines() { members.push(Member { parting, step, line }) }
  }

  boxes = members.map(member => Bounds.from_points([member.line.from, member.line.to]))
  Network { members, tree: bvh.new(boxes) }
}

// Returns at least the steps that come within `distance` of the box around some points.
pub fn Network.around(self, points: [Vector], distance: F64) -> List<Member> {
  var found = List<Int>()
  @tree.query_box(Bounds.from_points(points).expand(distance), edit found)
  found.map(i => @members[i])
}

// A step that a point could have been drawn on.
pub data Candidate { member: Member, leeway: F64 }

// The point is at `site`, having been moved there by `lift`.
pub fn Network.candidates(self, surface: Surface, site: Site, lift: F64) -> List<Candidate> {
  width = parting_width(surface)
  @around([site.position], max(width, widest_leeway(surface, site)))
    .map(member => Candidate {
      member,
      leeway: max(width, member.line.leeway(surface, site, lift)),
    })
    .filter(each => each.member.line.distance(site.position) <= each.leeway)
}
