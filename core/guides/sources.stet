// The few guides that are nearest to a place, and how much each of them counts there.
import ../partings/ground { Ground }
import ../partings/rule { may_borrow }
import ../surface/walk { Site, Way }

// A root blends at most this many guides.
const max_blended = 4

// A guide has no effect from this many times as far away as the nearest one.
const reach_ratio = 4.0

// A guide, and the way over the surface from it to some place.
pub data Source { guide: Int, way: Way }

// The nearest come first. It may end with one more than is blended.
pub type Sources { pub readonly items: List<Source> }

// Whether the parting rule lets a root at `site` borrow from each of these.
pub spec fn Sources.suit(self, ground: Ground, site: Site, guide_sites: [Site]) -> Bool {
  every source in @items { is_allowed(source.guide, ground, site, guide_sites) }
}

pub spec fn is_allowed(guide: Int, ground: Ground, site: Site, guide_sites: [Site]) -> Bool {
  0 <= guide < guide_sites.size and may_borrow(ground, site, guide_sites[guide])
}

pub fn Sources.new() -> Sources { Sources { items: [] } }

// The distance at which a weight falls to zero. A guide fades out just as another takes its place,
// so no seam shows where the choice of guides changes.
pub fn Sources.fade_distance(self) -> F64 {
  nearest = @items.first() else return F64.infinity()
  min(reach_ratio * nearest.way.length, @items.get(max_blended)?.way.length else F64.infinity())
}

// Whether a source is near enough to count, and is for a guide that isn't here yet.
pub fn Sources.wants(self, source: Source) -> Bool {
  source.way.length < @fade_distance() and not @items.any(other => other.guide == source.guide)
}

pub fn Sources.add(edit self, source: Source) {
  claim every item in @items {
    item.guide == source.guide or any before in old @items { before.guide == item.guide }
  }

  @items.insert(@items.partition_point(other => other.way.length <= source.way.length), source)
  @items.truncate(max_blended + 1)
}

// The weights of the first few items, which are positive and add up to 1. They're Franke and
// Little's inverse-distance weights, so a root that's at a guide takes just that guide's shape.
pub fn Sources.weights(self) -> List<F64> {
  require not @items.is_empty()

  fade = @fade_distance()
  nearest = @items[0].way.length
  if nearest >= fade { return [1.0] }

  var shares = List<F64>()
  for source in @items {
    if source.way.length >= fade { break }
    shares.push(((fade - source.way.length) / fade * nearest / source.way.length).powi(2))
  }

  total = shares.sum()
  shares.map(share => share / total)
}
