// Where the guides are attached, and which of them a site has a straight way to.
import ../geometry/nearby { Nearby, Queue }
import ../partings/ground { Ground }
import ../surface/walk { Site }
import ./sources { Source, Sources }

pub type Anchors { pub readonly sites: List<Site>, nearby: Nearby }

pub fn Anchors.new(take sites: List<Site>) -> Anchors {
  Anchors { nearby: Nearby.new(sites.map(site => site.position)), sites }
}

// One site's look around for guides, as far as it has gone.
//
// No way is shorter than the gap between its ends. So guides are tried in order of that gap, and
// never once it's too wide for them to count beside those that were found.
pub type Sighting {
  pub readonly anchors: read Anchors,
  pub readonly ground: read Ground,
  pub readonly site: Site,
  queue: Queue,
  tried: List<Int> = [],
  pub readonly found: Sources,
  // A guide that was tried had no straight way.
  pub readonly is_any_hidden: Bool = false,
}
  claim @found.suit(@ground, @site, @anchors.sites)

pub fn Sighting.new(anchors: Anchors, ground: Ground, site: Site) -> Sighting {
  queue = anchors.nearby.around(site.position)
  Sighting { anchors, ground, site, queue, found: Sources.new() }
}

// Tries up to `count` more guides.
pub fn Sighting.try_nearest(edit self, count: Size) {
  for _ in 0..count { @try_way(@queue.next(@found.fade_distance()) else return) }
}

// Whether there's another guide that could count.
pub fn Sighting.has_more(edit self) -> Bool { @queue.has_next(@found.fade_distance()) }

// Tries the rest of the guides that are within `radius`.
pub fn Sighting.try_within(edit self, radius: F64) {
  while @queue.next(min(@found.fade_distance(), radius)) is some(guide) { @try_way(guide) }
}

// Tries any of these that haven't been tried yet.
pub fn Sighting.try_among(edit self, guides: [Int]) {
  for guide in guides.sorted_by(guide => @site.gap(@anchors.sites[guide])) {
    if @site.gap(@anchors.sites[guide]) > @found.fade_distance() { break }
    if not @tried.has(guide) { @try_way(guide) }
  }
}

fn Sighting.try_way(edit self, guide: Int) {
  @tried.push(guide)
  if @ground.straight_way(@site, @anchors.sites[guide]) is :arrived(way) {
    @found.add(Source { guide, way: way.reversed() })
  } else {
    @is_any_hidden = true
  }
}
