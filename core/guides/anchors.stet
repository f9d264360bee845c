// Finds the nearest guides to which a site has a straight way.
import ../geometry/nearby { Nearby }
import ../partings/ground { Ground }
import ../surface/walk { Site }
import ./advice { Advice }
import ./relays { Relays }
import ./sources { Source, Sources }

// A site tries this many guides before it asks the relays which others are worth trying.
const max_unadvised = 16

// Where each guide is attached.
pub type Anchors { pub readonly sites: List<Site>, nearby: Nearby }

pub fn Anchors.new(take sites: List<Site>) -> Anchors {
  Anchors { nearby: Nearby.new(sites.map(site => site.position)), sites }
}

pub data Sighting {
  found: Sources,
  tried: List<Int> = [],
  // A guide that was tried had no straight way.
  is_any_hidden: Bool = false,
  // Some weren't tried, and the relays don't rule out that one of those is in sight.
  may_have_missed: Bool = false,
}

// No way is shorter than the gap between its ends, so guides are tried in order of that, until it's
// too wide to matter. But any number may be that near, and yet be hidden or farther over the
// surface. So a search that goes on for long is left to the relays.
pub fn Anchors.in_sight(self, ground: Ground, site: Site, relays: read Relays?) -> Sighting {
  claim result.found.suit(ground, site, @sites)

  var sighting = Sighting { found: Sources.new() }, advice: Advice? = none
  var queue = @nearby.around(site.position)
  while queue.next(sighting.found.fade_distance()) is some(guide) {
    if sighting.tried.size == max_unadvised {
      advice = if relays is some(asked) { Advice.ask(asked, ground, site) } else { none }
    }

    if advice is some(given) and site.gap(@sites[guide]) > given.radius { break }
    @try_way(edit sighting, ground, site, guide)
  }

  advised = advice else return sighting
  sighting.may_have_missed = not advised.is_out_of_reach
  for guide in advised.guides.sorted_by(guide => site.gap(@sites[guide])) {
    if site.gap(@sites[guide]) > sighting.found.fade_distance() { break }
    if not sighting.tried.has(guide) { @try_way(edit sighting, ground, site, guide) }
  }

  sighting
}

// What was found. Rather than leave a site with no guide, this tries those that were missed.
pub fn Anchors.settled(self, take sighting: Sighting, ground: Ground, site: Site) -> Sources {
  claim if sighting.found.suit(ground, site, @sites) { result.suit(ground, site, @sites) }

  if sighting.found.items.is_empty() and sighting.may_have_missed {
    @in_sight(ground, site, none).found
  } else {
    sighting.found
  }
}

fn Anchors.try_way(self, edit sighting: Sighting, ground: Ground, site: Site, guide: Int) {
  claim if (old sighting).found.suit(ground, site, @sites) {
    sighting.found.suit(ground, site, @sites)
  }

  sighting.tried.push(guide)
  if ground.straight_way(site, @sites[guide]) is :arrived(way) {
    sighting.found.add(Source { guide, way: way.reversed() })
  } else {
    sighting.is_any_hidden = true
  }
}
