// Finds the guides that are nearest to a root over the surface. This has the order of the search,
// and the modules that it calls each do one step.
import parallel
import ../partings/ground { Ground }
import ../surface/walk { Site }
import ./advice { Advice }
import ./anchors { Anchors, Sighting }
import ./detours { add_detours }
import ./relays { Relays, scattered }
import ./sources { Sources }
import ./spreading { spread }

// A site tries this many guides before it asks the relays which others are worth trying.
const max_unadvised = 16

// Only this many relays try every guide that could count, and they then advise the rest.
const scout_count = 32

pub type Finder { anchors: Anchors, relays: Relays }

// Where each guide is attached.
pub fn Finder.sites(self) -> [Site] { @anchors.sites }

// Whether it was made for this ground.
pub spec fn Finder.suits(self, ground: Ground) -> Bool { @relays.suit(ground, @anchors.sites) }

// Each relay finds the guides to which it has a straight way, and then they pass those around.
pub fn Finder.new(ground: Ground, take guide_sites: List<Site>) -> Finder {
  claim if succeeds {
    result.suits(ground) and identical(result.sites(), old guide_sites[..])
  }

  anchors = Anchors.new(guide_sites)
  sites = scattered(ground.surface)
  first = sites[..scout_count]
  scouts = Relays.new(first, parallel.map(first, site => try_all(anchors, ground, site)))
  known = parallel.map(sites, site => search(anchors, scouts, ground, site, :straight))
  var relays = Relays.new(sites, known)
  spread(edit relays, ground, anchors.sites)
  Finder { anchors, relays }
}

pub fn Finder.nearest(self, ground: Ground, root: Site) -> Sources {
  proved require @suits(ground)

  claim result.suit(ground, root, @sites())

  search(@anchors, @relays, ground, root, :straight_or_detour)
}

// The ways by which a guide may come to a site.
type Ways = straight | straight_or_detour

fn search(anchors: Anchors, relays: Relays, ground: Ground, site: Site, ways: Ways) -> Sources {
  proved require relays.suit(ground, anchors.sites)

  claim result.suit(ground, site, anchors.sites)

  // First try the guides that are nearest in space. That's usually all that it takes.
  var sighting = Sighting.new(anchors, ground, site)
  sighting.try_nearest(max_unadvised)

  // Any number may be as near, and yet be hidden or farther over the surface. So the relays pick
  // among the rest, if there are any in sight to ask.
  advice = if sighting.has_more() { Advice.ask(relays, ground, site) } else { none }
  if advice is some(given) {
    sighting.try_within(given.radius)
    sighting.try_among(given.guides)
  } else {
    sighting.try_within(F64.infinity())
  }

  // A guide that was hidden may come by a detour.
  needs_detours = ways == :straight_or_detour and sighting.is_any_hidden
  var found = sighting.found
  if needs_detours { add_detours(relays, edit found, ground, site, anchors.sites) }

  // Rather than leave the site with no guide, try those that the advice passed over.
  if found.items.is_empty() and advice is some(given) and not given.is_out_of_reach {
    return try_all(anchors, ground, site)
  }

  found
}

// The nearest guides to which a site has a straight way, however many it has to try.
fn try_all(anchors: Anchors, ground: Ground, site: Site) -> Sources {
  claim result.suit(ground, site, anchors.sites)

  var sighting = Sighting.new(anchors, ground, site)
  sighting.try_within(F64.infinity())
  sighting.found
}
