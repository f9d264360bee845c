// Brings guides to places that have no straight way to them: behind a hole, around a bend in a
// limb, or in the fold of a parting that wiggles.
//
// Relays are scattered over the surface, and each passes its nearest guides on to those in sight of
// it. Every leg of such a detour is a straight way that meets no parting.
import parallel
import ./density { Patch }
import ./ground { Ground }
import ./nearby { Nearby }
import ./roots { Roots }
import ./sources { Source, Sources }
import ./surface { Surface, corner_weights }
import ./walk { Site, Way }

const relay_count = 1024

// A place links to this many relays that are in sight, and tries no more than `max_tried`.
const max_links = 8
const max_tried = 48

pub type Relays { sites: List<Site>, nearby: Nearby, known: List<Sources> }

// A straight way to a relay.
type Link { relay: Int, way: Way }

type Offer { relay: Int, source: Source }

// `in_sight` returns the nearest guides to which a site has a straight way.
pub fn Relays.new(
  ground: Ground,
  guide_sites: [Site],
  in_sight: pure fn(Site) -> Sources,
) -> Relays {
  sites = scattered(ground.surface)
  nearby = Nearby.new(sites.map(site => site.position))
  var relays = Relays { known: parallel.map(sites, site => in_sight(site)), sites, nearby }
  relays.spread(ground, guide_sites)
  relays
}

// Half of the relays are spread by area and half by triangle, so that thin, detailed parts such as
// tails get their share.
fn scattered(surface: Surface) -> List<Site> {
  areas = List.filled_by(surface.triangles.size, triangle => surface.area(triangle))
  mean_area = areas.sum() / F64(areas.size)
  var patches = List<Patch>()
  for triangle, area in areas {
    if area == 0.0 { continue }
    patches.push(Patch {
      triangle,
      corners: corner_weights,
      densities: [1.0 + mean_area / area; 3],
    })
  }

  roots = Roots.new(surface, patches, 0)
  List.filled_by(relay_count, rank => Site.new(surface, roots.spot(surface, rank)))
}

fn Relays.links(self, ground: Ground, site: Site) -> List<Link> {
  var links = List<Link>(), tried = 0
  @nearby.search(site.position, relay => {
    if ground.straight_way(site, @sites[relay]) is :arrived(way) { links.push(Link { relay, way }) }

    tried += 1
    if links.size < max_links and tried < max_tried { F64.infinity() } else { -1.0 }
  })

  links
}

// Passes guides from relay to relay, nearest first, as in Dijkstra's algorithm.
fn Relays.spread(edit self, ground: Ground, guide_sites: [Site]) {
  // A link works both ways, even if only one of its ends chose it.
  chosen = parallel.map(@sites, site => @links(ground, site))
  var links = copy chosen
  for relay, own in chosen {
    for link in own {
      links[link.relay].push(Link { relay, way: link.way.reversed() })
    }
  }

  var offers = Heap<Offer>()
  for relay, known in @known {
    for source in known.items { @pass_on(source, links[relay], edit offers) }
  }

  while offers.pop(is_nearer) is some(offer) {
    if accept(edit @known[offer.relay], ground, @sites[offer.relay], offer.source, guide_sites) {
      @pass_on(offer.source, links[offer.relay], edit offers)
    }
  }
}

fn Relays.pass_on(self, source: Source, links: [Link], edit offers: Heap<Offer>) {
  for link in links {
    moved = Source { ..source, way: source.way.followed_by(link.way) }
    if @known[link.relay].wants(moved) {
      offers.push(Offer { relay: link.relay, source: moved }, is_nearer)
    }
  }
}

fn is_nearer(a: Offer, b: Offer) -> Bool { a.source.way.length < b.source.way.length }

// Adds a source that came by a detour, if it's wanted. A detour mustn't be a way around the end of
// a parting to a guide that's across it.
fn accept(
  edit found: Sources,
  ground: Ground,
  site: Site,
  source: Source,
  guide_sites: [Site],
) -> Bool {
  claim if (old found).suit(ground, site, guide_sites) { found.suit(ground, site, guide_sites) }

  if not found.wants(source) { return false }
  if ground.is_across(site, guide_sites[source.guide], source.way.length) { return false }
  found.add(source)
  true
}

// Adds the guides that reach a root by way of the relays around it.
pub fn Relays.add_detours(
  self,
  edit found: Sources,
  ground: Ground,
  root: Site,
  guide_sites: [Site],
) {
  claim if (old found).suit(ground, root, guide_sites) { found.suit(ground, root, guide_sites) }

  var offered = List<Source>()
  for link in @links(ground, root) {
    for source in @known[link.relay].items {
      offered.push(Source { ..source, way: source.way.followed_by(link.way.reversed()) })
    }
  }

  offered.sort_by(source => source.way.length)
  var tried = List<Int>()
  for source in offered {
    if tried.has(source.guide) { continue }
    tried.push(source.guide)
    _ = accept(edit found, ground, root, source, guide_sites)
  }
}
