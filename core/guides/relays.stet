// Brings guides to places that have no straight way to them: behind a hole, around a bend in a
// limb, or in the fold of a parting that wiggles.
//
// Relays are scattered over the surface, and each passes its nearest guides on to those in sight of
// it. Every leg of such a detour is a straight way that meets no parting.
import parallel
import ../geometry/nearby { Nearby }
import ../geometry/triangle { corner_weights }
import ../partings/across { is_across }
import ../partings/crossing { Crossing }
import ../partings/ground { Ground }
import ../partings/routes {
  a_leg_extends_a_detour, a_leg_is_a_detour, detours_join, has_detour, is_leg,
}
import ../roots/density { Patch }
import ../roots/roots { Roots }
import ../surface/surface { Surface }
import ../surface/walk { Site, Way, max_bend }
import ./nooks { lookouts }
import ./shortest { Shortest, Trail }
import ./sources { Source, Sources }

const relay_count = 1024

// Only this many try every guide that could matter, and they then advise the rest.
const scout_count = 32

// A place links to this many relays that are in sight, and tries no more than `max_tried`.
const max_links = 8
const max_tried = 48

pub type Relays { sites: List<Site>, nearby: Nearby, known: List<Sources> }

// A straight way to a relay.
type Link { relay: Int, way: Way }

type Offer { relay: Int, source: Source }

// Whether each relay knows only guides that it may borrow from.
pub spec fn Relays.suit(self, ground: Ground, guide_sites: [Site]) -> Bool {
  @known.size == @sites.size
    and every relay, known in @known { known.suit(ground, @sites[relay], guide_sites) }
}

// Whether a source has come to `site` by ways that meet no parting.
spec fn has_come_to(source: Source, site: Site, ground: Ground, guide_sites: [Site]) -> Bool {
  0 <= source.guide < guide_sites.size and has_detour(ground, guide_sites[source.guide], site)
}

spec fn are_legs(links: [Link], site: Site, ground: Ground, sites: [Site]) -> Bool {
  every link in links {
    0 <= link.relay < sites.size and is_leg(ground, site, sites[link.relay])
  }
}

spec fn have_come(offers: [Offer], ground: Ground, sites: [Site], guide_sites: [Site]) -> Bool {
  every offer in offers {
    0 <= offer.relay < sites.size
      and has_come_to(offer.source, sites[offer.relay], ground, guide_sites)
  }
}

proof fn goes_on(
  source: Source,
  site: Site,
  links: [Link],
  ground: Ground,
  sites: [Site],
  guide_sites: [Site],
) {
  require has_come_to(source, site, ground, guide_sites), are_legs(links, site, ground, sites)

  claim every link in links { has_come_to(source, sites[link.relay], ground, guide_sites) } by {
    a_leg_extends_a_detour(ground, guide_sites[source.guide], site, sites[link.relay])
  }
}

// `in_sight` returns the nearest guides to which a site has a straight way, with some relays'
// advice.
pub fn Relays.new(
  ground: Ground,
  guide_sites: [Site],
  in_sight: pure fn(Site, read Relays?) -> Sources,
) -> Relays {
  proved require every site: Site, scouts: Relays? {
    if in_sight(site, scouts) returns found { found.suit(ground, site, guide_sites) }
  }

  claim if succeeds { result.suit(ground, guide_sites) }

  sites = scattered(ground.surface)
  first = sites[..scout_count]
  scouts = Relays.at(first, parallel.map(first, site => in_sight(site, none)))
  var relays = Relays.at(sites, parallel.map(sites, site => in_sight(site, scouts)))
  relays.spread(ground, guide_sites)
  relays
}

fn Relays.at(take sites: List<Site>, take known: List<Sources>) -> Relays {
  Relays { nearby: Nearby.new(sites.map(site => site.position)), sites, known }
}

// Half of the relays are spread by area and half by triangle, so that thin, detailed parts such as
// tails get their share.
fn scattered(surface: Surface) -> List<Site> {
  areas = List.filled_by(surface.triangles.size, triangle => surface.area(triangle))
  mean_area = areas.sum() / F64(areas.size)
  var patches = List<Patch>()
  for triangle, area in areas {
    if area == 0.0 { continue }
    patches.push(Patch {
      triangle,
      corners: corner_weights,
      densities: [1.0 + mean_area / area; 3],
    })
  }

  roots = Roots.new(surface, patches, 0)
  List.filled_by(relay_count, rank => Site.new(surface, roots.spot(surface, rank)))
}

fn Relays.links(self, ground: Ground, site: Site) -> List<Link> {
  claim are_legs(result, site, ground, @sites)

  var links = List<Link>(), queue = @nearby.around(site.position)
  for _ in 0..max_tried {
    relay = queue.next() else break
    if ground.straight_way(site, @sites[relay]) is :arrived(way) { links.push(Link { relay, way }) }
    if links.size == max_links { break }
  }

  links
}

// Passes guides from relay to relay, nearest first, as in Dijkstra's algorithm.
fn Relays.spread(edit self, ground: Ground, guide_sites: [Site]) {
  proved require @suit(ground, guide_sites)
  claim @suit(ground, guide_sites)

  // A link works both ways, even if only one of its ends chose it.
  chosen = parallel.map(@sites, site => @links(ground, site))
  var links = copy chosen
  for relay, own in chosen {
    invariant links.size == @sites.size
      and every k, each in links { are_legs(each, @sites[k], ground, @sites) }

    for link in own {
      links[link.relay].push(Link { relay, way: link.way.reversed() })
    }
  }

  var shortest = @shortest_ways(ground, chosen)
  var offers = Heap<Offer>()
  for relay, known in @known {
    for source in known.items {
      proof a_leg_is_a_detour(ground, guide_sites[source.guide], @sites[relay])
      proof goes_on(source, @sites[relay], links[relay], ground, @sites, guide_sites)
      @pass_on(source, links[relay], edit offers)
    }
  }

  while offers.pop(is_nearer) is some(offer) {
    invariant have_come(offers.items(), ground, @sites, guide_sites)

    proof goes_on(
      offer.source,
      @sites[offer.relay],
      links[offer.relay],
      ground,
      @sites,
      guide_sites,
    )
    (relay, source) = (offer.relay, offer.source)
    is_accepted = accept(edit @known[relay], ground, @sites[relay], source, guide_sites, () => {
      shortest.crossings(source.guide, relay)
    })

    if is_accepted { @pass_on(source, links[relay], edit offers) }
  }
}

// These ways can take each link that a detour can, and can also hop over partings.
fn Relays.shortest_ways(self, ground: Ground, links: [List<Link>]) -> Shortest {
  var shortest = Shortest.new(@sites.size)
  if not ground.partings.is_any_avoidable() { return shortest }

  hops = parallel.filled_by(@sites.size, relay => @hops(ground, @sites[relay], links[relay]))
  for relay, known in @known {
    for hop in hops[relay] { shortest.add_hop(relay, hop) }
    for source in known.items {
      shortest.add_start(source.guide, Trail { relay, length: source.way.length })
    }
  }

  shortest
}

// A relay's links, and the ways over partings to any relays that are as near.
fn Relays.hops(self, ground: Ground, site: Site, links: [Link]) -> List<Trail> {
  var hops = links.map(link => Trail { relay: link.relay, length: link.way.length })
  reach = hops.map(hop => hop.length).max() else 0.0
  var queue = @nearby.around(site.position)
  while queue.next(reach) is some(relay) {
    if not links.any(link => link.relay == relay)
        and ground.survey(site, @sites[relay], max_bend * reach, :stop) is some(found) {
      hops.push(Trail { relay, length: found.length, crossings: found.crossings })
    }
  }

  hops
}

fn Relays.pass_on(self, source: Source, links: [Link], edit offers: Heap<Offer>) {
  claim every offer in offers.items() {
    (any before in (old offers).items() { identical(before, offer) })
      or (offer.source.guide == source.guide and any link in links { link.relay == offer.relay })
  }

  for link in links {
    moved = Source { ..source, way: source.way.followed_by(link.way) }
    if @known[link.relay].wants(moved) {
      offers.push(Offer { relay: link.relay, source: moved }, is_nearer)
    }
  }
}

fn is_nearer(a: Offer, b: Offer) -> Bool { a.source.way.length < b.source.way.length }

// Adds a source that came by a detour, if it's wanted. A detour mustn't be a way around the end of
// a parting to a guide that's across it.
fn accept(
  edit found: Sources,
  ground: Ground,
  site: Site,
  source: Source,
  guide_sites: [Site],
  shortest: fn() -> List<Crossing>,
) -> Bool {
  claim if has_come_to(source, site, ground, guide_sites)
      and (old found).suit(ground, site, guide_sites) {
    found.suit(ground, site, guide_sites)
  }

  if not found.wants(source) { return false }
  if is_across(ground, site, guide_sites[source.guide], source.way.length, shortest) {
    return false
  }

  found.add(source)
  true
}

// What the relays around a site can tell it.
pub data Advice {
  guides: List<Int>,
  // They can't speak for guides that are this near to the site, which may lie between them.
  radius: F64,
  // The site isn't in a nook, and yet none of them knows a guide.
  is_out_of_reach: Bool,
}

// Returns none if the site sees no relay.
pub fn Relays.advice(self, ground: Ground, site: Site) -> Advice? {
  links = @links(ground, site)
  var guides = List<Int>()
  for link in links {
    for source in @known[link.relay].items { guides.push_unique(source.guide) }
  }

  Advice {
    radius: try links.map(link => link.way.length).max(),
    is_out_of_reach: guides.is_empty() and links.size == max_links,
    guides,
  }
}

// Adds the guides that reach a root by way of the relays around it.
pub fn Relays.add_detours(
  self,
  edit found: Sources,
  ground: Ground,
  root: Site,
  guide_sites: [Site],
) {
  proved require @suit(ground, guide_sites)

  claim if (old found).suit(ground, root, guide_sites) { found.suit(ground, root, guide_sites) }

  links = @links(ground, root)
  var offered = @offers(links, ground, root, guide_sites)
  if offered.is_empty() and links.size < max_links {
    offered = @offers_beyond_nook(ground, root, guide_sites)
  }

  offered.sort_by(source => source.way.length)
  var tried = List<Int>()
  for source in offered {
    if tried.has(source.guide) { continue }
    tried.push(source.guide)

    // The shortest way isn't looked for again, since a relay beside the root accepted this guide.
    _ = accept(edit found, ground, root, source, guide_sites, () => [])
  }
}

// The guides that the linked relays know, with their ways to `site`.
fn Relays.offers(
  self,
  links: [Link],
  ground: Ground,
  site: Site,
  guide_sites: [Site],
) -> List<Source> {
  proved require @suit(ground, guide_sites), are_legs(links, site, ground, @sites)

  claim every source in result { has_come_to(source, site, ground, guide_sites) }

  var offered = List<Source>()
  for link in links {
    invariant every source in offered { has_come_to(source, site, ground, guide_sites) }

    for source in @known[link.relay].items {
      proof a_leg_is_a_detour(ground, guide_sites[source.guide], @sites[link.relay])
      proof a_leg_extends_a_detour(ground, guide_sites[source.guide], @sites[link.relay], site)
      offered.push(Source { ..source, way: source.way.followed_by(link.way.reversed()) })
    }
  }

  offered
}

// For a root that sees few relays, and none that knows a guide.
fn Relays.offers_beyond_nook(
  self,
  ground: Ground,
  root: Site,
  guide_sites: [Site],
) -> List<Source> {
  proved require @suit(ground, guide_sites)

  claim every source in result { has_come_to(source, root, ground, guide_sites) }

  var offered = List<Source>()
  for lookout in lookouts(ground, root)[1..] {
    for source in @offers(@links(ground, lookout.site), ground, lookout.site, guide_sites) {
      proof detours_join(ground, guide_sites[source.guide], lookout.site, root)
      offered.push(Source { ..source, way: source.way.followed_by(lookout.way) })
    }

    if not offered.is_empty() { break }
  }

  offered
}
