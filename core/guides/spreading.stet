// Passes guides from relay to relay, so that those with no straight way to one learn of it too.
import parallel
import ../partings/ground { Ground }
import ../partings/routes { a_leg_extends_a_detour, a_leg_is_a_detour }
import ../surface/walk { Site, max_bend }
import ./detours { accept, has_come_to }
import ./relays { Link, Relays, are_legs }
import ./shortest { Shortest, Trail }
import ./sources { Source }

type Offer { relay: Int, source: Source }

spec fn have_come(offers: [Offer], ground: Ground, sites: [Site], guide_sites: [Site]) -> Bool {
  every offer in offers {
    0 <= offer.relay < sites.size
      and has_come_to(offer.source, sites[offer.relay], ground, guide_sites)
  }
}

proof fn goes_on(
  source: Source,
  site: Site,
  links: [Link],
  ground: Ground,
  sites: [Site],
  guide_sites: [Site],
) {
  require has_come_to(source, site, ground, guide_sites), are_legs(links, site, ground, sites)

  claim every link in links { has_come_to(source, sites[link.relay], ground, guide_sites) } by {
    a_leg_extends_a_detour(ground, guide_sites[source.guide], site, sites[link.relay])
  }
}

// The nearest are passed on first, as in Dijkstra's algorithm.
pub fn spread(edit relays: Relays, ground: Ground, guide_sites: [Site]) {
  proved require relays.suit(ground, guide_sites)
  claim relays.suit(ground, guide_sites)

  // A link works both ways, even if only one of its ends chose it.
  chosen = parallel.map(relays.sites, site => relays.links(ground, site))
  var links = copy chosen
  for relay, own in chosen {
    invariant links.size == relays.sites.size
      and every k, each in links { are_legs(each, relays.sites[k], ground, relays.sites) }

    for link in own {
      links[link.relay].push(Link { relay, way: link.way.reversed() })
    }
  }

  var shortest = shortest_ways(relays, ground, chosen)
  var offers = Heap<Offer>()
  for relay, known in relays.known {
    for source in known.items {
      proof a_leg_is_a_detour(ground, guide_sites[source.guide], relays.sites[relay])
      proof goes_on(source, relays.sites[relay], links[relay], ground, relays.sites, guide_sites)
      pass_on(relays, source, links[relay], edit offers)
    }
  }

  while offers.pop(is_nearer) is some(offer) {
    invariant have_come(offers.items(), ground, relays.sites, guide_sites)

    proof goes_on(
      offer.source,
      relays.sites[offer.relay],
      links[offer.relay],
      ground,
      relays.sites,
      guide_sites,
    )
    (relay, source) = (offer.relay, offer.source)
    is_accepted = accept(
      edit relays.known[relay],
      ground,
      relays.sites[relay],
      source,
      guide_sites,
      () => shortest.crossings(source.guide, relay),
    )

    if is_accepted { pass_on(relays, source, links[relay], edit offers) }
  }
}

// These ways can take each link that a detour can, and can also hop over partings.
fn shortest_ways(relays: Relays, ground: Ground, links: [List<Link>]) -> Shortest {
  var shortest = Shortest.new(relays.sites.size)
  if not ground.partings.is_any_avoidable() { return shortest }

  hops = parallel.filled_by(
    relays.sites.size,
    relay => hops_from(relays, ground, relays.sites[relay], links[relay]),
  )
  for relay, known in relays.known {
    for hop in hops[relay] { shortest.add_hop(relay, hop) }
    for source in known.items {
      shortest.add_start(source.guide, Trail { relay, length: source.way.length })
    }
  }

  shortest
}

// A relay's links, and the ways over partings to any relays that are as near.
fn hops_from(relays: Relays, ground: Ground, site: Site, links: [Link]) -> List<Trail> {
  var hops = links.map(link => Trail { relay: link.relay, length: link.way.length })
  reach = hops.map(hop => hop.length).max() else 0.0
  var queue = relays.nearby.around(site.position)
  while queue.next(reach) is some(relay) {
    if not links.any(link => link.relay == relay)
        and ground.survey(site, relays.sites[relay], max_bend * reach, :stop) is some(found) {
      hops.push(Trail { relay, length: found.length, crossings: found.crossings })
    }
  }

  hops
}

fn pass_on(relays: Relays, source: Source, links: [Link], edit offers: Heap<Offer>) {
  claim every offer in offers.items() {
    (any before in (old offers).items() { identical(before, offer) })
      or (offer.source.guide == source.guide and any link in links { link.relay == offer.relay })
  }

  for link in links {
    moved = Source { ..source, way: source.way.followed_by(link.way) }
    if relays.known[link.relay].wants(moved) {
      offers.push(Offer { relay: link.relay, source: moved }, is_nearer)
    }
  }
}

fn is_nearer(a: Offer, b: Offer) -> Bool { a.source.way.length < b.source.way.length }
