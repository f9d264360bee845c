// Brings guides to a root that has no straight way to them: behind a hole, around a bend in a limb,
// or in the fold of a parting that wiggles. Every leg of a detour is a straight way that meets no
// parting.
import ../partings/across { is_across }
import ../partings/crossing { Crossing }
import ../partings/ground { Ground }
import ../partings/routes { a_leg_extends_a_detour, a_leg_is_a_detour, detours_join, has_detour }
import ../surface/walk { Site }
import ./nooks { lookouts }
import ./relays { Link, Relays, are_legs, max_links }
import ./sources { Source, Sources }

// Whether a source has come to `site` by ways that meet no parting.
pub spec fn has_come_to(source: Source, site: Site, ground: Ground, guide_sites: [Site]) -> Bool {
  0 <= source.guide < guide_sites.size and has_detour(ground, guide_sites[source.guide], site)
}

// Adds a source that came by a detour, if it's wanted. A detour mustn't be a way around the end of
// a parting to a guide that's across it.
pub fn accept(
  edit found: Sources,
  ground: Ground,
  site: Site,
  source: Source,
  guide_sites: [Site],
  shortest: fn() -> List<Crossing>,
) -> Bool {
  claim if has_come_to(source, site, ground, guide_sites)
      and (old found).suit(ground, site, guide_sites) {
    found.suit(ground, site, guide_sites)
  }

  if not found.wants(source) { return false }
  if is_across(ground, site, guide_sites[source.guide], source.way.length, shortest) {
    return false
  }

  found.add(source)
  true
}

// Adds the guides that reach a root by way of the relays around it.
pub fn add_detours(
  relays: Relays,
  edit found: Sources,
  ground: Ground,
  root: Site,
  guide_sites: [Site],
) {
  proved require relays.suit(ground, guide_sites)

  claim if (old found).suit(ground, root, guide_sites) { found.suit(ground, root, guide_sites) }

  links = relays.links(ground, root)
  var offered = offers(relays, links, ground, root, guide_sites)
  if offered.is_empty() and links.size < max_links {
    offered = offers_beyond_nook(relays, ground, root, guide_sites)
  }

  offered.sort_by(source => source.way.length)
  var tried = List<Int>()
  for source in offered {
    if tried.has(source.guide) { continue }
    tried.push(source.guide)

    // The shortest way isn't looked for again, since a relay beside the root accepted this guide.
    _ = accept(edit found, ground, root, source, guide_sites, () => [])
  }
}

// The guides that the linked relays know, with their ways to `site`.
fn offers(
  relays: Relays,
  links: [Link],
  ground: Ground,
  site: Site,
  guide_sites: [Site],
) -> List<Source> {
  proved require relays.suit(ground, guide_sites), are_legs(links, site, ground, relays.sites)

  claim every source in result { has_come_to(source, site, ground, guide_sites) }

  var offered = List<Source>()
  for link in links {
    invariant every source in offered { has_come_to(source, site, ground, guide_sites) }

    for source in relays.known[link.relay].items {
      proof a_leg_is_a_detour(ground, guide_sites[source.guide], relays.sites[link.relay])
      proof a_leg_extends_a_detour(
        ground,
        guide_sites[source.guide],
        relays.sites[link.relay],
        site,
      )
      offered.push(Source { ..source, way: source.way.followed_by(link.way.reversed()) })
    }
  }

  offered
}

// For a root that sees few relays, and none that knows a guide.
fn offers_beyond_nook(
  relays: Relays,
  ground: Ground,
  root: Site,
  guide_sites: [Site],
) -> List<Source> {
  proved require relays.suit(ground, guide_sites)

  claim every source in result { has_come_to(source, root, ground, guide_sites) }

  var offered = List<Source>()
  for lookout in lookouts(ground, root)[1..] {
    for source in offers(
      relays,
      relays.links(ground, lookout.site),
      ground,
      lookout.site,
      guide_sites,
    ) {
      proof detours_join(ground, guide_sites[source.guide], lookout.site, root)
      offered.push(Source { ..source, way: source.way.followed_by(lookout.way) })
    }

    if not offered.is_empty() { break }
  }

  offered
}
