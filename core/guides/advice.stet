// Tells a site which guides are worth trying, from those that the relays around it know.
import ../partings/ground { Ground }
import ../surface/walk { Site }
import ./relays { Relays, max_links }

// What the relays around a site can tell it.
pub data Advice {
  guides: List<Int>,
  // They can't speak for guides that are this near to the site, which may lie between them.
  radius: F64,
  // The site isn't in a nook, and yet none of them knows a guide.
  is_out_of_reach: Bool,
}

// Returns none if the site sees no relay.
pub fn Advice.ask(relays: Relays, ground: Ground, site: Site) -> Advice? {
  links = relays.links(ground, site)
  var guides = List<Int>()
  for link in links {
    for source in relays.known[link.relay].items { guides.push_unique(source.guide) }
  }

  Advice {
    radius: try links.map(link => link.way.length).max(),
    is_out_of_reach: guides.is_empty() and links.size == max_links,
    guides,
  }
}
