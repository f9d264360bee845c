// Points that are scattered over the surface, and the nearest guides that each of them knows.
// spreading.stet passes guides between them, and advice.stet and detours.stet ask them for a root.
import ../geometry/nearby { Nearby }
import ../geometry/triangle { corner_weights }
import ../partings/ground { Ground }
import ../partings/routes { is_leg }
import ../roots/density { Patch }
import ../roots/roots { Roots }
import ../surface/surface { Surface }
import ../surface/walk { Site, Way }
import ./sources { Sources }

const relay_count = 1024

// A place links to this many relays that are in sight, and tries no more than `max_tried`.
pub const max_links = 8
const max_tried = 48

pub type Relays {
  pub readonly sites: List<Site>,
  pub readonly nearby: Nearby,
  pub known: List<Sources>,
}

// A straight way to a relay.
pub data Link { relay: Int, way: Way }

// Whether each relay knows only guides that it may borrow from.
pub spec fn Relays.suit(self, ground: Ground, guide_sites: [Site]) -> Bool {
  @known.size == @sites.size
    and every relay, known in @known { known.suit(ground, @sites[relay], guide_sites) }
}

pub spec fn are_legs(links: [Link], site: Site, ground: Ground, sites: [Site]) -> Bool {
  every link in links {
    0 <= link.relay < sites.size and is_leg(ground, site, sites[link.relay])
  }
}

pub fn Relays.new(take sites: List<Site>, take known: List<Sources>) -> Relays {
  Relays { nearby: Nearby.new(sites.map(site => site.position)), sites, known }
}

// Half of the relays are spread by area and half by triangle, so that thin, detailed parts such as
// tails get their share.
pub fn scattered(surface: Surface) -> List<Site> {
  areas = List.filled_by(surface.triangles.size, triangle => surface.area(triangle))
  mean_area = areas.sum() / F64(areas.size)
  var patches = List<Patch>()
  for triangle, area in areas {
    if area == 0.0 { continue }
    patches.push(Patch {
      triangle,
      corners: corner_weights,
      densities: [1.0 + mean_area / area; 3],
    })
  }

  roots = Roots.new(surface, patches, 0)
  List.filled_by(relay_count, rank => Site.new(surface, roots.spot(surface, rank)))
}

pub fn Relays.links(self, ground: Ground, site: Site) -> List<Link> {
  claim are_legs(result, site, ground, @sites)

  var links = List<Link>(), queue = @nearby.around(site.position)
  for _ in 0..max_tried {
    relay = queue.next() else break
    if ground.straight_way(site, @sites[relay]) is :arrived(way) { links.push(Link { relay, way }) }
    if links.size == max_links { break }
  }

  links
}
