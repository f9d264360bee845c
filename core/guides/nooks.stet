// Feels a way out of a nook, such as a spike on a jagged rim, from one triangle to the next.
import ../geometry/triangle { on_edge }
import ../partings/ground { Ground }
import ../partings/routes { a_leg_is_a_detour, detours_join, has_detour, staying_is_a_detour }
import ../surface/surface { Edge, Spot }
import ../surface/walk { Site, Way, no_turn }

// The search ends once it has this many.
const max_lookouts = 64

// A place near a root, and a way from there to the root that meets no parting.
pub data Lookout { site: Site, way: Way }

// Returns the root, and then a place on the edge of each triangle around it, by fewest steps.
pub fn lookouts(ground: Ground, root: Site) -> List<Lookout> {
  claim every lookout in result { has_detour(ground, lookout.site, root) }

  proof staying_is_a_detour(ground, root)
  var found: List<Lookout> = [Lookout { site: root, way: Way { length: 0.0, turn: no_turn } }]
  var done = 0
  while done < found.size < max_lookouts {
    invariant every lookout in found { has_detour(ground, lookout.site, root) }

    last = found[done]
    done += 1
    for index in 0..3 {
      door = ground.surface.twin(Edge { triangle: last.site.spot.triangle, index }) else continue
      is_new = not found.any(other => other.site.spot.triangle == door.triangle)
      if not is_new or ground.surface.area(door.triangle) == 0.0 { continue }
      site = Site.new(ground.surface, Spot {
        triangle: door.triangle,
        weights: on_edge(door.index, 0.5),
      })

      :arrived(way) = ground.straight_way(site, last.site) else continue
      proof a_leg_is_a_detour(ground, site, last.site)
      proof detours_join(ground, site, last.site, root)
      found.push(Lookout { site, way: way.followed_by(last.way) })
    }
  }

  found
}
