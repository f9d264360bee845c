// What a detour is, and the lemmas by which one is put together. This file is only here for its
// proofs.
import ../surface/walk { Site }
import ./ground { Ground }

// Whether the straight way between two sites meets no parting.
pub spec fn is_clear(ground: Ground, start: Site, goal: Site) -> Bool {
  ground.straight_way(start, goal) is :arrived(_)
}

// Whether a chain of straight ways that meet no parting joins two sites. None leaves a part of the
// surface that partings and borders close off.
pub spec fn has_detour(ground: Ground, start: Site, goal: Site) -> Bool {
  opaque
  any route: Route { is_detour(ground, route, start, goal) }
}

spec data Route { stops: List<Site> }

spec fn is_detour(ground: Ground, route: Route, start: Site, goal: Site) -> Bool {
  stops = route.stops
  stops.size > 0
    and identical(stops[0], start)
    and identical(stops[stops.size - 1], goal)
    and every i in 1..stops.size { is_leg(ground, stops[i - 1], stops[i]) }
}

pub spec fn is_leg(ground: Ground, a: Site, b: Site) -> Bool {
  is_clear(ground, a, b) or is_clear(ground, b, a)
}

pub proof fn a_leg_is_a_detour(ground: Ground, start: Site, goal: Site) {
  claim if is_leg(ground, start, goal) { has_detour(ground, start, goal) }

  if is_leg(ground, start, goal) {
    prove is_detour(ground, Route { stops: [start, goal] }, start, goal)
  }
}

pub proof fn a_leg_extends_a_detour(ground: Ground, start: Site, stop: Site, goal: Site) {
  claim if has_detour(ground, start, stop) and is_leg(ground, stop, goal) {
    has_detour(ground, start, goal)
  }

  prove every route: Route {
    if is_detour(ground, route, start, stop) and is_leg(ground, stop, goal) {
      is_detour(ground, Route { stops: route.stops + [goal] }, start, goal)
    }
  }
}

pub proof fn detours_join(ground: Ground, start: Site, stop: Site, goal: Site) {
  claim if has_detour(ground, start, stop) and has_detour(ground, stop, goal) {
    has_detour(ground, start, goal)
  }

  prove every first: Route, second: Route {
    if is_detour(ground, first, start, stop) and is_detour(ground, second, stop, goal) {
      is_detour(ground, Route { stops: first.stops + second.stops[1..] }, start, goal)
    }
  }
}

pub proof fn staying_is_a_detour(ground: Ground, site: Site) {
  claim has_detour(ground, site, site)

  prove is_detour(ground, Route { stops: [site] }, site, site)
}
