// Finds which partings are crossed by the shortest way from a guide to a relay, if partings are
// ignored. The way goes from relay to relay, and is only looked for when it's needed.
import ../partings/crossing { Crossing }

// A way that ends at a relay.
pub data Trail { relay: Int, length: F64, crossings: List<Crossing> = [] }

// One guide's run of Dijkstra's algorithm, as far as it has gone.
type Search { reached: Map<Int, List<Crossing>> = Map(), ahead: Heap<Trail> = Heap() }

pub type Shortest { hops: List<List<Trail>>, searches: Map<Int, Search> }

pub fn Shortest.new(relays: Size) -> Shortest {
  Shortest { hops: List.filled(relays, List<Trail>()), searches: Map() }
}

// Adds a straight way between two relays, which works in both directions.
pub fn Shortest.add_hop(edit self, from: Int, hop: Trail) {
  @hops[from].push(hop)
  crossings = hop.crossings.map(crossing => crossing.reversed())
  @hops[hop.relay].push(Trail { relay: from, length: hop.length, crossings })
}

// Adds a straight way from a guide to a relay.
pub fn Shortest.add_start(edit self, guide: Int, take start: Trail) {
  @searches.get_or_insert(guide, Search {}).ahead.push(start, is_shorter)
}

// The hops have to lead from one of the guide's starts to the relay.
pub fn Shortest.crossings(edit self, guide: Int, relay: Int) -> List<Crossing> {
  edit search = @searches.get(guide) else panic("the guide has a start")
  loop {
    if search.reached.get(relay) is some(crossings) { return crossings }
    trail = search.ahead.pop(is_shorter) else panic("hops lead to the relay")
    if search.reached.has(trail.relay) { continue }
    for hop in @hops[trail.relay] {
      if search.reached.has(hop.relay) { continue }
      (length, crossings) = (trail.length + hop.length, copy trail.crossings + hop.crossings)
      search.ahead.push(Trail { relay: hop.relay, length, crossings }, is_shorter)
    }

    search.reached[trail.relay] = trail.crossings
  }
}

fn is_shorter(a: Trail, b: Trail) -> Bool { a.length < b.length }
