// Partings that cross, meet or continue each other.
import fur { Clump, Coat, Groom, Layer, Vector }
import vectors { vec3 }
import ../demo/shapes { ball }
import ./support/grooms { guide }
import ./support/meshes { square }
import ./support/parting_model { crosses_closed_stretch, is_across, whole_lines }
import ./support/places { Tick, line, off_grid, on_square, spread }
import ./support/strands { grown, guide_numbers, root }

const clumps: List<Layer> = [:clump(Clump { count: 3 }), :clump(Clump { count: 11 })]

fn quarter(at: Vector) -> Int { Int(at.x > 0.5) + 2 * Int(at.y > 0.5) }

test "two partings that cross make four parts, each with its own guide" {
  groom = Groom {
    mesh: square(each(1, 4, 5)),
    guides: [guide(0.49, 0.48), guide(0.9, 0.1), guide(0.48, 0.51), guide(1.0, 1.0)],
    partings: [line([(0.5, 0.0), (0.5, 1.0)]), line([(-1.0, 0.5), (2.0, 0.5)])],
    layers: clumps,
  }

  for strand in grown(groom, 300) { expect guide_numbers(strand) == [quarter(root(strand))] }
}

test "a parting that ends on another leaves no way between them" {
  groom = Groom {
    mesh: square(each(1, 4, 5)),
    guides: [guide(0.49, 0.49), guide(0.51, 0.49), guide(0.5, 0.51)],
    partings: [line([(0.5, 0.0), (0.5, 0.5)]), line([(0.0, 0.5), (1.0, 0.5)])],
    layers: clumps,
  }

  for strand in grown(groom, 300) {
    expect guide_numbers(strand) == [min(quarter(root(strand)), 2)]
  }
}

test "a parting that's drawn in two pieces, in either direction, parts as one does" {
  joint = (0.5, each(0.25, 0.3))
  (first, second) = (line([(0.5, 0.0), joint]), line([joint, (0.5, each(0.6, 1.0))]))
  whole = Groom {
    mesh: square(4),
    guides: [guide(0.25, 0.25), guide(0.75, 0.3)],
    partings: [first + second[1..]],
    layers: clumps,
  }

  pieces = Groom { ..whole, partings: [first, each(second, second.reversed())] }
  expect grown(pieces, 300) == grown(whole, 300)
}

test "crossing one parting isn't undone by crossing another the other way" {
  groom = Groom {
    mesh: square(4),
    guides: [guide(0.2, 0.1)],
    partings: [line([(0.4, 0.0), (0.4, 0.6)]), line([(0.6, 0.6), (0.6, 0.0)])],
    unguided_length: 0.1,
  }

  for strand in grown(groom, 300) {
    is_behind = groom.partings.any(parting => is_across(root(strand), groom.guides[0][0], parting))
    expect strand.guides.is_empty() == is_behind
  }
}

test "four partings that close a ring keep its guide to itself" {
  corners = line([(0.25, 0.25), (0.7, 0.25), (0.7, 0.75), (0.25, 0.75)])
  groom = Groom {
    mesh: square(each(1, 4)),
    guides: [guide(0.3, 0.3), guide(0.1, 0.1), guide(0.9, 0.9)],
    partings: List.filled_by(4, i => copy [corners[i], corners[(i + 1) % 4]][..]),
    layers: clumps,
  }

  for strand in grown(groom, 300) {
    is_inside = 0.25 < root(strand).x < 0.7 and 0.25 < root(strand).y < 0.75
    expect if is_inside { guide_numbers(strand) == [0] } else { not guide_numbers(strand).has(0) }
  }
}

test "three rings around a ball make eight parts, each with its own guide" {
  ring = [(1.0, 0.0), (0.0, 1.0), (-1.0, 0.0), (0.0, -1.0), (1.0, 0.0)]
  roots = List.filled_by(8, i => {
    vec3(F64(i % 2) - 0.5, F64(i / 2 % 2) - 0.5, F64(i / 4) - 0.5) * vec3(1.9, 0.4, 0.5)
  })

  groom = Groom {
    mesh: ball(each(12, 13)),
    guides: roots.map(at => copy [at, at * 1.2][..]),
    partings: [
      ring.map(((a, b)) => vec3(a, b, 0.0)),
      ring.map(((a, b)) => vec3(a, 0.0, b)),
      ring.map(((a, b)) => vec3(0.0, a, b)),
    ],
    layers: clumps,
  }

  for strand in grown(groom, 400) {
    at = root(strand)
    if min(at.x.abs(), min(at.y.abs(), at.z.abs())) < 0.02 { continue }
    expect guide_numbers(strand) == [Int(at.x > 0.0) + 2 * Int(at.y > 0.0) + 4 * Int(at.z > 0.0)]
  }
}

test "a guide that's rooted where partings cross belongs to the part into which it leans" {
  lean = vec3(each(-0.1, 0.1), each(-0.05, 0.05), 0.1)
  groom = Groom {
    mesh: square(each(1, 4)),
    guides: [guide(0.5, 0.5, lean)],
    partings: [line([(0.5, 0.0), (0.5, 1.0)]), line([(0.0, 0.5), (1.0, 0.5)])],
    unguided_length: 0.1,
  }

  for strand in grown(groom, 100) {
    expect strand.guides.is_empty() == (quarter(root(strand)) != quarter(groom.guides[0][1]))
  }

  along_one = guide(0.5, 0.5, vec3(lean.x, 0.0, 0.1))
  expect Coat.new(Groom { ..groom, guides: [along_one] }) fails :guide_on_parting(0)
}

test "a guide that leans off one parting isn't carried over another" {
  // The second parting is a hair's breadth away, on the side to which the guide leans.
  y = 0.5 - each(2e-5, 1e-4, 1.9e-4, 1e-3)
  groom = Groom {
    mesh: square(each(1, 4)),
    guides: [guide(0.5, y, vec3(0.1, 0.1, 0.0))],
    partings: [line([(0.5, 0.0), (0.5, 1.0)]), line([(0.0, 0.5), (1.0, 0.5)])],
    unguided_length: 0.1,
  }

  for strand in grown(groom, 100) {
    expect strand.guides.is_empty() == (quarter(root(strand)) != 1)
  }
}

// With so few joints to choose from, partings often share one.
type Joint = Int where 0 <= it <= 5

test "no strand borrows across any of several partings, or misses a guide in plain sight" (
  places: [(Tick, Tick); 3],
  joints: [(Tick, Tick); 6],
  paths: [(Joint, Joint, Joint); 4],
  seed: Int,
) {
  roots = places.map(((x, y)) => off_grid(on_square(x, y)))
  points = spread(joints)
  partings = paths
    .map(((a, b, c)) => [a, (b + 1) % 6, (c + 2) % 6].map(joint => points[joint]))
    .filter(parting => parting.any(point => point != parting[0]))
  groom = Groom {
    mesh: square(each(1, 6)),
    guides: roots.map(at => guide(at.x, at.y, vec3(0.1, 0.0371, 0.1))),
    partings,
    layers: clumps,
    seed,
    unguided_length: 0.1,
  }

  lines = whole_lines(partings)
  for strand in grown(groom, 40) {
    for number in guide_numbers(strand) {
      (from, to) = (root(strand), roots[number])
      for parting in lines {
        expect not is_across(from, to, parting)
          or crosses_closed_stretch(from, to, parting, lines, _ => true)
      }
    }

    is_any_in_sight = roots.any(at => partings.all(parting => {
      every k in 1..parting.size { not is_across(root(strand), at, parting[k - 1..k + 1]) }
    }))

    if is_any_in_sight { expect not strand.guides.is_empty() }
  }
}
