// One part of a mesh has more guides than a strand can afford to try.
import fur { Groom, Vector }
import vectors { vec3 }
import ../demo/shapes { ball }
import ./support/grooms { guide }
import ./support/meshes { square }
import ./support/parting_model { is_across }
import ./support/places { Tick, line, up }
import ./support/strands { grown, guide_numbers, root }

// They fill the left half of the unit square.
fn crowd() -> List<List<Vector>> {
  List.filled_by(72, i => guide((F64(i % 6) + 0.5) / 12.0, (F64(i / 6) + 0.5) / 12.0))
}

type Narrowness = Int where 0 <= it <= 7

test "a crowd across a parting doesn't take a strand's guide away" (
  at: (Tick, Tick),
  narrowness: Narrowness,
  seed: Int,
) {
  // The strip between the partings may be so narrow that its roots see no relay.
  width = 0.4 / 2.0.powi(narrowness)
  groom = Groom {
    mesh: square(2),
    guides: [guide(0.5 + width * (F64(at.0) + 4.0) / 32.0, F64(at.1) / 24.0)] + crowd(),
    partings: [0.5, 0.5 + width].map(x => line([(x, 0.0), (x, 1.0)])),
    seed,
    unguided_length: 0.1,
  }

  for strand in grown(groom, 400) {
    if root(strand).x > 0.5 {
      expect guide_numbers(strand) == if root(strand).x < 0.5 + width { [0] } else { [] }
    }
  }
}

test "a strand that sees any of a crowd past a parting's end has a guide" (end: Tick, seed: Int) {
  parting = line([(0.5, 0.0), (0.5, 0.3 + F64(end) / 36.0)])
  groom = Groom {
    mesh: square(2),
    guides: crowd(),
    partings: [parting],
    seed,
    unguided_length: 0.1,
  }

  for strand in grown(groom, 200) {
    sees_none = groom.guides.all(points => is_across(root(strand), points[0], parting))
    expect strand.guides.is_empty() == sees_none
  }
}

test "far from a crowd on a ball, a strand follows the nearest of it" {
  roots = List.filled_by(300, i => {
    (z, angle) = (1.0 - 0.2 * (F64(i) + 0.5) / 300.0, 2.4 * F64(i))
    vec3(angle.cos(), angle.sin(), 0.0) * (1.0 - z * z).sqrt() + up * z
  })

  groom = Groom { mesh: ball(24), guides: roots.map(at => copy [at, at * 1.1][..]) }
  for strand in grown(groom, 300) {
    gaps = roots.map(at => (at - root(strand)).length())
    fourth = gaps.sorted()[3]

    // Facets make the ways a little uneven.
    expect guide_numbers(strand).all(number => gaps[number] < fourth + 0.005)
  }
}
