// A segment that skips points cuts a corner, and mustn't cut it through a head or an obstacle.
import fur { Coat, Groom, Strand }
import vectors { vec3 }
import ./support/going_in_model { Scene }
import ./support/grooms { guide, head, kept_out, ringlets, scalp, shoulders }
import ./support/lighter_model { expect_lighter }
import ./support/meshes { panel, room, split_octahedron, square, two_sided }
import ./support/strands as helpers { root, tip }

// Expects that no lighter strand is blocked or goes in.
fn lighter(groom: Groom, tolerance: F64) -> List<Strand> {
  scene = Scene.new(groom)
  strands = expect_lighter(Coat.new(groom), 200, tolerance)
  for strand in strands {
    expect not strand.is_blocked and not scene.is_entered_by(strand)
  }

  strands
}

test "lighter hair doesn't cut through the head, and is still light" {
  (groom, tolerance) = (head(each([], ringlets())), each(0.1, 5.0))
  free = Coat.new(groom).grow_lighter(200, tolerance)
  kept = lighter(kept_out(groom, [shoulders()]), tolerance)

  // A segment whose ends are a gap off the head can span 16 degrees, and the hair wraps about 70.
  expect kept.sum(strand => strand.points.size) <= free.sum(strand => strand.points.size + 5)
}

test "lighter hair on a sunken scalp comes out of the head, and stays out" {
  _ = lighter(kept_out(head([], scalp()), [split_octahedron(5)]), each(0.02, 5.0))
}

test "a lighter strand goes over a fence that its full strand does" {
  fence = two_sided(panel(vec3(1.1, -1.0, 0.0), vec3(0.0, 3.0, 0.0), vec3(0.0, 0.0, 0.1)))
  hop = [vec3(0.5, 0.5, 0.0), vec3(0.5, 0.5, 0.3), vec3(2.0, 0.5, 0.3), vec3(2.0, 0.5, 0.05)]
  groom = Groom { mesh: square(4), guides: [hop], segments: 41 }
  expect lighter(kept_out(groom), 1.0).all(strand => strand.points.size == 2)
  expect lighter(kept_out(groom, [fence]), 1.0).all(strand => strand.points.size == 3)
}

test "a lighter strand doesn't leave its root toward the back of its own triangle" {
  // It rises, passes the square's edge and hangs down below it.
  arch = [vec3(0.5, 0.5, 0.0), vec3(0.5, 0.5, 0.2), vec3(2.0, 0.5, 0.2), vec3(2.0, 0.5, -0.3)]
  groom = Groom { mesh: square(4), guides: [arch], segments: 22 }
  expect lighter(kept_out(groom), 1.0).all(strand => strand.points.size == 3)

  // Unless it's kept out, it may.
  expect Coat.new(groom).grow_lighter(200, 1.0).all(strand => strand.points.size == 2)
}

test "strands that are clear of everything are as light as if they weren't kept out" {
  groom = Groom { mesh: square(4), guides: [guide(0.5, 0.5) + [vec3(0.7, 0.5, 0.2)]] }
  tolerance = each(0.001, 0.15)
  expect lighter(kept_out(groom), tolerance) == Coat.new(groom).grow_lighter(200, tolerance)
}

test "a blocked strand is lightened too, and stays marked" {
  coat = Coat.new(kept_out(Groom { mesh: room(), guides: [], unguided_length: 8.0, segments: 4 }))
  for strand in expect_lighter(coat, 50, 0.001) {
    expect strand.is_blocked and strand.points == [root(strand), tip(strand)]
  }
}
