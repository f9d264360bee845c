// An open parting between two legs, where the straight way never arrives or wanders far.
import fur { Groom, Mesh, Vector }
import vectors { vec3 }
import ./support/grooms { guide }
import ./support/meshes { body, square, with_hole }
import ./support/places { Tick, line, turn }
import ./support/strands as helpers { grown, guide_numbers, root }

// It runs from the front, through the crotch, to the back. There's a way around it over the top.
fn through_crotch(top: F64) -> List<Vector> {
  front = [vec3(0.01, top, 1.0), vec3(0.01, top / 2.0, 1.0), vec3(0.01, 0.3, 0.9)]
  front + [vec3(0.01, 0.0, 0.0)] + front.reversed().map(at => at * vec3(1.0, 1.0, -1.0))
}

// Guide 0 is on the left leg, and guide 1 on the right. Both roots are given as if on the right.
fn groom_of(mesh: Mesh, left: Vector, right: Vector, top: F64 = 2.6) -> Groom {
  roots = [left * vec3(-1.0, 1.0, 1.0), right]
  guides = roots.map(at => copy [at, at + vec3(0.0, -0.5, 0.2)][..])
  Groom { mesh, guides, partings: [through_crotch(top)] }
}

fn expect_each_leg_keeps_to_itself(groom: Groom, count: Size) {
  for strand in grown(groom, count) {
    if root(strand).y < -1.0 { expect guide_numbers(strand) == [Int(root(strand).x > 0.0)] }
  }
}

test "no strand on one leg borrows from the front of the other" {
  at = vec3(1.5, -4.0, 1.0)
  expect_each_leg_keeps_to_itself(groom_of(body(0.25, each(0, 3)), at, at), 4000)
}

test "a guide on the inside or the outside of a leg reaches all of it, and none of the other" {
  at = vec3(each(0.5, 2.5), -4.0, 0.0)
  expect_each_leg_keeps_to_itself(groom_of(body(0.25, each(0, 3)), at, at), 4000)
}

test "guides on two legs still mix past the parting's end" {
  at = vec3(1.5, -4.0, 1.0)
  strands = grown(groom_of(body(0.5, 1), at, at, 0.6), 1000)
  chest = strands.filter(strand => root(strand).y > 2.0 and root(strand).x.abs() < 0.3)
  expect chest.size > 5 and chest.all(strand => strand.guides.size == 2)
}

type Smoothings = Int where 0 <= it <= 3

// A place on the right leg, by how far around it and how far down it is.
fn on_leg(at: (Tick, Tick)) -> Vector {
  angle = turn(F64(at.0) / 24.0)
  out = vec3(angle.cos(), 0.0, angle.sin())
  vec3(1.5, -3.0 - F64(at.1) / 5.0, 0.0) + out / out.max_abs_component()
}

test "wherever its guide is, each leg follows that one alone" (
  left: (Tick, Tick),
  right: (Tick, Tick),
  smoothings: Smoothings,
  seed: Int,
) {
  groom = groom_of(body(0.5, smoothings), on_leg(left), on_leg(right))
  for strand in grown(Groom { ..groom, seed, unguided_length: 0.1 }, 150) {
    if root(strand).y < -1.0 { expect guide_numbers(strand) == [Int(root(strand).x > 0.0)] }
  }
}

test "a parting from the crotch up can keep the legs of a flat sheet apart" {
  groom = Groom {
    mesh: with_hole(square(10), at => 0.4 < at.x < 0.6 and at.y < 0.6),
    guides: [guide(0.25, 0.3)],
    partings: [line([(0.5, 0.6), (0.5, 0.8)])],
    unguided_length: 0.1,
  }

  legs = grown(groom, 1000).filter(strand => root(strand).y < 0.6)
  for strand in legs { expect strand.guides.is_empty() == (root(strand).x > 0.5) }

  // Without the parting, the guide reaches both.
  expect grown(Groom { ..groom, partings: [] }, 1000).all(strand => guide_numbers(strand) == [0])
}
