import vectors { vec3 }
import ../../demo/shapes { ball, sheet }
import ../../tests/support/meshes { parted_ground, square, with_hole }
import ../../tests/support/places { Tick, is_near, line, on_square, turn }

fn way(ground: Ground, from: Vector, to: Vector) -> Outcome {
  [start, goal] = [from, to].map(at => Site.new(ground.surface, ground.surface.nearest_spot(at)))
    else panic("there are two")
  ground.straight_way(start, goal)
}

// Twice the signed area of a triangle, worked out exactly.
fn side(a: (Int, Int), b: (Int, Int), c: (Int, Int)) -> Int {
  (b.0 - a.0) * (c.1 - a.1) - (b.1 - a.1) * (c.0 - a.0)
}

type Wide = Int where -24 <= it <= 48

test "on flat ground, a way is stopped just when the two lines cross" (
  a: (Tick, Tick),
  b: (Tick, Tick),
  c: (Wide, Wide),
  d: (Wide, Wide),
) {
  if c == d { return }
  ends = [c, d].map(((x, y)) => vec3(F64(x), F64(y), 0.0) / 24.0)
  ground = parted_ground(square(each(1, 6)), ends)
  outcome = way(ground, on_square(a.0, a.1), on_square(b.0, b.1))
  (from, to): ((Int, Int), (Int, Int)) = ((a.0, a.1), (b.0, b.1))
  (first, last): ((Int, Int), (Int, Int)) = ((c.0, c.1), (d.0, d.1))
  across_parting = side(first, last, from) * side(first, last, to)
  across_way = side(from, to, first) * side(from, to, last)
  if across_parting < 0 and across_way < 0 { expect outcome == :stopped }
  if across_parting > 0 or across_way > 0 { expect outcome is :arrived(_) }
}

test "no way slips through a joint in a parting" {
  joint = vec3(each(0.5, 0.375, 0.3), 0.5, 0.0)
  ground = parted_ground(square(4), [vec3(0.5, 0.0, 0.0), joint, vec3(0.5, 1.0, 0.0)])
  offset = vec3(0.25, each(0.0, 0.125, 0.25, -0.25), 0.0)
  expect way(ground, joint - offset, joint + offset) == :stopped
}

test "a parting of a few points wraps around a ball" {
  height = each(0.8, 1.0, 1.3)
  ring =
    List.filled_by(4, i => vec3(turn(F64(i) / 3.0).cos(), turn(F64(i) / 3.0).sin(), 0.0) * height)
  ground = parted_ground(ball(each(12, 13)), ring)
  angle = turn(F64(each(0..9)) / 9.0)
  (north, south) = (vec3(angle.cos(), angle.sin(), 0.2), vec3(angle.cos(), angle.sin(), -0.2))
  expect way(ground, north, south) == :stopped
  expect way(ground, north, vec3(0.0, 0.1, 1.0)) is :arrived(_)
}

test "a parting that's drawn over a valley reaches its floor" {
  valley = sheet(8, 8, (x, y) => vec3(x, y, 3.0 * (x - 0.5).abs()))
  ground = parted_ground(valley, [vec3(0.0, 0.45, 1.5), vec3(1.0, 0.45, 1.5)])
  x = each(0.1, 0.49, 0.5, 0.8)
  expect way(ground, vec3(x, 0.1, 3.0 * (x - 0.5).abs()), vec3(0.5, 0.9, 0.0)) == :stopped
}

test "a parting carries on beyond a hole" {
  mesh = with_hole(square(8), p => 0.25 < p.x < 0.75 and 0.25 < p.y < 0.75)
  ground = parted_ground(mesh, [vec3(0.5, 0.0, 0.0), vec3(0.5, 1.0, 0.0)])
  y = each(0.01, 0.2499999, 0.7500001, 0.99)
  expect way(ground, vec3(0.1, y, 0.0), vec3(0.9, y, 0.0)) == :stopped
}

test "a parting that isn't a line is refused" {
  start = Vector.zero()
  bad: List<Vector> = each([], [start], [start, start], [start, start + vec3(F64.nan(), 0.0, 0.0)])
  expect parted_ground(square(1), bad) fails :bad_parting(0)
}

test "what overhangs the surface doesn't part its border" {
  ground = parted_ground(square(each(1, 4)), [vec3(-1.0, -0.25, 0.0), vec3(2.0, 1.25, 0.0)])
  expect way(ground, vec3(0.5, 0.1, 0.0), vec3(0.0, 0.125, 0.0)) is :arrived(_)
  expect way(ground, vec3(0.0, 0.24, 0.0), vec3(0.0, 0.26, 0.0)) == :stopped
}

test "a parting that only grazes the border doesn't run along it" {
  ground = parted_ground(square(1), [vec3(-0.5, 0.0, 0.0), vec3(0.0, 0.5, 0.0)])
  expect way(ground, vec3(0.0, 0.0, 0.0), vec3(0.0, 0.4, 0.0)) is :arrived(_)
}

test "a parting that leaves at a shallow angle stops at the border" {
  ground = parted_ground(square(6), [vec3(1.0, -22.0, 0.0) / 24.0, vec3(0.0, 25.0, 0.0) / 24.0])
  expect way(ground, vec3(0.0, 0.0, 0.0), vec3(0.0, 1.0, 0.0)) is :arrived(_)
}

test "a parting isn't lost on a bridge between two holes whose rims line up" {
  mesh = with_hole(square(10), p => 0.3 < p.y < 0.7 and (0.1 < p.x < 0.6 or 0.7 < p.x < 0.9))
  y = each(0.301, 0.31, 0.35)
  ground = parted_ground(mesh, [vec3(0.2, y, 0.0), vec3(0.8, y, each(0.0, 0.001))])
  expect way(ground, vec3(0.65, 0.1, 0.0), vec3(0.65, 0.9, 0.0)) == :stopped
}

test "a parting isn't lost where it cuts the corner between two holes" {
  mesh = with_hole(square(4), p => is_near(p, vec3(0.375, 0.375, 0.0), 0.1) or min(p.x, p.y) > 0.5)
  ground = parted_ground(mesh, [vec3(0.48, 0.35, 0.0), vec3(0.52, 0.6, 0.0)])
  expect way(ground, vec3(0.501, 0.499, 0.0), vec3(0.7, 0.49, 0.0)) == :stopped
}

test "among holes, a parting is laid wherever it's drawn over ground" (
  is_hole: [Bool; 16],
  c: (Wide, Wide),
  d: (Wide, Wide),
) {
  if c == d { return }
  [from, to] = [c, d].map(((x, y)) => vec3(F64(x) + 0.113, F64(y) + 0.271, 0.0) / 24.0)
    else panic("there are two")
  ground = parted_ground(with_hole(square(5), point => not is_ground(point, is_hole)), [from, to])
  for i in 0..=100 {
    at = from.mix(to, F64(i) / 100.0)
    if not is_ground(at, is_hole) { continue }
    expect ground.is_on_parting(Site.new(ground.surface, ground.surface.nearest_spot(at)))
  }
}

// The unit square has 5 by 5 cells, and those of its last row and column are never holes.
fn is_ground(point: Vector, is_hole: [Bool; 16]) -> Bool {
  if not (0.0 < point.x < 1.0 and 0.0 < point.y < 1.0) { return false }
  (column, row) = ((point.x * 5.0).to_int_clamped(0, 4), (point.y * 5.0).to_int_clamped(0, 4))
  column == 4 or row == 4 or not is_hole[4 * row + column]
}

test "a parting is laid as exactly however far it overhangs" {
  (through, along) = (vec3(0.3, 0.8, 0.0), vec3(-1.0, 0.4153846, 0.0) * each(1.5, 1e3, 1e6))
  mesh = with_hole(square(5), p => 0.2 < p.x < 0.4 and 0.6 < p.y < 0.8)
  ground = parted_ground(mesh, [through - along, through + along * 0.7])
  for x in [0.0, 0.1, 0.2999, 0.4, 0.7, 1.0] {
    at = through + along * ((x - through.x) / along.x)
    expect ground.is_on_parting(Site.new(ground.surface, ground.surface.nearest_spot(at)))
  }
}

test "a parting that leaves a mesh far from the origin is laid" {
  far = vec3(each(1e9, 1e12, 1e13), -1e9, 0.0)
  mesh = sheet(3, 3, (x, y) => far + vec3(x, y, 0.0))
  ground = parted_ground(mesh, [far + vec3(-0.3, 0.2, 0.0), far + vec3(1.7, 0.9, 0.0)])
  expect way(ground, far + vec3(0.5, 0.1, 0.0), far + vec3(0.5, 0.9, 0.0)) == :stopped
}

test "a parting keeps its direction on both sides of a crack" {
  valley = sheet(9, 8, (x, y) => vec3(x, y, 3.0 * (x - 0.5).abs()))
  cracked = with_hole(valley, p => (p.x - 0.5).abs() < 0.05)
  ground = parted_ground(cracked, [vec3(0.0, 0.45, 1.5), vec3(1.0, 0.45, 1.5)])
  expect ground.partings.lines.any(laid => laid.from.x > 0.5 and laid.to.x > laid.from.x + 0.01)
  expect ground.partings.lines.all(laid => laid.to.x >= laid.from.x - 1e-9)
}
