import math { pi }
import ../../demo/shapes { ball, sheet }
import ../../tests/support/meshes { square, tube, with_hole }
import ../../tests/support/places { Tick, is_near, on_square }

fn site(surface: Surface, point: Vector) -> Site { Site.new(surface, surface.nearest_spot(point)) }

fn outcome(surface: Surface, from: Vector, to: Vector, max_length: F64 = 100.0) -> Outcome {
  walk(surface, site(surface, from), site(surface, to), max_length, (_, _) => true)
}

test "on flat ground, the steps join up into the straight line" (a: (Tick, Tick), b: (Tick, Tick)) {
  ground = Surface.new(square(6))
  (from, to) = (on_square(a.0, a.1), on_square(b.0, b.1))
  var reached = from
  ending = walk(ground, site(ground, from), site(ground, to), 100.0, (step, _) => {
    expect is_near(ground.position(Spot { triangle: step.triangle, weights: step.from }), reached)
    reached = ground.position(Spot { triangle: step.triangle, weights: step.to })
    true
  })

  expect is_near(reached, to)
  expect ending is :arrived(way) and way.length.is_near((to - from).length(), 1e-7)
}

test "on a ball, the way is a great circle" {
  angle = each(0.1, 1.0, 2.5)
  heading = each(vec3(0.0, 1.0, 0.0), vec3(0.0, 0.0, 1.0), vec3(0.0, -0.6, 0.8))
  from = vec3(1.0, 0.0, 0.0)
  ending = outcome(Surface.new(ball(24)), from, from * angle.cos() + heading * angle.sin())
  expect ending is :arrived(way) and way.length.is_near(angle, 0.01)
}

test "a walk ends at a hole, at its limit or at a refused step" {
  (from, to) = (vec3(0.1, 0.4, 0.0), vec3(0.9, 0.4, 0.0))
  expect outcome(Surface.new(with_hole(square(3), p => 0.4 < p.x < 0.6)), from, to) == :lost

  ground = Surface.new(square(3))
  expect outcome(ground, from, to, max_length: 0.79) == :lost
  expect walk(ground, site(ground, from), site(ground, to), 1.0, (_, _) => false) == :stopped
}

test "a walk toward another body doesn't circle forever" {
  var mesh = ball(6)
  first = mesh.vertices.size
  mesh.vertices.extend([vec3(5.0, 0.0, 0.0), vec3(6.0, 0.0, 0.0), vec3(5.0, 1.0, 0.0)])
  mesh.triangles.push([first, first + 1, first + 2])
  expect outcome(Surface.new(mesh), vec3(0.1, 0.2, 1.0), vec3(5.2, 0.2, 0.0), F64.infinity())
    == :lost
}

test "a tangent that's carried around a tube keeps its angle to the axis" {
  skin = Surface.new(tube(64))
  angle = each(0.0, 0.5, 2.0, pi - 0.01, -1.0)
  start = site(skin, vec3(1.0, 0.0, 0.5))
  goal = site(skin, vec3(angle.cos(), angle.sin(), each(0.5, 1.7)))
  around = vec3(-angle.sin(), angle.cos(), 0.0)
  :arrived(way) = walk(skin, start, goal, 100.0, (_, _) => true) else panic("a tube has no holes")
  [forward, leftward, _] = start.axes(no_turn)
  combed = vec3(0.0, 0.6, 0.8)
  heading = vec2(combed.dot(forward), combed.dot(leftward))
  expect is_near(goal.axes(heading.rotate(way.turn))[0], around * 0.6 + vec3(0.0, 0.0, 0.8), 0.01)
}

test "a walk arrives on a mesh that's far from the origin" (a: (Tick, Tick), b: (Tick, Tick)) {
  far = vec3(5e8, -3e8, 0.0)
  ground = Surface.new(sheet(6, 6, (x, y) => far + vec3(x, y, 0.0)))
  expect outcome(ground, far + on_square(a.0, a.1), far + on_square(b.0, b.1)) is :arrived(_)
}

test "a way that leaps holes arrives, and is as long as the straight line" (
  a: (Tick, Tick),
  b: (Tick, Tick),
  is_hole: [Bool; 36],
) {
  mesh = with_hole(square(6), p => {
    cell = (p.x * 6.0).to_int_clamped(0, 5) + 6 * (p.y * 6.0).to_int_clamped(0, 5)
    cell > 0 and is_hole[cell]
  })

  ground = Surface.new(mesh)
  (start, goal) = (site(ground, on_square(a.0, a.1)), site(ground, on_square(b.0, b.1)))
  ending = walk(ground, start, goal, 100.0, (_, _) => true, :leap)
  expect ending is :arrived(way) and way.length.is_near(start.gap(goal), 1e-7)
}
