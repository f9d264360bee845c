import vectors { vec3 }
import ../../demo/shapes { ball }
import ../../tests/support/meshes { parted_ground, square, with_hole }
import ../../tests/support/places { line }
import ../surface/surface { Mesh }

fn site_at(ground: Ground, x: F64, y: F64) -> Site {
  Site.new(ground.surface, ground.surface.nearest_spot(vec3(x, y, 0.0)))
}

fn no_way() -> List<Crossing> { panic("the straight way decides") }

fn pond() -> Mesh {
  with_hole(square(5), p => 0.4 < p.x < 0.6 and 0.4 < p.y < 0.6)
}

test "crossings on the two sides of a hole are added up as those of one way" {
  // This goes up on the left of the hole, and comes down on its right.
  arch = line([(0.3, 0.3), (0.3, 0.9), (0.7, 0.9), (0.7, 0.3)])
  ground = parted_ground(pond(), arch)
  (left, right) = (site_at(ground, 0.1, 0.5), site_at(ground, 0.9, 0.52))
  under_arch = site_at(ground, 0.65, 0.51)
  expect not is_across(ground, left, right, 2.0, no_way)
    and not is_across(ground, right, left, 2.0, no_way)
  expect is_across(ground, left, under_arch, 2.0, no_way)
    and is_across(ground, under_arch, left, 2.0, no_way)
}

test "a way that arrives is judged to its end, even over a hole" {
  ground = parted_ground(pond(), [vec3(0.3, 0.0, 0.0), vec3(0.3, 0.9, 0.0)])
  y = each(0.1, 0.5)
  (left, right) = (site_at(ground, 0.05, y), site_at(ground, 0.9, y + 0.02))
  expect is_across(ground, left, right, 2.0, no_way) and is_across(ground, right, left, 2.0, no_way)
}

test "a way that never arrives has no say, and the shortest way decides" {
  // The way ends on top of a closed island, which has no rim to land on.
  var mesh = with_hole(square(5), p => p.x > 0.4)
  first = mesh.vertices.size
  island = ball(4)
  mesh.vertices.extend(island.vertices.map(at => at * 0.1 + vec3(0.9, 0.5, -0.1)))
  mesh.triangles.extend(island.triangles.map(([a, b, c]) => [first + a, first + b, first + c]))
  ground = parted_ground(mesh, [vec3(0.3, 0.0, 0.0), vec3(0.3, 0.9, 0.0)])
  (left, right) = (site_at(ground, 0.05, 0.5), site_at(ground, 0.9, 0.5))
  expect ground.survey(left, right, F64.infinity(), :leap) is none
  over = Crossing { parting: 0, step: 0, along: 0.5, direction: 1 }
  for (start, goal) in [(left, right), (right, left)] {
    expect is_across(ground, start, goal, 2.0, () => [over])
    expect not is_across(ground, start, goal, 2.0, () => [])
    expect not is_across(ground, start, goal, 2.0, () => [over, over.reversed()])
  }
}
