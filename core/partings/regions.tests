import vectors { vec3 }
import ../../tests/support/meshes { doughnut, on_doughnut, square }
import ../../tests/support/places { Tick, off_grid, on_square, spread, turn }
import ../surface/surface { Mesh }
import ./tracing { traced }

// The region of each point.
fn regions_of(mesh: Mesh, partings: [List<Vector>], points: [Vector]) -> List<Size?> {
  skin = Surface.new(mesh)
  regions = Regions.new(skin, traced(skin, partings).flat_map(trace => trace.steps()))
  points.map(point => regions.at(skin.nearest_spot(point)))
}

test "lines from border to border make a region of each part that's on one side of them all" (
  ends: [(Tick, Tick); 3],
  places: [(Tick, Tick); 8],
) {
  // The lines often run along edges, or through vertices. The points are off them all.
  lines: List<List<Vector>> = [
    [on_square(ends[0].0, 0), on_square(ends[0].1, 24)],
    [on_square(12, 0), on_square((ends[1].0 + 12) % 25, 24)],
    [on_square(0, (ends[2].0 + 8) % 25), on_square(24, (ends[2].1 + 8) % 25)],
  ]

  points = spread(places).map(off_grid)
  sides = points.map(at => lines.map(line => (line[1] - line[0]).cross(at - line[0]).z > 0.0))
  found = regions_of(square(each(1, 4, 6)), lines, points)
  for i in 0..8 {
    expect found[i] is not none
    for k in 0..i { expect (found[i] == found[k]) == (sides[i] == sides[k]) }
  }
}

test "a parting that ends on another divides its side, and one that stops short doesn't" {
  (x, gap) = (each(0.5, 0.375, 0.41), each(0.0, 1e-4))
  bar: List<Vector> = [vec3(0.0, 0.5, 0.0), vec3(1.0, 0.5, 0.0)]
  stem: List<Vector> = [vec3(x, each(0.0, 1.0), 0.0), vec3(x, 0.5, 0.0)]
  short: List<Vector> = [stem[0], stem[1].mix(stem[0], gap)]
  points = [0.1, 0.9].map(aside => vec3(aside, 0.1 + 0.8 * stem[0].y, 0.0))
  found = regions_of(square(each(1, 4)), [bar, short], points)
  expect (found[0] == found[1]) == (gap > 0.0)
}

test "it takes two rings to divide a doughnut" {
  count = each(1, 2)
  rings = List.filled_by(count, i => {
    List.filled_by(9, k => on_doughnut(2.0 * F64(i), turn(F64(k) / 8.0)))
  })

  found = regions_of(doughnut(8), rings, [on_doughnut(0.2, 1.0), on_doughnut(-0.2, 1.0)])
  expect (found[0] == found[1]) == (count == 1)
}
