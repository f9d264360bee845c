// Strands are turned along what they meet, and keep the gap.
import fur { Groom, Mesh }
import vectors { vec3 }
import ../demo/shapes { sheet }
import ./support/going_in_model { tried }
import ./support/grooms { guide, head, kept_out, shoulders }
import ./support/meshes { flipped, panel, room, square, two_sided }
import ./support/places { up }
import ./support/strands { bends, grown, length, reach, root, tip }

test "long hair lies on the shoulders" {
  set_time_limit(120s)
  trial = tried(kept_out(head(), [shoulders()]))
  trial.expect_gap()
  long = trial.before.filter(strand => tip(strand).z < -1.2)
  expect long.size == 1786
  expect 10 * long.count(strand => tip(trial.after[strand.rank]).z < -1.15) >= 9 * long.size
}

test "grass that's combed into the ground lies along it" {
  groom = Groom { mesh: square(4), guides: [guide(0.5, 0.5, vec3(0.2, 0.0, -0.05))] }
  trial = tried(kept_out(groom))
  trial.expect_gap()
  for strand in trial.after {
    expect trial.scene.is_entered_by(trial.before[strand.rank])
    expect tip(strand).z <= 0.03 and reach(strand).x >= 0.19
    for i, point in strand.points {
      along = length(strand) * F64(i) / 12.0
      expect point.x > 1.0 or point.z >= 0.99 * min(0.01, along / 10.0)
    }
  }
}

test "a fence with two sides stops whole segments" {
  groom = Groom { mesh: square(4), guides: [guide(0.2, 0.5, vec3(0.4, 0.0, 0.2))], segments: 2 }
  fence = panel(vec3(0.5, -1.0, -1.0), vec3(0.0, 3.0, 0.0), vec3(0.0, 0.0, 2.0))
  trial = tried(kept_out(groom, [two_sided(fence)]))
  trial.expect_gap()
  expect trial.before.count(strand => root(strand).x < 0.5 < tip(strand).x) == 799
  for strand in trial.after {
    expect strand.points.all(point => (point.x < 0.5) == (root(strand).x < 0.5))
    if not (0.08 <= root(strand).x <= 0.5) { expect strand == trial.before[strand.rank] }
  }
}

test "short segments find their way around a room" {
  groom = Groom { mesh: room(), guides: [], unguided_length: 2.0, segments: each(40, 3, 7, 200) }
  trial = tried(kept_out(groom), 100)
  trial.expect_gap()
  expect trial.after.all(strand => length(strand).is_near(2.0, 1e-12))
}

test "two long segments fit in a room, though the second may have no room for its gap" {
  _ = tried(kept_out(Groom { mesh: room(), guides: [], unguided_length: 2.0, segments: 2 }))
}

// It carries the square on, or strands would find room over its rim.
fn floor() -> Mesh { flipped(ceiling(0.0)) }

fn ceiling(height: F64) -> Mesh {
  panel(vec3(-2.0, -2.0, height), vec3(0.0, 5.0, 0.0), vec3(5.0, 0.0, 0.0))
}

test "a strand that meets something head on turns once, and runs straight along it" {
  (comb, level) = each((up, 0.29), (-up, 0.01))
  groom = Groom { mesh: square(1), guides: [guide(0.5, 0.5, comb)] }
  trial = tried(kept_out(groom, [ceiling(0.3), floor()]), 50)
  trial.expect_gap()
  for strand in trial.after {
    expect strand.points[5..].all(point => (point.z - level).abs() < 1e-9)
    expect bends(strand).sum() < 1.6 and reach(strand).xy().length() > 0.7
  }
}

test "a ceiling stops strands, however vast it is" {
  size = each(1e3, 1e9, 1e15, 1e60)
  vast = panel(vec3(-size, -size, 0.3), vec3(0.0, 2.0 * size, 0.0), vec3(2.0 * size, 0.0, 0.0))
  groom = Groom { mesh: square(1), guides: [guide(0.5, 0.5, vec3(2.0, 0.7, 1.0))] }
  for strand in grown(kept_out(groom, [vast]), 100) {
    expect not strand.is_blocked and strand.points.all(point => point.z <= 0.3 - 0.0099)
  }
}

test "a strand that's past an obstacle goes on as it was combed" {
  groom = Groom { mesh: square(1), guides: [guide(0.5, 0.5, vec3(0.5, 0.0, 2.0))], segments: 40 }
  shelf = panel(vec3(-1.0, -1.0, 0.3), vec3(0.0, 3.0, 0.0), vec3(2.0, 0.0, 0.0))
  trial = tried(kept_out(groom, [two_sided(shelf)]), 50)
  trial.expect_gap()
  for strand in trial.after {
    last = tip(strand) - strand.points[39]
    expect (last * 40.0 - vec3(0.5, 0.0, 2.0)).length() < 1e-9 and reach(strand).y.abs() < 0.01
  }
}

test "a guide that lies exactly on a slope is lifted off it" {
  mesh = sheet(4, 4, (x, y) => vec3(x, y, 0.3 * x + 0.7 * y))
  groom = Groom { mesh, guides: [[vec3(0.5, 0.5, 0.5), vec3(0.6, 0.6, 0.6)]] }
  trial = tried(kept_out(groom), 300)
  trial.expect_gap()
  expect trial.after.all(strand => bends(strand).sum() < 0.5)
}

test "where there's no room for the gap, a strand runs down the middle" {
  (height, segments) = (each(0.015, 0.001), each(12, 600))
  groom = Groom { mesh: square(4), guides: [guide(0.5, 0.5, vec3(0.2, 0.0, 0.1))], segments }
  for strand in tried(kept_out(groom, [ceiling(height), floor()]), 100).after {
    expect reach(strand).x > 0.2
    expect strand.points[segments * 5 / 12..].all(point => 0.39 * height < point.z < 0.61 * height)
  }
}
