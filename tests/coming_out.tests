// A strand may pass through a triangle from behind, and then stays out.
import fur { Groom, Mesh }
import vectors { vec3 }
import ./support/going_in_model { tried }
import ./support/grooms { guide, head, kept_out, lawn, scalp }
import ./support/meshes { panel, split_octahedron, two_sided }
import ./support/strands { bends, length, root, tip }

// It stands at x = 0.5, and faces along the x axis.
fn fence() -> Mesh {
  panel(vec3(0.5, -1.0, -1.0), vec3(0.0, 3.0, 0.0), vec3(0.0, 0.0, 2.0))
}

test "a fence with one side is passed from behind" {
  groom = lawn([], guide(0.2, 0.5, vec3(0.4, 0.0, 0.2)), each(2, 12, 200))
  trial = tried(kept_out(groom, [fence()]))
  for strand in trial.after {
    if root(strand).x >= 0.12 and root(strand).x < 0.5 {
      expect strand == trial.before[strand.rank] and tip(strand).x > 0.5
    }
  }
}

test "a strand that doesn't come out keeps the gap from a back" {
  // These run beside the fence, or turn away from it.
  points = each(guide(0.2, 0.5, vec3(0.0, 0.2, 0.2)), [
    vec3(0.2, 0.5, 0.0),
    vec3(0.3, 0.5, 0.2),
    vec3(0.2, 0.5, 0.4),
  ])

  trial = tried(kept_out(lawn([], points), [fence()]), 1000)
  behind = trial.before.filter(strand => strand.points.all(point => point.x < 0.5))
  expect behind.any(strand => not trial.scene.is_kept_off_by(strand, 0.01))
  for strand in behind {
    after = trial.after[strand.rank]
    expect after.points.all(point => point.x < 0.5) and trial.scene.is_kept_off_by(after, 0.01)
  }
}

test "a strand that has come out can't go back" {
  points = [vec3(0.2, 0.5, 0.0), vec3(0.5, 0.5, 0.2), vec3(0.0, 0.5, 0.4)]
  trial = tried(kept_out(lawn([], points, 30), [fence()]), 300)
  for strand in trial.after {
    if 0.25 < root(strand).x < 0.45 {
      expect tip(strand).x.is_near(0.51, 1e-9) and trial.scene.is_kept_off_by(strand, 0.01, 0.4)
    }
  }
}

test "the back of a collar's other side is no way out" {
  groom = lawn([], guide(0.2, 0.5, vec3(each(0.4, -0.4, 0.01), 0.0, 0.2)), 100)
  tried(kept_out(groom, [two_sided(fence())]), 300).expect_gap()
}

test "hair that's combed into a sunken scalp comes out of the head, without a kink" {
  inward = [vec3(0.0, 0.0, 1.0), vec3(0.5, 0.0, 0.7)]
  groom = Groom { ..head([], scalp()), guides: [inward], segments: each(6, 60) }
  trial = tried(kept_out(groom, [split_octahedron(5)], 0.02), 300)
  for strand in trial.after {
    expect tip(strand).length() > 1.0 and trial.scene.is_kept_off_by(strand, 0.02, 0.25)
    expect bends(strand).all(angle => angle < 0.9) and length(strand) > 0.58
  }
}
