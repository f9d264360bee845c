// A plain model of going in and of the gap, which shares no code with the package.
import fur { Groom, Strand, Vector }
import extra/space { Bounds }
import extra/space/bvh
import ./strands { grown, root }

// Every triangle of a groom and its obstacles. The tree only saves trying those that are far off.
pub type Scene { faces: List<[Vector; 3]>, tree: bvh.Tree }

pub fn Scene.new(groom: Groom) -> Scene {
  var faces = List<[Vector; 3]>()
  for mesh in [groom.mesh] + (groom.keep_out?.obstacles else []) {
    for [a, b, c] in mesh.triangles {
      faces.push([mesh.vertices[a], mesh.vertices[b], mesh.vertices[c]])
    }
  }

  Scene { tree: bvh.new(faces.map(face => Bounds.from_points(face))), faces }
}

fn Scene.around(self, points: [Vector], margin: F64) -> List<[Vector; 3]> {
  var found = List<Int>()
  @tree.query_box(Bounds.from_points(points).expand(margin), edit found)
  found.map(i => @faces[i]).filter(face => normal(face) != Vector.zero())
}

fn normal(face: [Vector; 3]) -> Vector {
  (face[1] - face[0]).cross(face[2] - face[0]).normalize_or_zero()
}

fn height(face: [Vector; 3], point: Vector) -> F64 { (point - face[0]).dot(normal(face)) }

// Whether a point is straight over or under the face.
fn covers(face: [Vector; 3], point: Vector) -> Bool {
  up = normal(face)
  every k in 0..3 {
    (face[(k + 1) % 3] - face[k]).cross(point - face[k]).dot(up) >= 0.0
  }
}

// Whether a segment passes from over `margin` in front of some face to its back.
fn Scene.is_passed(self, from: Vector, to: Vector, margin: F64) -> Bool {
  @around([from, to], 0.0).any(face => {
    (start, end) = (height(face, from), height(face, to))
    start > margin and end < 0.0 and covers(face, from.mix(to, start / (start - end)))
  })
}

pub fn Scene.is_entered_by(self, strand: Strand) -> Bool {
  points = strand.points

  // The root is only on its triangle to within rounding.
  (points[1] - points[0]).dot(normal(@faces[strand.triangle])) < 0.0
    or @is_passed(points[0], points[1], 1e-12)
    or any i in 2..points.size { @is_passed(points[i - 1], points[i], -1e-300) }
}

fn distance(face: [Vector; 3], point: Vector) -> F64 {
  if covers(face, point) { return height(face, point).abs() }
  var least = F64.infinity()
  for k in 0..3 {
    (edge, offset) = (face[(k + 1) % 3] - face[k], point - face[k])
    along = (offset.dot(edge) / edge.length_squared()).clamp(0.0, 1.0)
    least = min(least, (offset - edge * along).length())
  }

  least
}

pub fn Scene.is_near(self, point: Vector, limit: F64) -> Bool {
  @around([point], limit).any(face => distance(face, point) < limit)
}

// Whether each point that's over `start` along the strand keeps the gap, to within 1%.
pub fn Scene.is_kept_off_by(self, strand: Strand, gap: F64, start: F64 = 0.0) -> Bool {
  var along = 0.0
  for i in 1..strand.points.size {
    along += (strand.points[i] - strand.points[i - 1]).length()
    if along > start and @is_near(strand.points[i], 0.99 * min(gap, along / 10.0)) { return false }
  }

  true
}

pub fn expect_only_bent(before: Strand, after: Strand) {
  expect Strand { ..after, points: before.points, is_blocked: false } == before
  expect root(after) == root(before) and after.points.size == before.points.size
  for i in 1..after.points.size {
    old_length = (before.points[i] - before.points[i - 1]).length()
    expect ((after.points[i] - after.points[i - 1]).length() - old_length).abs() < 1e-13
  }
}

// A groom's strands without keeping out, and with it.
pub data Trial { scene: Scene, before: List<Strand>, after: List<Strand> }

// Expects that none goes in, none is blocked, and each is only bent.
pub fn tried(groom: Groom, count: Size = 2000) -> Trial {
  trial = Trial {
    scene: Scene.new(groom),
    before: grown(Groom { ..groom, keep_out: none }, count),
    after: grown(groom, count),
  }

  for strand in trial.after {
    expect not strand.is_blocked and not trial.scene.is_entered_by(strand)
    expect_only_bent(trial.before[strand.rank], strand)
  }

  trial
}

// Expects that every point keeps the gap, and that the strands that were fine are as they were.
pub fn Trial.expect_gap(self, gap: F64 = 0.01) {
  for rank, before in @before {
    if @after[rank] == before {
      expect @scene.is_kept_off_by(before, gap)
    } else {
      expect @scene.is_kept_off_by(@after[rank], gap)
      expect @scene.is_entered_by(before) or not @scene.is_kept_off_by(before, gap)
    }
  }
}
