// Keeps strands out of the mesh and the obstacles, after all of the layers.
import ../curves/coils { Coil }
import ../curves/curve { Curve, is_only_bent }
import ../curves/ruler { Ruler }
import ../geometry/vector { Swerve, Vector }
import ../problem { Problem, is_length }
import ../surface/surface { Mesh, Surface }
import ./barriers { Barriers }
import ./progress { Progress }
import ./steering { Course, Wish, min_share }

// A curl's axis starts to turn this many of its radii before it has to.
const foresight = 2.5

// A strand turns aside the way that its clump is heading. Where that's square to what it meets, the
// clump's reach from root to tip settles it. That counts this much: enough to outweigh a ripple in
// the heading, and too little to overrule a real slant.
const reach_weight = 0.2

// Strands keep `gap` from the groom's mesh and from the obstacles, which grow nothing.
pub data KeepOut { gap: F64, obstacles: List<Mesh> = [] }

// A `KeepOut` that has been checked and made ready.
pub type Keeper { gap: F64, barriers: Barriers, turn_lengths: List<F64> }

// `turn_lengths` are those of the groom's curls, widest first.
pub fn Keeper.new(settings: KeepOut, surface: Surface, take turn_lengths: List<F64>) -> Keeper {
  if not is_length(settings.gap) { fail Problem.bad_gap }
  Keeper { gap: settings.gap, barriers: Barriers.new(surface, settings.obstacles), turn_lengths }
}

// Returns none if the strand is blocked. `triangle` is its root's. Where it meets something head
// on, it turns the way that `clump_path` would, so that a clump turns as one.
pub fn Keeper.kept_out(self, curve: Curve, triangle: Int, clump_path: read Ruler?) -> Curve? {
  claim if result is some(kept) { is_only_bent(curve, kept) }
  claim if result is some(kept) { not @is_entered_by(kept.points(), triangle) }
  claim if result is none { @is_entered_by(curve.points(), triangle) }

  // Whatever the search comes up with, the check has the last word.
  if @first_fault(curve, triangle) is some(distance)
      and @bent(curve, triangle, clump_path, distance) is some(bent)
      and not @is_entered_by(bent.points(), triangle) {
    return bent
  }

  if @is_entered_by(curve.points(), triangle) { none } else { curve }
}

pub fn Keeper.is_entered_by(self, points: [Vector], triangle: Int) -> Bool {
  claim result == not @lets_all_pass(points, triangle)

  @barriers.is_entered_by(points, triangle)
}

// If the segment starts at a strand's root, `rooted_on` is that root's triangle.
pub fn Keeper.is_entered_between(self, from: Vector, to: Vector, rooted_on: Int?) -> Bool {
  claim result == not @lets_pass(from, to, rooted_on)

  @barriers.entry(from, to, rooted_on) is not none
}

pub spec fn Keeper.lets_pass(self, from: Vector, to: Vector, rooted_on: Int?) -> Bool {
  @barriers.entry(from, to, rooted_on) is none
}

pub spec fn Keeper.lets_all_pass(self, points: [Vector], triangle: Int) -> Bool {
  every i in 1..points.size {
    @lets_pass(points[i - 1], points[i], if i == 1 { triangle } else { none })
  }
}

// How far along a strand is the first segment that goes in, or whose end doesn't keep the gap.
fn Keeper.first_fault(self, curve: Curve, triangle: Int) -> F64? {
  var progress = Progress.new(@barriers, curve, triangle)
  for segment in curve.segments {
    course = Course { direction: segment.direction, gap: progress.open_gap(@gap) }
    if progress.objection(course) is not none { return progress.distance }
    progress.advance(course)
  }

  none
}

// Each segment keeps its own direction if it can, wherever the earlier ones have taken it. So a
// strand has its old shape again once it's past what turned it. A curl is first turned as a whole,
// from one turn before the first fault, or it would be flattened.
fn Keeper.bent(self, curve: Curve, triangle: Int, clump_path: read Ruler?, fault: F64) -> Curve? {
  claim if result is some(bent) { is_only_bent(curve, bent) }

  ruler = Ruler.new(curve)
  path = clump_path else ruler
  (own_coil, path_coil) = (Coil.find(ruler, @turn_lengths), Coil.find(path, @turn_lengths))
  var bent = curve, progress = Progress.new(@barriers, curve, triangle)
  var of_axis = Swerve {}, of_segment = Swerve {}, is_cramped = false
  for edit segment in bent.segments {
    heading = path_coil?.axis(progress.distance) else path.bearing_at(progress.distance).heading
    aside = heading + path.forward * reach_weight
    if own_coil is some(coil) and progress.distance + coil.turn_length >= fault and not is_cramped {
      of_axis = @axis_swerve(coil, progress, of_axis, aside)
    }

    wanted = of_axis.apply(segment.direction)
    wish = wish_after(of_segment, wanted, aside, segment.length, progress.open_gap(@gap))
    course = try next_course(wish, progress, is_cramped)
    is_cramped = course.gap < wish.gap
    if course.direction != segment.direction { segment.aim(course.direction) }
    of_segment = Swerve { from: wanted, to: segment.direction }
    progress.advance(Course { ..course, direction: segment.direction })
  }

  bent
}

// A strand that's already cramped doesn't look all around for room again, which would be slow.
fn next_course(wish: Wish, progress: Progress, is_cramped: Bool) -> Course? {
  steered = wish.steer(course => progress.objection(course))
  if steered is some(found) and (found.gap == wish.gap or is_cramped) { return found }
  wish.sweep(wish.gap, course => progress.objection(course))
    else steered
    else wish.sweep(wish.gap * min_share, course => progress.objection(course))
}

// Steers a curl's axis like a strand whose gap is wider by the curl's radius.
fn Keeper.axis_swerve(self, coil: Coil, progress: Progress, last: Swerve, aside: Vector) -> Swerve {
  (axis, spoke) = (coil.axis(progress.distance), coil.spoke(progress.distance))
  radius = spoke.length()
  if radius == 0.0 or axis == Vector.zero() { return Swerve {} }

  // A curl that's pressed against something can have its axis inside that.
  var center = progress.point + last.apply(spoke)
  if @barriers.entry(progress.point, center, none) is not none { center = progress.point }

  // It straightens out again as gradually as it turns, or the curl would have a kink.
  reach = max(foresight * radius, progress.length())
  eased = axis + (last.to - last.from) * (1.0 - progress.length() / reach)
  wish = Wish {
    ..wish_after(last, axis, aside, reach, progress.open_gap(@gap) + radius),
    wanted: eased.normalize() else axis,
  }

  course = wish.steer(course => {
    progress.objection_to_axis(center, center + course.direction * wish.length, course.gap)
  }) else return last

  Swerve { from: axis, to: course.direction }
}

// Going on as the last segment was turned keeps a strand from going to and fro in a hollow.
fn wish_after(last: Swerve, wanted: Vector, aside: Vector, length: F64, gap: F64) -> Wish {
  Wish { wanted, onward: wanted + (last.to - last.from), aside, length, gap }
}
