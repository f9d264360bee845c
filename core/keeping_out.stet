// Keeps strands out of the mesh and the obstacles, after all of the layers.
import ./barriers { Barriers }
import ./curve { Curve }
import ./problem { Problem, is_length }
import ./progress { Progress }
import ./steering { Course, Wish }
import ./surface { Mesh, Surface, Vector }

// Strands keep `gap` from the groom's mesh and from the obstacles, which grow nothing.
pub data KeepOut { gap: F64, obstacles: List<Mesh> = [] }

// A `KeepOut` that has been checked and made ready.
pub type Keeper { gap: F64, barriers: Barriers }

pub fn Keeper.new(settings: KeepOut, surface: Surface) -> Keeper {
  if not is_length(settings.gap) { fail Problem.bad_gap }
  Keeper { gap: settings.gap, barriers: Barriers.new(surface, settings.obstacles) }
}

// Returns none if the strand is blocked. `triangle` is its root's.
pub fn Keeper.kept_out(self, curve: Curve, triangle: Int) -> Curve? {
  kept = if @first_fault(curve, triangle) is none { curve } else { try @bent(curve, triangle) }

  // Whatever the search came up with, this has the last word.
  if @barriers.is_entered_by(kept.points(), triangle) { none } else { kept }
}

// The first segment that goes in, or whose end doesn't keep the gap.
fn Keeper.first_fault(self, curve: Curve, triangle: Int) -> Size? {
  var progress = Progress.new(@barriers, curve, triangle)
  for i, segment in curve.segments {
    course = Course { direction: segment.direction, gap: progress.open_gap(@gap) }
    if progress.objection(course) is not none { return i }
    progress.advance(course)
  }

  none
}

// Each segment keeps its own direction if it can, wherever the earlier ones have taken it. So a
// strand has its old shape again once it's past what turned it.
fn Keeper.bent(self, curve: Curve, triangle: Int) -> Curve? {
  var bent = curve, progress = Progress.new(@barriers, curve, triangle)
  var turn = Vector.zero()
  lean = curve.reach().normalize_or_zero()
  for edit segment in bent.segments {
    wanted = segment.direction

    // Carrying on as the last segment was turned keeps a strand from going to and fro in a hollow.
    course = try Wish {
      wanted,
      onward: wanted + turn,
      aside: wanted + lean * 0.2,
      length: segment.length,
      gap: progress.open_gap(@gap),
    }.steer(course => progress.objection(course))

    if course.direction != wanted { segment.aim(course.direction) }
    turn = segment.direction - wanted
    progress.advance(Course { ..course, direction: segment.direction })
  }

  bent
}
