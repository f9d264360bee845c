// Keeps strands out of the mesh and the obstacles, after all of the layers.
import ./barriers { Barriers }
import ./curve { Curve }
import ./problem { Problem, is_length }
import ./surface { Mesh, Surface }

// Strands keep `gap` from the groom's mesh and from the obstacles, which grow nothing.
pub data KeepOut { gap: F64, obstacles: List<Mesh> = [] }

// A `KeepOut` that has been checked and made ready.
pub type Keeper { gap: F64, barriers: Barriers }

pub fn Keeper.new(settings: KeepOut, surface: Surface) -> Keeper {
  if not is_length(settings.gap) { fail Problem.bad_gap }
  Keeper { gap: settings.gap, barriers: Barriers.new(surface, settings.obstacles) }
}

// Returns none if the strand is blocked. `triangle` is its root's.
pub fn Keeper.kept_out(self, curve: Curve, triangle: Int) -> Curve? {
  if @barriers.is_entered_by(curve.points(), triangle) { none } else { curve }
}
