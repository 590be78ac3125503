// Tells influence that goes around the grid's edges from influence that goes all the way across.
import ./border { Axis, Border }
import ./cell { Cell }
import ./survey { Survey }
import ./tiler { Tiler }

// How strongly the disturbances suggest that influence wraps along an axis.
pub type WrapEvidence =
  | absent
  // It's far if it's measured across the grid, but near if it's measured around. So a tiler that
  // wraps is worth trying.
  | weak
  // It's so near that it's said to wrap even if no such tiler passes.
  | strong

// The limit is the widest border that the samples can test.
pub fn wrap_evidence(survey: Survey, axis: Axis, limit: Border) -> WrapEvidence {
  if limit.covers_along(axis, survey.straight) { return :absent }
  around = survey.around()
  if not limit.covers_along(axis, around) { return :absent }

  // No influence goes more than halfway around, so one that comes close to that, as a flip's does,
  // is more likely to be global.
  if 2 * around.widest_along(axis) <= limit.widest_along(axis) { :strong } else { :weak }
}

// The reach as the operation sees it, whatever the tiler does at the edges.
pub fn own_reach(survey: Survey, limit: Border) -> Border {
  survey.reach(
    wrap_evidence(survey, :x, limit) is :strong,
    wrap_evidence(survey, :y, limit) is :strong,
  )
}

// The axes where the tiler should wrap and doesn't. Another tiler that passed settles that, if
// there is one.
pub fn axes_needing_wrap<T: Cell>(
  tiler: Tiler<T>,
  passed: Tiler<T>?,
  survey: Survey,
  limit: Border,
) -> List<Axis> {
  Axis.all.filter(axis => {
    should_wrap = passed?.wraps(axis) else (wrap_evidence(survey, axis, limit) is :strong)
    should_wrap and not tiler.wraps(axis)
  })
}
