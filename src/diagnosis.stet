// Works out what would cure a tiler, and what else is wrong with it. The zones and the signs both
// go by this.
import ./bench { Trial }
import ./border { Axis, Border }
import ./cell { Cell }
import ./cure { Cure, find_block_remedy, find_cure }
import ./grid { Grid }
import ./made_up { Samples }
import ./options { Options }
import ./problem { Problem }
import ./setup { Setup }
import ./shift { Shift, find_shifts }
import ./survey { Survey }
import ./tiler { Place, Tiler }
import ./wrapping { axes_needing_wrap }
import ./zoning { ZoneBasis, zoning_reach }

pub data Diagnosis<T: Cell> {
  // The user's tiler, and the reach that was observed for it.
  tiler: Tiler<T>,
  reach: Border,
  cure: Cure<T>?,
  // Position dependence, which is looked for only if nothing passes with the user's block.
  shifts: List<Shift>,
  // The axes where influence wraps and the user's tiler doesn't.
  needs_wrap: List<Axis>,
}

pub fn diagnose<T: Cell, U: Cell, E>(
  samples: Samples<T>,
  options: Options<T>,
  setup: Setup<T, U>,
  tiler: Tiler<T>,
  operation: fn(Grid<T>, Place) -> Grid<U> fails E,
) -> Diagnosis<T> fails Problem | E {
  proved require setup.is_for(samples, options, tiler, tiler.block, operation)

  // Influence is never said to wrap beside a border that's recommended.
  claim if succeeds {
    result.needs_wrap
      == if result.recommended() is none {
        axes_needing_wrap(tiler, result.remedy(), setup.survey, setup.limit)
      } else {
        []
      }
  }

  Setup { survey, limit, .. } = setup
  var cure = find_cure(samples, options, setup, tiler, operation), shifts = List<Shift>()
  if cure is none {
    shifts =
      find_shifts(samples.all, survey, limit, tiler.smallest_tile, options.tolerance, operation)
    cure = find_block_remedy(samples, options, tiler, shifts, operation)
  }

  needs_wrap = axes_needing_wrap(tiler, cure?.tiler, survey, limit)
  Diagnosis { tiler, reach: survey.reach_for(tiler), cure, shifts, needs_wrap }
}

pub fn Diagnosis.recommended(self) -> Border? {
  if @cure is some(cure) and cure.change is :border_only { cure.tiler.border } else { none }
}

pub fn Diagnosis.remedy(self) -> Tiler<T>? {
  if @cure is some(cure) and cure.change is not :border_only { cure.tiler } else { none }
}

// A border that passes says better than the probes do how far the operation looks. But zones count
// from the user's blocks, so all that they take from a remedy with others is that influence wraps.
pub fn Diagnosis.zone_basis(self, survey: Survey, limit: Border) -> ZoneBasis {
  is_wrapping = @tiler.wraps(:x) or @tiler.wraps(:y) or not @needs_wrap.is_empty()
  if @cure is some(cure) and cure.tiler.block == @tiler.block {
    reach = cure.tiler.border
    ZoneBasis { reach, is_wrapping, needs_wider_border: not @tiler.border.covers(reach) }
  } else {
    ZoneBasis { reach: zoning_reach(survey, @tiler.border, limit), is_wrapping }
  }
}

// Whether a tiler with this border is right as it stands.
pub fn is_approved(border: Border, recommended: Border?, trials: [Trial]) -> Bool {
  recommended is some(needed) and border.covers(needed) and not has_errors(trials)
}

pub fn has_errors(trials: [Trial]) -> Bool {
  claim result == not trials.all(trial => trial.errors.is_clean())

  trials.any(trial => trial.errors.wrong_count() > 0)
}
