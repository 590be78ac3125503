// What an examination found.
import ./bench { Trial }
import ./border { Border }
import ./diagnosis { is_approved }
import ./grid { Grid }
import ./signs { Sign }
import ./tiler { Tiler }
import ./zoning { Zone }

pub data Report<T: Copy + Owned> {
  // The tiler that was examined.
  tiler: Tiler<T>,
  // How far away, on each side, a disturbed cell was seen to change another's result, counting from
  // the edge of that one's block. Along an axis where the tiler wraps, it's measured the shorter
  // way around, unless a larger sample shows that it went the other way.
  reach: Border,
  // Whether any influence left its block on both axes.
  needs_corners: Bool,
  // A border that covers the reach and passed every tiling, with the tiler's own edges, corners
  // and block. Each side is whole blocks, or the tiler's own if the tiler is right.
  recommended: Border?,
  // If there's no such border, a tiler that passed with other edges, with corners or with a larger
  // block, if one did.
  remedy: Tiler<T>?,
  signs: List<Sign>,
  // The samples that were added because some of the user's have blank edges. In trials and signs,
  // they're numbered after the user's.
  made_up: List<Grid<T>>,
  // Every tiling of every sample, run with the tiler's own border.
  trials: List<Trial>,
}

// Whether the tiler is right as it stands. No errors aren't enough for that, since the samples may
// happen to hide an influence that the disturbances showed.
pub fn Report.is_enough(self) -> Bool { is_approved(@tiler.border, @recommended, @trials) }

// How many cells in a zone were wrong, added up over the trials.
pub fn Report.count(self, zone: Zone) -> Int { @trials.sum(trial => trial.errors.count(zone)) }

// The trial with the most wrong cells, or none if no trial had any.
pub fn Report.worst_trial(self) -> read Trial? {
  claim (result is none) == @trials.all(trial => trial.errors.is_clean())

  worst = try @trials.max_by(trial => trial.errors.wrong_count())
  if worst.errors.wrong_count() > 0 { worst } else { none }
}

// A few lines for a person to read, with the verdict first.
pub fn Report.summary(self) -> Text {
  verdict = if @is_enough() { "PASSED" } else { "FAILED" }
  corners = if @needs_corners { "with" } else { "without" }
  failed = @trials.count(trial => trial.errors.wrong_count() > 0)
  var lines: List<Text> = [
    "{verdict} with {@tiler.description()}",
    "Observed reach: {@reach}, {corners} corners",
    "Recommended border: {@recommended.map(border => "{border}") else "none"}",
    "Trials with errors: {failed} of {@trials.size}",
  ]

  for zone in Zone.all {
    worst = @trials.filter_map(trial => trial.errors.worst(zone)).max() else continue
    lines.push(
      "  {@count(zone).with_noun("wrong cell", "wrong cells")} {zone.label} ({zone.mark}), off by up to {worst}"
    )
  }

  if not @made_up.is_empty() {
    added = @made_up.size.with_noun("made-up sample", "made-up samples")
    lines.push("Added {added} after yours, since blank edges can hide faults.")
  }

  for sign in @signs { lines.push("{sign}") }
  if @remedy is some(remedy) { lines.push("It passes with {remedy.description()}") }
  lines.join("\n")
}
