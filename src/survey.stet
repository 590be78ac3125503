// Measures how far the influence of one changed cell travels.
import ./border { Border }
import ./cell { Cell, Tolerance, differs }
import ./grid { Grid, Length, Point }
import ./tiler { Tiler }

// Changing the input at one cell changed the result at another.
pub data Influence { sample: Size, disturbed: Point, changed: Point }

// The distance in cells along the axis where it's greater.
pub fn Influence.distance(self) -> Int {
  max((@disturbed.x - @changed.x).abs(), (@disturbed.y - @changed.y).abs())
}

// Sums up the influences seen so far, as the border that a cell needs in order to see their causes.
pub type Survey {
  // Measured across the grid.
  pub readonly straight: Border = Border {},
  // Measured as if opposite edges were joined, by the shorter way.
  pub readonly around: Border = Border {},
  // Whether any influence left both its row and its column.
  pub readonly is_diagonal: Bool = false,
  pub readonly farthest: Influence? = none,
}

pub fn Survey.new() -> Survey { Survey {} }

// The reach that matters to a tiler, which depends on the axes where it wraps.
pub fn Survey.reach(self, wraps_x: Bool, wraps_y: Bool) -> Border {
  claim every dx: Int {
    every dy: Int {
      if (if wraps_x { @around } else { @straight }).reaches(dx, 0)
          and (if wraps_y { @around } else { @straight }).reaches(0, dy) {
        result.reaches(dx, dy)
      }
    }
  }

  across = if wraps_x { @around } else { @straight }
  down = if wraps_y { @around } else { @straight }
  Border { left: across.left, right: across.right, up: down.up, down: down.down }
}

// Records each cell that differs between the results from before and after a disturbance.
pub fn Survey.observe<U: Cell>(
  edit self,
  sample: Size,
  disturbed: Point,
  before: Grid<U>,
  after: Grid<U>,
  tolerance: Tolerance,
) {
  require after.width == before.width and after.height == before.height
  require before.has(disturbed.x, disturbed.y)

  // No influence is overlooked, and none is forgotten.
  claim @has_seen_changes(disturbed, before, after, tolerance)
  claim @includes(old self)

  for y in 0..before.height {
    for x in 0..before.width {
      if differs(before.at(x, y), after.at(x, y), tolerance) {
        @record(
          Influence { sample, disturbed, changed: Point { x, y } },
          before.width,
          before.height,
        )
      }
    }
  }
}

fn Survey.record(edit self, influence: Influence, width: Length, height: Length) {
  dx = influence.disturbed.x - influence.changed.x
  dy = influence.disturbed.y - influence.changed.y
  @straight.widen_to_reach(dx, dy)
  @around.widen_to_reach(shorter_way(dx, width), shorter_way(dy, height))
  if dx != 0 and dy != 0 { @is_diagonal = true }
  if influence.distance() > (@farthest?.distance() else -1) { @farthest = influence }
}

fn shorter_way(offset: Int, size: Length) -> Int {
  require -size < offset < size

  // It leads to the same cell, and goes at most halfway around.
  claim result == offset or result == offset - size or result == offset + size
  claim -size <= 2 * result <= size

  if 2 * offset > size {
    offset - size
  } else if 2 * offset < -size {
    offset + size
  } else {
    offset
  }
}

pub spec fn Survey.has_seen(self, dx: Int, dy: Int, width: Int, height: Int) -> Bool {
  @straight.reaches(dx, dy)
    and [dx - width, dx, dx + width].any(way => @around.reaches(way, 0))
    and [dy - height, dy, dy + height].any(way => @around.reaches(0, way))
    and (@is_diagonal or dx == 0 or dy == 0)
}

// Whether it takes in each cell that differs between the results from before and after a
// disturbance.
pub spec fn Survey.has_seen_changes<U: Cell>(
  self,
  disturbed: Point,
  before: Grid<U>,
  after: Grid<U>,
  tolerance: Tolerance,
) -> Bool {
  after.has_size(before.width, before.height) and every y in 0..before.height {
    every x in 0..before.width {
      if differs(before.at(x, y), after.at(x, y), tolerance) {
        @has_seen(disturbed.x - x, disturbed.y - y, before.width, before.height)
      }
    }
  }
}

pub spec fn Survey.includes(self, earlier: Survey) -> Bool {
  @straight.covers(earlier.straight)
    and @around.covers(earlier.around)
    and (@is_diagonal or not earlier.is_diagonal)
}

// Whether the tiler borrows as far as influence was seen to go, and diagonally if it went that way.
pub spec fn is_met<T: Cell>(survey: Survey, tiler: Tiler<T>) -> Bool {
  tiler.border.covers(survey.reach(tiler.x_edges is :wrap, tiler.y_edges is :wrap))
    and (tiler.borrows_corners or not survey.is_diagonal)
}

// Such a tiler lends each cell every other that was seen to change it, even if it's a tile by
// itself.
pub proof fn no_cause_is_withheld<T: Cell>(
  survey: Survey,
  tiler: Tiler<T>,
  dx: Int,
  dy: Int,
  width: Length,
  height: Length,
) {
  require is_met(survey, tiler), survey.has_seen(dx, dy, width, height)

  claim tiler.border.reaches(dx, 0)
    or (tiler.x_edges is :wrap
      and (tiler.border.reaches(dx - width, 0) or tiler.border.reaches(dx + width, 0)))
  claim tiler.border.reaches(0, dy)
    or (tiler.y_edges is :wrap
      and (tiler.border.reaches(0, dy - height) or tiler.border.reaches(0, dy + height)))
  claim tiler.borrows_corners or dx == 0 or dy == 0
}
