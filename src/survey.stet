// Measures how far the influence of one changed cell travels.
import ./block { Block, block_around }
import ./border { Axis, Border }
import ./cell { Cell, Tolerance, differs }
import ./grid { Grid, Length, Point }
import ./offsets { Offsets }
import ./sample_size { widest_within }
import ./tiler { Tiler }
import ./tiling { Span }

// Changing the input at one cell changed the result at another.
pub data Influence { sample: Size, disturbed: Point, changed: Point }

// The distance in cells along the axis where it's greater.
pub fn Influence.distance(self) -> Int { max(@distance_along(:x), @distance_along(:y)) }

fn Influence.distance_along(self, axis: Axis) -> Int {
  match axis {
    :x => (@disturbed.x - @changed.x).abs()
    :y => (@disturbed.y - @changed.y).abs()
  }
}

// Sums up the influences seen so far, as the border that a block needs in order to see their
// causes. So each is measured from the edge of the changed cell's block.
pub type Survey {
  pub readonly block: Block,
  // Measured across the grid.
  pub readonly straight: Border = Border {},
  // Where each cause was along each axis, for measuring around it.
  across: Offsets = Offsets.new(),
  down: Offsets = Offsets.new(),
  // Whether any influence left its block on both axes.
  pub readonly is_diagonal: Bool = false,
  farthest_across: Influence? = none,
  farthest_down: Influence? = none,
}

pub fn Survey.new(block: Block = Block {}) -> Survey { Survey { block } }

// The reach that matters to a tiler, which depends on the axes where it wraps.
pub fn Survey.reach_for<T: Cell>(self, tiler: Tiler<T>) -> Border {
  claim result == @reach(tiler.x_edges is :wrap, tiler.y_edges is :wrap)

  @reach(tiler.wraps(:x), tiler.wraps(:y))
}

// The reach, measured around the grid along each axis that wraps, and straight across otherwise.
pub fn Survey.reach(self, wraps_x: Bool, wraps_y: Bool) -> Border {
  var reach = @straight
  if wraps_x {
    extent = @across.around()
    reach = Border { ..reach, left: extent.before, right: extent.after }
  }

  if wraps_y {
    extent = @down.around()
    reach = Border { ..reach, up: extent.before, down: extent.after }
  }

  reach
}

// The reach if opposite edges were joined.
pub fn Survey.around(self) -> Border { @reach(true, true) }

// How far influence went on samples that are large enough to show where it ends, rounded up to
// whole blocks as far as those can test.
pub fn Survey.tested_reach(self) -> Border {
  (across, down) = (@across.tested, @down.tested)
  Border { left: across.before, right: across.after, up: down.before, down: down.after }
}

pub fn Survey.farthest_along(self, axis: Axis) -> Influence? {
  match axis {
    :x => @farthest_across
    :y => @farthest_down
  }
}

// Records each cell that differs between the results from before and after a disturbance.
pub fn Survey.observe<U: Cell>(
  edit self,
  sample: Size,
  disturbed: Point,
  before: Grid<U>,
  after: Grid<U>,
  tolerance: Tolerance,
) {
  require after.width == before.width and after.height == before.height
  require before.has(disturbed.x, disturbed.y)

  // No influence is overlooked, and none is forgotten.
  claim @has_seen_changes(disturbed, before, after, tolerance)
  claim @includes(old self)

  // A global influence changes every cell, so what's the same along a row is recorded once.
  (width, height) = (before.width, before.height)
  for y in 0..height {
    invariant @includes(old self)

    // The rows above are done.
    invariant every row in 0..y {
      @has_seen_row(disturbed, before, after, tolerance, row, width)
    }

    rows = block_around(y, @block.height, height)
    dy = rows.offset_to(disturbed.y)
    var is_row_recorded = false
    spec earlier = self
    for x in 0..width {
      invariant @includes(earlier) and @has_seen_row(disturbed, before, after, tolerance, y, x)
      invariant if is_row_recorded { @down.has(lap(rows, height), dy) }

      if not differs(before.at(x, y), after.at(x, y), tolerance) { continue }
      if not is_row_recorded {
        @down.add(lap(rows, height), dy, @block.height, widest_within(height, @block.height))
        is_row_recorded = true
      }

      @record(Influence { sample, disturbed, changed: Point { x, y } }, dy, width)
    }
  }
}

// Whether it takes in each change in row y, up to the column `end`.
spec fn Survey.has_seen_row<U: Cell>(
  self,
  disturbed: Point,
  before: Grid<U>,
  after: Grid<U>,
  tolerance: Tolerance,
  y: Int,
  end: Int,
) -> Bool {
  every x in 0..end {
    if differs(before.at(x, y), after.at(x, y), tolerance) {
      @has_seen_change(disturbed, x, y, before.width, before.height)
    }
  }
}

fn Survey.record(edit self, influence: Influence, dy: Int, width: Length) {
  columns = block_around(influence.changed.x, @block.width, width)
  dx = columns.offset_to(influence.disturbed.x)
  if @farthest_across is none or dx.abs() > @straight.widest_along(:x) {
    @farthest_across = influence
  }

  if @farthest_down is none or dy.abs() > @straight.widest_along(:y) { @farthest_down = influence }
  @straight.widen_to_reach(dx, dy)
  @across.add(lap(columns, width), dx, @block.width, widest_within(width, @block.width))
  if dx != 0 and dy != 0 { @is_diagonal = true }
}

// How many steps it takes to leave a block by one edge, go around the grid and come in by the
// other.
fn lap(block: Span, size: Length) -> Length { size - block.size() + 1 }

// Whether it takes in this cause of a change in a grid of this size.
spec fn Survey.has_seen_change(
  self,
  disturbed: Point,
  x: Int,
  y: Int,
  width: Length,
  height: Length,
) -> Bool {
  (columns, rows) = (block_around(x, @block.width, width), block_around(y, @block.height, height))
  @has_seen(
    columns.offset_to(disturbed.x),
    rows.offset_to(disturbed.y),
    lap(columns, width),
    lap(rows, height),
  )
}

pub spec fn Survey.has_seen(self, dx: Int, dy: Int, width: Length, height: Length) -> Bool {
  @straight.reaches(dx, dy)
    and @across.has(width, dx)
    and @down.has(height, dy)
    and (@is_diagonal or dx == 0 or dy == 0)
}

// Whether it takes in each cell that differs between the results from before and after a
// disturbance.
pub spec fn Survey.has_seen_changes<U: Cell>(
  self,
  disturbed: Point,
  before: Grid<U>,
  after: Grid<U>,
  tolerance: Tolerance,
) -> Bool {
  after.has_size(before.width, before.height) and every y in 0..before.height {
    every x in 0..before.width {
      if differs(before.at(x, y), after.at(x, y), tolerance) {
        @has_seen_change(disturbed, x, y, before.width, before.height)
      }
    }
  }
}

pub spec fn Survey.includes(self, earlier: Survey) -> Bool {
  @block == earlier.block
    and @straight.covers(earlier.straight)
    and @across.includes(earlier.across)
    and @down.includes(earlier.down)
    and (@is_diagonal or not earlier.is_diagonal)
}

// Whether the tiler borrows as far as influence was seen to go, and diagonally if it went that way.
pub spec fn is_met<T: Cell>(survey: Survey, tiler: Tiler<T>) -> Bool {
  tiler.block == survey.block
    and tiler.border.covers(survey.reach_for(tiler))
    and (tiler.borrows_corners or not survey.is_diagonal)
}

// Such a tiler lends each block every cell that was seen to change it, even if it's a tile by
// itself. The width and height are laps of the grid.
pub proof fn no_cause_is_withheld<T: Cell>(
  survey: Survey,
  tiler: Tiler<T>,
  dx: Int,
  dy: Int,
  width: Length,
  height: Length,
) {
  require is_met(survey, tiler), survey.has_seen(dx, dy, width, height)

  claim tiler.border.reaches(dx, 0)
    or (tiler.x_edges is :wrap
      and (tiler.border.reaches(dx - width, 0) or tiler.border.reaches(dx + width, 0)))
  claim tiler.border.reaches(0, dy)
    or (tiler.y_edges is :wrap
      and (tiler.border.reaches(0, dy - height) or tiler.border.reaches(0, dy + height)))
  claim tiler.borrows_corners or dx == 0 or dy == 0
}

// The same in cells. A block and the border around it take in the cause of each change in the
// block.
pub proof fn block_is_lent_its_causes<T: Cell>(
  survey: Survey,
  tiler: Tiler<T>,
  cause: Point,
  x: Int,
  y: Int,
  width: Length,
  height: Length,
) {
  require 0 <= x < width and 0 <= y < height and 0 <= cause.x < width and 0 <= cause.y < height
  require is_met(survey, tiler), survey.has_seen_change(cause, x, y, width, height)

  spec left = x - x % tiler.block.width
  spec top = y - y % tiler.block.height
  spec right = min(left + tiler.block.width, width)
  spec bottom = min(top + tiler.block.height, height)

  claim any way in [cause.x, cause.x - width, cause.x + width] {
    left - tiler.border.left <= way < right + tiler.border.right
      and (way == cause.x or tiler.x_edges is :wrap)
  }

  claim any way in [cause.y, cause.y - height, cause.y + height] {
    top - tiler.border.up <= way < bottom + tiler.border.down
      and (way == cause.y or tiler.y_edges is :wrap)
  }

  claim tiler.borrows_corners or left <= cause.x < right or top <= cause.y < bottom
}
