// Checks whole reports on generated stencils, against a plain tiler that shares no code with the
// package's.
import seams {
  Block, Border, Edge, Grid, Options, Report, Span, TileSize, Tiler, Tiling, Zone, examine,
}
import /src/examples { noise }

type Offset = Int where -2 <= it <= 2
type Small = Int where 1 <= it <= 7
type Radius = Int where 0 <= it <= 2
type Beyond = nearest | reflect | mirror | wrap | zero

fn edge_for(beyond: Beyond) -> Edge<Int> {
  match beyond {
    :nearest => :nearest
    :reflect => :reflect
    :mirror => :mirror
    :wrap => :wrap
    :zero => :constant(0)
  }
}

// Walks back into the grid a step at a time.
fn inside(at: Int, size: Int, beyond: Beyond) -> Int? {
  var position = at
  while position < 0 or position >= size {
    is_before = position < 0
    position = match beyond {
      :zero => return none
      :nearest => if is_before { 0 } else { size - 1 }
      :wrap => if is_before { position + size } else { position - size }
      :reflect => if is_before { -1 - position } else { 2 * size - 1 - position }
      :mirror if size == 1 => 0
      :mirror => if is_before { -position } else { 2 * (size - 1) - position }
    }
  }

  position
}

fn read_cell(grid: Grid<Int>, x: Int, y: Int, beyond: Beyond) -> Int {
  column = inside(x, grid.width, beyond) else return 0
  row = inside(y, grid.height, beyond) else return 0
  grid.at(column, row)
}

fn stencil(grid: Grid<Int>, taps: [(Offset, Offset)], beyond: Beyond) -> Grid<Int> {
  Grid.filled_by(grid.width, grid.height, (x, y) => {
    taps.sum(((dx, dy)) => read_cell(grid, x + dx, y + dy, beyond))
  })
}

// Runs each cell as a tile of its own, which is the hardest tiling. With no padding, it clips.
fn cell_by_cell(
  grid: Grid<Int>,
  border: Border,
  padding: Beyond?,
  operation: fn(Grid<Int>) -> Grid<Int>,
) -> Grid<Int> {
  Grid.filled_by(grid.width, grid.height, (x, y) => {
    var left = x - border.left
    var right = x + border.right
    var top = y - border.up
    var bottom = y + border.down
    if padding is none {
      (left, top) = (max(left, 0), max(top, 0))
      (right, bottom) = (min(right, grid.width - 1), min(bottom, grid.height - 1))
    }

    piece = Grid<Int>.filled_by(right - left + 1, bottom - top + 1, (column, row) => {
      read_cell(grid, left + column, top + row, padding else :zero)
    })

    operation(piece).at(x - left, y - top)
  })
}

test "a report on any stencil agrees with a plain tiler" (
  taps: [(Offset, Offset); 3],
  beyond: Beyond,
  padding: Beyond?,
  width: Small,
  height: Small,
  seed: Int,
) {
  set_time_limit(120s)

  edge: Edge<Int> = if padding is some(kind) { edge_for(kind) } else { :clip }
  tiler = Tiler<Int> { border: Border.all(2), x_edges: edge, y_edges: edge }
  samples = [noise(10, 10, seed), noise(width, height)]
  options = Options<Int> { random_probes: 1, uneven_tilings: 1, probes_flat_grids: false, seed }
  report = examine(samples, tiler, (grid, _) => stencil(grid, taps, beyond), options)

  // The verdict is the plain tiler's, and matching edges always pass.
  is_right = (samples[..] + report.made_up).all(sample => {
    cell_by_cell(sample, tiler.border, padding, grid => stencil(grid, taps, beyond)).cells
      == stencil(sample, taps, beyond).cells
  })

  expect report.is_enough() == is_right
  if padding == beyond or (padding is none and beyond is not :wrap) { expect is_right }

  // The border is wide enough, so only the edges can be wrong, and there's a way to mend those.
  if not is_right {
    expect report.signs.has(:wrong_edges) and report.remedy is not none
  }

  expect report.trials.all(trial => trial.errors.count(:outer_edge) == trial.errors.wrong_count())

  // A recommendation holds for data and a tiling that were never tried.
  border = report.recommended else return
  expect taps.all(
    ((dx, dy)) => -border.left <= dx <= border.right and -border.up <= dy <= border.down
  )
  fresh = noise(9, 11, 77)
  expect cell_by_cell(fresh, border, padding, grid => stencil(grid, taps, beyond)).cells
    == stencil(fresh, taps, beyond).cells
}

test "the remedy for wrong padding is the stencil's own" {
  beyond: Beyond = each(:nearest, :reflect, :mirror)
  taps: [(Offset, Offset); 2] = [(-2, 0), (2, 0)]
  tiler = Tiler<Int> { border: Border { left: 2, right: 2 }, x_edges: :constant(0) }
  expect checked_report([noise(8, 2)], tiler, taps, beyond).remedy
    == Tiler { ..tiler, x_edges: edge_for(beyond) }
}

// The tile that has this position, along one axis.
fn span_at(lengths: [Int], at: Int) -> Span {
  var start = 0
  for length in lengths {
    if at < start + length { return Span { start, end: start + length } }
    start += length
  }

  panic("the tiling doesn't reach {at}")
}

// The position that fills a place in a piece, or none if it's filled with 0.
fn padded(at: Int, size: Int, edge: Edge<Int>) -> Int? {
  inside(at, size, Beyond.all.first_where(beyond => edge_for(beyond) == edge) else :zero)
}

// Whether another tile has to lend the place.
fn is_borrowed(at: Int, own: Span, size: Int, edge: Edge<Int>) -> Bool {
  (at < own.start or at >= own.end) and (0 <= at < size or edge is :wrap)
}

// What one cell comes to in any tiling, with any tiler. It cuts out the cell's piece afresh.
fn tiled_cell(
  grid: Grid<Int>,
  x: Int,
  y: Int,
  tiling: Tiling,
  tiler: Tiler<Int>,
  taps: [(Offset, Offset)],
  beyond: Beyond,
) -> Int {
  (columns, rows) = (span_at(tiling.widths, x), span_at(tiling.heights, y))
  var left = columns.start - tiler.border.left, right = columns.end + tiler.border.right
  var top = rows.start - tiler.border.up, bottom = rows.end + tiler.border.down
  if tiler.x_edges is :clip { (left, right) = (max(left, 0), min(right, grid.width)) }
  if tiler.y_edges is :clip { (top, bottom) = (max(top, 0), min(bottom, grid.height)) }

  taps.sum(((dx, dy)) => {
    // The stencil treats the piece's edge as if it were the grid's.
    column = left + (inside(x + dx - left, right - left, beyond) else return 0)
    row = top + (inside(y + dy - top, bottom - top, beyond) else return 0)
    is_corner = is_borrowed(column, columns, grid.width, tiler.x_edges)
      and is_borrowed(row, rows, grid.height, tiler.y_edges)
    if is_corner and not tiler.borrows_corners {
      return grid.at(
        column.clamp(columns.start, columns.end - 1),
        row.clamp(rows.start, rows.end - 1),
      )
    }

    source_x = padded(column, grid.width, tiler.x_edges) else return 0
    source_y = padded(row, grid.height, tiler.y_edges) else return 0
    grid.at(source_x, source_y)
  })
}

// What a cell went without, among the places that it looks at.
data Lacks {
  past_edge: Bool = false,
  across: Bool = false,
  down: Bool = false,
  corner: Bool = false,
}

fn is_across_seam(at: Int, own: Span, size: Int) -> Bool {
  if at < own.start { own.start > 0 } else { at >= own.end and own.end < size }
}

// Whether a seam keeps the place out of the piece. A tiler that clips has none past the edge.
fn is_withheld(at: Int, own: Span, before: Int, after: Int, size: Int, edge: Edge<Int>) -> Bool {
  is_across_seam(at, own, size)
    and not (own.start - before <= at < own.end + after)
    and (0 <= at < size or edge is not :clip)
}

fn lacks_of(
  grid: Grid<Int>,
  x: Int,
  y: Int,
  tiling: Tiling,
  tiler: Tiler<Int>,
  places: [(Int, Int)],
) -> Lacks {
  (columns, rows, border) = (span_at(tiling.widths, x), span_at(tiling.heights, y), tiler.border)
  var lacks = Lacks {}
  for (column, row) in places {
    if grid.get(column, row) is none { lacks.past_edge = true }
    if is_withheld(column, columns, border.left, border.right, grid.width, tiler.x_edges) {
      lacks.across = true
    }

    if is_withheld(row, rows, border.up, border.down, grid.height, tiler.y_edges) {
      lacks.down = true
    }

    is_diagonal = is_borrowed(column, columns, grid.width, tiler.x_edges)
      and is_borrowed(row, rows, grid.height, tiler.y_edges)
    meets_seam =
      is_across_seam(column, columns, grid.width) or is_across_seam(row, rows, grid.height)
    if is_diagonal and meets_seam and not tiler.borrows_corners { lacks.corner = true }
  }

  lacks
}

fn Lacks.is_at_seam(self) -> Bool { @across or @down or @corner }

// As README.md's table has it.
fn Lacks.zone(self) -> Zone {
  if @past_edge {
    return if @is_at_seam() { :seam_at_edge } else { :outer_edge }
  }

  if @corner or (@across and @down) { return :corner }
  if @is_at_seam() { :seam } else { :elsewhere }
}

// The cell's block, and the places within the box of it.
fn places_around(grid: Grid<Int>, x: Int, y: Int, block: Block, box: Border) -> List<(Int, Int)> {
  columns = span_at(Tiling.regular(grid.width, 1, block.width, 1).widths, x)
  rows = span_at(Tiling.regular(1, grid.height, 1, block.height).heights, y)
  var places = List<(Int, Int)>()
  for row in rows.start - box.up..rows.end + box.down {
    for column in columns.start - box.left..columns.end + box.right { places.push((column, row)) }
  }

  places
}

// Past a piece's edge, some stencils read cells from farther inside it, and those change with its
// size. That's the edge's doing, though a single tile may not show it.
fn reads_only_nearby(tiler: Tiler<Int>, needed: Border, beyond: Beyond) -> Bool {
  is_lent_all =
    tiler.border.covers(needed) and tiler.x_edges is not :clip and tiler.y_edges is not :clip
  is_lent_all or beyond is :nearest | :zero
}

// Examines a stencil, and compares each cell of each map with the plain tiler's.
fn checked_report(
  samples: [Grid<Int>],
  tiler: Tiler<Int>,
  taps: [(Offset, Offset)],
  beyond: Beyond,
  seed: Int = 0,
) -> Report<Int> {
  options = Options<Int> { random_probes: 1, uneven_tilings: 1, probes_flat_grids: false, seed }
  report = examine(samples, tiler, (grid, _) => stencil(grid, taps, beyond), options)

  // Some tiler always works for a stencil.
  working = report.recommended.map(border => Tiler { ..tiler, border })
    else report.remedy
    else panic("nothing passed:\n{report.summary()}")
  wraps = [tiler, working].any(each => each.x_edges is :wrap or each.y_edges is :wrap)
  is_narrow = working.block == tiler.block and not tiler.border.covers(working.border)
  tried = samples + report.made_up
  for trial in report.trials {
    sample = tried[trial.sample]
    whole = stencil(sample, taps, beyond)
    one_tile = Tiling { widths: [sample.width], heights: [sample.height] }
    for y in 0..sample.height {
      for x in 0..sample.width {
        expect tiled_cell(sample, x, y, trial.tiling, working, taps, beyond) == whole.at(x, y)

        off_by =
          (tiled_cell(sample, x, y, trial.tiling, tiler, taps, beyond) - whole.at(x, y)).abs()
        zone = trial.errors.zones.at(x, y)
        expect trial.errors.differences.at(x, y) == F64(off_by)
        if off_by == 0 {
          expect zone is none
          continue
        }

        needed = places_around(sample, x, y, tiler.block, working.border)
        near = lacks_of(sample, x, y, trial.tiling, tiler, needed).zone()
        seamless = tiled_cell(sample, x, y, one_tile, tiler, taps, beyond)

        // Unless something wraps, a cell that's right in a single tile is never marked E.
        if near == :outer_edge and seamless == whole.at(x, y) and not wraps {
          expect zone == if is_narrow { :seam_at_edge } else { :elsewhere }
          continue
        }

        expect zone == near

        // An error that's put down to the outer edge alone is just as bad with no seams at all.
        if zone == :outer_edge and reads_only_nearby(tiler, working.border, beyond) {
          expect tiled_cell(sample, x, y, trial.tiling, tiler, taps, beyond) == seamless
        }

        // Whatever reach the report went by, the cause that's known from the stencil isn't ruled
        // out.
        read = taps.map(((dx, dy)) => (x + dx, y + dy))
        lacks = lacks_of(sample, x, y, trial.tiling, tiler, read)
        if lacks.past_edge { expect zone == :outer_edge or zone == :seam_at_edge }
        if lacks.is_at_seam() { expect zone != :outer_edge }
        expect zone != :elsewhere
      }
    }
  }

  report
}

test "each map agrees with a plain tiler, whatever the border, edges and corners" (
  taps: [(Offset, Offset); 3],
  beyond: Beyond,
  sides: [Radius; 4],
  paddings: [Beyond?; 2],
  borrows_corners: Bool,
  width: Small,
  height: Small,
  seed: Int,
) {
  set_time_limit(120s)

  tiler = Tiler<Int> {
    border: Border { left: sides[0], right: sides[1], up: sides[2], down: sides[3] },
    x_edges: paddings[0].map(edge_for) else :clip,
    y_edges: paddings[1].map(edge_for) else :clip,
    borrows_corners,
  }

  _ = checked_report([noise(7, 6, seed), noise(width, height)], tiler, taps, beyond, seed)
}

type BlockLength = Int where 1 <= it <= 3
type Extra = Int where 0 <= it <= 2

test "each map agrees with a plain tiler, whatever the block" (
  taps: [(Offset, Offset); 3],
  beyond: Beyond,
  sides: [Radius; 4],
  paddings: [Beyond?; 2],
  borrows_corners: Bool,
  lengths: [BlockLength; 2],
  extra: [Extra; 2],
  seed: Int,
) {
  set_time_limit(120s)

  block = Block { width: lengths[0], height: lengths[1] }
  tiler = Tiler<Int> {
    border: Border { left: sides[0], right: sides[1], up: sides[2], down: sides[3] },
    x_edges: paddings[0].map(edge_for) else :clip,
    y_edges: paddings[1].map(edge_for) else :clip,
    borrows_corners,
    block,
  }

  // It's just large enough to test the whole blocks that cover any taps.
  (width, height) =
    (2 * 2.round_up(block.width) + 2 * block.width, 2 * 2.round_up(block.height) + 2 * block.height)
  report =
    checked_report([noise(width + extra[0], height + extra[1], seed)], tiler, taps, beyond, seed)
  if report.remedy is some(remedy) { expect remedy.block == block }
}

type Least = Int where 1 <= it <= 4

test "each map agrees with a plain tiler, whatever the smallest tile" (
  taps: [(Offset, Offset); 3],
  beyond: Beyond,
  sides: [Radius; 4],
  paddings: [Beyond?; 2],
  borrows_corners: Bool,
  least: [Least; 2],
  extra: [Extra; 2],
  seed: Int,
) {
  set_time_limit(120s)

  smallest_tile = TileSize { width: least[0], height: least[1] }
  tiler = Tiler<Int> {
    border: Border { left: sides[0], right: sides[1], up: sides[2], down: sides[3] },
    x_edges: paddings[0].map(edge_for) else :clip,
    y_edges: paddings[1].map(edge_for) else :clip,
    borrows_corners,
    smallest_tile,
  }

  // It keeps the strips apart with a border for any taps, whatever is left over.
  sample = noise(3 * least[0] + 3 + extra[0], 3 * least[1] + 3 + extra[1], seed)
  report = checked_report([sample], tiler, taps, beyond, seed)
  if report.remedy is some(remedy) { expect remedy.smallest_tile == smallest_tile }
}

test "a corner that's missed only by way of a mirrored edge is marked elsewhere" {
  // The last column reads the third from last, which is across a seam but beyond the border's 1.
  tiler = Tiler<Int> {
    border: Border { left: 1, right: 2, up: 1, down: 1 },
    borrows_corners: false,
    smallest_tile: TileSize { width: 2 },
  }

  report = checked_report([noise(9, 6, 0)], tiler, [(0, 0), (2, 1)], :mirror)
  expect report.signs == [:missing_corners]
  expect report.count(:elsewhere) > 0 and report.count(:outer_edge) == 0
}

// Generated cases might miss a zone, so these are sure to have each that a stencil can cause.
test "maps with seam, corner and edge errors agree with a plain tiler" {
  taps: [(Offset, Offset); 3] = [(-2, -1), (0, 0), (1, 2)]
  (tiler, zones): (Tiler<Int>, List<Zone>) = each(
    (Tiler { border: Border.all(1) }, [:seam, :corner, :seam_at_edge]),
    (Tiler { border: Border.all(2), borrows_corners: false }, [:corner, :seam_at_edge]),
    (
      Tiler { border: Border { up: 1, down: 2 }, y_edges: :mirror },
      [:seam, :outer_edge, :seam_at_edge],
    ),
  )

  report = checked_report([noise(9, 8)], tiler, taps, :nearest)
  expect Zone.all.filter(zone => report.count(zone) > 0) == zones
}
