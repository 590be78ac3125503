// Tilers, and ways to call `examine`, that the tests share.
import seams {
  Axis, Block, Border, Edge, Grid, Length, Options, Place, Report, TileSize, Tiler, examine,
}

// A tiler that's the same on every side and along both axes.
pub fn tiler_of(border: Size, block: Length = 1, smallest: Length = 1) -> Tiler<Int> {
  Tiler {
    border: Border.all(border),
    block: Block { width: block, height: block },
    smallest_tile: TileSize { width: smallest, height: smallest },
  }
}

// The edges that generated tests choose from.
pub type Padding = clip | reflect | wrap | zero

pub fn Padding.edge(self) -> Edge<Int> {
  match self {
    :clip => :clip
    :reflect => :reflect
    :wrap => :wrap
    :zero => :constant(0)
  }
}

pub data TooThin { width: Int, height: Int }

pub fn check_size(piece: Grid<Int>, least: TileSize) {
  if piece.width < least.width or piece.height < least.height {
    fail TooThin { width: piece.width, height: piece.height }
  }
}

pub data Misaligned { place: Place, width: Int, height: Int }

// Fails unless the piece is on the tiler's blocks. That's promised only for a border of whole
// blocks, and the size only along an axis where the sample is whole blocks.
fn check_alignment(piece: Grid<Int>, place: Place, sample: Grid<Int>, tiler: Tiler<Int>) {
  Block { width, height } = tiler.block
  Border { left, right, up, down } = tiler.border
  is_promised = left % width == 0 and right % width == 0 and up % height == 0 and down % height == 0
  is_aligned = place.x % width == 0
    and place.y % height == 0
    and (piece.width % width == 0 or sample.width % width != 0)
    and (piece.height % height == 0 or sample.height % height != 0)
  if is_promised and not is_aligned {
    fail Misaligned { place, width: piece.width, height: piece.height }
  }
}

// Examines an operation that fails on any piece that's under the smallest tile or off the blocks.
pub fn examined(
  samples: [Grid<Int>],
  tiler: Tiler<Int>,
  operation: fn(Grid<Int>) -> Grid<Int>,
  options: Options<Int> = Options {},
) -> Report<Int> {
  examine(samples, tiler, (piece, place) => {
    sample = samples.first_where(
      grid => grid.width == place.grid_width and grid.height == place.grid_height
    ) else panic("no sample has the size in {place}")
    check_size(piece, tiler.smallest_tile)
    check_alignment(piece, place, sample, tiler)
    operation(piece)
  }, options)
}

// The border that the call is refused for, or none if it gives a report.
pub fn refused_border(
  samples: [Grid<Int>],
  tiler: Tiler<Int>,
  operation: fn(Grid<Int>) -> Grid<Int>,
  options: Options<Int> = Options {},
) -> Border? {
  _ = examined(samples, tiler, operation, options) catch :untested_border(border) { return border }
  none
}

// The axis and the period of each sign of position dependence.
pub fn periods(report: Report<Int>) -> List<(Axis, Size?)> {
  report.signs.filter_map(sign => if sign is :position_dependence(shift) {
    (shift.axis, shift.period)
  } else {
    none
  })
}
