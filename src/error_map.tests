import ./block { Block }
import ./border { Border }
import ./examples { add_stripes, box_sum, noise }
import ./tiler { Tiler, run_tiled }
import ./zoning { ZoneBasis, zoning_for }

// Zones go by the reach alone, as if every cell of the sample were wrong with no seams too.
fn by_reach<T: Cell>(sample: Grid<T>, tiler: Tiler<T>, reach: Border) -> Zoning {
  zoning_for(tiler, ZoneBasis { reach }, Grid.filled(sample.width, sample.height, false))
}

// Cuts an 8 x 8 sample in four, for an operation that looks one cell in each direction.
fn quartered(tiler: Tiler<Int>, operation: fn(Grid<Int>) -> Grid<Int>) -> ErrorMap {
  sample = noise(8, 8)
  tiling = Tiling.regular(8, 8, 4, 4)
  tiled = run_tiled(sample, tiling, tiler, (piece, _) => operation(piece))
  map_errors(operation(sample), tiled, tiling, by_reach(sample, tiler, Border.all(1)), 0.0)
}

fn blur(grid: Grid<Int>) -> Grid<Int> { box_sum(grid, Border.all(1)) }

test "a border that's wide enough leaves no errors" {
  expect quartered(Tiler { border: Border.all(1) }, blur).wrong_count() == 0
}

test "a narrow border shows as seams and corners" {
  errors = quartered(Tiler { border: Border {} }, blur)
  expect errors.picture() == """
    ...**...
    ...##...
    ...##...
    *##++##*
    *##++##*
    ...##...
    ...##...
    ...**...
    """
  expect Zone.all.map(zone => errors.count(zone)) == [16, 4, 0, 8, 0]
}

test "wrong padding shows only at the outer edge, even where a seam meets it" {
  errors = quartered(Tiler { border: Border.all(1), y_edges: :constant(0) }, blur)
  expect errors.picture() == "EEEEEEEE\n{"........\n".repeat(6)}EEEEEEEE"
}

test "corners that aren't borrowed show only where seams cross" {
  errors = quartered(Tiler { border: Border.all(1), borrows_corners: false }, blur)
  expect errors.count(:corner) == 4 and errors.wrong_count() == 4
}

test "an error that's near nothing is blamed on neither" {
  errors = quartered(Tiler { border: Border.all(1) }, grid => add_stripes(grid))
  expect errors.picture() == "....EEEE\n{"....???E\n".repeat(6)}....EEEE"
}

test "a cell is wrong if it's off by more than the tolerance, or is NaN" {
  whole = Grid<F64>.filled(4, 1, 1.0)
  tiled = Grid<F64>.of_cells(4, 1, [1.5, 2.0, 0.0 / 0.0, 4.0]) else panic("it has four cells")
  zoning = by_reach(whole, Tiler<F64> { border: Border {} }, Border { right: 2 })
  errors = map_errors(whole, tiled, Tiling.regular(4, 1, 4, 1), zoning, 0.5)
  expect errors.picture() == ".?EE"
  expect errors.differences.cells == [0.5, 1.0, F64.infinity(), 3.0]
  expect errors.worst(:elsewhere) == 1.0 and errors.worst(:outer_edge) == F64.infinity()
  expect errors.worst(:seam) is none
}

test "what a cell needs counts from its block's edges, and the last block may be cut short" {
  (whole, tiled) = (Grid<Int>.filled(19, 1, 0), Grid<Int>.filled(19, 1, 1))
  (reach, picture) = each(
    (Border {}, "???????????????????"),
    (Border { left: 1 }, "EEEE????####???????"),
    (Border { right: 3 }, "????####????????EEE"),
    (Border { right: 4 }, "????####????EEEEEEE"),
  )

  zoning = by_reach(whole, Tiler<Int> { border: Border {}, block: Block { width: 4 } }, reach)
  tiling = Tiling { widths: [8, 11], heights: [1] }
  expect map_errors(whole, tiled, tiling, zoning, 0.0).picture() == picture
}

test "a cell that's right with no seams is at the outer edge alone only if something wraps" {
  (is_wrapping, needs_wider_border, picture) =
    each((false, false, "E???"), (false, true, "E*??"), (true, false, "EE??"), (true, true, "EE??"))
  (whole, tiled) = (Grid<Int>.filled(4, 1, 0), Grid<Int>.filled(4, 1, 1))
  basis = ZoneBasis { reach: Border { left: 2 }, is_wrapping, needs_wider_border }
  right_uncut = Grid<Bool>.filled_by(4, 1, (x, _) => x > 0)
  zoning = zoning_for(Tiler<Int> { border: Border {} }, basis, right_uncut)
  expect map_errors(whole, tiled, Tiling.uncut(4, 1), zoning, 0.0).picture() == picture
}
