import ./bench { prepare }
import ./examples { box_sum, cross_sum, noise, subtract_from_max }
import ./grid { Grid }
import ./options { Options }
import ./sample_size { widest_testable }
import ./zoning { ZoneBasis }

type Radius = Int where 0 <= it <= 3

// Searches as if no disturbance had shown anything, so only the tilings can.
fn recommend_blind(
  samples: [Grid<Int>],
  guess: Border,
  operation: fn(Grid<Int>) -> Grid<Int>,
) -> Border? {
  bench = prepare(samples, Options<Int> { uneven_tilings: 1 }, (grid, _) => operation(grid))
  setup = Setup { survey: Survey.new(), bench, limit: widest_testable(samples) }
  recommend(setup, Tiler<Int> { border: guess }, (grid, _) => operation(grid))?.border
}

test "the tilings alone find each side's width, from any guess" (
  sides: [Radius; 4],
  guess: Radius,
) {
  box = Border { left: sides[0], right: sides[1], up: sides[2], down: sides[3] }
  expect recommend_blind([noise(9, 8)], Border.all(guess), grid => box_sum(grid, box)) == box
}

test "a border has to pass on every sample" {
  flat = Grid<Int>.filled(8, 8, 1)
  expect recommend_blind([flat], Border {}, cross_sum) == Border {}
  expect recommend_blind([flat, noise(8, 8), flat], Border {}, cross_sum) == Border.all(1)
}

test "a border that shows each tile the whole sample isn't recommended" {
  expect recommend_blind([noise(each(2..10), 8)], Border.all(50), subtract_from_max) is none
}

test "a border passes exactly when its trials have no errors" (
  sides: [Radius; 4],
  is_padded: Bool,
) {
  border = Border { left: sides[0], right: sides[1], up: sides[2], down: sides[3] }
  tiler = Tiler<Int> { border, x_edges: if is_padded { :constant(0) } else { :clip } }
  bench = prepare([noise(2, 1), noise(7, 6)], Options<Int> {}, (grid, _) => cross_sum(grid))
  trials = bench.trials(tiler, ZoneBasis { reach: Border.all(1) }, (grid, _) => cross_sum(grid))
  passes = bench.attempt(tiler, (grid, _) => cross_sum(grid)) is not none
  expect passes == trials.all(trial => trial.errors.wrong_count() == 0)
  expect passes == (border.covers(Border.all(1)) and not is_padded)
}
