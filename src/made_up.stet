// Makes up samples that are busy right up to their edges, where the user's aren't. On a blank edge,
// wrong padding can give the right result.
import random
import ./cell { Cell, differs }
import ./grid { Grid }
import ./options { Options }
import ./palette { palette_for }

// The samples that are tried. The user's come first, and the rest are made up.
pub data Samples<T: Cell> { all: List<Grid<T>>, given_count: Size }
  where 0 < given_count <= all.size

pub fn Samples.given(self) -> [Grid<T>] { @all[..@given_count] }

pub fn Samples.made_up(self) -> [Grid<T>] { @all[@given_count..] }

// The user's samples, and then a made-up one for each size of sample that has a blank edge.
pub fn with_made_up<T: Cell>(samples: [Grid<T>], options: Options<T>) -> Samples<T> {
  require not samples.is_empty()

  claim result.given_count == samples.size and identical(result.given(), samples)
  claim is_one_for_each_size(result.made_up(), samples, options)

  Samples { all: samples + made_up_for(samples, options), given_count: samples.size }
}

fn made_up_for<T: Cell>(samples: [Grid<T>], options: Options<T>) -> List<Grid<T>> {
  claim is_one_for_each_size(result, samples, options)

  if not options.makes_up_samples or not samples.any(has_blank_edge) { return [] }

  values = palette_for(samples, options).values
  var rng = random.stream(options.seed, 1), made_up = List<Grid<T>>()
  for done, sample in samples {
    invariant is_one_for_each_size(made_up, samples[..done], options)

    is_new_size =
      not made_up.any(grid => grid.width == sample.width and grid.height == sample.height)
    if is_new_size and has_blank_edge(sample) { made_up.push(make_up(sample, values, edit rng)) }
  }

  made_up
}

// Whether there's just one for each size of sample that has a blank edge, or none if the option is
// off.
pub spec fn is_one_for_each_size<T: Cell>(
  made_up: [Grid<T>],
  samples: [Grid<T>],
  options: Options<T>,
) -> Bool {
  is_each_wanted = every grid in made_up {
    options.makes_up_samples and any sample in samples {
      has_blank_edge(sample) and grid.has_size(sample.width, sample.height)
    }
  }

  is_none_missing = every sample in samples {
    if options.makes_up_samples and has_blank_edge(sample) {
      any grid in made_up { grid.has_size(sample.width, sample.height) }
    }
  }

  is_none_repeated = every j in 0..made_up.size {
    every i in 0..j { not made_up[i].has_size(made_up[j].width, made_up[j].height) }
  }

  is_each_wanted and is_none_missing and is_none_repeated
}

// Whether an outermost row or column holds one value throughout, even if it's a single cell.
fn has_blank_edge<T: Cell>(grid: Grid<T>) -> Bool {
  is_blank_row(grid, 0)
    or is_blank_row(grid, grid.height - 1)
    or is_blank_column(grid, 0)
    or is_blank_column(grid, grid.width - 1)
}

fn is_blank_row<T: Cell>(grid: Grid<T>, y: Int) -> Bool {
  require 0 <= y < grid.height

  every x in 1..grid.width { not differs(grid.at(x, y), grid.at(0, y), 0.0) }
}

fn is_blank_column<T: Cell>(grid: Grid<T>, x: Int) -> Bool {
  require 0 <= x < grid.width

  every y in 1..grid.height { not differs(grid.at(x, y), grid.at(x, 0), 0.0) }
}

// An even mix of the values, of the sample's size.
fn make_up<T: Cell>(sample: Grid<T>, values: [T], edit rng: random.Rng) -> Grid<T> {
  claim result.width == sample.width and result.height == sample.height

  var cells = List.filled_by(sample.cells.size, at => values[at % values.size])
  rng.shuffle(edit cells)

  // Left to chance, a signal's ends would often match the sample's, or each other, and hide the
  // same padding again.
  last = cells.size - 1
  cells[0] = choose_unlike([sample.cells[0]], values, edit rng)
  if last > 0 {
    cells[last] = choose_unlike([cells[0], sample.cells[last]], values, edit rng)
  }

  Grid.of_cells(sample.width, sample.height, cells) else panic("it has the sample's size")
}

// Avoids each of the others in turn, as long as that leaves a choice.
fn choose_unlike<T: Cell>(others: [T], values: [T], edit rng: random.Rng) -> T {
  var choices = copy values
  for other in others {
    rest = choices.filter(value => differs(value, other, 0.0))
    if not rest.is_empty() { choices = rest }
  }

  choices[rng.below(choices.size)]
}
