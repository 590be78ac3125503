// Chooses the values that disturbances, flat grids and made-up samples are made of.
import ./cell { Cell, distance }
import ./grid { Grid }
import ./options { Options }

// That's enough for both extremes, a value between them and a marker such as NaN.
const values_from_samples = 4

pub data Palette<T: Cell> {
  // What fills the flat grids.
  backgrounds: List<T>,
  // What's put in a disturbed cell, and what a made-up sample is a mix of.
  values: List<T>,
}

pub fn palette_for<T: Cell>(samples: [Grid<T>], options: Options<T>) -> Palette<T> {
  require not samples.is_empty()

  backgrounds = contrasting_values(samples)
  Palette { backgrounds, values: backgrounds + options.extra_values }
}

// Picks values that are as far from each other as it can. They come from the samples, since the
// operation may not accept others.
fn contrasting_values<T: Cell>(samples: [Grid<T>]) -> List<T> {
  require not samples.is_empty()

  first = samples[0].at(0, 0)
  var values: List<T> = [farthest_from([first], samples) else first]
  for _ in 1..values_from_samples {
    next = farthest_from(values, samples) else break
    values.push(next)
  }

  values
}

// Returns none if every cell is one of the values.
fn farthest_from<T: Cell>(values: [T], samples: [Grid<T>]) -> T? {
  var farthest: T? = none, widest_gap = 0.0
  for sample in samples {
    for cell in sample.cells {
      var gap = F64.infinity()
      for value in values { gap = min(gap, distance(cell, value)) }
      if gap > widest_gap { (farthest, widest_gap) = (cell, gap) }
    }
  }

  farthest
}
