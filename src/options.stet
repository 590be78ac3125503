import ./cell { Tolerance }

pub data Options<T: Copy + Owned> {
  // The largest difference that counts as a match, both for errors and for influence.
  tolerance: Tolerance = 0.0,
  // How many random, uneven tilings each sample gets, besides the regular ones.
  uneven_tilings: Size = 4,
  // How many random cells of each sample are disturbed, besides its corners, the middles of its
  // edges and its center. With at least as many as a sample has cells, all of them are.
  random_probes: Size = 24,
  // Whether cells are also disturbed on flat grids, where a busy sample can't drown them out. Turn
  // it off if the operation can't take a grid whose cells are all the same.
  probes_flat_grids: Bool = true,
  // Values to disturb cells with, besides a few from the samples, such as a marker for missing
  // data.
  extra_values: List<T> = [],
  // Whether a sample is made up for each size of sample that has a blank edge. It's a random mix of
  // the values that cells are disturbed with, so turn this off if the operation can't take that.
  makes_up_samples: Bool = true,
  seed: Int = 0,
}
