test "missing data doesn't crowd out the extremes" {
  sample =
    Grid<F64>.of_cells(6, 1, [0.0 / 0.0, 4.0, 5.0, -9.0, 6.0, 30.0]) else panic("it has six cells")
  values = contrasting_values([sample])
  expect values.has(-9.0) and values.has(30.0) and values.any(value => value.is_nan())
}
