test "the scatter allows for the three numbers that were fitted" {
  values: List<F64> = [1.0, -1.0, 1.0, -1.0, 1.0, -1.0, 1.0, -1.0, 1.0, -1.0]
  expect Residuals { values, fitted_count: 3 }.effective_variance() == 10.0 / 7.0
}
