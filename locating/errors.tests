test "the ceiling has the tables' chi-squared for the setting, and their F for any excess" {
  expect misfit_ceiling(0.0, each(4, 40), 0.1).is_near(0.01 * 5.991, 1e-5)
  expect misfit_ceiling(0.1, 14, 0.1).is_near(0.1 + 0.01 * 5.991, 1e-5)
  expect misfit_ceiling(10.0, 14, 0.001).is_near(10.0 + 2.0 * 4.103, 0.001)
  expect misfit_ceiling(2.0, 6, 0.001).is_near(2.0 + 2.0 * 19.0, 0.001)
}

test "residuals widen the errors even with no picks to spare" {
  expect misfit_ceiling(1.0, 4, 0.1) - 1.0 > misfit_ceiling(0.0, 4, 0.1)
}
