const short_tube = Chamber { name: "a", tube_m: 2 }

fn ramp(count: Size) -> List<F64> { List.filled_by(count, at => F64(at) - F64(count - 1) / 2.0) }

// The gusts around a straight line through this many readings, all of which are this far from it.
fn gusts_of(count: Size, scatter: F64) -> Gusts {
  residuals = Residuals { values: List.filled(count, scatter), fitted_count: 2 }
  Gusts(short_tube, List.filled_by(count, at => 13 + at), [ramp(count)], residuals)
}

test "gusts move a long run of readings by their whole size, and a lone reading by less" {
  long_run = gusts_of(1_000, 0.0).lingering
  expect long_run.variance_along(ramp(1_000)).is_near(1.0, 0.01)

  // The analyzer keeps two thirds of its air each second, which leaves a fifth of the variance.
  lone = Lingering { ..long_run, times: [13, 200] }
  expect lone.variance_along([-1.0, 1.0]).is_near(0.2, 0.01)
}

test "the fewer the readings, the more wind calm ones could hide" {
  expect gusts_of(10, 0.2).highest_variance > 1.0
  expect 0.03 < gusts_of(100, 0.2).highest_variance < 0.1
  expect gusts_of(3_000, 0.2).highest_variance < 0.01
}

test "readings that are calmer than the analyzer itself rule out no more wind" {
  expect gusts_of(12, 0.0).highest_variance == gusts_of(12, 0.15).highest_variance
}
