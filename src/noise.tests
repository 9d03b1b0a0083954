const short_tube = Chamber { name: "a", tube_m: 2 }

fn times_from(first: Int, count: Size) -> List<Int> { List.filled_by(count, at => first + at) }

fn ramp(count: Size) -> List<F64> { List.filled_by(count, at => F64(at) - F64(count - 1) / 2.0) }

// The noise of a straight line through this many readings, all of which are this far from it.
fn noise_of(count: Size, scatter: F64) -> Noise {
  Noise(short_tube, times_from(13, count), [ramp(count)], List.filled(count, scatter))
}

test "gusts move a long run of readings by their whole size, and a lone reading by less" {
  expect noise_of(1_000, 0.0).gust_variance(ramp(1_000)).is_near(1.0, 0.01)

  // The analyzer keeps two thirds of its air each second, which leaves a fifth of the variance.
  lone = Noise { ..noise_of(10, 0.0), times: [13, 200] }
  expect lone.gust_variance([-1.0, 1.0]).is_near(0.2, 0.01)
}

test "the fewer the readings, the more wind calm ones could hide" {
  expect noise_of(10, 0.2).strongest_wind > 1.0
  expect 0.03 < noise_of(100, 0.2).strongest_wind < 0.1
  expect noise_of(3_000, 0.2).strongest_wind < 0.01
}

test "readings that are calmer than the analyzer itself rule out no more wind" {
  expect noise_of(12, 0.0).strongest_wind == noise_of(12, 0.15).strongest_wind
}

test "a shape that the readings don't have can't be bounded" {
  flat = List.filled(10, 0.0)
  expect noise_of(10, 0.2).margin(flat) == F64.infinity()
  expect Noise(short_tube, times_from(13, 10), [flat], flat).margin(ramp(10)) == F64.infinity()
}

test "the scatter allows for the three numbers that were fitted" {
  residuals = [1.0, -1.0, 1.0, -1.0, 1.0, -1.0, 1.0, -1.0, 1.0, -1.0]
  bow = ramp(10).map(x => x * x - 8.25)
  expect Noise(short_tube, times_from(13, 10), [ramp(10), bow], residuals).residual_variance
    == 10.0 / 7.0
}
