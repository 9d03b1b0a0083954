import ./series { centered }

test "a shape that the readings don't have can't be bounded" {
  chamber = Chamber { name: "a", tube_m: 2 }
  times = List.filled_by(10, at => 13 + at)
  (ramp, flat) = (centered(times.map(time => F64(time))), List.filled(10, 0.0))

  scattered = Residuals { values: List.filled(10, 0.2), fitted_count: 2 }
  expect Noise(chamber, times, [ramp], scattered).margin(flat) == F64.infinity()
  exact = Residuals { values: flat, fitted_count: 2 }
  expect Noise(chamber, times, [flat], exact).margin(ramp) == F64.infinity()
}
