import ./rates { flat_line, poor_curve, sound_curve, verdict_on }

test "a leak is a loss of over 10, and over its margin, and is poor if it's only the first" {
  expect verdict_on(CurveRate { ..sound_curve, loss: 10.0 }).flags() == []
  expect verdict_on(CurveRate { ..sound_curve, loss: 10.001 }).flags() == [:leak]
  expect verdict_on(CurveRate { ..sound_curve, loss: 30.0, loss_margin: 30.0 }).flags() == [:poor]
  expect verdict_on(CurveRate { ..sound_curve, loss: 30.0, loss_margin: 29.999 }).flags() == [:leak]
  expect verdict_on(CurveRate { ..sound_curve, loss: 10.0, loss_margin: 30.0 }).flags() == []
}

test "a fit is poor once its error is 3% of the flux, its doubt 5% or its margin 9%, for uptake too" {
  flux = each(100.0, -100.0)
  expect verdict_on(CurveRate { ..sound_curve, flux, flux_error: 2.999 }).flags() == []
  expect verdict_on(CurveRate { ..sound_curve, flux, flux_error: 3.0 }).flags() == [:poor]
  expect verdict_on(CurveRate { ..sound_curve, flux, flux_doubt: 4.999 }).flags() == []
  expect verdict_on(CurveRate { ..sound_curve, flux, flux_doubt: 5.0 }).flags() == [:poor]
  expect verdict_on(CurveRate { ..sound_curve, flux, flux_margin: 8.999 }).flags() == []
  expect verdict_on(CurveRate { ..sound_curve, flux, flux_margin: 9.0 }).flags() == [:poor]
}

test "a chamber has run out of CO2 once a reading is under 10 ppm" {
  expect verdict_on(CurveRate { ..sound_curve, loss: 30.0, lowest_ppm: 10.0 }).flags() == [:leak]
  expect verdict_on(CurveRate { ..sound_curve, loss: 30.0, lowest_ppm: 9.999 }).flags() == [:poor]
}

test "a rate of zero, or one that isn't a number, is poor" {
  expect verdict_on(CurveRate { ..sound_curve, flux: each(0.0, F64.nan()) }).flags() == [:poor]
  expect verdict_on(CurveRate { ..sound_curve, flux_error: F64.nan() }).flags() == [:poor]
}

test "a line is faint just inside each of its limits, and poor past it" {
  sign = each(1.0, -1.0)
  (inside, past) = each(
    (LineRate { ..flat_line, flux: sign * 0.999 }, LineRate { ..flat_line, flux: sign }),
    (LineRate { ..flat_line, flux_error: 0.00999 }, LineRate { ..flat_line, flux_error: 0.01 }),
    (LineRate { ..flat_line, scatter_ppm: 0.299 }, LineRate { ..flat_line, scatter_ppm: 0.3 }),
    (
      LineRate { ..flat_line, start_ppm: 420.0 + sign * 0.299 },
      LineRate { ..flat_line, start_ppm: 420.0 + sign * 0.301 },
    ),
    (LineRate { ..flat_line, worst_miss: 0.099 }, LineRate { ..flat_line, worst_miss: 0.1 }),
    (flat_line, LineRate { ..flat_line, flux: F64.nan() }),
  )
  expect verdict_on(poor_curve, inside).flags() == [:faint]
  expect verdict_on(poor_curve, past).flags() == [:poor]
}

test "only a rate that would be poor alone can be faint" {
  expect verdict_on(sound_curve, flat_line).flags() == []
  expect verdict_on(CurveRate { ..sound_curve, loss: 30.0 }, flat_line).flags() == [:leak]
  expect verdict_on(CurveRate { ..poor_curve, loss: 30.0 }, flat_line).flags() == [:leak, :poor]
}
