// Made-up rates, for tests that need a result with exact numbers.
import ./outcome { LineRate, Outcome, CurveRate }

pub const sound_curve = CurveRate {
  flux: 100.0,
  flux_error: 0.0,
  flux_doubt: 0.0,
  flux_margin: 0.0,
  loss: 2.0,
  loss_margin: 0.0,
  r_squared: 1.0,
  lowest_ppm: 420.0,
}

pub const poor_curve = CurveRate { ..sound_curve, flux_error: 50.0 }

pub const flat_line = LineRate {
  flux: 0.0,
  flux_error: 0.0,
  worst_miss: 0.0,
  r_squared: 0.0,
  scatter_ppm: 0.2,
  start_ppm: 420.0,
  chamber_height_cm: 100.0,
}

pub fn outcome_of(curve: CurveRate?, line: LineRate? = none, shut_at: Int = 0) -> Outcome {
  Outcome { id: 1, chamber: 0, shut_at, opened_at: shut_at + 120, sample_count: 98, curve, line }
}
