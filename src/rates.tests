// Made-up rates, for tests that need a result with exact numbers.
import ./site { Chamber }
import ./verdict { judge, CurveRate, LineRate, Verdict }

pub const sound_curve = CurveRate {
  flux: 100.0,
  flux_error: 0.0,
  flux_doubt: 0.0,
  flux_margin: 0.0,
  loss: 2.0,
  loss_margin: 0.0,
  r_squared: 1.0,
  lowest_ppm: 420.0,
}

pub const poor_curve = CurveRate { ..sound_curve, flux_error: 50.0 }

pub const flat_line = LineRate {
  flux: 0.0,
  flux_error: 0.0,
  worst_miss: 0.0,
  r_squared: 0.0,
  scatter_ppm: 0.2,
  start_ppm: 420.0,
}

const scattered_line = LineRate { ..flat_line, scatter_ppm: 5.0 }

// The tallest chamber whose faint rates have to be close.
pub const meter_tall = Chamber {
  name: "a",
  tube_m: 2,
  volume_ml: 10_000,
  area_cm2: 100,
  lid_limit_s: 3_600,
}

pub fn verdict_on(curve: CurveRate?, line: LineRate = scattered_line) -> Verdict {
  judge(curve, meter_tall, () => line)
}
