// Turns a complete closure into its result: it fits the samples, converts what it finds to
// fluxes, and has those judged.
import ./calibration
import ./feed { Second }
import ./fit { Curve, Line, Point }
import ./sampler { is_clean, Closure, ClosureId }
import ./site { ChamberIndex, Site }
import ./verdict { judge, CurveRate, LineRate, Verdict }

pub data Outcome {
  id: ClosureId,
  chamber: ChamberIndex,
  shut_at: Int,
  opened_at: Int,
  sample_count: Size,
  verdict: Verdict,
}

pub fn assess(closure: Closure, site: Site, history: ProofOnly<List<Second>>) -> Outcome {
  // No sample from before the previous chamber's air had cleared enters a fit.
  proved require closure.chamber < site.chambers.size
    and is_clean(closure, site.chambers[closure.chamber], history)

  claim result.id == closure.id and result.chamber == closure.chamber
  claim result.shut_at == closure.shut_at and result.opened_at == closure.opens_at
  claim result.sample_count == closure.samples.size
  claim (result.verdict is :few) == (closure.samples.size < 10)

  // The result holds the verdict that was reached for its own chamber.
  claim any judge(_, judged_chamber, _) returned judged {
    judged_chamber == site.chambers[closure.chamber] and identical(result.verdict, judged)
  }

  // The fit gets a point for each of the closure's samples, and no others.
  claim before fit.fit_curve(fitted, _) {
    fitted.size == closure.samples.size and every at, sample in closure.samples {
      identical(fitted[at].ppm, F64(sample.ppb) / 1_000.0)
    }
  }

  // Every rate that would be poor alone gets a second chance, from the same points.
  claim (fit.fit_line called) == (result.verdict is :poor(_) | :faint(_))
  claim before fit.fit_line(fitted, _) { fit.fit_curve(fitted, _) returned _ }

  chamber = site.chambers[closure.chamber]

  // Each reading is moved back to the time when the chamber held that air.
  first_arrival = closure.shut_at + chamber.delay() + calibration.analyzer_lag
  points = closure.samples.map(sample => Point {
    seconds: sample.at - first_arrival,
    ppm: F64(sample.ppb) / 1_000.0,
  })

  rise_per_flux = site.rise_per_flux(chamber)
  curve = fit.fit_curve(points, chamber).map(found => to_curve_rate(found, points, rise_per_flux))
  Outcome {
    id: closure.id,
    chamber: closure.chamber,
    shut_at: closure.shut_at,
    opened_at: closure.opens_at,
    sample_count: points.size,
    verdict: judge(
      curve,
      chamber,
      () => to_line_rate(fit.fit_line(points, chamber), points, rise_per_flux),
    ),
  }
}

fn to_curve_rate(found: Curve, points: [Point], rise_per_flux: F64) -> CurveRate {
  CurveRate {
    flux: found.slope / rise_per_flux,
    flux_error: found.slope_error / rise_per_flux,
    flux_doubt: found.slope_doubt(points, calibration.outdoor_ppm) / rise_per_flux,
    flux_margin: found.slope_margin / rise_per_flux,
    loss: found.loss * 60.0 * 100.0,
    loss_margin: found.loss_margin * 60.0 * 100.0,
    r_squared: found.r_squared,
    lowest_ppm: points.map(point => point.ppm).min() else panic("a fit has points"),
  }
}

fn to_line_rate(found: Line, points: [Point], rise_per_flux: F64) -> LineRate {
  LineRate {
    flux: found.slope / rise_per_flux,
    flux_error: found.slope_error / rise_per_flux,
    worst_miss: found.worst_miss(points, calibration.soil_exchange) / rise_per_flux,
    r_squared: found.r_squared,
    scatter_ppm: found.scatter,
    start_ppm: found.start,
  }
}
