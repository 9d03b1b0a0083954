// Turns a complete closure into its result: a rate of emission, and what's doubtful about it.
import ./calibration
import ./feed { Second }
import ./fit { Curve, Line, Point }
import ./sampler { is_clean, Closure, ClosureId }
import ./site { Chamber, ChamberIndex, Site }

// In percent of the chamber's air per minute. The soil alone accounts for about 2.
const max_tight_loss = 10.0

// The largest standard error that a good fit may have, as a share of its flux.
const max_relative_error = 0.03

// The same for its doubt, which shows the errors that leave no scatter.
const max_relative_doubt = 0.05

// The same for its margin. A rate that's off by less than this share of itself is within 10% of the
// true flux.
const max_relative_margin = 0.09

// A chamber with a reading below this may have run out of CO2. Its fall then stops dead, which the
// fit would take for a leak.
const empty_ppm = 10.0

// A faint rate's size, its standard error, its scatter and how far from outdoor air its line begins
// all have to be under these.
const max_faint_flux = 1.0
const max_faint_error = 0.01
const max_faint_scatter_ppm = 0.3
const max_faint_offset_ppm = 0.3

// In a tight chamber up to this tall, a faint rate has to be this close to the true flux. The
// limits above aren't enough for that, since the soil's own loss flattens a long closure's line,
// and gusts can tilt one that was seen in part.
const max_promised_height_cm = 100.0
const max_faint_miss = 0.1

pub type Flag =
  | few    // There were too few samples to fit.
  | leak   // The rise leveled off faster than the soil can explain.
  | poor   // The samples don't pin the rate down, or can't tell whether there's a leak.
  | faint  // The rise is too small for a curve, but a straight line fits it well.

// A flux is in µmol per m² per second, and a loss in percent of the chamber's air per minute.
pub data CurveRate {
  flux: F64,
  flux_error: F64,
  flux_doubt: F64,   // How far off it may be because the curve has the wrong start or shape.
  flux_margin: F64,  // How far off it may be because of gusts that the readings could be hiding.
  loss: F64,
  loss_margin: F64,
  r_squared: F64,
  lowest_ppm: F64,  // Of the readings that it was fitted to.
}

// The rate by a straight line through the same readings.
pub data LineRate {
  flux: F64,
  flux_error: F64,
  worst_miss: F64,  // In a tight chamber, from the soil's own loss and the margin together.
  r_squared: F64,
  scatter_ppm: F64,
  start_ppm: F64,
  chamber_height_cm: F64,
}

pub data Outcome {
  id: ClosureId,
  chamber: ChamberIndex,
  shut_at: Int,
  opened_at: Int,
  sample_count: Size,
  curve: CurveRate?,
  line: LineRate? = none,  // It's only fitted if `curve` is poor, and has no other flag.
}

pub fn assess(closure: Closure, site: Site, history: ProofOnly<List<Second>>) -> Outcome {
  // No sample from before the previous chamber's air had cleared enters a fit.
  proved require closure.chamber < site.chambers.size
    and is_clean(closure, site.chambers[closure.chamber], history)

  claim result.id == closure.id and result.chamber == closure.chamber
  claim result.shut_at == closure.shut_at and result.opened_at == closure.opens_at
  claim result.sample_count == closure.samples.size
  claim (result.curve is none) == (closure.samples.size < 10)

  // The fit gets a point for each of the closure's samples, and no others.
  claim before fit.fit_curve(fitted, _) {
    fitted.size == closure.samples.size and every at, sample in closure.samples {
      identical(fitted[at].ppm, F64(sample.ppb) / 1_000.0)
    }
  }

  // Every rate that would be poor alone gets a second chance, from the same points.
  claim (result.line is not none) == (result.curve is some(curve) and curve.is_only_poor())
  claim before fit.fit_line(fitted, _) { fit.fit_curve(fitted, _) returned _ }

  chamber = site.chambers[closure.chamber]

  // Each reading is moved back to the time when the chamber held that air.
  first_arrival = closure.shut_at + chamber.delay() + calibration.analyzer_lag
  points = closure.samples.map(sample => Point {
    seconds: F64(sample.at - first_arrival),
    ppm: F64(sample.ppb) / 1_000.0,
  })

  curve = fit.fit_curve(points, chamber)
    .map(found => to_curve_rate(found, points, site.rise_per_flux(chamber)))
  line: LineRate? = if curve is some(rate) and rate.is_only_poor() {
    to_line_rate(fit.fit_line(points, chamber), points, site, chamber)
  } else {
    none
  }

  Outcome {
    id: closure.id,
    chamber: closure.chamber,
    shut_at: closure.shut_at,
    opened_at: closure.opens_at,
    sample_count: points.size,
    curve,
    line,
  }
}

fn to_curve_rate(found: Curve, points: [Point], rise_per_flux: F64) -> CurveRate {
  CurveRate {
    flux: found.slope / rise_per_flux,
    flux_error: found.slope_error / rise_per_flux,
    flux_doubt: found.slope_doubt(points, calibration.outdoor_ppm) / rise_per_flux,
    flux_margin: found.slope_margin / rise_per_flux,
    loss: found.loss * 60.0 * 100.0,
    loss_margin: found.loss_margin * 60.0 * 100.0,
    r_squared: found.r_squared,
    lowest_ppm: points.map(point => point.ppm).min() else panic("a fit has points"),
  }
}

fn to_line_rate(found: Line, points: [Point], site: Site, chamber: Chamber) -> LineRate {
  rise_per_flux = site.rise_per_flux(chamber)
  LineRate {
    flux: found.slope / rise_per_flux,
    flux_error: found.slope_error / rise_per_flux,
    worst_miss: found.worst_miss(points, calibration.soil_exchange) / rise_per_flux,
    r_squared: found.r_squared,
    scatter_ppm: found.scatter,
    start_ppm: found.start,
    chamber_height_cm: F64(chamber.volume_ml) / F64(chamber.area_cm2),
  }
}

pub fn Outcome.flags(self) -> List<Flag> {
  // The limits are written out as README.md gives them, so that a constant can't drift from it.
  claim result.has(:few) == (@curve is none)
  claim result.has(:leak)
    == (@curve is some(rate)
      and rate.loss > 10.0
      and rate.loss > rate.loss_margin
      and rate.lowest_ppm >= 10.0)
  claim (result.has(:poor) or result.has(:faint))
    == (@curve is some(rate)
      and not (rate.flux_error < 0.03 * rate.flux.abs()
        and rate.flux_doubt < 0.05 * rate.flux.abs()
        and rate.flux_margin < 0.09 * rate.flux.abs()
        and (rate.loss <= 10.0 or rate.loss > rate.loss_margin)
        and rate.lowest_ppm >= 10.0))
  claim result.has(:faint)
    == ((result.has(:poor) or result.has(:faint))
      and not result.has(:leak)
      and @line is some(line)
      and -1.0 < line.flux < 1.0
      and line.flux_error < 0.01
      and line.scatter_ppm < 0.3
      and (line.start_ppm - 420.0).abs() < 0.3
      and (line.worst_miss < 0.1 or line.chamber_height_cm > 100.0))
  claim if result.has(:faint) { result.size == 1 }

  // However unsure the readings are, a chamber that seems to leak never passes for a sound one.
  claim if @curve is some(rate) and rate.loss > 10.0 { not result.is_empty() }

  rate = @curve else return [:few]
  if @faint_rate() is not none { return [:faint] }
  var flags = List<Flag>()
  if rate.is_leaking() { flags.push(:leak) }
  if rate.is_poor() { flags.push(:poor) }
  flags
}

// The flux that may count toward a total.
pub fn Outcome.usable_flux(self) -> F64? {
  claim (result is none) == (@flags().has(:poor) or @flags().has(:few))
  claim if result is some(flux) {
    if @flags().has(:faint) {
      @line is some(line) and identical(flux, line.flux)
    } else {
      @curve is some(rate) and identical(flux, rate.flux)
    }
  }

  rate = try @curve
  if rate.is_poor() { @faint_rate()?.flux } else { rate.flux }
}

// The line, if it takes the curve's place.
pub fn Outcome.faint_rate(self) -> LineRate? {
  line = try @line
  if (try @curve).is_only_poor() and line.is_faint() { line } else { none }
}

fn LineRate.is_faint(self) -> Bool {
  @flux.abs() < max_faint_flux
    and @flux_error < max_faint_error
    and @scatter_ppm < max_faint_scatter_ppm
    and (@start_ppm - calibration.outdoor_ppm).abs() < max_faint_offset_ppm
    and (@worst_miss < max_faint_miss or @chamber_height_cm > max_promised_height_cm)
}

fn CurveRate.is_only_poor(self) -> Bool { @is_poor() and not @is_leaking() }

fn CurveRate.is_poor(self) -> Bool { not (@has_co2_left() and @is_precise() and @settles_leak()) }

fn CurveRate.settles_leak(self) -> Bool { @loss <= max_tight_loss or @is_leaking() }

fn CurveRate.has_co2_left(self) -> Bool { @lowest_ppm >= empty_ppm }

fn CurveRate.is_leaking(self) -> Bool {
  @has_co2_left() and @loss > max_tight_loss and @loss > @loss_margin
}

// A flat trace never passes, since still soil can't be told from a chamber with a gaping leak.
fn CurveRate.is_precise(self) -> Bool {
  @flux_error < max_relative_error * @flux.abs()
    and @flux_doubt < max_relative_doubt * @flux.abs()
    and @flux_margin < max_relative_margin * @flux.abs()
}
