// Judges a closure's numbers: whether its curve or a straight line stands, and what's doubtful.
import ./calibration
import ./site { Chamber }

// In percent of the chamber's air per minute. The soil alone accounts for about 2.
const max_tight_loss = 10.0

// The largest standard error that a good fit may have, as a share of its flux.
const max_relative_error = 0.03

// The same for its doubt, which shows the errors that leave no scatter.
const max_relative_doubt = 0.05

// The same for its margin. A rate that's off by less than this share of itself is within 10% of the
// true flux.
const max_relative_margin = 0.09

// A chamber with a reading below this may have run out of CO2. Its fall then stops dead, which the
// fit would take for a leak.
const empty_ppm = 10.0

// A faint rate's size, its standard error, its scatter and how far from outdoor air its line begins
// all have to be under these.
const max_faint_flux = 1.0
const max_faint_error = 0.01
const max_faint_scatter_ppm = 0.3
const max_faint_offset_ppm = 0.3

// In a tight chamber up to this tall, a faint rate has to be this close to the true flux. The
// limits above aren't enough for that, since the soil's own loss flattens a long closure's line,
// and gusts can tilt one that was seen in part.
const max_promised_height_cm = 100
const max_faint_miss = 0.1

pub type Flag =
  | few    // There were too few samples to fit.
  | leak   // The rise leveled off faster than the soil can explain.
  | poor   // The samples don't pin the rate down, or can't tell whether there's a leak.
  | faint  // The rise is too small for a curve, but a straight line fits it well.

// The rate by a curve that may level off. A flux is in µmol per m² per second, and a loss in
// percent of the chamber's air per minute.
pub data CurveRate {
  flux: F64,
  flux_error: F64,
  flux_doubt: F64,   // How far off it may be because the curve has the wrong start or shape.
  flux_margin: F64,  // How far off it may be because of gusts that the readings could be hiding.
  loss: F64,
  loss_margin: F64,
  r_squared: F64,
  lowest_ppm: F64,  // Of the readings that it was fitted to.
}

// The rate by a straight line through the same readings.
pub data LineRate {
  flux: F64,
  flux_error: F64,
  worst_miss: F64,  // In a tight chamber, from the soil's own loss and the margin together.
  r_squared: F64,
  scatter_ppm: F64,
  start_ppm: F64,
}

// Each case holds the rate that stands.
pub type Verdict =
  | few
  | sound(CurveRate)
  | leak(CurveRate)
  | leak_and_poor(CurveRate)
  | poor(CurveRate)
  | faint(LineRate)

// `curve` is none if there were too few samples. The line is only fitted if it's needed.
pub fn judge(curve: CurveRate?, chamber: Chamber, fit_line: fn() -> LineRate) -> Verdict {
  // The limits are written out as README.md gives them, so that a constant can't drift from it.
  claim result.flags().has(:few) == (curve is none)
  claim result.flags().has(:leak)
    == (curve is some(rate)
      and rate.loss > 10.0
      and rate.loss > rate.loss_margin
      and rate.lowest_ppm >= 10.0)
  claim (result.flags().has(:poor) or result.flags().has(:faint))
    == (curve is some(rate)
      and not (rate.flux_error < 0.03 * rate.flux.abs()
        and rate.flux_doubt < 0.05 * rate.flux.abs()
        and rate.flux_margin < 0.09 * rate.flux.abs()
        and (rate.loss <= 10.0 or rate.loss > rate.loss_margin)
        and rate.lowest_ppm >= 10.0))
  claim result.flags().has(:faint)
    == ((result.flags().has(:poor) or result.flags().has(:faint))
      and not result.flags().has(:leak)
      and -1.0 < fit_line().flux < 1.0
      and fit_line().flux_error < 0.01
      and fit_line().scatter_ppm < 0.3
      and (fit_line().start_ppm - 420.0).abs() < 0.3
      and (fit_line().worst_miss < 0.1 or chamber.volume_ml > 100 * chamber.area_cm2))

  // However unsure the readings are, a chamber that seems to leak never passes for a sound one.
  claim if curve is some(rate) and rate.loss > 10.0 { not result.flags().is_empty() }

  // The rate that stands has the numbers that were judged.
  claim if result is :faint(line) { identical(line, fit_line()) }
  claim if result is :sound(rate) | :leak(rate) | :leak_and_poor(rate) | :poor(rate) {
    identical(curve, some(rate))
  }

  rate = curve else return :few
  if rate.is_leaking() {
    return if rate.is_precise() { :leak(rate) } else { :leak_and_poor(rate) }
  }

  if rate.is_tight() and rate.is_precise() { return :sound(rate) }

  // The curve would be poor alone, so a line gets its chance.
  line = fit_line()
  if line.is_faint(chamber) { :faint(line) } else { :poor(rate) }
}

// A chamber is neither leaking nor tight if gusts could explain its loss, or it ran out of CO2.
fn CurveRate.is_leaking(self) -> Bool {
  @has_co2_left() and @loss > max_tight_loss and @loss > @loss_margin
}

fn CurveRate.is_tight(self) -> Bool { @has_co2_left() and @loss <= max_tight_loss }

fn CurveRate.has_co2_left(self) -> Bool { @lowest_ppm >= empty_ppm }

// A flat trace never passes, since still soil can't be told from a chamber with a gaping leak.
fn CurveRate.is_precise(self) -> Bool {
  @flux_error < max_relative_error * @flux.abs()
    and @flux_doubt < max_relative_doubt * @flux.abs()
    and @flux_margin < max_relative_margin * @flux.abs()
}

fn LineRate.is_faint(self, chamber: Chamber) -> Bool {
  is_too_tall_to_promise = chamber.volume_ml > max_promised_height_cm * chamber.area_cm2
  @flux.abs() < max_faint_flux
    and @flux_error < max_faint_error
    and @scatter_ppm < max_faint_scatter_ppm
    and (@start_ppm - calibration.outdoor_ppm).abs() < max_faint_offset_ppm
    and (@worst_miss < max_faint_miss or is_too_tall_to_promise)
}

pub fn Verdict.flags(self) -> List<Flag> {
  claim if result.has(:faint) { result.size == 1 }

  match self {
    :few => [:few]
    :sound(_) => []
    :leak(_) => [:leak]
    :leak_and_poor(_) => [:leak, :poor]
    :poor(_) => [:poor]
    :faint(_) => [:faint]
  }
}

// The flux that may count toward a total.
pub fn Verdict.usable_flux(self) -> F64? {
  claim (result is none) == (@flags().has(:poor) or @flags().has(:few))
  claim if result is some(flux) {
    if @flags().has(:faint) {
      self is :faint(line) and identical(flux, line.flux)
    } else {
      self is :sound(curve) | :leak(curve) and identical(flux, curve.flux)
    }
  }

  match self {
    :sound(curve) | :leak(curve) => curve.flux
    :faint(line) => line.flux
    :few | :poor(_) | :leak_and_poor(_) => none
  }
}
