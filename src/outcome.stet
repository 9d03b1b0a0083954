// Turns a complete closure into its result: a rate of emission, and what's doubtful about it.
import ./air
import ./feed { Second }
import ./fit { Fit, Point }
import ./sampler { is_clean, Closure, ClosureId }
import ./site { ChamberIndex, Site }

// In percent of the chamber's air per minute. The soil alone accounts for about 2.
const max_tight_loss = 10.0

// A loss has to be this many standard errors above zero before it's called a leak.
const leak_certainty = 3.0

// The largest standard error that a good fit may have, as a share of its flux.
const max_relative_error = 0.03

// The same for its doubt, which shows the errors that leave no scatter.
const max_relative_doubt = 0.05

// A chamber with a reading below this may have run out of CO2. Its fall then stops dead, which the
// fit would take for a leak.
const empty_ppm = 10.0

pub type Flag =
  | few   // There were too few samples to fit.
  | leak  // The rise leveled off faster than the soil can explain.
  | poor  // The samples don't pin the rate down.

// A flux is in µmol per m² per second, and a loss in percent of the chamber's air per minute.
pub data Rate {
  flux: F64,
  flux_error: F64,
  flux_doubt: F64,  // How far off it may be because the curve has the wrong start or shape.
  loss: F64,
  loss_error: F64,
  r_squared: F64,
  lowest_ppm: F64,  // Of the readings that it was fitted to.
}

pub data Outcome {
  id: ClosureId,
  chamber: ChamberIndex,
  shut_at: Int,
  opened_at: Int,
  sample_count: Size,
  rate: Rate?,
}

pub fn assess(closure: Closure, site: Site, history: ProofOnly<List<Second>>) -> Outcome {
  // No sample from before the previous chamber's air had cleared enters a fit.
  proved require closure.chamber < site.chambers.size
    and is_clean(closure, site.chambers[closure.chamber], history)

  claim result.id == closure.id and result.chamber == closure.chamber
  claim result.shut_at == closure.shut_at and result.opened_at == closure.opens_at
  claim result.sample_count == closure.samples.size
  claim (result.rate is none) == (closure.samples.size < 10)

  // The fit gets a point for each of the closure's samples, and no others.
  claim before fit.fit_rise(fitted) {
    fitted.size == closure.samples.size and every at, sample in closure.samples {
      identical(fitted[at].ppm, F64(sample.ppb) / 1_000.0)
    }
  }

  chamber = site.chambers[closure.chamber]

  // Each reading is moved back to the time when the chamber held that air.
  first_arrival = closure.shut_at + chamber.delay() + air.analyzer_lag
  points = closure.samples.map(sample => Point {
    seconds: F64(sample.at - first_arrival),
    ppm: F64(sample.ppb) / 1_000.0,
  })

  rate = fit.fit_rise(points).map(found => to_rate(found, points, site.rise_per_flux(chamber)))

  Outcome {
    id: closure.id,
    chamber: closure.chamber,
    shut_at: closure.shut_at,
    opened_at: closure.opens_at,
    sample_count: points.size,
    rate,
  }
}

fn to_rate(found: Fit, points: [Point], rise_per_flux: F64) -> Rate {
  Rate {
    flux: found.slope / rise_per_flux,
    flux_error: found.slope_error / rise_per_flux,
    flux_doubt: found.slope_doubt(points, air.outdoor_ppm) / rise_per_flux,
    loss: found.loss * 60.0 * 100.0,
    loss_error: found.loss_error * 60.0 * 100.0,
    r_squared: found.r_squared,
    lowest_ppm: points.map(point => point.ppm).min() else panic("a fit has points"),
  }
}

pub fn Outcome.flags(self) -> List<Flag> {
  // The limits are written out as README.md gives them, so that a constant can't drift from it.
  claim result.has(:few) == (@rate is none)
  claim result.has(:leak)
    == (@rate is some(rate)
      and rate.loss > 10.0
      and rate.loss > 3.0 * rate.loss_error
      and rate.lowest_ppm >= 10.0)
  claim result.has(:poor)
    == (@rate is some(rate)
      and not (rate.flux_error < 0.03 * rate.flux.abs()
        and rate.flux_doubt < 0.05 * rate.flux.abs()
        and rate.lowest_ppm >= 10.0))

  rate = @rate else return [:few]
  if not rate.has_co2_left() { return [:poor] }
  var flags = List<Flag>()
  if rate.is_leaking() { flags.push(:leak) }
  if not rate.is_precise() { flags.push(:poor) }
  flags
}

fn Rate.has_co2_left(self) -> Bool { @lowest_ppm >= empty_ppm }

fn Rate.is_leaking(self) -> Bool {
  @loss > max_tight_loss and @loss > leak_certainty * @loss_error
}

// A flat trace never passes, since still soil can't be told from a chamber with a gaping leak.
fn Rate.is_precise(self) -> Bool {
  @flux_error < max_relative_error * @flux.abs() and @flux_doubt < max_relative_doubt * @flux.abs()
}
