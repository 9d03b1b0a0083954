// Fits a closure's rise by least squares. A chamber loses air in proportion to its excess, so
//
//     ppm(t) = start + slope * (1 - exp(-loss * t)) / loss
//
// where `slope` is the rise at the moment that the lid shut, before any loss could slow it.
import ./calibration
import ./noise { Noise }
import ./residuals { Residuals }
import ./series { centered, dot, mean, regress }
import ./site { Chamber }

pub const min_points = 10

// At this loss the curve is as good as a straight line.
const min_loss = 1e-6

// Each step of the search keeps 51% of the range, so this many find the loss to within a few
// millionths of itself. The readings' noise leaves it far less sure than that.
const narrowing_steps = 20

// A curve isn't followed back across more time constants than this, as only noise would be left.
const max_time_constants = 5.0

// Noise alone gives more drift than this about once in a thousand closures.
const max_chance_drift = 2.0

// A curve of the wrong shape takes up most of its own misfit, so its slope is off by several times
// what the drift shows. This was chosen by trial, on closures whose leak changes partway.
const miss_per_drift = 5.0

// A concentration, and how long after the lid shut the chamber held it.
pub data Point { seconds: Int, ppm: F64 }

// An error is one standard error, and a margin is how far gusts that the points could be hiding may
// have taken its number. Each is infinite if the points set no bound on it.
pub data Curve {
  start: F64,  // ppm
  slope: F64,  // ppm per second
  slope_error: F64,
  slope_margin: F64,
  loss: F64,  // per second
  loss_margin: F64,
  r_squared: F64,
  drift: F64,  // Of its residuals.
}

// The points have to be in order of time, each later than the one before and than the lid's
// shutting. Returns none if there are too few.
pub fn fit_curve(points: [Point], chamber: Chamber) -> Curve? {
  claim (result is none) == (points.size < min_points)

  if points.size < min_points { return none }
  rise = centered(points.map(point => point.ppm))
  elapsed = elapsed_seconds(points)
  loss = best_loss(max_time_constants / elapsed[0], loss => misfit(elapsed, rise, loss))
  shape = centered_shape(elapsed, loss)
  (slope, unexplained) = regress(rise, shape)
  residuals = Residuals { values: unexplained, fitted_count: 3 }  // The start, slope and loss.

  (slope_alone, loss_alone) = separate_effects(elapsed, shape, loss)
  noise = Noise(chamber, times(points), [shape, loss_alone], residuals)
  Curve {
    start: mean(points.map(point => point.ppm - slope * shape_at(F64(point.seconds), loss))),
    slope,
    slope_error: noise.error(slope_alone),
    slope_margin: min(noise.margin(slope_alone), margin_if_tight(elapsed, rise, slope, noise)),
    loss,
    loss_margin: noise.margin(loss_alone) / slope.abs(),
    r_squared: residuals.r_squared(rise),
    drift: residuals.drift(),
  }
}

// For a given loss the curve is linear in its other two numbers, so only the loss needs a search.
fn misfit(elapsed: [F64], rise: [F64], loss: F64) -> F64 {
  (_, unexplained) = regress(rise, centered_shape(elapsed, loss))
  dot(unexplained, unexplained)
}

// Finds the best loss to within a factor of two, and then closes in on it.
fn best_loss(max_loss: F64, cost: fn(F64) -> F64) -> F64 {
  var rough = max_loss, least_cost = cost(max_loss), candidate = max_loss / 2.0
  while candidate >= min_loss {
    candidate_cost = cost(candidate)
    if candidate_cost <= least_cost {
      rough = candidate
      least_cost = candidate_cost
    }

    candidate /= 2.0
  }

  var low = rough / 2.0, high = min(rough * 2.0, max_loss)
  for _ in 0..narrowing_steps {
    (middle, nudge) = ((low + high) / 2.0, (high - low) / 100.0)
    if cost(middle - nudge) <= cost(middle + nudge) {
      high = middle + nudge
    } else {
      low = middle - nudge
    }
  }

  (low + high) / 2.0
}

// Slope and loss can make up for each other, so each is pinned down only by the part of its effect
// that the other can't mimic. Returns that part for the slope, and then for the loss.
fn separate_effects(elapsed: [F64], shape: [F64], loss: F64) -> (List<F64>, List<F64>) {
  bend = centered(elapsed.map(seconds => shape_change(seconds, loss)))
  (_, slope_alone) = regress(shape, bend)
  (_, loss_alone) = regress(bend, shape)
  (slope_alone, loss_alone)
}

// In a tight chamber the loss is known, which pins the slope down far better. A slope that's close
// to that one doesn't rest on how the curve bends, which is what gusts can fake.
fn margin_if_tight(elapsed: [F64], rise: [F64], slope: F64, noise: Noise) -> F64 {
  tight_shape = centered_shape(elapsed, calibration.soil_exchange)
  (tight_slope, _) = regress(rise, tight_shape)
  (slope - tight_slope).abs() + noise.margin(tight_shape)
}

// How far off the slope may be, if the curve doesn't begin at `expected_start` or the points drift
// away from it. The standard errors can't show this, as they only measure scatter around the curve.
pub fn Curve.slope_doubt(self, points: [Point], expected_start: F64) -> F64 {
  max(@doubt_from_start(points, expected_start), @doubt_from_drift())
}

fn Curve.doubt_from_drift(self) -> F64 {
  if @drift > max_chance_drift { miss_per_drift * @drift * @slope_error } else { 0.0 }
}

fn Curve.doubt_from_start(self, points: [Point], expected_start: F64) -> F64 {
  // If it really began elsewhere, it was losing that excess at the rate `loss` from the outset. If
  // it didn't, the curve is bent wrongly, and strayed that far on its way back from the points. A
  // slope that goes steadily wrong over such a way ends up off by twice its average.
  (@start - expected_start).abs() * (@loss + mean(points.map(point => 2.0 / F64(point.seconds))))
}

// A straight line, for a rise that's too faint to show how it bends.
pub data Line {
  start: F64,  // ppm
  slope: F64,  // ppm per second
  slope_error: F64,
  slope_margin: F64,
  scatter: F64,  // The standard deviation of the residuals, in ppm.
  r_squared: F64,
}

// Fits by ordinary least squares. The points have to be as `fit_curve` needs them.
pub fn fit_line(points: [Point], chamber: Chamber) -> Line {
  require points.size >= min_points

  rise = centered(points.map(point => point.ppm))
  ramp = centered(elapsed_seconds(points))
  (slope, unexplained) = regress(rise, ramp)
  residuals = Residuals { values: unexplained, fitted_count: 2 }  // The start and slope.
  noise = Noise(chamber, times(points), [ramp], residuals)
  Line {
    start: mean(points.map(point => point.ppm - slope * F64(point.seconds))),
    slope,
    slope_error: noise.error(ramp),
    slope_margin: noise.margin(ramp),
    scatter: residuals.standard_deviation(),
    r_squared: residuals.r_squared(rise),
  }
}

// How far the line's slope may be from the rise at the lid's shutting, in a chamber with this loss.
// Unlike a curve's doubt, it includes the margin. The loss flattens the line, and a gap in the
// points can hide that from its scatter and its start.
pub fn Line.worst_miss(self, points: [Point], loss: F64) -> F64 {
  elapsed = elapsed_seconds(points)
  (share_shown, _) = regress(centered_shape(elapsed, loss), centered(elapsed))
  (@slope.abs() + @slope_margin) / share_shown - @slope.abs()
}

fn times(points: [Point]) -> List<Int> { points.map(point => point.seconds) }

// The same times as floats. Converting them at each step of the search would slow a fit down.
fn elapsed_seconds(points: [Point]) -> List<F64> { points.map(point => F64(point.seconds)) }

// The rise after this long, for a slope of 1.
fn shape_at(seconds: F64, loss: F64) -> F64 { -(-loss * seconds).expm1() / loss }

// The derivative of `shape_at` with respect to the loss.
fn shape_change(seconds: F64, loss: F64) -> F64 {
  (seconds * (-loss * seconds).exp() - shape_at(seconds, loss)) / loss
}

fn centered_shape(elapsed: [F64], loss: F64) -> List<F64> {
  centered(elapsed.map(seconds => shape_at(seconds, loss)))
}
