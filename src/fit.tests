import random

const chamber = Chamber { name: "a", tube_m: 2 }

fn points_of(first: Int, count: Size, ppm_at: fn(F64) -> F64) -> List<Point> {
  List.filled_by(count, i => Point { seconds: first + i, ppm: ppm_at(F64(first + i)) })
}

fn fitted(points: [Point]) -> Curve { fit_curve(points, chamber) else panic("too few points") }

test "a straight rise or fall gives its slope" {
  slope = each(0.5, -0.25)
  fit = fitted(points_of(13, 100, t => 420.0 + slope * t))
  expect fit.slope.is_near(slope, 0.0001)
  expect fit.loss < 0.00001 and fit.r_squared > 0.9999
}

test "a rise that levels off gives the slope at its start, across a gap too" {
  loss = each(0.0003, 0.01, 0.1)
  points = points_of(13, 200, t => 420.0 + 0.5 / loss * (1.0 - (-loss * t).exp()))
  fit = fitted(points[..each(20, 150)] + points[150..])
  expect fit.start.is_near(420.0, 0.001)
  expect fit.slope.is_near(0.5, 0.0001)
  expect fit.loss.is_near(loss, loss / 1_000.0)
}

test "a slope is in doubt by how far from the expected start its curve begins, either way" {
  points = [Point { seconds: 20, ppm: 0.0 }, Point { seconds: 100, ppm: 0.0 }]
  fit = Curve {
    start: 430.0,
    slope: 1.0,
    slope_error: 0.0,
    slope_margin: 0.0,
    loss: 0.01,
    loss_margin: 0.0,
    r_squared: 1.0,
    drift: 1.0,
  }

  expect fit.slope_doubt(points, 430.0) == 0.0
  expect fit.slope_doubt(points, each(420.0, 440.0)).is_near(0.1 + (1.0 + 0.2) / 2.0, 1e-9)
}

test "a slope is in doubt once its points drift from the curve by more than noise explains" {
  points = points_of(13, 100, t => 420.0 + t)
  fit = Curve { ..fitted(points), start: 420.0, slope_error: 0.5 }
  expect Curve { ..fit, drift: 2.0 }.slope_doubt(points, 420.0) == 0.0
  expect Curve { ..fit, drift: 2.5 }.slope_doubt(points, 420.0) == 6.25
}

test "noise alone seldom looks like drift, and a slow wave that's smaller than the noise does" {
  var rng = random.new(7), by_chance = 0, by_wave = 0
  for _ in 0..200 {
    var points = points_of(13, 400, t => 420.0 + 50.0 * (1.0 - (-0.002 * t).exp()) + rng.normal())
    by_chance += Int(fitted(points).drift > max_chance_drift)
    for edit point in points { point.ppm += 0.9 * (F64(point.seconds) / 40.0).sin() }
    by_wave += Int(fitted(points).drift > max_chance_drift)
  }

  expect by_chance <= 2 and by_wave > 190
}

test "nine points are too few, and ten are enough" {
  expect fit_curve([], chamber) is none
  expect fit_curve(points_of(13, 9, t => t), chamber) is none
  expect fit_curve(points_of(13, 10, t => t), chamber) is not none
}

test "readings that never change give no slope and no sign of a loss" {
  fit = fitted(points_of(13, 50, _ => 420.0))
  expect fit == Curve { ..fit, slope: 0.0, loss_margin: F64.infinity(), r_squared: 0.0 }
}

test "the reported errors match how much the answers really vary" {
  var rng = random.new(7), slope_misses = List<F64>(), loss_misses = List<F64>()
  for _ in 0..300 {
    fit = fitted(
      points_of(13, 100, t => 420.0 + 100.0 * (1.0 - (-0.005 * t).exp()) + 0.2 * rng.normal())
    )
    slope_misses.push((fit.slope - 0.5) / fit.slope_error)
    loss_misses.push((fit.loss - 0.005) / (fit.loss_margin / 3.0))
  }

  expect 0.85 < (dot(slope_misses, slope_misses) / 300.0).sqrt() < 1.15

  // A margin also allows for gusts, which these points don't have but can't rule out.
  expect 0.55 < (dot(loss_misses, loss_misses) / 300.0).sqrt() < 0.75
}

// How far the slope is from the truth, in its own standard errors, as a root mean square.
fn typical_miss(count: Size, likeness: F64) -> F64 {
  var rng = random.new(7), misses = List<F64>(), gust = 0.0
  for _ in 0..300 {
    var points = points_of(13, count, t => 420.0 + 1_000.0 * (1.0 - (-0.02 * t).exp()))
    for edit point in points {
      gust = likeness * gust + 0.2 * rng.normal()
      point.ppm += gust
    }

    fit = fitted(points)
    misses.push((fit.slope - 20.0) / fit.slope_error)
  }

  (dot(misses, misses) / 300.0).sqrt()
}

test "the reported error allows for gusts that linger in the analyzer" {
  expect 0.85 < typical_miss(200, likeness: 2.0 / 3.0) < 1.2
}

type Start = Int where 13 <= it <= 3_600

test "any readings give a finite slope and error" (first: Start, ppb: [i32; 10], more: List<i32>) {
  readings = ppb[..] + more
  fit = fitted(
    points_of(first, readings.size, t => F64(readings[t.to_int_clamped() - first]) / 1_000.0)
  )
  expect fit.slope.is_finite() and fit.slope_error.is_finite() and not fit.loss_margin.is_nan()
  expect -0.000001 <= fit.r_squared <= 1.0
}

type Gap = Int where 1 <= it <= 3_600

test "however the readings are spaced, an error is never negative or NaN" (
  first: Start,
  readings: [(Gap, i32); 10],
) {
  var points = List<Point>(), seconds = first
  for (gap, ppb) in readings {
    points.push(Point { seconds, ppm: F64(ppb) / 1_000.0 })
    seconds += gap
  }

  fit = fitted(points)
  expect fit.slope.is_finite() and fit.slope_error >= 0.0 and fit.loss_margin >= 0.0
  expect fit.slope_margin >= 0.0
}

// The bumps are even about the middle and add up to nothing, so they're the residuals. Their
// squares add up to 4, and those of the centered times to 82.5.
test "a line has the numbers of ordinary least squares" {
  slope = each(0.5, -2.0)
  var points = points_of(13, 10, t => 421.0 + slope * t)
  for at, bump in [1.0, 0.0, 0.0, 0.0, -1.0, -1.0, 0.0, 0.0, 0.0, 1.0] { points[at].ppm += bump }
  line = fit_line(points, chamber)
  expect line.start.is_near(421.0, 1e-9) and line.slope.is_near(slope, 1e-9)
  expect line.scatter.is_near((4.0 / 8.0).sqrt(), 1e-9)
  expect line.r_squared.is_near(1.0 - 4.0 / (4.0 + 82.5 * slope * slope), 1e-9)
}

test "readings that never change give a flat line, whose error is from the analyzer's own noise" {
  line = fit_line(points_of(13, 50, _ => 420.0), chamber)
  expect line == Line { ..line, start: 420.0, slope: 0.0, scatter: 0.0, r_squared: 0.0 }
  expect line.slope_error.is_near(0.2 / (50.0 * (50.0 * 50.0 - 1.0) / 12.0).sqrt(), 1e-9)
}

test "a line's worst miss is what the loss took from its slope, and its margin" {
  slope = each(0.5, -0.5)
  all_points = points_of(13, 3_000, t => 420.0 + slope / 0.0003 * (1.0 - (-0.0003 * t).exp()))
  points = all_points[..each(0, 20, 2_900)] + all_points[2_900..]
  line = Line { ..fit_line(points, chamber), slope_margin: 0.0 }
  expect line.worst_miss(points, 0.0003).is_near((slope - line.slope).abs(), 1e-9)
  expect Line { ..line, slope_margin: 0.75 }.worst_miss(points, 1e-12).is_near(0.75, 1e-6)
}

test "a line's error matches how much its slope really varies in gusts" {
  wind = each(0.3, 3.0)
  var rng = random.new(7), misses = List<F64>(), gust = 0.0
  for _ in 0..300 {
    var points = points_of(13, 100, t => 420.0 + 0.05 * t)
    for edit point in points {
      gust += (wind * rng.normal() - gust) / 3.0
      point.ppm += gust + 0.2 * rng.normal()
    }

    line = fit_line(points, chamber)
    misses.push((line.slope - 0.05) / line.slope_error)
  }

  expect 0.85 < (dot(misses, misses) / 300.0).sqrt() < 1.15
}
