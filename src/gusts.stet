// Models a closure's noise as the analyzer's own, plus gusts. The first is known, and so is how a
// gust lingers in the readings. Only the gusts' variance has to be judged, from the residuals. It's
// in ppm², and is the square of a plot's wind.
import ./calibration
import ./residuals { Residuals }
import ./series { dot }
import ./site { Chamber }

const analyzer_variance = calibration.analyzer_noise_ppm * calibration.analyzer_noise_ppm

// How gusts with a variance of 1 show in the readings that were taken at these times.
type Lingering { times: List<Int>, covariances: List<F64> }

// Each variance is infinite if the readings set no bound on it.
pub type Gusts {
  lingering: Lingering,
  likely_variance: F64,
  highest_variance: F64,  // The most that the residuals could well be hiding.
}

// The fit took a level and each of `shapes` out of the readings. The shapes have to be centered,
// and orthogonal to each other.
pub fn Gusts.new(
  chamber: Chamber,
  times: [Int],
  shapes: [List<F64>],
  residuals: Residuals,
) -> Gusts {
  require residuals.fitted_count == 1 + shapes.size

  lingering = Lingering { times, covariances: calibration.gust_covariances(chamber) }
  gusts_shown = lingering.left_by_fit(shapes)
  if not (gusts_shown > 0.0) {
    return Gusts { lingering, likely_variance: F64.infinity(), highest_variance: F64.infinity() }
  }

  excess = max(residuals.squares() - analyzer_variance * residuals.freedom(), 0.0)

  // By chance, the analyzer and the gusts may each have been a standard deviation quieter than
  // usual. For the squares of n gusts, that's a share s = sqrt(2 / n) of their sum. Multiplying by
  // exp(s) is like dividing by 1 - s if there are many, and still gives a bound for two or fewer.
  hidden_by_analyzer = analyzer_variance * (2.0 * residuals.freedom()).sqrt()
  chance_factor = (2.0 / gusts_shown).sqrt().exp()
  Gusts {
    lingering,
    likely_variance: excess / gusts_shown,
    highest_variance: (excess + hidden_by_analyzer) / gusts_shown * chance_factor,
  }
}

// The variance of the readings along this shape, from the analyzer and the likely gusts.
pub fn Gusts.likely_along(self, shape: [F64]) -> F64 {
  analyzer_variance + @likely_variance * @lingering.variance_along(shape)
}

// The same, with the strongest gusts that the residuals could well be hiding.
pub fn Gusts.highest_along(self, shape: [F64]) -> F64 {
  analyzer_variance + @highest_variance * @lingering.variance_along(shape)
}

// What the gusts would add to the residuals' squares, which is roughly how many separate gusts they
// show. A fit to few readings takes up nearly all of them.
fn Lingering.left_by_fit(self, shapes: [List<F64>]) -> F64 {
  F64(@times.size) * @covariances[0]
    - @variance_along(List.filled(@times.size, 1.0))
    - shapes.sum(shape => @variance_along(shape))
}

// It nears 1 for a long, smooth shape, and is less for one that rests on a few readings.
fn Lingering.variance_along(self, shape: [F64]) -> F64 {
  var total = 0.0
  for at, weight in shape {
    var nearby = 0.0
    for later in at + 1..shape.size {
      covariance = @covariances.get(@times[later] - @times[at]) else break
      nearby += shape[later] * covariance
    }

    total += weight * (weight * @covariances[0] + 2.0 * nearby)
  }

  total / dot(shape, shape)
}
