// Judges how far noise may have taken a fit. The analyzer's own noise is known, and so is how a
// gust lingers in the readings. Only the wind has to be judged, from what the fit left unexplained.
import ./calibration
import ./series { dot }
import ./site { Chamber }

// Noise alone seldom takes a fitted number further off than this many standard errors.
const max_chance_errors = 3.0

const analyzer_variance = calibration.analyzer_noise_ppm * calibration.analyzer_noise_ppm

// A wind is given as the variance of its gusts, and is infinite if the readings set no bound on it.
pub type Noise {
  times: List<Int>,  // Of the readings, in seconds.
  gust_covariances: List<F64>,
  pub readonly residual_variance: F64,
  likely_wind: F64 = F64.infinity(),
  strongest_wind: F64 = F64.infinity(),  // The most that the residuals could well be hiding.
}

// The fit took a level and each of `shapes` out of the readings. The shapes have to be centered,
// and orthogonal to each other.
pub fn Noise.new(chamber: Chamber, times: [Int], shapes: [List<F64>], residuals: [F64]) -> Noise {
  freedom = F64(residuals.size - 1 - shapes.size)
  var noise = Noise {
    times,
    gust_covariances: calibration.gust_covariances(chamber),
    residual_variance: residual_variance(residuals, freedom),
  }

  // What a wind of 1 would add to the residuals' squares, which is roughly how many separate gusts
  // they show. A fit to few readings takes up nearly all of them.
  gusts_shown = F64(residuals.size) * noise.gust_covariances[0]
    - noise.gust_variance(List.filled(residuals.size, 1.0))
    - shapes.sum(shape => noise.gust_variance(shape))
  if not (gusts_shown > 0.0) { return noise }

  excess = max(dot(residuals, residuals) - analyzer_variance * freedom, 0.0)
  noise.likely_wind = excess / gusts_shown

  // By chance, the analyzer and the gusts may each have been a standard deviation quieter than
  // usual.
  hidden = analyzer_variance * (2.0 * freedom).sqrt()
  noise.strongest_wind = (excess + hidden) / gusts_shown * (2.0 / gusts_shown).sqrt().exp()
  noise
}

// The standard error of the fitted multiple of this shape.
pub fn Noise.error(self, shape: [F64]) -> F64 { @error_in_wind(shape, @likely_wind) }

// How far the strongest wind could take that multiple.
pub fn Noise.margin(self, shape: [F64]) -> F64 {
  max_chance_errors * @error_in_wind(shape, @strongest_wind)
}

// A curve of the wrong shape can leave residuals that are more alike than any wind makes them, so
// their own variance is the least that's allowed for.
fn Noise.error_in_wind(self, shape: [F64], wind: F64) -> F64 {
  squares = dot(shape, shape)
  if not (squares > 0.0) { return F64.infinity() }
  (max(analyzer_variance + wind * @gust_variance(shape), @residual_variance) / squares).sqrt()
}

// The variance that a wind of 1 gives the readings along this shape. It nears 1 for a long, smooth
// one, and is less for one that rests on a few readings.
fn Noise.gust_variance(self, shape: [F64]) -> F64 {
  var total = 0.0
  for at, weight in shape {
    var nearby = 0.0
    for later in at + 1..shape.size {
      covariance = @gust_covariances.get(@times[later] - @times[at]) else break
      nearby += shape[later] * covariance
    }

    total += weight * (weight * @gust_covariances[0] + 2.0 * nearby)
  }

  total / dot(shape, shape)
}

// Neighboring residuals that are alike are worth less than independent ones, so their variance is
// raised to match.
fn residual_variance(residuals: [F64], freedom: F64) -> F64 {
  squares = dot(residuals, residuals)
  if squares == 0.0 { return 0.0 }
  var products = 0.0
  for at in 1..residuals.size { products += residuals[at] * residuals[at - 1] }
  likeness = max(products / squares, 0.0)
  squares / freedom * (1.0 + likeness) / (1.0 - likeness)
}
