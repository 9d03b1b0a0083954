// What a fit left unexplained, and what that shows by itself, with no model of the noise.
import ./series { dot }

// The residuals are summed over this many stretches of a closure, to see if they drift.
const stretch_count = 8

pub data Residuals {
  values: List<F64>,
  fitted_count: Int,  // How many numbers the fit chose.
}

// The degrees of freedom. Each number that was fitted has taken up one reading's worth of noise.
pub fn Residuals.freedom(self) -> F64 { F64(@values.size - @fitted_count) }

pub fn Residuals.squares(self) -> F64 { dot(@values, @values) }

pub fn Residuals.standard_deviation(self) -> F64 { (@squares() / @freedom()).sqrt() }

// The share of this centered rise that the fit explained.
pub fn Residuals.r_squared(self, rise: [F64]) -> F64 {
  spread = dot(rise, rise)
  if spread == 0.0 { 0.0 } else { 1.0 - @squares() / spread }
}

// Neighboring residuals that are alike are worth less than independent ones, so their variance is
// raised to match.
pub fn Residuals.effective_variance(self) -> F64 {
  squares = @squares()
  if squares == 0.0 { return 0.0 }
  likeness = max(dot(@values[1..], @values[..@values.size - 1]) / squares, 0.0)
  squares / @freedom() * (1.0 + likeness) / (1.0 - likeness)
}

// How many times larger the scatter is if it's judged by whole stretches of points. It's about 1 if
// the fit has the right shape.
pub fn Residuals.drift(self) -> F64 {
  variance = @effective_variance()
  if variance == 0.0 { 0.0 } else { (@stretch_variance() / variance).sqrt() }
}

// The variance, from the sums of long stretches. A slow drift adds up there, even if it's too small
// to be seen from one point to the next.
fn Residuals.stretch_variance(self) -> F64 {
  var squares = 0.0
  for at in 0..stretch_count {
    stretch = @values[at * @values.size / stretch_count..(at + 1) * @values.size / stretch_count]
    squares += stretch.sum().powi(2) / F64(stretch.size)
  }

  // A fit is smooth, so the degrees of freedom that it took all came out of these few sums.
  squares / F64(stretch_count - @fitted_count)
}
