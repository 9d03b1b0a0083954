// Judges how far noise may have taken a fitted number. There are two estimates of the noise, and
// the larger counts. That's usually the model in gusts.stet. But a curve of the wrong shape can
// leave residuals that are more alike than any gusts make them, which only their own variance
// shows.
import ./gusts { Gusts }
import ./residuals { Residuals }
import ./series { dot }
import ./site { Chamber }

// Noise alone seldom takes a fitted number further off than this many standard errors.
const max_chance_errors = 3.0

pub type Noise { gusts: Gusts, residual_variance: F64 }

// The shapes have to be as `Gusts.new` needs them.
pub fn Noise.new(
  chamber: Chamber,
  times: [Int],
  shapes: [List<F64>],
  residuals: Residuals,
) -> Noise {
  Noise {
    gusts: Gusts(chamber, times, shapes, residuals),
    residual_variance: residuals.effective_variance(),
  }
}

// The standard error of the fitted multiple of this shape.
pub fn Noise.error(self, shape: [F64]) -> F64 { @error_given(shape, @gusts.likely_along(shape)) }

// How far the strongest gusts could take that multiple.
pub fn Noise.margin(self, shape: [F64]) -> F64 {
  max_chance_errors * @error_given(shape, @gusts.highest_along(shape))
}

fn Noise.error_given(self, shape: [F64], modeled_variance: F64) -> F64 {
  squares = dot(shape, shape)
  if not (squares > 0.0) { return F64.infinity() }
  (max(modeled_variance, @residual_variance) / squares).sqrt()
}
