// Arithmetic on a series, which has a number for each of a closure's readings.

pub fn centered(take values: List<F64>) -> List<F64> {
  middle = mean(values)
  for edit value in values { value -= middle }
  values
}

pub fn mean(values: [F64]) -> F64 { values.sum() / F64(values.size) }

pub fn dot(left: [F64], right: [F64]) -> F64 {
  var total = 0.0
  for at in 0..left.size { total += left[at] * right[at] }
  total
}

// Returns the multiple of `shape` that's closest to `values`, and what it leaves unexplained.
pub fn regress(values: [F64], shape: [F64]) -> (F64, List<F64>) {
  slope = dot(values, shape) / dot(shape, shape)
  (slope, List.filled_by(values.size, at => values[at] - slope * shape[at]))
}
