// Summaries of lists of numbers. Each is none where the numbers don't define it.

pub fn mean(values: [F64]) -> F64? {
  if values.is_empty() { none } else { values.sum() / F64(values.size) }
}

// The standard error of the mean, which takes at least two values.
pub fn standard_error(values: [F64]) -> F64? {
  if values.size < 2 { return none }
  center = try mean(values)
  variance = values.sum(value => (value - center).powi(2)) / F64(values.size - 1)
  (variance / F64(values.size)).sqrt()
}
