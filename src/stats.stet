// Summaries of lists of numbers. A figure is none where the numbers don't define it.

pub fn mean(values: [F64]) -> F64? {
  if values.is_empty() { none } else { values.sum() / F64(values.size) }
}

pub fn median(values: [F64]) -> F64? {
  if values.is_empty() { return none }
  rising = values.sorted_by(value => value)
  (rising[(rising.size - 1) / 2] + rising[rising.size / 2]) / 2.0
}

// The standard error of the mean, which takes at least two values.
pub fn standard_error(values: [F64]) -> F64? {
  if values.size < 2 { return none }
  center = try mean(values)
  variance = values.sum(value => (value - center).powi(2)) / F64(values.size - 1)
  (variance / F64(values.size)).sqrt()
}

// True if `a` is above `b` by more standard errors than Student's t allows for chance. They're
// compared in pairs, which cancels the noise that a pair shares, such as that of one world.
pub fn is_clearly_above(a: [F64], b: [F64]) -> Bool {
  require a.size == b.size

  gaps = List.filled_by(a.size, at => a[at] - b[at])
  mean(gaps) is some(gap)
    and standard_error(gaps) is some(error)
    and gap > student_t(gaps.size - 1) * error
}

// The two-sided 95% point of Student's t, to within 0.001.
fn student_t(degrees_of_freedom: Size) -> F64 {
  require degrees_of_freedom >= 1

  // The series is too far off for these.
  if degrees_of_freedom <= 3 { return [12.7062, 4.3027, 3.1824][degrees_of_freedom - 1] }

  // Fisher's series around the normal distribution's point (Abramowitz and Stegun, 26.7.5).
  z = 1.959964
  n = F64(degrees_of_freedom)
  g1 = (z.powi(3) + z) / 4.0
  g2 = (5.0 * z.powi(5) + 16.0 * z.powi(3) + 3.0 * z) / 96.0
  g3 = (3.0 * z.powi(7) + 19.0 * z.powi(5) + 17.0 * z.powi(3) - 15.0 * z) / 384.0
  g4 = (79.0 * z.powi(9) + 776.0 * z.powi(7) + 1482.0 * z.powi(5) - 1920.0 * z.powi(3) - 945.0 * z)
    / 92160.0
  z + g1 / n + g2 / n.powi(2) + g3 / n.powi(3) + g4 / n.powi(4)
}

pub fn share(part: Int, whole: Int) -> F64? {
  if whole == 0 { none } else { F64(part) / F64(whole) }
}

// The share of the total that the `count` largest amounts hold.
pub fn top_share(amounts: [Size], count: Size) -> F64? {
  share(total(amounts.sorted().last_items(count)), total(amounts))
}

// The Gini coefficient: 0 if all the amounts are equal, and near 1 if one of many has everything.
pub fn gini(amounts: [Size]) -> F64? {
  if total(amounts) == 0 { return none }

  // In rising order, an amount adds to its gap with each one before it, and takes from the others.
  var gaps = 0.0
  for rank, amount in amounts.sorted() { gaps += F64(2 * rank + 1 - amounts.size) * F64(amount) }
  gaps / (F64(amounts.size) * F64(total(amounts)))
}

fn total(amounts: [Size]) -> Int { amounts.sum(amount => Int(amount)) }
