import math { pi }
import random

expect mean([1.0, 2.0, 6.0]) == 3.0
expect mean([]) is none

expect median([9.0, 1.0, 2.0]) == 2.0
expect median([9.0, 1.0, 2.0, 3.0]) == 2.5
expect median([]) is none

expect standard_error([1.0, 3.0]) == 1.0
expect standard_error([5.0, 5.0, 5.0]) == 0.0
expect standard_error([1.0]) is none

expect is_clearly_above([1.2, 5.3, 9.2], [1.0, 5.0, 9.0])
expect not is_clearly_above([1.0, 5.0, 9.0], [1.2, 5.3, 9.2])
expect not is_clearly_above([1.1, 5.2, 9.1], [1.0, 5.0, 9.0])
expect not is_clearly_above([3.0, 4.0, 9.0], [1.0, 5.0, 9.0])
expect not is_clearly_above([1.0, 2.0], [1.0, 2.0])
expect not is_clearly_above([9.0], [1.0])

// These gaps have a standard error of 1, and a mean just under or just over 12.706.
expect not is_clearly_above([11.7, 13.7], [0.0, 0.0])
expect is_clearly_above([11.71, 13.71], [0.0, 0.0])

test "however few the pairs, chance alone puts one side clearly above 1 time in 40" {
  pairs = each(2, 3, 4, 5, 8, 30)
  var rng = random.new(1), mistakes = 0
  for _ in 0..10_000 {
    a = List.filled_by(pairs, _ => rng.normal())
    b = List.filled_by(pairs, _ => rng.normal())
    if is_clearly_above(a, b) { mistakes += 1 }
  }

  expect 200 < mistakes < 300
}

// Adds up Student's density from 0, in strips, until 95% of it is covered on the two sides
// together. The true point is in the last strip, so at most 0.001 below the result.
fn integrated_t(freedom: F64) -> F64 {
  power = (freedom + 1.0) / 2.0
  peak = (power.ln_gamma() - (freedom / 2.0).ln_gamma()).exp() / (freedom * pi).sqrt()
  var t = 0.0, area = 0.0
  while 2.0 * area < 0.95 {
    area += 0.001 * peak * (1.0 + (t + 0.0005).powi(2) / freedom).pow(-power)
    t += 0.001
  }

  t
}

expect integrated_t(1.0).is_near(12.7065, 0.001)
expect integrated_t(2.0).is_near(4.3035, 0.001)
expect integrated_t(7.0).is_near(2.3655, 0.001)

// Compares pairs whose gaps have this mean, and a standard error of 1.
fn is_clear_gap(pairs: Size, mean_gap: F64) -> Bool {
  var gaps = List.filled(pairs, mean_gap)
  spread = (F64(pairs * (pairs - 1)) / 2.0).sqrt()
  gaps[0] += spread
  gaps[1] -= spread
  is_clearly_above(gaps, List.filled(pairs, 0.0))
}

test "a clear gap is above Student's t, to within 0.005, for any number of pairs" {
  for pairs in List.filled_by(300, at => at + 2) + [1000, 10_000, 1_000_000] {
    t = integrated_t(F64(pairs - 1))
    expect not is_clear_gap(pairs, t - 0.005)
    expect is_clear_gap(pairs, t + 0.004)
  }
}

expect top_share([1, 5, 0, 2], 2) == 0.875
expect top_share([1, 5], 9) == 1.0
expect top_share([0, 0], 1) is none

expect gini([3, 3, 3]) == 0.0
expect gini([0, 8, 0, 0]) == 0.75
expect gini([0, 0]) is none

test "Gini is half the mean gap between two amounts, over the mean" (amounts: List<u8>) {
  result = gini(amounts.map(amount => Size(amount)))
  whole = amounts.sum(amount => Int(amount))
  if whole == 0 {
    expect result is none
  } else {
    gaps = amounts.sum(a => amounts.sum(b => (Int(a) - Int(b)).abs()))
    expect result is some(found)
      and (found - F64(gaps) / F64(2 * amounts.size * whole)).abs() < 1e-12
  }
}
