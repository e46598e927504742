expect mean([1.0, 2.0, 6.0]) == 3.0
expect mean([]) is none

expect median([9.0, 1.0, 2.0]) == 2.0
expect median([9.0, 1.0, 2.0, 3.0]) == 2.5
expect median([]) is none

expect standard_error([1.0, 3.0]) == 1.0
expect standard_error([5.0, 5.0, 5.0]) == 0.0
expect standard_error([1.0]) is none

expect is_clearly_above([1.1, 5.2, 9.1], [1.0, 5.0, 9.0])
expect not is_clearly_above([1.0, 5.0, 9.0], [1.1, 5.2, 9.1])
expect not is_clearly_above([3.0, 4.0, 9.0], [1.0, 5.0, 9.0])
expect not is_clearly_above([1.0, 2.0], [1.0, 2.0])
expect not is_clearly_above([9.0], [1.0])

// These gaps have a standard error of 1, and a mean of 2 or just over.
expect not is_clearly_above([1.0, 3.0], [0.0, 0.0])
expect is_clearly_above([1.01, 3.01], [0.0, 0.0])

expect top_share([1, 5, 0, 2], 2) == 0.875
expect top_share([1, 5], 9) == 1.0
expect top_share([0, 0], 1) is none

expect gini([3, 3, 3]) == 0.0
expect gini([0, 8, 0, 0]) == 0.75
expect gini([0, 0]) is none

test "Gini is half the mean gap between two amounts, over the mean" (amounts: List<u8>) {
  result = gini(amounts.map(amount => Size(amount)))
  whole = amounts.sum(amount => Int(amount))
  if whole == 0 {
    expect result is none
  } else {
    gaps = amounts.sum(a => amounts.sum(b => (Int(a) - Int(b)).abs()))
    expect result is some(found)
      and (found - F64(gaps) / F64(2 * amounts.size * whole)).abs() < 1e-12
  }
}
