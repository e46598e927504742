import random

expect attention(0, 1.0) == 1.0
expect attention(3, 1.0) == 0.25
expect attention(3, 0.5) == 0.5
expect attention(9, 0.0) == 1.0

test "watching a topic raises the liking for it, at the others' expense" {
  before = Taste { shares: List.filled(topic_count, 0.125) }
  var after = copy before
  after.watch(2, 0.5)
  expect before.liking(2) == 0.5
  expect after.liking(2) == 9.0 / 11.0
  expect after.liking(3) == 1.0 / 3.0
  expect after.shift_from(before) == 0.4375
}

test "a taste's shares always add up to 1" (seed: Int, watched: List<Topic>, drift: Fraction) {
  var rng = random.new(seed), taste = Taste.invent(edit rng)
  for topic in watched { taste.watch(topic, drift) }
  expect (taste.shares.sum() - 1.0).abs() < 1e-9
  expect 0.0 <= taste.liking(each(0..topic_count)) < 1.0
}

test "every way of dividing a viewer's interest is equally likely" {
  // If so, the chance that a topic has more than x of it is (1 - x)^7.
  var rng = random.new(1)
  tastes = List.filled_by(10_000, _ => Taste.invent(edit rng))
  for topic in 0..topic_count {
    for bound in [0.02, 0.125, 0.4] {
      found = F64(tastes.count(taste => taste.shares[topic] > bound)) / F64(tastes.size)
      expect (found - (1.0 - bound).powi(7)).abs() < 0.02
    }
  }
}
