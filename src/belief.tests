import random

fn draws(belief: Belief) -> List<F64> {
  var rng = random.new(1)
  List.filled_by(40_000, _ => belief.draw(edit rng))
}

test "draws have a gamma distribution's mean and variance" {
  belief = Belief { clicks: each(1.0, 4.0, 900.0), looks: 20.0 }
  rates = draws(belief)
  mean = rates.sum() / F64(rates.size)
  variance = rates.sum(rate => (rate - mean).powi(2)) / F64(rates.size)
  expect (mean / belief.mean() - 1.0).abs() < 0.02
  expect (variance / (belief.clicks / 400.0) - 1.0).abs() < 0.05
}

test "with one click, draws have an exponential distribution's tail" {
  rates = draws(Belief { clicks: 1.0, looks: 10.0 })
  bound = each(0.01, 0.1, 0.3)
  share = F64(rates.count(rate => rate > bound)) / F64(rates.size)
  expect (share - (-10.0 * bound).exp()).abs() < 0.01
}
