// What a video's record suggests about its rate of clicks per look.
import random { Rng }
import ./history { Tally }

// Every video starts as if it had one click in ten looks, which a few real looks soon outweigh.
const prior_clicks = 1.0
const prior_looks = 10.0

// A gamma distribution. The more usual beta doesn't fit, because looks are weighted by slot, so a
// video can have more clicks than looks.
pub type Belief { clicks: F64, looks: F64 }

pub fn Belief.new(tally: Tally) -> Belief {
  Belief { clicks: prior_clicks + F64(tally.clicks), looks: prior_looks + tally.looks }
}

pub fn Belief.mean(self) -> F64 { @clicks / @looks }

// Draws a plausible rate, by Marsaglia and Tsang's method, whose letters these are. It needs a
// shape of at least 1, which `prior_clicks` ensures.
pub fn Belief.draw(self, edit rng: Rng) -> F64 {
  d = @clicks - 1.0 / 3.0
  c = 1.0 / (9.0 * d).sqrt()
  loop {
    x = rng.normal()
    v = (1.0 + c * x).powi(3)
    if v <= 0.0 { continue }

    u = rng.float()
    if u < 1.0 - 0.0331 * x.powi(4) or u.ln() < 0.5 * x * x + d * (1.0 - v + v.ln()) {
      return d * v / @looks
    }
  }
}
