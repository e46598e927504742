// What viewers like, and how watching changes it.
import random { Rng }

pub const topic_count = 8

pub type Topic = Int where 0 <= it < topic_count
pub type Fraction = F64 where 0.0 <= it <= 1.0, "has to be from 0 to 1"

// How a viewer's interest is divided among the topics. The shares add up to 1.
pub type Taste { shares: List<F64> } where shares.size == topic_count

// Every way of dividing the interest is equally likely, so most viewers have a few clear favorites.
pub fn Taste.invent(edit rng: Rng) -> Taste {
  weights = List.filled_by(topic_count, _ => -(1.0 - rng.float()).ln())
  total = weights.sum()
  Taste { shares: weights.map(weight => weight / total) }
}

// From 0 to 1, and one half for a topic that has an average share.
pub fn Taste.liking(self, topic: Topic) -> F64 {
  @shares[topic] / (@shares[topic] + 1.0 / F64(topic_count))
}

// Moves `drift` of the viewer's interest to the topic that they watched.
pub fn Taste.watch(edit self, topic: Topic, drift: Fraction) {
  for edit share in @shares { share *= 1.0 - drift }
  @shares[topic] += drift
}

// The part of a viewer's interest that has moved to other topics, from 0 to 1.
pub fn Taste.shift_from(self, earlier: Taste) -> F64 {
  List.filled_by(topic_count, topic => (@shares[topic] - earlier.shares[topic]).abs()).sum() / 2.0
}

// The chance that a viewer looks at a slot. With a bias of 0, they look at the whole list.
pub fn attention(slot: Size, position_bias: F64) -> F64 { F64(slot + 1).pow(-position_bias) }
