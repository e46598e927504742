// The rankers. They're given a History and random numbers, and nothing else.
import random { Rng }
import ./belief { Belief }
import ./history { History, Tally, VideoId }
import ./lists

pub type Policy =
  | random  // any videos, in any order
  | popularity  // the most clicks so far
  | thompson  // the best click rates, drawn afresh for each visit from what's plausible
  | reserved(slots: Size)  // the best click rates, and then this many newcomers

pub data Rules { list_size: Size, newcomer_days: Size }

// Makes one day's lists, from the history as it stood that morning.
pub type Ranker {
  pub readonly policy: Policy,
  pub readonly rules: Rules,
  pub readonly history: History,
  beliefs: List<Belief>,
  chart: List<VideoId>,  // the best videos, with no exploration
  newcomers: List<VideoId>,
}
  claim @beliefs.size == @history.videos.size
  claim every video, belief in @beliefs { identical(belief, Belief.new(@history.videos[video])) }
  claim lists.is_valid(@chart, @history.videos.size)
  claim @chart.size == min(@rules.list_size, @history.videos.size)
  claim has_best_scores(@chart, @policy, @history)
  claim lists.is_valid(@newcomers, @history.videos.size)
  claim @newcomers.size == @history.videos.count(tally => is_eligible(tally, @history, @rules))
  claim every video in @newcomers { is_eligible(@history.videos[video], @history, @rules) }

pub spec fn is_eligible(tally: Tally, history: History, rules: Rules) -> Bool {
  tally.uploaded_on <= history.today < tally.uploaded_on + rules.newcomer_days
}

// True if no video online is left out of the list for one with fewer clicks, or a lower click rate.
spec fn has_best_scores(list: [VideoId], policy: Policy, history: History) -> Bool {
  match policy {
    :popularity => lists.has_best(list, history.videos.map(tally => F64(tally.clicks)))
    :reserved(_) => lists.has_best(list, history.videos.map(tally => Belief.new(tally).mean()))
    :random | :thompson => true
  }
}

pub fn Ranker.new(policy: Policy, rules: Rules, history: History) -> Ranker {
  claim result.policy == policy and result.rules == rules and identical(result.history, history)

  beliefs = history.videos.map(tally => Belief.new(tally))
  scores = match policy {
    :popularity => history.videos.map(tally => F64(tally.clicks))
    :random | :thompson | :reserved(_) => beliefs.map(belief => belief.mean())
  }

  var newcomers = List<VideoId>()
  for video, tally in history.videos {
    if history.today - tally.uploaded_on < rules.newcomer_days { newcomers.push(video) }
  }

  Ranker { policy, rules, history, beliefs, chart: lists.top(scores, rules.list_size), newcomers }
}

// Returns the list for one visit.
pub fn Ranker.list(self, edit rng: Rng) -> List<VideoId> {
  claim lists.is_valid(result, @history.videos.size)
  claim result.size == min(@rules.list_size, @history.videos.size)

  // The last slots all go to newcomers, as far as there are newcomers to fill them.
  claim if @policy is :reserved(slots) {
    eligible = @history.videos.count(tally => is_eligible(tally, @history, @rules))
    every slot in result.size - min(min(slots, result.size), eligible)..result.size {
      is_eligible(@history.videos[result[slot]], @history, @rules)
    }
  }

  // Every video online has competed for the other slots.
  claim if @policy is :popularity { has_best_scores(result, @policy, @history) }
  claim if @policy is :reserved(_) {
    last lists.end_with(ranked, _) returned ended
      and ended == result
      and has_best_scores(ranked, @policy, @history)
  }

  claim if @policy is :thompson {
    last Ranker.draws returned draws and lists.has_best(result, draws)
  }

  match @policy {
    :random => lists.top(@beliefs.map(_ => rng.float()), @rules.list_size)
    :popularity => @chart
    :thompson => lists.top(@draws(edit rng), @rules.list_size)
    :reserved(slots) => lists.end_with(@chart, rng.sample(@newcomers, min(slots, @chart.size)))
  }
}

// Returns a plausible click rate for each video online.
fn Ranker.draws(self, edit rng: Rng) -> List<F64> {
  claim result.size == @history.videos.size and are_as_drawn(result)
  claim before Belief.draw(belief, _) {
    @history.videos.get(Belief.draw.calls.size) is some(tally)
      and identical(belief, Belief.new(tally))
  }

  var draws = List.filled(@beliefs.size, 0.0)
  for video, belief in @beliefs {
    invariant draws.size == @beliefs.size and are_as_drawn(draws[..video])

    draws[video] = belief.draw(edit rng)
  }

  draws
}

// True if the rates are just those that have been drawn, in order.
spec fn are_as_drawn(rates: [F64]) -> Bool {
  rates.size == Belief.draw.calls.size and every at, call in Belief.draw.calls {
    call.result is some(rate) and identical(rate, rates[at])
  }
}
