// The rankers. They're given a History and random numbers, and nothing else.
import random { Rng }
import ./history { History, VideoId }
import ./lists

pub type Policy =
  | popularity  // the most clicks so far

// Makes one day's lists, from the history as it stood that morning.
pub type Ranker {
  pub readonly policy: Policy,
  pub readonly history: History,
  pub readonly list_size: Size,
  chart: List<VideoId>,
}
  claim lists.is_valid(@chart, @history.videos.size)
  claim @chart.size == min(@list_size, @history.videos.size)

pub fn Ranker.new(policy: Policy, history: History, list_size: Size) -> Ranker {
  scores = history.videos.map(tally => F64(tally.clicks))
  Ranker { policy, history, list_size, chart: lists.top(scores, list_size) }
}

// Returns the list for one visit.
pub fn Ranker.list(self, edit _rng: Rng) -> List<VideoId> {
  claim lists.is_valid(result, @history.videos.size)
  claim result.size == min(@list_size, @history.videos.size)

  @chart
}
