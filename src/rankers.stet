// The rankers. They're given a History and random numbers, and nothing else.
import random { Rng }
import ./belief { Belief }
import ./history { History, VideoId }
import ./lists

pub type Policy =
  | popularity  // the most clicks so far
  | thompson    // the best click rates, drawn afresh for each visit from what's plausible

// Makes one day's lists, from the history as it stood that morning.
pub type Ranker {
  pub readonly policy: Policy,
  pub readonly history: History,
  pub readonly list_size: Size,
  beliefs: List<Belief>,
  chart: List<VideoId>,  // the best videos, with no exploration
}
  claim @beliefs.size == @history.videos.size
  claim lists.is_valid(@chart, @history.videos.size)
  claim @chart.size == min(@list_size, @history.videos.size)

pub fn Ranker.new(policy: Policy, history: History, list_size: Size) -> Ranker {
  beliefs = history.videos.map(tally => Belief.new(tally))
  scores = match policy {
    :popularity => history.videos.map(tally => F64(tally.clicks))
    :thompson => beliefs.map(belief => belief.mean())
  }

  Ranker { policy, history, list_size, beliefs, chart: lists.top(scores, list_size) }
}

// Returns the list for one visit.
pub fn Ranker.list(self, edit rng: Rng) -> List<VideoId> {
  claim lists.is_valid(result, @history.videos.size)
  claim result.size == min(@list_size, @history.videos.size)

  match @policy {
    :popularity => @chart
    :thompson => lists.top(@beliefs.map(belief => belief.draw(edit rng)), @list_size)
  }
}
