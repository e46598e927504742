// The rankers. Each is given its policy, the rules, a history, the turns that it gave and random
// numbers, none of which holds appeal or tastes. A video takes a turn when it's drawn for a
// reserved slot in one list.
import random { Rng }
import ./belief { Belief }
import ./history { History, Tally, VideoId }
import ./lists

pub type Policy =
  | random  // any videos, in any order, which is for the launch
  | popularity  // the most clicks so far
  | thompson  // the best click rates, drawn afresh for each visit from what's plausible
  | reserved(slots: Size)  // the best click rates, and then this many newcomers

// A video that's shown first from day 1 through `last_day`, once it's online and where there's
// room. It's numbered like a VideoId, but the options can describe a world with more videos than a
// VideoId counts.
pub data Pin { video: Int, last_day: Size }

// The settings that every policy is given. Only reserved slots go by those about newcomers.
pub data Rules {
  list_size: Size,
  newcomer_days: Size,
  budget: Size? = none,      // the most turns that a video may have, over all days
  drops_weak: Bool = false,  // whether a weak newcomer is kept out of the reserved slots
  pin: Pin? = none,
}

fn Rules.allows_another(self, turns: Size) -> Bool { @budget is not some(budget) or turns < budget }

// Returns the video that's pinned today. A pin doesn't bring an upload forward.
pub fn Rules.pinned(self, history: History) -> VideoId? {
  pin = try @pin
  is_online = 0 <= pin.video < history.videos.size
  if is_online and 1 <= history.today <= pin.last_day { VideoId(pin.video) } else { none }
}

// Makes one day's lists, from the history as it stood that morning.
pub type Ranker {
  pub readonly policy: Policy,
  pub readonly rules: Rules,
  pub readonly history: History,
  pub readonly turns: List<Size>,  // each video's so far, including today's
  beliefs: List<Belief>,
  pub readonly chart: List<VideoId>,  // the best videos, with no exploration
  newcomers: List<VideoId>,           // those that are eligible for the next list, in upload order
}
  claim @turns.size == @history.videos.size and @beliefs.size == @history.videos.size
  claim every video, belief in @beliefs { identical(belief, Belief.new(@history.videos[video])) }
  claim lists.is_valid(@chart, @history.videos.size)
  claim @chart.size == min(@rules.list_size, @history.videos.size)
  claim has_best_scores(@chart, @policy, @history)
  claim lists.is_valid(@newcomers, @history.videos.size)
  claim @newcomers == eligible(@history.videos.size, @history, @rules, @chart, @turns)
  claim are_within(@turns, @rules.budget)

// Those of the first `size` uploads that may be drawn for a reserved slot, in upload order.
pub spec fn eligible(
  size: Int,
  history: History,
  rules: Rules,
  chart: [VideoId],
  turns: [Size],
) -> [Int] {
  range_list(0, size).filter(video => is_eligible(video, history, rules, chart, turns))
}

pub spec fn is_eligible(
  video: Int,
  history: History,
  rules: Rules,
  chart: [VideoId],
  turns: [Size],
) -> Bool {
  history.videos.get(video) is some(tally)
    and tally.uploaded_on <= history.today < tally.uploaded_on + rules.newcomer_days
    and has_turns_left(video, turns, rules.budget)
    and not (rules.drops_weak and is_doing_badly(video, history, chart))
    and not is_pinned(video, history.today, rules.pin)
}

pub spec fn is_pinned(video: Int, day: Int, pin: Pin?) -> Bool {
  pin is some(given) and given.video == video and 1 <= day <= given.last_day
}

pub spec fn has_turns_left(video: Int, turns: [Size], budget: Size?) -> Bool {
  most = budget else return true
  turns.get(video) is some(taken) and taken < most
}

pub spec fn are_within(turns: [Size], budget: Size?) -> Bool {
  most = budget else return true
  every taken in turns { taken <= most }
}

// True if a video's clicks are fewer than E − √E, where E is its looks times the click rate of the
// last video in the chart.
pub spec fn is_doing_badly(video: Int, history: History, chart: [VideoId]) -> Bool {
  tally = history.videos.get(video) else return false
  last_video = chart.last() else return false
  last_tally = history.videos.get(last_video) else return false
  e = tally.looks * Belief.new(last_tally).mean()
  F64(tally.clicks) < e - e.sqrt()
}

// The turns that a video has really been given, whatever a ranker or a run remembers.
pub spec fn turns_given(id: VideoId) -> Int { add_turn(video: id).calls.size }

// True if this is the same ranker as `earlier`, apart from the turns that it has given since.
pub spec fn Ranker.is_later(self, earlier: Ranker) -> Bool {
  identical(self, Ranker { ..earlier, turns: @turns, newcomers: @newcomers })
}

pub spec fn Ranker.turns_in_next_list(self) -> Int {
  :reserved(slots) = @policy else return 0
  min(
    min(slots, @chart.size),
    eligible(@history.videos.size, @history, @rules, @chart, @turns).size,
  )
}

// True if no video online is left out of the list for one with fewer clicks, or a lower click rate.
// It says nothing of the policies whose scores are drawn for each list.
spec fn has_best_scores(list: [VideoId], policy: Policy, history: History) -> Bool {
  match policy {
    :popularity => lists.has_best(list, history.videos.map(tally => F64(tally.clicks)))
    :reserved(_) => lists.has_best(list, history.videos.map(tally => Belief.new(tally).mean()))
    :random | :thompson => true
  }
}

// `turns` has the turns from earlier days. The videos that were uploaded since then have had none.
pub fn Ranker.new(
  policy: Policy,
  rules: Rules,
  history: History,
  take turns: List<Size> = [],
) -> Ranker {
  require turns.size <= history.videos.size
  proved require are_within(turns, rules.budget)
  claim result.policy == policy and result.rules == rules and identical(result.history, history)
  claim every video, taken in result.turns { taken == ((old turns).get(video) else 0) }

  turns.grow_to(history.videos.size, 0)
  beliefs = history.videos.map(tally => Belief.new(tally))
  scores = match policy {
    :popularity => history.videos.map(tally => F64(tally.clicks))
    :random | :thompson | :reserved(_) => beliefs.map(belief => belief.mean())
  }

  chart = lists.top(scores, rules.list_size)
  pinned = rules.pinned(history)
  var newcomers = List<VideoId>()
  for video, tally in history.videos {
    invariant newcomers == eligible(video, history, rules, chart, turns)
    invariant lists.is_valid(newcomers, video)

    is_young = history.today - tally.uploaded_on < rules.newcomer_days
    is_dropped =
      rules.drops_weak and chart.last() is some(lowest) and is_weak(tally, beliefs[lowest].mean())
    if is_young and rules.allows_another(turns[video]) and not is_dropped and pinned != video {
      newcomers.push(video)
    }
  }

  Ranker { policy, rules, history, turns, beliefs, chart, newcomers }
}

// True if a video is more than a standard deviation short of the clicks that a rate of `bar` would
// have given it. This goes by its real record, with no prior, so an untried video is never weak.
fn is_weak(tally: Tally, bar: F64) -> Bool {
  expected = tally.looks * bar
  F64(tally.clicks) < expected - expected.sqrt()
}

// Returns the list for one visit.
pub fn Ranker.list(edit self, edit rng: Rng) -> List<VideoId> {
  claim lists.is_valid(result, @history.videos.size)
  claim result.size == min(@rules.list_size, @history.videos.size)

  // The last slots all go to newcomers, as far as there are eligible ones to fill them.
  spec reserved = (old self).turns_in_next_list()
  claim every slot in result.size - reserved..result.size {
    is_eligible(result[slot], @history, @rules, @chart, old @turns)
  }

  // Just those slots are turns, and the ranker remembers them and nothing else.
  claim every video: VideoId {
    turns_given(video) == Int(result.last_items(reserved).has(video))
  }

  claim every video, taken in @turns { taken == (old @turns)[video] + turns_given(video) }
  claim @is_later(old self)

  // A pinned video that's online comes first, unless those slots are the whole list.
  claim every video in 0..@history.videos.size {
    if is_pinned(video, @history.today, @rules.pin) and reserved < result.size {
      result[0] == video
    }
  }

  // Every video online has competed for the other slots.
  claim if @policy is :popularity {
    last Ranker.with_pin(_, ranked) returned led
      and led == result
      and has_best_scores(ranked, @policy, @history)
  }

  claim if @policy is :reserved(_) {
    last Ranker.with_pin(_, ranked) returned led
      and last lists.end_with(given, _) returned ended
      and given == led
      and ended == result
      and has_best_scores(ranked, @policy, @history)
  }

  claim if @policy is :thompson {
    last Ranker.draws returned draws
      and last Ranker.with_pin(_, ranked) returned led
      and led == result
      and lists.has_best(ranked, draws)
  }

  match @policy {
    :random => @with_pin(lists.top(@beliefs.map(_ => rng.float()), @rules.list_size))
    :popularity => @with_pin(@chart)
    :thompson => @with_pin(lists.top(@draws(edit rng), @rules.list_size))
    :reserved(slots) => {
      picks = rng.sample(@newcomers, min(slots, @chart.size))
      @give_turns(picks)

      // A pin never costs a newcomer its slot, so it's left out if the picks fill the whole list.
      lists.end_with(@with_pin(@chart), picks)
    }
  }
}

// Returns a ranking with today's pinned video first, if there is one.
fn Ranker.with_pin(self, take ranked: List<VideoId>) -> List<VideoId> {
  proved require lists.is_valid(ranked, @history.videos.size)
  claim lists.is_valid(result, @history.videos.size) and result.size == (old ranked).size

  // The others keep their order, and only the lowest can drop out. With no pin, nothing changes.
  claim if @rules.pin is some(pin)
      and 0 <= pin.video < @history.videos.size
      and is_pinned(pin.video, @history.today, @rules.pin) {
    result == ([pin.video] + (old ranked).filter(video => video != pin.video))[..result.size]
  } else {
    result == old ranked
  }

  if @rules.pinned(@history) is some(video) { lists.start_with(ranked, video) } else { ranked }
}

// Counts one list's turns. A video that has had its last isn't eligible for the very next list.
fn Ranker.give_turns(edit self, picks: [VideoId]) {
  proved require lists.is_valid(picks, @turns.size)
    and every video in picks { @newcomers.has(video) }
  claim every video, taken in @turns { taken == (old @turns)[video] + Int(picks.has(video)) }
  claim every video: VideoId { turns_given(video) == Int(picks.has(video)) }
  claim @is_later(old self)

  for at, video in picks {
    invariant @turns.size == (old @turns).size and every other, taken in @turns {
      taken == (old @turns)[other] + Int(picks[..at].has(other))
    }

    invariant every other: VideoId { turns_given(other) == Int(picks[..at].has(other)) }

    add_turn(edit @turns, video)
  }

  proof spent_videos_leave(@history.videos.size, @history, @rules, @chart, old @turns, @turns)
  proof filter_same(
    @newcomers,
    video => @rules.allows_another(@turns[video]),
    video => has_turns_left(video, @turns, @rules.budget),
  )
  prove @newcomers.filter(video => has_turns_left(video, @turns, @rules.budget))
    == eligible(@history.videos.size, @history, @rules, @chart, @turns)

  // There may be a whole catalog of newcomers, so they're only gone through when one has to leave.
  if picks.any(video => not @rules.allows_another(@turns[video])) {
    @newcomers.retain(video => @rules.allows_another(@turns[video]))
  }
}

fn add_turn(edit turns: [Size], video: VideoId) { turns[video] += 1 }

// Returns a plausible click rate for each video online.
fn Ranker.draws(self, edit rng: Rng) -> List<F64> {
  claim result.size == @history.videos.size and are_as_drawn(result)
  claim before Belief.draw(belief, _) {
    @history.videos.get(Belief.draw.calls.size) is some(tally)
      and identical(belief, Belief.new(tally))
  }

  var draws = List.filled(@beliefs.size, 0.0)
  for video, belief in @beliefs {
    invariant draws.size == @beliefs.size and are_as_drawn(draws[..video])

    draws[video] = belief.draw(edit rng)
  }

  draws
}

// True if the rates are just those that have been drawn, in order.
spec fn are_as_drawn(rates: [F64]) -> Bool {
  rates.size == Belief.draw.calls.size and every at, call in Belief.draw.calls {
    call.result is some(rate) and identical(rate, rates[at])
  }
}

// As turns are given, those that are still eligible are the ones that were, and have turns left.
proof fn spent_videos_leave(
  size: Int,
  history: History,
  rules: Rules,
  chart: [VideoId],
  earlier: [Size],
  later: [Size],
) {
  require earlier.size == later.size and every video, taken in later { earlier[video] <= taken }
  claim eligible(size, history, rules, chart, later)
    == eligible(size, history, rules, chart, earlier)
      .filter(video => has_turns_left(video, later, rules.budget))

  if size > 0 {
    spent_videos_leave(size - 1, history, rules, chart, earlier, later)
  }
}
