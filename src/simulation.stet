// The feedback loop: lists lead to clicks, and clicks change both the next lists and the viewers.
// `Run.play_day` plays one day, and `run` plays them all. The spec functions that their claims use,
// and the lemmas, are at the end.
import random { Rng }
import ./history { History, VideoId }
import ./lists
import ./rankers { Policy, Ranker, Rules }
import ./viewers { Fraction, Taste }
import ./worlds { World }

pub data Behavior { position_bias: F64, drift: Fraction }

// One ranker's run in one world.
pub type Run {
  pub readonly world: World,
  pub readonly policy: Policy,
  pub readonly rules: Rules,
  pub readonly history: History,
  // The history as it stood at the end of day 0, and of the day before the final quarter.
  pub readonly after_launch: History = History.new([]),
  pub readonly before_final_quarter: History = History.new([]),
  pub readonly tastes: List<Taste>,  // as they are now, where the world has them as they began
  // For each day from the launch on, the viewers' mean interest in the videos that they looked at.
  pub readonly satisfaction: List<F64> = [],
  // Each upload's trial, which is the impressions that it had when it stopped being a newcomer.
  pub readonly trials: List<Size> = [],
  // Each video's turns in the reserved slots, which one day's ranker hands on to the next.
  pub readonly turns: List<Size> = [],
  // The lists on the pin's days, from its upload on, and those of them that had no room for it.
  pub readonly lists_due_pin: Size = 0,
  pub readonly lists_without_pin: Size = 0,
  drift: Fraction,
  click_rng: Rng,
  ranker_rng: Rng,
}
  // The history only has videos whose day has come.
  claim @history.videos.size <= @world.videos.size
  claim every video in 0..@history.videos.size {
    @world.videos[video].uploaded_on <= @history.today
  }

  // Each of them went online on its own day, and none of the others is overdue.
  claim worlds.is_in_upload_order(@world.videos)
  claim every video in 0..@history.videos.size {
    @history.videos[video].uploaded_on == @world.videos[video].uploaded_on
  }

  claim every video in @history.videos.size..@world.videos.size {
    @world.videos[video].uploaded_on >= @history.today
  }

  claim @turns.size <= @history.videos.size and rankers.are_within(@turns, @rules.budget)

// Each of a day's steps follows, in order, with what's claimed of it.
fn Run.play_day(edit self) {
  claim @is_up_to_date()

  @upload_videos()
  @serve_lists()
  @record_trials()
}

// Puts today's videos online.
fn Run.upload_videos(edit self) {
  claim @is_up_to_date()
  claim impressions(@history) == impressions(old @history)
  claim clicks(@history) == clicks(old @history)

  while @world.videos.get(@history.videos.size) is some(next)
      and next.uploaded_on <= @history.today {
    @history.upload()
  }
}

// Makes today's ranker, shows each viewer one of its lists, and records their mean satisfaction.
fn Run.serve_lists(edit self) {
  proved require @is_up_to_date()
  claim @is_up_to_date()
  claim impressions(@history) == impressions(old @history) + History.record.calls.size
  claim clicks(@history) == clicks(old @history) + History.record(is_clicked: true).calls.size

  // Today's turns are added to the earlier ones, and each list goes by the sum so far.
  claim @turns.size == @history.videos.size
  claim every video: VideoId {
    turns_of(video, @turns) == turns_of(video, old @turns) + rankers.turns_given(video)
  }

  claim before Ranker.list(ranker, _) {
    every video, taken in ranker.turns {
      taken == turns_of(video, old @turns) + rankers.turns_given(video)
    }
  }

  // A list that goes without its pin is never forgotten.
  claim (@lists_without_pin > 0) == (old @lists_without_pin > 0 or was_pin_missed())

  // The ranker is made from its settings, a history and its turns, and from nothing else.
  claim before Ranker.list(ranker, _) {
    last Ranker.new(policy, rules, known, turns) returned made
      and identical(made, Ranker.new(policy, rules, known, turns))
      and ranker.is_later(made)
  }

  // Each viewer gets one list, which is just what the ranker returned.
  claim Run.show.calls.size == @tastes.size
  claim before Run.show(_, viewer, list, _) {
    viewer == Run.show.calls.size and last Ranker.list returned ranked and ranked == list
  }

  // All day, the ranker goes by the history as it stood before the first list.
  claim Ranker.new.calls.size == 1
  claim before Run.show(shown, viewer, _, _) {
    last Ranker.list(ranker, _) returned _
      and (viewer > 0 or identical(ranker.history, shown.history))
  }

  var ranker =
    Ranker.new(if @history.today == 0 { :random } else { @policy }, @rules, @history, @turns)
  spec morning = ranker
  var total = 0.0
  for viewer in 0..@tastes.size {
    invariant ranker.is_later(morning)
    invariant every video: VideoId {
      turns_of(video, ranker.turns) == turns_of(video, old @turns) + rankers.turns_given(video)
    }

    invariant viewer > 0 or identical(ranker.history, @history)
    invariant (@lists_without_pin > 0) == (old @lists_without_pin > 0 or was_pin_missed())

    spec asked = ranker
    list = ranker.list(edit @ranker_rng)
    proof reserved_slots_are_kept(self, asked, list)
    total += @show(viewer, list, proof_only(asked))
  }

  @turns = ranker.turns
  @satisfaction.push(total / F64(@tastes.size))
}

// Shows a viewer a list, and returns how satisfied they are with it. This records its impressions
// and clicks, moves the viewer's taste with each click, and keeps the pin's counts. Only the claims
// use `ranker`, which is as it was just before it made the list.
fn Run.show(edit self, viewer: Size, list: [VideoId], ranker: ProofOnly<Ranker>) -> F64 {
  // Every list passes through here, whichever ranker made it.
  proved require lists.is_valid(list, @history.videos.size)
  proved require every video in list { @world.videos[video].uploaded_on <= @history.today }
  proved require @is_up_to_date()
  proved require list.size == min(@rules.list_size, @history.videos.size)
  proved require @history.today == 0 or @keeps_reserved_slots(list, ranker)
  proved require @keeps_pin(list, ranker)
  claim @history.videos.size == (old @history).videos.size
  claim @history.today == (old @history).today
  claim @lists_without_pin == old @lists_without_pin + Int((old self).lacks_pin(list))

  // What's recorded is this list: one impression for each slot, from the top down.
  claim History.record.calls.size == list.size
  claim before History.record(_, id, slot, _) {
    slot == History.record.calls.size and list[slot] == id
  }

  claim impressions(@history) == impressions(old @history) + History.record.calls.size
  claim clicks(@history) == clicks(old @history) + History.record(is_clicked: true).calls.size
  claim every id, tally in @history.videos {
    tally.impressions == (old @history).videos[id].impressions + Int(list.has(id))
  }

  // A taste moves once for each click, toward the clicked video's topic.
  claim Taste.watch.calls.size == History.record(is_clicked: true).calls.size
  claim before Taste.watch(_, topic, drift) {
    last History.record(_, id, _, true) returned _
      and topic == (old @world).videos[id].topic
      and drift == old @drift
  }

  // Nobody's taste changes unless they click.
  claim if History.record(is_clicked: true) never called { identical(@tastes, old @tastes) }
  claim every other in 0..@tastes.size {
    if other != viewer { identical(@tastes[other], (old @tastes)[other]) }
  }

  @count_for_pin(list)

  var expected_clicks = 0.0
  for slot, id in list {
    video = @world.videos[id]
    chance = @history.attention[slot] * video.interest(@tastes[viewer])
    expected_clicks += chance

    // There's exactly one draw for each slot, which keeps the rankers' luck in step.
    is_clicked = @click_rng.float() < chance
    @history.record(id, slot, is_clicked)
    if is_clicked { @tastes[viewer].watch(video.topic, @drift) }
  }

  expected_clicks / @history.attention[..list.size].sum()
}

// Counts a list that's due to have the pinned video, and whether it went without.
fn Run.count_for_pin(edit self, list: [VideoId]) {
  pinned = @rules.pinned(@history) else return
  @lists_due_pin += 1
  if not list.has(pinned) { @lists_without_pin += 1 }
}

// Records the trial of each upload whose last day as a newcomer was today. The launch's videos are
// newcomers too, but their trials aren't measured.
fn Run.record_trials(edit self) {
  for tally in @history.videos {
    days_online = @history.today - tally.uploaded_on + 1
    if tally.uploaded_on > 0 and days_online == @rules.newcomer_days {
      @trials.push(tally.impressions)
    }
  }
}

// Plays every day of a world. Day 0 is the launch, when there's nothing to rank by. Its lists are
// random, and the same whatever the policy.
pub fn run(world: World, policy: Policy, rules: Rules, behavior: Behavior) -> Run {
  proved require worlds.is_in_upload_order(world.videos)

  // What `show` requires of each list is judged by these arguments, and there's no way around it.
  claim before Run.show(shown, _, _, _) {
    identical(shown.world, world) and shown.policy == policy and shown.rules == rules
  }

  claim never uses History.record except [Run.show]

  // A ranker can't learn appeal by inventing the world again, through however many calls.
  claim never uses worlds.invent

  // Each day's lists are served once, in order, to all of the world's viewers. Nothing else makes a
  // ranker or a list, or shows one.
  claim Run.serve_lists.calls.size == world.shape.days + 1
  claim before Run.serve_lists(served) {
    served.history.today == Run.serve_lists.calls.size and served.tastes.size == world.tastes.size
  }

  claim never uses Ranker.new except [Run.serve_lists]
  claim never uses Ranker.list except [Run.serve_lists]
  claim never uses Run.show except [Run.serve_lists]

  // The history ends with just the impressions and clicks that were recorded.
  claim impressions(result.history) == History.record.calls.size
  claim clicks(result.history) == History.record(is_clicked: true).calls.size

  // No video is put in a reserved slot more often than its budget allows, and the run's count of
  // turns, which each list goes by, is the true one.
  claim if rules.budget is some(budget) {
    every video in 0..world.videos.size { rankers.turns_given(video) <= budget }
  }

  claim every video, taken in result.turns { taken == rankers.turns_given(video) }
  claim before Ranker.list(ranker, _) {
    every video, taken in ranker.turns { taken == rankers.turns_given(video) }
  }

  // A run can't pass for fully pinned if any list went without its pin, nor the other way around.
  claim (result.lists_without_pin > 0) == was_pin_missed()

  // After the launch, the ranker is exactly the one that was asked for.
  claim before Ranker.new(its_policy, its_rules, history, _) {
    its_rules == rules and its_policy == if history.today == 0 { :random } else { policy }
  }

  // It corrects for the site's own position bias, which says nothing about appeal or tastes.
  claim before Ranker.new(_, _, history, _) {
    history.attention.size == rules.list_size and every slot, chance in history.attention {
      identical(chance, viewers.attention(slot, behavior.position_bias))
    }
  }

  var state = Run {
    world,
    policy,
    rules,
    history: History.new(
      List.filled_by(rules.list_size, slot => viewers.attention(slot, behavior.position_bias))
    ),
    tastes: world.tastes,
    drift: behavior.drift,
    click_rng: random.new(world.click_seed),
    ranker_rng: random.new(world.ranker_seed),
  }

  state.play_day()
  state.after_launch = state.history
  for day in 1..=world.shape.days {
    invariant state.is_up_to_date()
    invariant (state.lists_without_pin > 0) == was_pin_missed()
    invariant every video: VideoId { turns_of(video, state.turns) == rankers.turns_given(video) }

    if day == world.shape.final_quarter() { state.before_final_quarter = state.history }
    state.history.start_next_day()
    state.play_day()
  }

  state
}

// The rest of this file is only for the claims and their proofs, and is never run.

// True if the history has just those videos that have been uploaded by today.
spec fn Run.is_up_to_date(self) -> Bool {
  every id, video in @world.videos {
    (id < @history.videos.size) == (video.uploaded_on <= @history.today)
  }
}

// This goes by the world's dates and the run's rules, and not by those that the ranker was told.
spec fn Run.is_eligible(self, id: Int, ranker: Ranker) -> Bool {
  @world.videos.get(id) is some(video)
    and video.uploaded_on <= @history.today < video.uploaded_on + @rules.newcomer_days
    and rankers.has_turns_left(id, ranker.turns, @rules.budget)
    and not (@rules.drops_weak and rankers.is_doing_badly(id, ranker.history, ranker.chart))
    and not rankers.is_pinned(id, @history.today, @rules.pin)
}

// True if the list's reserved slots all have eligible newcomers, as far as there are enough.
spec fn Run.keeps_reserved_slots(self, list: [VideoId], ranker: Ranker) -> Bool {
  :reserved(slots) = @policy else return true
  eligible = range_list(0, @world.videos.size).count(id => @is_eligible(id, ranker))
  every slot in list.size - min(min(slots, list.size), eligible)..list.size {
    @is_eligible(list[slot], ranker)
  }
}

// True if the list starts with today's pinned video, once that's uploaded. The only excuse is that
// every slot is reserved, and has an eligible newcomer.
spec fn Run.keeps_pin(self, list: [VideoId], ranker: Ranker) -> Bool {
  pin = @rules.pin else return true
  video = @world.videos.get(pin.video) else return true
  if not (max(1, video.uploaded_on) <= @history.today <= pin.last_day) { return true }
  list.is_empty()
    or list[0] == pin.video
    or (@policy is :reserved(slots)
      and slots >= list.size
      and every id in list { @is_eligible(id, ranker) })
}

// True if a video that's been uploaded is pinned today, and the list doesn't have it.
spec fn Run.lacks_pin(self, list: [VideoId]) -> Bool {
  pin = @rules.pin else return false
  video = @world.videos.get(pin.video) else return false
  max(1, video.uploaded_on) <= @history.today <= pin.last_day and not list.has(pin.video)
}

// True if a list was really shown without its pin, whatever a run remembers.
spec fn was_pin_missed() -> Bool {
  any Run.show(shown, _, list, _) returned _ { shown.lacks_pin(list) }
}

spec fn turns_of(video: VideoId, turns: [Size]) -> Int { turns.get(video) else 0 }
spec fn impressions(history: History) -> Int { history.videos.sum(tally => Int(tally.impressions)) }
spec fn clicks(history: History) -> Int { history.videos.sum(tally => Int(tally.clicks)) }

// True if the ranker has the run's own rules and the world's own dates.
spec fn Run.has_informed(self, ranker: Ranker) -> Bool {
  @is_up_to_date()
    and ranker.rules == @rules
    and ranker.history.today == @history.today
    and ranker.history.videos.size == @history.videos.size
    and every id, tally in ranker.history.videos {
      tally.uploaded_on == @world.videos[id].uploaded_on
    }
}

// A list that keeps its reserved slots by what the ranker knows keeps them by the world's dates
// too.
proof fn reserved_slots_are_kept(state: Run, ranker: Ranker, list: [VideoId]) {
  require state.has_informed(ranker) and list.size == ranker.chart.size
  require every slot in list.size - ranker.turns_in_next_list()..list.size {
    rankers.is_eligible(list[slot], ranker.history, ranker.rules, ranker.chart, ranker.turns)
  }

  claim if ranker.policy == state.policy { state.keeps_reserved_slots(list, ranker) }

  eligible_counts_agree(state, ranker, state.world.videos.size)
}

// Among the first `size` uploads, a ranker can find as many eligible ones as the world really has.
proof fn eligible_counts_agree(state: Run, ranker: Ranker, size: Int) {
  require state.has_informed(ranker) and 0 <= size <= state.world.videos.size
  claim range_list(0, size).count(id => state.is_eligible(id, ranker))
    == rankers.eligible(
      min(size, ranker.history.videos.size),
      ranker.history,
      ranker.rules,
      ranker.chart,
      ranker.turns,
    ).size

  if size > 0 { eligible_counts_agree(state, ranker, size - 1) }
}
