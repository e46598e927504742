// A slow, plain simulation, written from README.md and NOTES.md, for the real one to agree with.
// It shares the history, the beliefs and the tastes, which have their own tests. It mustn't call
// the real rankers, lists or days, or one slip would change both.
import random { Rng }
import ./belief { Belief }
import ./history { History, VideoId }
import ./rankers { Policy, Rules }
import ./simulation { Behavior }
import ./viewers { Taste }
import ./worlds { World }

// How things stand at the end of a day.
pub data Day {
  history: History,
  tastes: List<Taste>,
  satisfaction: F64,
  turns: List<Size>,
  lists: List<List<VideoId>>,  // that day's, for each viewer
}

// Returns every day of a run, from the launch on.
pub fn days(world: World, policy: Policy, rules: Rules, behavior: Behavior) -> List<Day> {
  // An impression in slot n counts as 1/n^b of a look.
  look_by_slot = List.filled_by(rules.list_size, slot => F64(slot + 1).pow(-behavior.position_bias))
  var played = List<Day>(), history = History.new(look_by_slot), tastes = world.tastes
  var click_rng = random.new(world.click_seed), ranker_rng = random.new(world.ranker_seed)
  var drawn = List<VideoId>()  // has an item for each turn
  for day in 0..=world.shape.days {
    for video in world.videos {
      if video.uploaded_on == day { history.upload() }
    }

    morning = history
    var satisfaction = 0.0, lists = List<List<VideoId>>()
    for edit taste in tastes {
      list = list_for(
        if day == 0 { :random } else { policy },
        rules,
        morning,
        edit drawn,
        edit ranker_rng,
      )
      var looks = 0.0, interest = 0.0
      for slot, id in list {
        video = world.videos[id]
        attention = F64(slot + 1).pow(-behavior.position_bias)
        chance = attention * (video.appeal * taste.liking(video.topic))
        is_clicked = click_rng.float() < chance
        history.record(id, slot, is_clicked)
        if is_clicked { taste.watch(video.topic, behavior.drift) }
        looks += attention
        interest += chance
      }

      satisfaction += interest / looks
      lists.push(list)
    }

    turns = List.filled_by(history.videos.size, video => Size(drawn.count(other => other == video)))
    played.push(Day {
      history,
      tastes,
      satisfaction: satisfaction / F64(tastes.size),
      turns,
      lists,
    })

    history.start_next_day()
  }

  played
}

fn list_for(
  policy: Policy,
  rules: Rules,
  history: History,
  edit drawn: List<VideoId>,
  edit rng: Rng,
) -> List<VideoId> {
  scores = history.videos.map(tally => match policy {
    :random => rng.float()
    :popularity => F64(tally.clicks)
    :thompson => Belief.new(tally).draw(edit rng)
    :reserved(_) => (F64(tally.clicks) + 1.0) / (tally.looks + 10.0)
  })

  online = List.filled_by(scores.size, video => VideoId(video))
  ranking = online.sorted_by(video => (-scores[video], video))
  pinned = online.filter(
    video => rules.pin is some(pin)
      and pin.video == video
      and history.today != 0
      and history.today <= pin.last_day
  )
  :reserved(slots) =
    policy else return pin_first(pinned, copy ranking.first_items(rules.list_size), [])

  // The day of a video's upload is its first day as a newcomer.
  var newcomers = online.filter(
    video => history.today - history.videos[video].uploaded_on + 1 <= rules.newcomer_days
  )
  newcomers.retain(video => not pinned.has(video))
  if rules.budget is some(budget) {
    newcomers.retain(video => drawn.count(other => other == video) < budget)
  }

  if rules.drops_weak {
    bar = scores[ranking[rules.list_size - 1]]
    newcomers.retain(video => {
      e = history.videos[video].looks * bar
      F64(history.videos[video].clicks) >= e - e.sqrt()
    })
  }

  picks = rng.sample(newcomers, slots)
  drawn.extend(picks)
  others = ranking.filter(video => not picks.has(video))
  pin_first(pinned, copy others.first_items(rules.list_size - picks.size) + picks, picks)
}

// Puts the pinned video, if there's one, at the top of a finished list.
fn pin_first(pinned: [VideoId], take list: List<VideoId>, picks: [VideoId]) -> List<VideoId> {
  [first] = pinned else return list
  leaving = list.find(first) else list.find_last_where(video => not picks.has(video))
  slot = leaving else return list  // Every slot is a newcomer's, and they keep them.
  _ = list.remove(slot)
  [first] + list
}
