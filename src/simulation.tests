import ./worlds { Shape }

const shape = Shape { viewers: 50, catalog: 12, uploads: 2, days: 10 }
const usual_rules = Rules { list_size: 3, newcomer_days: 2 }
const usual = Behavior { position_bias: 1.0, drift: 0.01 }

fn each_policy() -> Policy { each(Policy.popularity, Policy.thompson, Policy.reserved(1)) }

test "every viewer gets a full list each day, and every video is uploaded on its day" {
  played = run(worlds.invent(shape, 1, 1), each_policy(), usual_rules, usual)
  tallies = played.history.videos
  expect tallies.sum(tally => Int(tally.impressions)) == 11 * 50 * 3
  expect tallies.map(tally => tally.uploaded_on)
    == played.world.videos.map(video => video.uploaded_on)
  expect played.satisfaction.size == 11
}

test "the launch is the same for every ranker" {
  launch = worlds.invent(Shape { ..shape, days: 0 }, 1, 1)
  expect run(launch, each_policy(), usual_rules, usual).history
    == run(launch, :popularity, usual_rules, usual).history
}

test "appeal that no click has revealed makes no difference to a ranker" {
  // The last uploads' clicks come too late for any ranker to see.
  plain = worlds.invent(shape, 1, 1)
  var changed = copy plain
  changed.videos[30].appeal = 1.0
  changed.videos[31].appeal = 0.0
  policy = each_policy()
  expect run(plain, policy, usual_rules, usual).history.videos.map(tally => tally.looks)
    == run(changed, policy, usual_rules, usual).history.videos.map(tally => tally.looks)
}

test "clicks follow interest and fall off down the list" {
  // Popularity keeps these two videos in the same order, since the second is never clicked.
  var two = worlds.invent(Shape { viewers: 2000, catalog: 2, uploads: 0, days: 10 }, 1, 1)
  two.videos[0].appeal = 0.8
  two.videos[1].appeal = 0.0
  played = run(two, :popularity, usual_rules, Behavior { position_bias: 2.0, drift: 0.0 })
  interest = two.tastes.sum(taste => two.videos[0].interest(taste)) / 2000.0
  expect played.history.videos[1].clicks == 0
  expect (played.satisfaction[10] - interest / 1.25).abs() < 1e-9

  // At the launch, half of the viewers had it second, where a quarter of them looked.
  expect (F64(played.history.videos[0].clicks) / (2000.0 * interest) - 10.625).abs() < 0.3
}

test "viewers come to like what they're shown, unless there's no drift" {
  one = worlds.invent(Shape { ..shape, catalog: 1, uploads: 0, days: 60 }, 1, 1)
  drifting = run(one, :popularity, usual_rules, usual)
  expect drifting.satisfaction[60] > drifting.satisfaction[0]
  expect run(one, :popularity, usual_rules, Behavior { ..usual, drift: 0.0 }).tastes == one.tastes
}
