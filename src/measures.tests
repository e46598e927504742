import ./fixtures { is_near, ratio, run_with }
import ./little { Little }
import ./rankers { Policy, Rules }
import ./simulation { Behavior }
import ./viewers { Fraction, topic_count }
import ./worlds { Shape }

const rules = Rules { list_size: 2, newcomer_days: 2 }
const steady = Behavior { position_bias: 1.0, drift: 0.0 }

test "satisfaction leaves out the launch, and the final quarter of 8 days is days 7 and 8" {
  world = worlds.invent(Shape { viewers: 20, catalog: 9, uploads: 1, days: 8 }, 1, 1)
  run = simulation.run(world, :thompson, rules, steady)
  daily = run.satisfaction
  expect of(run).satisfaction == daily[1..=8].sum() / 8.0
  expect of(run).final_satisfaction == (daily[7] + daily[8]) / 2.0
  expect of(run).taste_shift == 0.0
}

test "under popularity, the launch's winners get every click, and uploads are never shown" {
  measured = of(run_with(:popularity, 4, [(0.0, 0), (0.5, 0), (0.5, 0), (0.9, 1)]))
  expect measured.top_share == 1.0
  expect measured.gini is some(gini) and 0.5 < gini < 0.65
  expect measured.never_shown == 0.25
}

test "an upload's trial is its impressions as a newcomer, once that's over" {
  // The dud has the reserved slot to itself on days 3 and 4.
  videos: List<(F64, Size)> = [(0.9, 0), (0.9, 0), (0.0, 3)]
  expect of(run_with(:reserved(1), each(4, 8), videos)).median_trial == 800.0
  expect of(run_with(:reserved(1), 3, videos)).median_trial is none
}

test "filled is the share of the reserved slots that went to turns" {
  // The launch's videos are newcomers on day 1, and the upload is the only one on days 3 and 4.
  videos: List<(F64, Size)> = [(0.9, 0), (0.9, 0), (0.0, 3)]
  expect of(run_with(:reserved(1), 4, videos)).filled == 3.0 / 4.0
  expect of(run_with(:reserved(2), 4, videos)).filled == 4.0 / 8.0
  expect of(run_with(each(Policy.reserved(0), Policy.thompson), 4, videos)).filled is none
}

test "taste shift is the mean, over the viewers, of the interest that has moved" {
  // The first viewer's clicks move all of their interest to the video's topic, which had a quarter
  // of it. The second has no interest in that topic, and so never clicks.
  var world = worlds.invent(Shape { viewers: 2, catalog: 1, uploads: 0, days: 30 }, 1, 1)
  world.videos[0].appeal = 1.0
  world.videos[0].topic = 5
  world.tastes[0].watch(2, 1.0)
  world.tastes[0].watch(5, 0.25)
  world.tastes[1].watch(3, 1.0)
  run = simulation.run(world, :popularity, rules, Behavior { ..steady, drift: 1.0 })
  expect of(run).taste_shift == (0.75 + 0.0) / 2.0
}

// Works out a viewer's share of interest in a topic from their liking for it.
fn share_from(liking: F64) -> F64 { liking / (1.0 - liking) / F64(topic_count) }

test "each measure is what the report says it is" (drawn: Little, drift: Fraction) {
  world = drawn.world()
  run = simulation.run(world, :reserved(1), drawn.rules(), Behavior { ..steady, drift })
  measured = of(run)

  days = drawn.days
  final_days = run.satisfaction.last_items((days + 3) / 4)
  expect is_near(measured.satisfaction, ratio(run.satisfaction.last_items(days).sum(), days))
  expect is_near(measured.final_satisfaction, ratio(final_days.sum(), final_days.size))

  var gained = 0.0
  for viewer, taste in run.tastes {
    for topic in 0..topic_count {
      gain = share_from(taste.liking(topic)) - share_from(world.tastes[viewer].liking(topic))
      if gain > 0.0 { gained += gain }
    }
  }

  expect is_near(measured.taste_shift, ratio(gained, drawn.viewers))

  tallies = run.history.videos
  clicks = tallies.map(tally => Int(tally.clicks)).sorted_by(count => -count)
  gaps = clicks.sum(a => clicks.sum(b => (a - b).abs()))
  unseen = tallies.count(tally => tally.looks == 0.0)
  expect is_near(measured.top_share, ratio(F64(clicks[..drawn.list_size].sum()), clicks.sum()))
  expect is_near(measured.gini, ratio(F64(gaps), 2 * clicks.size * clicks.sum()))
  expect is_near(measured.never_shown, ratio(F64(unseen), world.videos.size))

  // No more than half of the trials are on either side of the median.
  trials = run.trials.map(count => F64(count))
  expect (measured.median_trial is none) == trials.is_empty()
  if measured.median_trial is some(median) {
    expect 2 * trials.count(trial => trial < median) <= trials.size
    expect 2 * trials.count(trial => trial > median) <= trials.size
  }
}
