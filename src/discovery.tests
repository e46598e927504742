import ./fixtures { clicks_in, run_with }
import ./little { FewOrNone }
import ./rankers { Rules }
import ./simulation { Behavior }

test "a video is good if too few better ones were online to fill a list" (
  seed: Int,
  catalog: FewOrNone,
  uploads: FewOrNone,
  days: FewOrNone,
  list_size: FewOrNone,
) {
  world = worlds.invent(Shape { viewers: 0, catalog, uploads, days }, seed, 1)
  good = good_videos(world, list_size)
  for id, video in world.videos {
    better = world.videos.count(
      other => other.uploaded_on <= video.uploaded_on and other.appeal > video.appeal
    )
    expect good.count(found => found == id) == Int(better < list_size)
  }
}

test "among thousands of videos, the good ones are found wherever they are" (seed: Int) {
  var world = worlds.invent(Shape { viewers: 0, catalog: 10_000, uploads: 5000, days: 2 }, seed, 1)

  // A cutoff anywhere would lose the last video.
  world.videos[19_999].appeal = 1.0
  var expected = List<VideoId>()
  for day in 0..=2 {
    online = List.filled_by(10_000 + 5000 * day, id => VideoId(id))
    best = online.sorted_by(id => -world.videos[id].appeal)
    expected.extend(best[..5].filter(id => world.videos[id].uploaded_on == day))
  }

  expect good_videos(world, 5).sorted() == expected.sorted()
}

// Video 2 is a hit, 3 is a dud, and 4 is a hit from the first day of the final quarter.
const videos: List<(F64, Size)> = [(0.4, 0), (0.3, 0), (0.8, 1), (0.1, 1), (0.9, 7)]

test "popularity misses a good upload, but a dud or a late one isn't counted" {
  found = of(run_with(:popularity, 8, videos))
  expect found.good == 3
  expect found.missed.map(miss => (Int(miss.video), miss.appeal, Int(miss.tally.impressions)))
    == [(2, 0.8, 0)]
}

test "Thompson sampling and a reserved slot both discover a good upload" {
  policy = each(rankers.Policy.thompson, rankers.Policy.reserved(1))
  expect not of(run_with(policy, 8, videos)).missed.any(miss => miss.video == 2)
}

test "a video is discovered at exactly one click for every four viewers, and not one sooner" {
  // Only the first viewer clicks, so longer runs pass through each count of clicks in turn.
  (audience, enough) = each((8, 2), (9, 3), (12, 3))
  var counts = Set<Int>()
  for days in 0..=8 {
    var world = worlds.invent(Shape { viewers: audience, catalog: 1, uploads: 0, days }, 1, 1)
    world.videos[0].appeal = 1.0
    world.videos[0].topic = 5
    for viewer, edit taste in world.tastes {
      taste.watch(if viewer == 0 { 5 } else { 2 }, 1.0)
    }

    rules = Rules { list_size: 1, newcomer_days: 1 }
    run = simulation.run(world, :popularity, rules, Behavior { position_bias: 1.0, drift: 0.0 })
    clicks = clicks_in(run.history)
    counts.add(clicks)
    expect clicks_to_be_discovered(world.shape) == enough
    expect of(run).missed.size == Int(clicks < enough)
  }

  expect counts.has(enough - 1) and counts.has(enough)
}

test "an upload is judged up to the day before the final quarter" {
  found = of(run_with(:popularity, 8, [(0.4, 0), (0.3, 0), (0.8, 6), (0.9, 7)]))
  expect found.good == 3
  expect found.missed.map(miss => Int(miss.video)) == [2]
}
