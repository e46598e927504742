import ./rankers { Rules }
import ./simulation { Behavior }
import ./worlds { Shape, Video, World }

const rules = Rules { list_size: 2, newcomer_days: 2 }
const steady = Behavior { position_bias: 1.0, drift: 0.0 }

test "satisfaction leaves out the launch, and the final quarter of 8 days is days 7 and 8" {
  world = worlds.invent(Shape { viewers: 20, catalog: 9, uploads: 1, days: 8 }, 1, 1)
  run = simulation.run(world, :thompson, rules, steady)
  daily = run.satisfaction
  expect of(run).satisfaction == daily[1..=8].sum() / 8.0
  expect of(run).final_satisfaction == (daily[7] + daily[8]) / 2.0
  expect of(run).taste_shift == 0.0
}

// A world of 400 viewers, whose videos all have one topic, and these appeals and days of upload.
fn world_of(days: Size, videos: [(F64, Size)]) -> World {
  world = worlds.invent(Shape { viewers: 400, catalog: 0, uploads: 0, days }, 1, 1)
  World {
    ..world,
    videos: videos.map(((appeal, uploaded_on)) => Video { appeal, topic: 0, uploaded_on }),
  }
}

test "under popularity, the launch's winners get every click, and uploads are never shown" {
  world = world_of(4, [(0.0, 0), (0.5, 0), (0.5, 0), (0.9, 1)])
  measured = of(simulation.run(world, :popularity, rules, steady))
  expect measured.top_share == 1.0
  expect measured.gini is some(gini) and 0.5 < gini < 0.65
  expect measured.never_shown == 0.25
}
