import ./fixtures { run_with }
import ./rankers { Rules }
import ./simulation { Behavior }
import ./worlds { Shape }

const rules = Rules { list_size: 2, newcomer_days: 2 }
const steady = Behavior { position_bias: 1.0, drift: 0.0 }

test "satisfaction leaves out the launch, and the final quarter of 8 days is days 7 and 8" {
  world = worlds.invent(Shape { viewers: 20, catalog: 9, uploads: 1, days: 8 }, 1, 1)
  run = simulation.run(world, :thompson, rules, steady)
  daily = run.satisfaction
  expect of(run).satisfaction == daily[1..=8].sum() / 8.0
  expect of(run).final_satisfaction == (daily[7] + daily[8]) / 2.0
  expect of(run).taste_shift == 0.0
}

test "under popularity, the launch's winners get every click, and uploads are never shown" {
  measured = of(run_with(:popularity, 4, [(0.0, 0), (0.5, 0), (0.5, 0), (0.9, 1)]))
  expect measured.top_share == 1.0
  expect measured.gini is some(gini) and 0.5 < gini < 0.65
  expect measured.never_shown == 0.25
}

test "an upload's trial is its impressions as a newcomer, once that's over" {
  // The dud has the reserved slot to itself on days 3 and 4.
  videos: List<(F64, Size)> = [(0.9, 0), (0.9, 0), (0.0, 3)]
  expect of(run_with(:reserved(1), each(4, 8), videos)).newcomer_impressions == 800.0
  expect of(run_with(:reserved(1), 3, videos)).newcomer_impressions is none
}
