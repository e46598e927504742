import ./fixtures { clicks_in, is_near, ratio, run_with }
import ./little { FewOrNone, Little }
import ./model
import ./rankers { Pin, Rules }
import ./simulation { Behavior }
import ./worlds { Shape }

const rules = Rules { list_size: 2, newcomer_days: 2 }
const steady = Behavior { position_bias: 1.0, drift: 0.0 }

expect of(run_with(:popularity, 1, [(0.5, 0)])) is none

test "a pinned video's shares are of the whole final quarter, even if it's uploaded then" {
  // Nobody clicks on anything, so popularity only shows the upload while it's pinned.
  var world = worlds.invent(Shape { viewers: 5, catalog: 2, uploads: 1, days: 16 }, 1, 1)
  for edit video in world.videos { video.appeal = 0.0 }
  (upload_day, last_day, share) =
    each((1, 12, 0.0), (1, 13, 0.25), (1, 99, 1.0), (14, 15, 0.5), (16, 16, 0.25), (16, 15, 0.0))
  pin = Pin { video: 1 + upload_day, last_day: Size(last_day) }
  measured = of(simulation.run(world, :popularity, Rules { ..rules, pin }, steady))
    else panic("it has a pin")
  expect measured.list_share == share and measured.click_share is none
}

test "a pinned video's shares are what the report says they are" (
  drawn: Little,
  choice: Size,
  last_day: FewOrNone,
) {
  (world, days, video) = (drawn.world(), drawn.days, drawn.video(choice))
  pinned = Rules { ..drawn.rules(), pin: Pin { video, last_day } }
  played = model.days(world, :thompson, pinned, steady).map(day => day.history)
  (before, after) = (played[days * 3 / 4], played[days])

  impressions = after.videos[video].impressions - (before.videos.get(video)?.impressions else 0)
  clicks = after.videos[video].clicks - (before.videos.get(video)?.clicks else 0)
  measured = of(simulation.run(world, :thompson, pinned, steady)) else panic("it has a pin")
  expect is_near(measured.list_share, ratio(F64(impressions), drawn.viewers * ((days + 3) / 4)))
  expect is_near(measured.click_share, ratio(F64(clicks), clicks_in(after) - clicks_in(before)))
}
