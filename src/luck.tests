import ./fixtures { clicks_in, run_with }
import ./little { Little }
import ./model
import ./simulation { Behavior }

// With 400 viewers and 400 videos, each video gets just two impressions at the launch. The last
// two are the best, and they lose any tie.
fn crowded_launch(others_appeal: F64) -> List<(F64, Size)> {
  List.filled_by(400, video => (if video < 398 { others_appeal } else { 0.9 }, Size(0)))
}

test "under popularity, two lucky videos keep every click" {
  contest = of(run_with(:popularity, 8, crowded_launch(0.8))) else panic("two were lucky")
  expect contest.luck_won() and contest.lucky_clicks == contest.all_clicks
  expect contest.unlucky_clicks == 0
}

test "under Thompson sampling, the best videos overtake the lucky ones" {
  contest = of(run_with(:thompson, 60, crowded_launch(0.05))) else panic("two were lucky")
  expect not contest.luck_won() and contest.unlucky_clicks > 10 * contest.lucky_clicks
}

test "there's no contest if the leaders deserve their place" {
  expect of(run_with(:popularity, 8, [(0.0, 0), (0.5, 0), (0.5, 0)])) is none
}

test "a contest only counts the final quarter's clicks" {
  videos = crowded_launch(0.8)
  late = clicks_in(run_with(:popularity, 8, videos).history)
    - clicks_in(run_with(:popularity, 6, videos).history)
  expect of(run_with(:popularity, 8, videos))
    == Contest { lucky_clicks: late, unlucky_clicks: 0, all_clicks: late }
}

test "a video is lucky or unlucky by how many were ahead of it at the launch" (drawn: Little) {
  (world, rules, days, list_size) = (drawn.world(), drawn.rules(), drawn.days, drawn.list_size)
  behavior = Behavior { position_bias: 0.5, drift: 0.01 }
  played = model.days(world, :thompson, rules, behavior).map(day => day.history.videos)
  launched = List.filled_by(world.shape.catalog, video => video)

  var expected = Contest { lucky_clicks: 0, unlucky_clicks: 0, all_clicks: 0 }
  var was_any_lucky = false
  for id, video in world.videos {
    late_clicks = played[days][id].clicks - (played[days * 3 / 4].get(id)?.clicks else 0)
    expected.all_clicks += late_clicks
    if video.uploaded_on > 0 { continue }

    // A tie in clicks goes to the earlier upload.
    more_clicked =
      launched.count(other => (played[0][other].clicks, -other) > (played[0][id].clicks, -id))
    more_appealing = launched.count(other => world.videos[other].appeal > video.appeal)
    if more_clicked < list_size <= more_appealing {
      expected.lucky_clicks += late_clicks
      was_any_lucky = true
    }

    if more_appealing < list_size <= more_clicked { expected.unlucky_clicks += late_clicks }
  }

  expect of(simulation.run(world, :thompson, rules, behavior))
    == if was_any_lucky { expected } else { none }
}
