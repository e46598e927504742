import ./fixtures { run_with }

// With 400 viewers and 400 videos, each video gets just two impressions at the launch. The last
// two are the best, and they lose any tie.
fn crowded_launch(others_appeal: F64) -> List<(F64, Size)> {
  List.filled_by(400, video => (if video < 398 { others_appeal } else { 0.9 }, Size(0)))
}

test "under popularity, two lucky videos keep every click" {
  contest = of(run_with(:popularity, 8, crowded_launch(0.8)))
  expect contest.luck_won() and contest.lucky_clicks == contest.all_clicks
  expect contest.unlucky_clicks == 0
}

test "under Thompson sampling, the best videos overtake them" {
  contest = of(run_with(:thompson, 60, crowded_launch(0.05)))
  expect not contest.luck_won() and contest.unlucky_clicks > 10 * contest.lucky_clicks
}

test "leaders that deserve their place are in neither group, and only late clicks count" {
  videos: List<(F64, Size)> = [(0.0, 0), (0.5, 0), (0.5, 0)]
  late = run_with(:popularity, 8, videos).history.clicks()
    - run_with(:popularity, 6, videos).history.clicks()
  contest = of(run_with(:popularity, 8, videos))
  expect contest == Contest { lucky_clicks: 0, unlucky_clicks: 0, all_clicks: late }
  expect not contest.luck_won()
}
