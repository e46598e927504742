import ./fixtures { clicks_in, run_with }

test "the final quarter of 8 days has just what days 7 and 8 added" {
  // The reserved slot goes to video 2 on days 6 and 7, and to video 3 on day 8, when it's uploaded.
  videos: List<(F64, Size)> = [(0.9, 0), (0.9, 0), (0.0, 6), (0.0, 8)]
  run = run_with(:reserved(1), 8, videos)
  shorter = run_with(:reserved(1), 6, videos)
  expect counts(run, 2) == Counts { impressions: 400, clicks: 0 }
  expect counts(run, 3) == Counts { impressions: 400, clicks: 0 }
  expect all_clicks(run) == clicks_in(run.history) - clicks_in(shorter.history)
  expect all_lists(run) == 800
  expect satisfaction(run) == run.satisfaction[7..=8]
}
