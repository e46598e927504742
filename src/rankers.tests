import random

// Adds a video that was shown in the top slot this many times, with this many clicks.
fn add_video(edit history: History, impressions: Size, clicks: Size) {
  video = history.videos.size
  history.upload()
  for shown in 0..impressions { history.record(video, 0, shown < clicks) }
}

test "popularity ranks by clicks, however many impressions they took" {
  var history = History.new(), rng = random.new(1)
  add_video(edit history, 5, 5)
  add_video(edit history, 100, 6)
  add_video(edit history, 0, 0)
  add_video(edit history, 9, 0)
  expect Ranker.new(:popularity, history, 3).list(edit rng) == [1, 0, 2]
}

test "Thompson sampling tries an unknown video, but not one that's known to be poor" {
  var history = History.new(), rng = random.new(1)
  add_video(edit history, 2000, 400)
  add_video(edit history, 2000, 20)
  add_video(edit history, 0, 0)
  ranker = Ranker.new(:thompson, history, 1)
  firsts = List.filled_by(2000, _ => ranker.list(edit rng)[0])
  expect not firsts.has(1)

  // The unknown video's draw beats a rate of 0.2 with a chance of e^-2, which is 271 in 2,000.
  expect 220 < firsts.count(video => video == 2) < 320
}
