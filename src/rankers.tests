import random

// Adds a video that was shown in the top slot this many times, with this many clicks.
fn add_video(edit history: History, impressions: Size, clicks: Size) {
  video = history.videos.size
  history.upload()
  for shown in 0..impressions { history.record(video, 0, shown < clicks) }
}

test "popularity ranks by clicks, however many impressions they took" {
  var history = History.new(), rng = random.new(1)
  add_video(edit history, 5, 5)
  add_video(edit history, 100, 6)
  add_video(edit history, 0, 0)
  add_video(edit history, 9, 0)
  expect Ranker.new(:popularity, history, 3).list(edit rng) == [1, 0, 2]
}
