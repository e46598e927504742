// What happened in the last quarter of a run's days, by when a ranker has had time to settle.
import ./history { VideoId }
import ./simulation { Run }

pub data Counts { impressions: Int, clicks: Int }

// Returns what one video got in that quarter.
pub fn counts(run: Run, video: VideoId) -> Counts {
  end = run.history.videos[video]
  start = run.before_final_quarter.videos.get(video)  // This is none for a later upload.
  Counts {
    impressions: end.impressions - (start?.impressions else 0),
    clicks: end.clicks - (start?.clicks else 0),
  }
}

pub fn all_clicks(run: Run) -> Int {
  var clicks = 0
  for video in 0..run.history.videos.size { clicks += counts(run, video).clicks }
  clicks
}

pub fn all_lists(run: Run) -> Int {
  run.world.shape.viewers * (run.history.today - run.before_final_quarter.today)
}

// Returns the satisfaction on each of its days.
pub fn satisfaction(run: Run) -> [F64] { run.satisfaction[run.before_final_quarter.today + 1..] }
