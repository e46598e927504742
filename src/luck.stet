// Does early luck outweigh quality? The launch's lists are random, so its leaders owe their place
// to both. This compares the videos that only had luck with those that only had quality.
import ./final_quarter
import ./history { VideoId }
import ./lists
import ./simulation { Run }
import ./stats

// Clicks in the final quarter. The two groups have the same number of videos.
pub data Contest { lucky_clicks: Int, unlucky_clicks: Int, all_clicks: Int }

pub fn Contest.luck_won(self) -> Bool { @lucky_clicks > @unlucky_clicks }
pub fn Contest.lucky_share(self) -> F64? { stats.share(@lucky_clicks, @all_clicks) }
pub fn Contest.unlucky_share(self) -> F64? { stats.share(@unlucky_clicks, @all_clicks) }

// There's no contest if the launch's leaders were also its best videos.
pub fn of(run: Run) -> Contest? {
  launched = run.after_launch.videos
  size = run.rules.list_size
  leaders = lists.top(launched.map(tally => F64(tally.clicks)), size)
  best = lists.top(run.world.videos[..launched.size].map(video => video.appeal), size)
  lucky = leaders.filter(video => not best.has(video))
  if lucky.is_empty() { return none }
  Contest {
    lucky_clicks: final_clicks(run, lucky),
    unlucky_clicks: final_clicks(run, best.filter(video => not leaders.has(video))),
    all_clicks: final_quarter.all_clicks(run),
  }
}

fn final_clicks(run: Run, videos: [VideoId]) -> Int {
  videos.sum(video => final_quarter.counts(run, video).clicks)
}
