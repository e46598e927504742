// Does early luck outweigh quality? The launch's lists are random, so its leaders owe their place
// to both. This compares the videos that only had luck with those that only had quality.
import ./history { VideoId }
import ./lists
import ./simulation { Run }

// Clicks in the final quarter. The two groups have the same number of videos.
pub data Contest { lucky_clicks: Int, unlucky_clicks: Int, all_clicks: Int }

pub fn Contest.luck_won(self) -> Bool { @lucky_clicks > @unlucky_clicks }

pub fn of(run: Run) -> Contest {
  launched = run.after_launch.videos
  size = run.rules.list_size
  leaders = lists.top(launched.map(tally => F64(tally.clicks)), size)
  best = lists.top(run.world.videos[..launched.size].map(video => video.appeal), size)
  Contest {
    lucky_clicks: final_clicks(run, leaders.filter(video => not best.has(video))),
    unlucky_clicks: final_clicks(run, best.filter(video => not leaders.has(video))),
    all_clicks: run.history.clicks() - run.before_final_quarter.clicks(),
  }
}

fn final_clicks(run: Run, videos: [VideoId]) -> Int {
  videos.sum(
    video => run.history.videos[video].clicks - run.before_final_quarter.videos[video].clicks
  )
}
