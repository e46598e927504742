// Which videos deserved an audience, and which of those never got one.
import ./history { Tally, VideoId }
import ./simulation { Run }
import ./worlds { Shape, World }

pub data Miss { video: VideoId, appeal: F64, tally: Tally }

// `good` only counts the videos that were judged, and `missed` has those that weren't discovered.
pub data Discovery { good: Size, missed: List<Miss> }

// Videos from the final quarter aren't judged, since they may just not have had time.
pub fn of(run: Run) -> Discovery {
  // A video with one click for every four viewers is never called undiscovered.
  claim every miss in result.missed {
    4 * run.history.videos[miss.video].clicks < run.world.shape.viewers
  }

  // Nor is one that isn't good, or that came too late to judge.
  claim every miss in result.missed {
    good_videos(run.world, run.rules.list_size).has(miss.video)
      and run.world.videos[miss.video].uploaded_on < run.world.shape.final_quarter()
  }

  // All the others are.
  claim every video in good_videos(run.world, run.rules.list_size) {
    if run.world.videos[video].uploaded_on < run.world.shape.final_quarter()
        and 4 * run.history.videos[video].clicks < run.world.shape.viewers {
      result.missed.any(miss => miss.video == video)
    }
  }

  shape = run.world.shape
  good = good_videos(run.world, run.rules.list_size)
    .filter(video => run.world.videos[video].uploaded_on < shape.final_quarter())
  missed = good
    .filter(video => run.history.videos[video].clicks < clicks_to_be_discovered(shape))
    .map(video => Miss {
      video,
      appeal: run.world.videos[video].appeal,
      tally: run.history.videos[video],
    })

  Discovery { good: good.size, missed }
}

// With the default options, this takes a good video about a week at the bottom of every list, and
// is well above what a newcomer's trial gives it.
pub fn clicks_to_be_discovered(shape: Shape) -> Int {
  // The report prints this, so it has to be the fewest clicks that are enough.
  claim 4 * (result - 1) < shape.viewers <= 4 * result

  shape.viewers.ceil_div(4)
}

// Returns the videos that, on the day of their upload, were among the `list_size` most appealing
// ones online. A ranker that knew every appeal would show just these.
pub fn good_videos(world: World, list_size: Size) -> List<VideoId> {
  var good = List<VideoId>(), best = List<VideoId>()
  for id, video in world.videos {
    best.push(id)
    is_last_of_day = world.videos.get(id + 1)?.uploaded_on != video.uploaded_on
    if is_last_of_day {
      best.sort_by(other => -world.videos[other].appeal)
      best.truncate(list_size)
      good.extend(best.filter(other => world.videos[other].uploaded_on == video.uploaded_on))
    }
  }

  good
}
