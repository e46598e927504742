// Building blocks for lists of videos.
import ./history { VideoId }

// True if no video is in the list twice, and each is one of the first `online` uploads.
pub spec fn is_valid(list: [VideoId], online: Int) -> Bool {
  list.all_distinct(video => video) and every video in list { video < online }
}

// Returns the videos with the highest scores, best first. A tie goes to the earlier upload.
pub fn top(scores: [F64], size: Size) -> List<VideoId> {
  claim is_valid(result, scores.size)
  claim result.size == min(size, scores.size)

  var best = List<VideoId>()
  for video, score in scores {
    var slot = best.size
    while slot > 0 and scores[best[slot - 1]] < score { slot -= 1 }
    if slot < size {
      best.insert(slot, video)
      best.truncate(size)
    }
  }

  best
}
