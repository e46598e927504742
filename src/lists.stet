// Building blocks for lists of videos.
import ./history { VideoId }

// True if no video is in the list twice, and each is one of the first `online` uploads.
pub spec fn is_valid(list: [VideoId], online: Int) -> Bool {
  list.all_distinct(video => video) and every video in list { video < online }
}

// Returns the videos with the highest scores, best first. A tie goes to the earlier upload.
pub fn top(scores: [F64], size: Size) -> List<VideoId> {
  claim is_valid(result, scores.size)
  claim result.size == min(size, scores.size)

  var best = List<VideoId>()
  for video, score in scores {
    var slot = best.size
    while slot > 0 and scores[best[slot - 1]] < score { slot -= 1 }
    if slot < size {
      best.insert(slot, video)
      best.truncate(size)
    }
  }

  best
}

// Gives the last slots of a ranked list to `picks`. A pick that's already in the list moves there,
// and the lowest of the other videos drop out to make room.
pub fn end_with(ranked: [VideoId], picks: [VideoId]) -> List<VideoId> {
  require picks.size <= ranked.size
  claim result.size == ranked.size
  claim result[ranked.size - picks.size..] == picks
  claim every video in result { ranked.has(video) or picks.has(video) }
  claim if ranked.all_distinct(video => video) and picks.all_distinct(video => video) {
    result.all_distinct(video => video)
  }

  var list = copy ranked
  for pick in picks {
    if list.find(pick) is some(slot) { _ = list.remove(slot) }
  }

  list.truncate(ranked.size - picks.size)
  list.extend(picks)
  list
}
