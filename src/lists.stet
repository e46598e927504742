// Building blocks for lists of videos.
import ./history { VideoId }

// True if no video is in the list twice, and each is one of the first `online` uploads.
pub spec fn is_valid(list: [VideoId], online: Int) -> Bool {
  list.all_distinct(video => video) and every video in list { video < online }
}

// True if no video that's left out of the list has a higher score than one that's in it. Scores
// have no order if one is NaN.
pub spec fn has_best(list: [VideoId], scores: [F64]) -> Bool {
  scores.any(score => score.is_nan()) or every other, score in scores {
    list.has(other) or every video in list { video < scores.size and scores[video] >= score }
  }
}

// Returns the videos with the highest scores, best first. A tie goes to the earlier upload.
pub fn top(scores: [F64], size: Size) -> List<VideoId> {
  claim is_valid(result, scores.size)
  claim result.size == min(size, scores.size)
  claim has_best(result, scores)

  spec are_numbers = scores.all(score => not score.is_nan())
  var best = List<VideoId>()
  for video, score in scores {
    invariant is_valid(best, video) and best.size == min(size, video)
    invariant if are_numbers {
      every lower in 0..best.size {
        every higher in 0..lower { scores[best[higher]] >= scores[best[lower]] }
      }
    }

    invariant if are_numbers and size > 0 {
      every other in 0..video {
        best.has(other) or (best.size == size and scores[best[size - 1]] >= scores[other])
      }
    }

    var slot = best.size
    while slot > 0 and scores[best[slot - 1]] < score { slot -= 1 }
    if slot < size {
      best.insert(slot, video)
      best.truncate(size)
    }
  }

  best
}

// Gives the first slot of a ranked list to `first`. If it's already in the list it moves up, and
// otherwise the lowest video drops out.
pub fn start_with(ranked: [VideoId], first: VideoId) -> List<VideoId> {
  claim result.size == ranked.size
  claim if not result.is_empty() { result[0] == first }
  claim every video in result { ranked.has(video) or video == first }
  claim if ranked.all_distinct(video => video) {
    result.all_distinct(video => video)
      and result == ([first] + ranked.filter(video => video != first))[..ranked.size]
  }

  var list = copy ranked
  if list.find(first) is some(slot) { _ = list.remove(slot) }
  list.insert(0, first)
  list.truncate(ranked.size)
  list
}

// Gives the last slots of a ranked list to `picks`. A pick that's already in the list moves there,
// and the lowest of the other videos drop out to make room.
pub fn end_with(take list: List<VideoId>, picks: [VideoId]) -> List<VideoId> {
  require picks.size <= list.size
  spec ranked = old list
  claim result.size == ranked.size
  claim result[ranked.size - picks.size..] == picks
  claim every video in result { ranked.has(video) or picks.has(video) }
  claim if ranked.all_distinct(video => video) and picks.all_distinct(video => video) {
    result.all_distinct(video => video)
  }

  unreserved = list.size - picks.size
  for pick in picks {
    if list.find(pick) is some(slot) { _ = list.remove(slot) }
  }

  list.truncate(unreserved)
  list.extend(picks)
  list
}
