const small = Shape { viewers: 3, catalog: 2, uploads: 2, days: 2 }

expect Shape { ..small, days: 120 }.final_quarter() == 91
expect Shape { ..small, days: 1 }.final_quarter() == 1

test "the catalog is there on day 0, and uploads follow each day" {
  world = invent(small, 1, 1)
  expect world.tastes.size == 3
  expect world.videos.map(video => Int(video.uploaded_on)) == [0, 0, 1, 1, 2, 2]
}

test "a seed and a number decide the world" {
  expect invent(small, 1, 1) == invent(small, 1, 1)
  expect invent(small, 1, 1).videos != invent(small, 1, 2).videos
  expect invent(small, 1, 2).videos != invent(small, 2, 1).videos
}

test "more days or viewers leave the earlier videos as they were" {
  expect invent(Shape { ..small, days: 9, viewers: 7 }, 1, 1).videos[..6]
    == invent(small, 1, 1).videos
}

test "most videos have little appeal, and a few have a lot" {
  videos = invent(Shape { ..small, catalog: 10_000, days: 0 }, 1, 1).videos
  expect videos.all(video => 0.0 <= video.appeal <= 1.0)
  expect 4800 < videos.count(video => video.appeal < 0.16) < 5200
  expect 70 < videos.count(video => video.appeal > 0.68) < 140
}

test "worlds share neither their viewers nor their luck" {
  first = invent(small, 1, 1)
  other = each(invent(small, 1, 2), invent(small, 2, 1))
  expect first.tastes != other.tastes
  expect Set.of([first.click_seed, first.ranker_seed, other.click_seed, other.ranker_seed]).size
    == 4
}

test "uploads are as appealing as the catalog, and both cover the topics evenly" {
  videos = invent(Shape { ..small, catalog: 8000, uploads: 80, days: 100 }, 1, 1).videos
  for half in [videos[..8000], videos[8000..]] {
    expect 3830 < half.count(video => video.appeal < 0.16) < 4200
    for topic in 0..topic_count {
      expect 880 < half.count(video => video.topic == topic) < 1120
    }
  }
}
