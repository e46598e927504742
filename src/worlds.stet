// The hidden truth of one seeded world: its viewers, and every video that will be uploaded.
import random { Rng }
import ./viewers { Taste, Topic, topic_count }

pub data Shape {
  viewers: Size,
  catalog: Size,  // the videos that are online on day 0
  uploads: Size,  // the videos that are added on each later day
  days: Size,     // the days after day 0
}

// The first day of the last quarter of the days. By then, a ranker has had time to settle.
pub fn Shape.final_quarter(self) -> Size { @days + 1 - @days.ceil_div(4) }

// Returns the day when a video goes online. They're numbered from 0, in the order of their upload.
pub fn Shape.upload_day(self, video: Int) -> Int {
  require video < @catalog or @uploads > 0

  if video < @catalog { 0 } else { (video - @catalog) / @uploads + 1 }
}

pub data Video { appeal: F64, topic: Topic, uploaded_on: Size }

pub data World {
  shape: Shape,
  tastes: List<Taste>,  // as they are before anyone has watched anything
  videos: List<Video>,  // in the order of their upload
  // These seed the draws of each run in this world, so that every ranker meets the same luck.
  click_seed: u64,
  ranker_seed: u64,
}

pub spec fn is_in_upload_order(videos: [Video]) -> Bool {
  every later in 0..videos.size {
    every earlier in 0..later { videos[earlier].uploaded_on <= videos[later].uploaded_on }
  }
}

// Returns one of a seed's worlds. Its first days are the same however many more there are.
pub fn invent(shape: Shape, seed: Int, number: Int) -> World {
  claim is_in_upload_order(result.videos)
  claim result.shape == shape and result.tastes.size == shape.viewers
  claim result.videos.size == shape.catalog + shape.uploads * shape.days
  claim every id, video in result.videos { video.uploaded_on == shape.upload_day(id) }

  var seeds = random.stream(seed, number)
  var taste_rng = random.new(seeds.next()), video_rng = random.new(seeds.next())
  tastes = List.filled_by(shape.viewers, _ => Taste.invent(edit taste_rng))
  var videos = List.filled_by(shape.catalog, _ => Video.invent(0, edit video_rng))
  for day in 1..=shape.days {
    invariant is_in_upload_order(videos)

    // That's why today's uploads can go at the end.
    invariant every video in videos { video.uploaded_on <= day }

    for _ in 0..shape.uploads { videos.push(Video.invent(day, edit video_rng)) }
  }

  World { shape, tastes, videos, click_seed: seeds.next(), ranker_seed: seeds.next() }
}

// Appeal is from 0 to 1. Half of all videos are below 0.16, and one in a hundred is above 0.68.
fn Video.invent(day: Size, edit rng: Rng) -> Video {
  Video { appeal: 1.0 - rng.float().pow(0.25), topic: rng.below(topic_count), uploaded_on: day }
}

// The chance that a viewer clicks on a video, if they look at it.
pub fn Video.interest(self, taste: Taste) -> F64 { @appeal * taste.liking(@topic) }
