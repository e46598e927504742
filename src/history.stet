// The public record of a video site: what's online, and how it was shown and clicked. A ranker is
// given this along with its policy, the rules, the turns that it gave and random numbers, so
// nothing about appeal or tastes belongs here.

// Videos are numbered from 0, in the order of their upload.
pub type VideoId = Size

pub type Tally {
  pub readonly uploaded_on: Size,
  pub readonly impressions: Size = 0,
  pub readonly clicks: Size = 0,
  // The impressions again, but each only counts for the attention that its slot gets.
  pub readonly looks: F64 = 0.0,
}
  claim @clicks <= @impressions

pub type History {
  // The chance that a viewer looks at each slot. That's the site's position bias, which is one of a
  // ranker's settings.
  pub readonly attention: List<F64>,
  pub readonly today: Size = 0,
  pub readonly videos: List<Tally> = [],
}
  claim every video in @videos { video.uploaded_on <= @today }

pub fn History.new(attention: [F64]) -> History { History { attention } }

pub fn History.start_next_day(edit self) {
  claim identical(self, History { ..old self, today: old @today + 1 })

  @today += 1
}

// Puts the next video online.
pub fn History.upload(edit self) {
  // It starts with nothing but its date, and nothing else changes.
  claim identical(self, History { ..old self, videos: @videos })
  claim identical(
    @videos[..],
    old @videos + [Tally { uploaded_on: @today, impressions: 0, clicks: 0, looks: 0.0 }],
  )

  @videos.push(Tally { uploaded_on: @today })
}

// Records one impression. Slot 0 is the top of a list.
pub fn History.record(edit self, video: VideoId, slot: Size, is_clicked: Bool) {
  require video < @videos.size, slot < @attention.size
  claim @videos[video].impressions == (old @videos)[video].impressions + 1
  claim @videos[video].clicks == (old @videos)[video].clicks + Int(is_clicked)
  claim identical(@videos[video].looks, (old @videos)[video].looks + @attention[slot])
  claim every other in 0..@videos.size {
    if other != video { identical(@videos[other], (old @videos)[other]) }
  }

  edit tally = @videos[video]
  tally.impressions += 1
  tally.looks += @attention[slot]
  if is_clicked { tally.clicks += 1 }
}
