import random

fn rules(list_size: Size) -> Rules { Rules { list_size, newcomer_days: 2 } }

// Adds a video that was shown in the top slot this many times, with this many clicks.
fn add_video(edit history: History, impressions: Size, clicks: Size) {
  video = history.videos.size
  history.upload()
  for shown in 0..impressions { history.record(video, 0, shown < clicks) }
}

test "popularity ranks by clicks, however many impressions they took" {
  var history = History.new([1.0]), rng = random.new(1)
  add_video(edit history, 5, 5)
  add_video(edit history, 100, 6)
  add_video(edit history, 0, 0)
  add_video(edit history, 9, 0)
  expect Ranker.new(:popularity, rules(3), history).list(edit rng) == [1, 0, 2]
}

test "Thompson sampling tries an unknown video, but not one that's known to be poor" {
  var history = History.new([1.0]), rng = random.new(1)
  add_video(edit history, 2000, 400)
  add_video(edit history, 2000, 20)
  add_video(edit history, 0, 0)
  var ranker = Ranker.new(:thompson, rules(1), history)
  firsts = List.filled_by(2000, _ => ranker.list(edit rng)[0])
  expect not firsts.has(1)

  // The unknown video's draw beats a rate of 0.2 with a chance of e^-2, which is 271 in 2,000.
  expect 220 < firsts.count(video => video == 2) < 320
}

// Videos 0 to 3 have just stopped being newcomers, and the later ones have better click rates.
// The others are on their last day as newcomers.
fn history_with(newcomers: Size) -> History {
  var history = History.new([1.0])
  for video in 0..4 { add_video(edit history, 200 - 40 * video, 50 - video) }
  history.start_next_day()
  for _ in 0..newcomers { history.upload() }
  history.start_next_day()
  history
}

test "reserved slots are shared evenly by newcomers, below the best click rates" {
  var rng = random.new(1)
  var ranker = Ranker.new(:reserved(2), rules(4), history_with(5))
  shown = List.filled_by(2000, _ => ranker.list(edit rng))
  expect shown.all(list => list[..2] == [3, 2] and list[2] >= 4 and list[3] >= 4)
  for newcomer in 4..9 {
    for slot in 2..4 {
      expect 330 < shown.count(list => list[slot] == newcomer) < 470
    }
  }
}

test "with too few newcomers, the spare slots go back to the ranking" {
  var rng = random.new(1)
  expect Ranker.new(:reserved(3), rules(4), history_with(1)).list(edit rng) == [3, 2, 1, 4]
  expect Ranker.new(:reserved(3), rules(4), history_with(0)).list(edit rng) == [3, 2, 1, 0]
}

test "a newcomer that leads the ranking isn't shown twice" {
  var history = history_with(0), rng = random.new(1)
  add_video(edit history, 100, 90)
  expect Ranker.new(:reserved(0), rules(3), history).list(edit rng) == [4, 3, 2]
  expect Ranker.new(:reserved(1), rules(3), history).list(edit rng) == [3, 2, 4]
}

fn dropping(list_size: Size) -> Rules { Rules { ..rules(list_size), drops_weak: true } }

// Videos 0 and 1 are too old to be newcomers. Their click rates are exactly 1/2 and 1/4.
fn history_with_bar() -> History {
  var history = History.new([1.0])
  add_video(edit history, 90, 49)
  add_video(edit history, 90, 24)
  history.start_next_day()
  history.start_next_day()
  history
}

test "a newcomer is weak below E − √E clicks, by its real record and the last rate in a list" {
  // E is a quarter of the looks, so E − √E is 0 for 4 looks, 2 for 16 and 90 for 400.
  (looks, clicks, is_kept) = each(
    (0, 0, true),
    (4, 0, true),
    (5, 0, false),
    (16, 1, false),
    (16, 2, true),
    (400, 89, false),
    (400, 90, true),
  )
  var history = history_with_bar(), rng = random.new(1)
  add_video(edit history, looks, clicks)
  expect Ranker.new(:reserved(1), dropping(2), history).list(edit rng)
    == [0, if is_kept { 2 } else { 1 }]
  expect Ranker.new(:reserved(1), rules(2), history).list(edit rng) == [0, 2]
}

test "a weak newcomer comes back when the bar falls" {
  var history = history_with_bar(), rng = random.new(1)
  add_video(edit history, 16, 1)
  expect Ranker.new(:reserved(1), dropping(2), history).list(edit rng) == [0, 1]

  for _ in 0..100 { history.record(1, 0, false) }
  history.start_next_day()
  expect Ranker.new(:reserved(1), dropping(2), history).list(edit rng) == [0, 2]
}

test "a budget ends from the very next list, and the slots go to others or back to the ranking" {
  var rng = random.new(1)
  var ranker =
    Ranker.new(:reserved(2), Rules { ..rules(4), budget: 3 }, history_with(2), [0, 0, 0, 0, 2])
  expect ranker.list(edit rng)[2..].sorted() == [4, 5]
  expect ranker.list(edit rng) == [3, 2, 1, 5]
  expect ranker.list(edit rng) == [3, 2, 1, 5]
  expect ranker.list(edit rng) == [3, 2, 1, 0]
  expect ranker.turns == [0, 0, 0, 0, 3, 3]
}

test "a newcomer that had earned a slot takes a turn if it's drawn, and keeps the slot afterward" {
  var history = history_with(0), rng = random.new(1)
  add_video(edit history, 100, 90)
  var ranker = Ranker.new(:reserved(1), Rules { ..rules(3), budget: 1 }, history)
  expect ranker.list(edit rng) == [3, 2, 4]
  expect ranker.list(edit rng) == [4, 3, 2]
  expect ranker.turns == [0, 0, 0, 0, 1]
}

fn pinning(video: Int, list_size: Size) -> Rules {
  Rules { ..rules(list_size), pin: Pin { video, last_day: 2 } }
}

test "a pinned video moves up, or else the lowest video drops out" {
  var rng = random.new(1)
  expect Ranker.new(:popularity, pinning(1, 3), history_with(0)).list(edit rng) == [1, 0, 2]
  expect Ranker.new(:popularity, pinning(3, 3), history_with(0)).list(edit rng) == [3, 0, 1]
}

test "a pinned video pushes out the lowest video that wasn't drawn as a newcomer" {
  var rng = random.new(1)
  expect Ranker.new(:reserved(1), rules(3), history_with(1)).list(edit rng) == [3, 2, 4]

  (video, list) = each((3, [3, 2, 4]), (2, [2, 3, 4]), (1, [1, 3, 4]), (0, [0, 3, 4]))
  expect Ranker.new(:reserved(1), pinning(video, 3), history_with(1)).list(edit rng) == list
}

test "a pinned newcomer takes no turn, until its pin ends" {
  var history = history_with(0), rng = random.new(1)
  history.upload()
  var ranker = Ranker.new(:reserved(1), pinning(4, 3), history)
  expect ranker.list(edit rng) == [4, 3, 2] and ranker.turns[4] == 0

  history.start_next_day()
  ranker = Ranker.new(:reserved(1), pinning(4, 3), history)
  expect ranker.list(edit rng) == [3, 2, 4] and ranker.turns[4] == 1
}

test "newcomers that fill every slot keep them, and the pin gets the first slot that they leave" {
  var rng = random.new(1)
  var ranker =
    Ranker.new(:reserved(2), Rules { ..pinning(0, 2), budget: 2 }, history_with(2), [0, 0, 0, 0, 1])
  expect ranker.list(edit rng).sorted() == [4, 5]
  expect ranker.list(edit rng) == [0, 5]
  expect ranker.list(edit rng) == [0, 3]
}

test "a pin doesn't lower the bar for weak newcomers" {
  var history = history_with_bar(), rng = random.new(1)
  add_video(edit history, 16, 1)
  add_video(edit history, 990, 0)
  pinned = Rules { ..pinning(3, 2), drops_weak: true }
  expect Ranker.new(:reserved(1), pinned, history).list(edit rng) == [3, 0]
}

const crowd = 20_000

type Place = Int where 0 <= it < crowd

test "the best video leads the list, wherever it is in a large catalog" (drawn: Place) {
  // A cutoff anywhere would lose the last video.
  for place in [drawn, crowd - 1] {
    var history = History.new([1.0]), rng = random.new(1)
    for video in 0..crowd {
      // Only the best has clicks, and none of the others is likely to draw a rate near its own.
      if video == place {
        add_video(edit history, 1000, 1000)
      } else {
        add_video(edit history, 20, 0)
      }
    }

    for policy in [Policy.popularity, Policy.thompson, Policy.reserved(0), Policy.reserved(1)] {
      expect Ranker.new(policy, rules(2), history).list(edit rng)[0] == place
    }
  }
}

test "with nothing to go by, every part of a large catalog gets its share of the lists" {
  var history = History.new([1.0]), rng = random.new(1)
  for _ in 0..crowd { history.upload() }
  var ranker =
    Ranker.new(each(Policy.random, Policy.thompson, Policy.reserved(20)), rules(20), history)
  var shown_by_tenth = [0; 10]
  for _ in 0..50 {
    for video in ranker.list(edit rng) { shown_by_tenth[10 * video / crowd] += 1 }
  }

  expect shown_by_tenth.all(shown => 60 < shown < 140)
}
