import ./belief { Belief }
import ./fixtures { clicks_in }
import ./little { Budget, Few, FewOrNone, Little }
import ./model
import ./rankers { Pin }
import ./worlds { Shape }

const shape = Shape { viewers: 50, catalog: 12, uploads: 2, days: 10 }
const usual_rules = Rules { list_size: 3, newcomer_days: 2 }
const usual = Behavior { position_bias: 1.0, drift: 0.01 }

fn each_policy() -> Policy { each(Policy.popularity, Policy.thompson, Policy.reserved(1)) }

test "every viewer gets a full list each day, and every video is uploaded on its day" {
  played = run(worlds.invent(shape, 1, 1), each_policy(), usual_rules, usual)
  tallies = played.history.videos
  expect tallies.sum(tally => Int(tally.impressions)) == 11 * 50 * 3
  expect tallies.map(tally => tally.uploaded_on)
    == played.world.videos.map(video => video.uploaded_on)
  expect played.satisfaction.size == 11
}

test "the launch is the same for every ranker" {
  launch = worlds.invent(Shape { ..shape, days: 0 }, 1, 1)
  expect run(launch, each_policy(), usual_rules, usual).history
    == run(launch, :popularity, usual_rules, usual).history
}

test "appeal that no click has revealed makes no difference to a ranker" {
  // The last uploads' clicks come too late for any ranker to see.
  plain = worlds.invent(shape, 1, 1)
  var changed = copy plain
  changed.videos[30].appeal = 1.0
  changed.videos[31].appeal = 0.0
  policy = each_policy()
  expect run(plain, policy, usual_rules, usual).history.videos.map(tally => tally.looks)
    == run(changed, policy, usual_rules, usual).history.videos.map(tally => tally.looks)
}

test "clicks follow interest and fall off down the list" {
  // Popularity keeps these two videos in the same order, since the second is never clicked.
  var two = worlds.invent(Shape { viewers: 2000, catalog: 2, uploads: 0, days: 10 }, 1, 1)
  two.videos[0].appeal = 0.8
  two.videos[1].appeal = 0.0
  played = run(two, :popularity, usual_rules, Behavior { position_bias: 2.0, drift: 0.0 })
  interest = two.tastes.sum(taste => two.videos[0].interest(taste)) / 2000.0
  expect played.history.videos[1].clicks == 0
  expect (played.satisfaction[10] - interest / 1.25).abs() < 1e-9

  // At the launch, half of the viewers had it second, where a quarter of them looked.
  expect (F64(played.history.videos[0].clicks) / (2000.0 * interest) - 10.625).abs() < 0.3
}

test "viewers come to like what they're shown, unless there's no drift" {
  one = worlds.invent(Shape { ..shape, catalog: 1, uploads: 0, days: 60 }, 1, 1)
  drifting = run(one, :popularity, usual_rules, usual)
  expect drifting.satisfaction[60] > drifting.satisfaction[0]
  expect run(one, :popularity, usual_rules, Behavior { ..usual, drift: 0.0 }).tastes == one.tastes
}

test "a click moves the taste of the viewer who made it, and an impression moves nobody's" {
  // One viewer at a time wants the only video's topic, and the others have no interest in it.
  var world = worlds.invent(Shape { viewers: 3, catalog: 1, uploads: 0, days: 20 }, 1, 1)
  world.videos[0].appeal = 0.5
  world.videos[0].topic = 5
  fan = each(0..3)
  for viewer in 0..3 {
    world.tastes[viewer].watch(2, if viewer == fan { 0.1 } else { 1.0 })
  }

  world.tastes[fan].watch(5, 0.5)

  played = run(world, each_policy(), usual_rules, usual)
  clicks = clicks_in(played.history)
  expect 0 < clicks < 21
  var expected = copy world.tastes
  for _ in 0..clicks { expected[fan].watch(5, usual.drift) }
  expect played.tastes == expected
}

// Popularity, Thompson sampling, and each number of reserved slots that a list has room for.
fn every_policy(rules: Rules) -> List<Policy> {
  [Policy.popularity, Policy.thompson]
    + List.filled_by(rules.list_size + 1, slots => Policy.reserved(slots))
}

fn expect_same_as_model(world: World, policy: Policy, rules: Rules, behavior: Behavior) {
  played = run(world, policy, rules, behavior)
  days = model.days(world, policy, rules, behavior)
  last_day = world.shape.days
  expect played.history == days[last_day].history
  expect played.turns == days[last_day].turns
  expect played.tastes == days[last_day].tastes
  expect played.satisfaction == days.map(day => day.satisfaction)
  expect played.after_launch == days[0].history
  expect played.before_final_quarter == days[last_day * 3 / 4].history

  var trials = List<Size>()
  for id, video in world.videos {
    if video.uploaded_on > 0
        and days.get(video.uploaded_on + rules.newcomer_days - 1) is some(day) {
      trials.push(day.history.videos[id].impressions)
    }
  }

  expect played.trials == trials
}

type Bias = F64 where 0.0 <= it <= 3.0

test "little worlds play out as in the plain model, with and without a pin" (
  drawn: Little,
  position_bias: Bias,
  drift: Fraction,
  budget: Budget?,
  drops_weak: Bool,
  pinned: Size,
  last_day: FewOrNone,
) {
  sized = drawn.at_most(7)
  world = sized.world()
  behavior = Behavior { position_bias, drift }
  pins: List<Pin?> = [none, Pin { video: sized.video(pinned), last_day }]
  for pin in pins {
    rules = Rules { ..sized.rules(), budget, drops_weak, pin }
    for policy in every_policy(rules) { expect_same_as_model(world, policy, rules, behavior) }
  }
}

test "a longer run with the default list plays out as in the plain model, under every ranker" {
  world = worlds.invent(Shape { viewers: 12, catalog: 30, uploads: 1, days: 40 }, 1, 1)
  rules = Rules { list_size: 10, newcomer_days: 14 }
  for policy in every_policy(rules) { expect_same_as_model(world, policy, rules, usual) }
}

test "a run where weak newcomers are dropped, and come back, plays out as in the plain model" {
  world = worlds.invent(Shape { viewers: 60, catalog: 10, uploads: 2, days: 12 }, each(1..4), 1)
  budget: Size? = each(none, 45)
  rules = Rules { list_size: 4, newcomer_days: 6, budget, drops_weak: true }
  for slots in 0..=4 { expect_same_as_model(world, :reserved(slots), rules, usual) }
  expect run(world, :reserved(2), rules, usual).history
    != run(world, :reserved(2), Rules { ..rules, drops_weak: false }, usual).history
}

test "a pinned run where weak newcomers are dropped plays out as in the plain model" {
  world = worlds.invent(Shape { viewers: 60, catalog: 10, uploads: 2, days: 12 }, 1, 1)
  pin = Pin { video: each(0, 9, 10, 17, 33), last_day: 5 }
  rules = Rules { list_size: 4, newcomer_days: 6, drops_weak: true, pin }
  for slots in 0..=4 { expect_same_as_model(world, :reserved(slots), rules, usual) }
}

test "a newcomer that nobody clicks is dropped after a day, and not shown for all its days" {
  var world = worlds.invent(Shape { viewers: 400, catalog: 3, uploads: 0, days: 12 }, 1, 1)
  for edit video in world.videos { video.appeal = 0.9 }
  world.videos.push(worlds.Video { appeal: 0.0, topic: 0, uploaded_on: 6 })
  (drops_weak, days_shown) = each((true, 1), (false, 5))
  played = run(world, :reserved(1), Rules { list_size: 3, newcomer_days: 5, drops_weak }, usual)
  expect played.history.videos[3].impressions == 400 * days_shown
}

test "a newcomer that earns no slot is shown exactly as often as its budget says" {
  // The budgets end before the first list, within a day, with a day, and on a later day.
  budget: Size = each(0, 1, 7, 400, 401, 1234)
  var world = worlds.invent(Shape { viewers: 400, catalog: 3, uploads: 0, days: 12 }, 1, 1)
  for edit video in world.videos { video.appeal = 0.9 }
  world.videos.push(worlds.Video { appeal: 0.0, topic: 0, uploaded_on: 6 })
  played = run(world, :reserved(1), Rules { list_size: 3, newcomer_days: 5, budget }, usual)
  expect played.history.videos[3].impressions == budget
}

test "a budget that's never reached changes nothing" (seed: Int, drops_weak: Bool) {
  world = worlds.invent(shape, seed, 1)
  rules = Rules { ..usual_rules, drops_weak }
  unlimited = run(world, :reserved(2), rules, usual)
  most = unlimited.turns.max() else panic("a world has videos")
  expect run(world, :reserved(2), Rules { ..rules, budget: most + 1 }, usual).history
    == unlimited.history
}

test "a budget and --drop-weak don't affect popularity, Thompson sampling or the launch" {
  world = worlds.invent(shape, 1, 1)
  strict = Rules { ..usual_rules, budget: 0, drops_weak: true }
  policy = each_policy()
  played = run(world, policy, strict, usual)
  unlimited = run(world, policy, usual_rules, usual)
  expect played.after_launch == unlimited.after_launch
  expect (played.history == unlimited.history) == (policy is not :reserved(_))
}

test "a pinned upload leads every list from its own day through the pin's last" {
  // Nobody clicks on it, so popularity shows it on no other day.
  var world = worlds.invent(Shape { ..shape, uploads: 0 }, 1, 1)
  world.videos.push(worlds.Video { appeal: 0.0, topic: 0, uploaded_on: 4 })
  (last_day, days_shown) = each((3, 0), (4, 1), (6, 3), (1000, 7))
  rules = Rules { ..usual_rules, pin: Pin { video: 12, last_day: Size(last_day) } }
  tally = run(world, :popularity, rules, usual).history.videos[12]
  expect tally.impressions == 50 * days_shown and tally.looks == F64(tally.impressions)
}

test "a pin never changes the launch, and one of 0 days changes nothing" (seed: Int, place: Size) {
  world = worlds.invent(shape, seed, 1)
  policy = each_policy()
  unpinned = run(world, policy, usual_rules, usual)
  for last_day in [0, 1, 1000] {
    pin = Pin { video: place % world.videos.size, last_day }
    played = run(world, policy, Rules { ..usual_rules, pin }, usual)
    expect played.after_launch == unpinned.after_launch
    expect played.satisfaction[0] == unpinned.satisfaction[0]
    if last_day == 0 {
      expect played.history == unpinned.history and played.turns == unpinned.turns
      expect played.tastes == unpinned.tastes and played.satisfaction == unpinned.satisfaction
    }
  }
}

test "every list adds a look of 1/n^b for its nth slot, from the launch on" (
  seed: Int,
  list_size: Few,
  position_bias: Bias,
) {
  rules = Rules { ..usual_rules, list_size }
  played =
    run(worlds.invent(shape, seed, 1), each_policy(), rules, Behavior { ..usual, position_bias })
  per_list = List.filled_by(list_size, slot => 1.0 / F64(slot + 1).pow(position_bias)).sum()
  expect played.after_launch.videos.sum(tally => tally.looks).is_near(50.0 * per_list, 1e-6)
  expect played.history.videos.sum(tally => tally.looks).is_near(11.0 * 50.0 * per_list, 1e-6)
}

test "a video's click rate shows viewers' interest in it, whichever slot it's in" {
  // Popularity keeps each video in one slot, once the launch is over.
  var world = worlds.invent(Shape { viewers: 1000, catalog: 3, uploads: 0, days: 30 }, 1, 1)
  for edit video in world.videos { video.appeal = 0.8 }
  behavior = Behavior { position_bias: each(0.0, 0.5, 1.0, 2.0), drift: 0.0 }
  for id, tally in run(world, :popularity, usual_rules, behavior).history.videos {
    interest = world.tastes.sum(taste => world.videos[id].interest(taste)) / 1000.0
    expect Belief.new(tally).mean().is_near(interest, 0.03)
  }
}

// These two compare whole runs, so they notice a leak by any route, such as a new parameter of a
// ranker or a new field of the history. The model wouldn't, once it was changed to match.
const long = Shape { viewers: 3, catalog: 12, uploads: 1, days: 120 }

// What a ranker has done: each video's impressions, and how high up they were.
fn exposure(world: World, policy: Policy) -> List<(Size, F64)> {
  run(world, policy, usual_rules, usual).history.videos
    .map(tally => (tally.impressions, tally.looks))
}

test "no ranker can tell how appealing a video is if nobody clicks on it" (seed: Int) {
  // These viewers only ever click on topics 0 and 1.
  var world = worlds.invent(long, seed, 1)
  for edit taste in world.tastes {
    taste.watch(0, 1.0)
    taste.watch(1, 0.5)
  }

  var changed = copy world
  for id, other in worlds.invent(long, seed, 2).videos {
    if world.videos[id].topic > 1 and other.topic > 1 { changed.videos[id] = other }
  }

  policy = each_policy()
  expect changed.videos != world.videos
  expect exposure(changed, policy) == exposure(world, policy)
}

test "no ranker can tell what viewers like if they never click" (seed: Int) {
  var world = worlds.invent(long, seed, 1)
  for edit video in world.videos { video.appeal = 0.0 }
  changed = World { ..world, tastes: worlds.invent(long, seed, 2).tastes }
  policy = each_policy()
  expect exposure(changed, policy) == exposure(world, policy)
}
