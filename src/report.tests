import ./discovery { Discovery }
import ./fixtures { calm_study, last_paragraph, outcome_with }
import ./little { Budget, FewOrNone, Little }
import ./luck { Contest }
import ./model
import ./rankers { Rules }
import ./simulation { Behavior }
import ./worlds { Shape }

expect summary([0.1, 0.3], :score) == "20.0 ±10.0"
expect summary([0.1, 0.3], :percent) == "20% ±10"
expect summary([0.25], :percent) == "25%"
expect summary([], :score) == "n/a"

test "the advice on slots names the winner, its trial, the close calls and any better rankers" {
  calm = calm_study()
  var advised = SlotAdvice {
    left_out: [],
    verdict: Verdict { winner: calm.sweep[1], close_calls: [] },
    higher_still: [],
  }

  opening = """
    Of these slot counts, satisfaction was highest with 1 reserved slot.
    That gave the median upload a trial of 100 impressions.

    """
  expect slot_advice(advised) == opening

  advised.verdict.close_calls = [calm.sweep[0], calm.sweep[2]]
  advised.higher_still = copy calm.compared[..2]
  expect slot_advice(advised) == opening + """
    Slot counts that weren't clearly worse: 0, 2.
    Rankers with higher satisfaction still: Popularity, Thompson sampling.

    """
}

test "the advice words a trial's impressions like any other count" {
  (impressions, words) = each((1.2, "1 impression"), (1.7, "2 impressions"))
  var winner = outcome_with(1, [0.3])
  winner.worlds[0].median_trial = impressions
  verdict = Verdict { winner, close_calls: none }
  expect slot_advice(SlotAdvice { left_out: [], verdict, higher_still: [] })
    .contains("a trial of {words}.\n")
}

test "the advice on budgets names the winner, which can be no limit, and the close calls" {
  winner = outcome_with(1, [0.3, 0.3])
  highest = "Of these budgets, satisfaction was highest with no limit.\n"
  expect budget_advice(Verdict { winner, close_calls: [] }) == highest
  expect budget_advice(Verdict { winner, close_calls: [Outcome { ..winner, budget: 1000 }] })
    == highest + "Budgets that weren't clearly worse: 1,000 turns.\n"
}

// Every figure is different, so that one in the wrong column shows.
test "each figure appears under its own heading" {
  tally = fixtures.run_with(:popularity, 2, [(0.0, 0), (0.0, 1)]).history.videos[1]
  measured = Measures {
    satisfaction: 0.11,
    final_satisfaction: 0.12,
    taste_shift: 0.13,
    top_share: 0.14,
    gini: 0.15,
    never_shown: 0.16,
    median_trial: 17.0,
    filled: 0.21,
    discovery: Discovery {
      good: 5,
      missed: [Miss { video: 3, appeal: 0.6, tally }, Miss { video: 7, appeal: 0.7, tally }],
    },
    contest: Contest { lucky_clicks: 19, unlucky_clicks: 18, all_clicks: 100 },
    pin: none,
  }

  plan = Plan {
    worlds: 1,
    seed: 5,
    shape: Shape { viewers: 30, catalog: 20, uploads: 3, days: 60 },
    rules: Rules { list_size: 4, newcomer_days: 7 },
    behavior: Behavior { position_bias: 1.0, drift: 0.0 },
    slots: 2,
  }

  outcome = Outcome { policy: :reserved(2), worlds: [measured] }
  expect text(Study { plan, compared: [outcome], sweep: [outcome] }) == """
    Recommendation feedback sandbox
    1 world from seed 5, 60 days, 30 viewers, lists of 4
    20 videos at the launch, then 3 uploads a day
    Position bias 1, drift 0
    Figures are means over the worlds, ± one standard error.

    VIEWER SATISFACTION
    Satisfaction is a viewer's interest in the videos they look at, out of 100.
    Taste shift is how much of their interest has moved to other topics.

      Ranker            All days  Final quarter  Taste shift
      2 reserved slots      11.0           12.0          13%

    CONCENTRATION OF ATTENTION
    Gini is 0 if all videos get the same clicks, and near 1 if one gets them all.

      Ranker            Top 4's share of clicks   Gini  Videos never shown
      2 reserved slots                      14%  0.150                 16%

    GOOD VIDEOS NEVER DISCOVERED
    A good video was among the 4 most appealing online on the day of its upload.
    It's discovered at 8 clicks. Uploads in the final quarter aren't judged.

      Ranker            Never discovered  In all worlds
      2 reserved slots               40%         2 of 5

      Best ones missed  World  Video  Appeal  Day  Impressions  Clicks
      2 reserved slots      1     #8    70.0    1          800       0
      2 reserved slots      1     #4    60.0    1          800       0

    DOES EARLY LUCK OUTWEIGH QUALITY?
    Lucky videos were in the top 4 by clicks after the launch, but not by appeal.
    Unlucky ones were in the top 4 by appeal, but not by clicks. There are as many
    of each. These are their shares of the final quarter's clicks.

      Ranker            Lucky  Unlucky  Worlds where luck won
      2 reserved slots    19%      18%                 1 of 1

    HOW MUCH EXPLORATION DO NEW VIDEOS NEED?
    Trial is the median upload's impressions in its first 7 days.
    The slots that aren't reserved go to the best click rates.

      Ranker            Trial  Satisfaction  Final quarter  Never discovered
      2 reserved slots     17          11.0           12.0               40%

    Of these slot counts, satisfaction was highest with 2 reserved slots.
    That gave the median upload a trial of 17 impressions.
    One world can't show whether that's more than chance.

    """
}

// The rows of the tables in a section, as their cells with | between them.
fn rows_in(words: Str) -> List<Text> {
  words.lines().filter(line => line.starts_with("  ")).map(line => {
    line.split_text("  ").map(part => part.trim()).filter(part => not part.is_empty()).join("|")
  })
}

// The first cell of each row, below the headings.
fn names_in(words: Str) -> List<Text> { rows_in(words)[1..].map(row => "{row.cut('|').0}") }

test "four sections compare the three rankers, and the one on exploration shows the sweep" {
  calm = calm_study()
  for words in [satisfaction(calm), concentration(calm), undiscovered(calm), luck(calm)] {
    expect names_in(words) == ["Popularity", "Thompson sampling", "1 reserved slot"]
  }

  expect names_in(exploration(calm))
    == ["0 reserved slots", "1 reserved slot", "2 reserved slots", "Thompson sampling"]
  expect exploration(calm).contains("satisfaction was highest with 2 reserved slots.\n")
}

test "where no ranker can make a difference, the advice finds none" (drawn: Little) {
  // Every list has all the videos, each slot gets the same attention, and tastes are fixed. It
  // takes two worlds to name the close calls.
  var plan =
    Little { ..drawn.at_most(5), list_size: drawn.list_size, spare_videos: 0, uploads: 0 }.plan()
  plan.worlds = max(plan.worlds, 2)
  plan.behavior = Behavior { position_bias: 0.0, drift: 0.0 }
  plan.rules.budget = 30

  whole = study.run(plan)
  others = List.filled_by(plan.rules.list_size, at => "{at + 1}").join(", ")
  expect last_paragraph(exploration(whole)) == """
    Of these slot counts, satisfaction was highest with 0 reserved slots.
    Slot counts that weren't clearly worse: {others}.

    """
  expect last_paragraph(budgets(whole)) == """
    Of these budgets, satisfaction was highest with 3 turns.
    Budgets that weren't clearly worse: 10 turns, 30 turns, 90 turns, 300 turns, no limit.

    """
}

test "misses are added up over the worlds, and the best three are named with their worlds" {
  var one = calm_study()
  one.compared.truncate(1)
  tally = fixtures.run_with(:popularity, 1, [(0.0, 0)]).history.videos[0]
  edit measured = one.compared[0].worlds
  measured[0].discovery = Discovery { good: 10, missed: [Miss { video: 0, appeal: 0.7, tally }] }
  measured[1].discovery = Discovery { good: 6, missed: [] }
  expect rows_in(undiscovered(one)).last() == "Popularity|1|#1|70.0|0|800|0"

  for video, appeal in [0.5, 0.9, 0.6] {
    one.compared[0].worlds[1].discovery.missed.push(Miss { video, appeal, tally })
  }

  expect rows_in(undiscovered(one)) == [
    "Ranker|Never discovered|In all worlds",
    "Popularity|30% ±20|4 of 16",
    "Best ones missed|World|Video|Appeal|Day|Impressions|Clicks",
    "Popularity|2|#2|90.0|0|800|0",
    "Popularity|1|#1|70.0|0|800|0",
    "Popularity|2|#3|60.0|0|800|0",
  ]
}

test "luck only wins a world where the lucky videos have more clicks" {
  var contested = calm_study()
  for ranker, lucky_clicks in [10, 20, 30] {
    edit measured = contested.compared[ranker].worlds
    measured[0].contest = Contest { lucky_clicks, unlucky_clicks: 20, all_clicks: 100 }
    measured[1].contest = Contest { lucky_clicks, unlucky_clicks: 10, all_clicks: 100 }
  }

  expect rows_in(luck(contested))[1..] == [
    "Popularity|10% ±0|15% ±5|0 of 2",
    "Thompson sampling|20% ±0|15% ±5|1 of 2",
    "1 reserved slot|30% ±0|15% ±5|2 of 2",
  ]
}

test "a world whose lucky videos got no clicks still had a contest" {
  var quiet = calm_study()
  quiet.compared.truncate(1)
  edit measured = quiet.compared[0].worlds
  measured[0].contest = Contest { lucky_clicks: 0, unlucky_clicks: 0, all_clicks: 0 }
  measured[1].contest = Contest { lucky_clicks: 30, unlucky_clicks: 10, all_clicks: 100 }
  expect rows_in(luck(quiet))[1..] == ["Popularity|30%|10%|1 of 2"]
  expect not luck(quiet).contains("left out")
}

// Goes through the plain model's lists in all worlds, on the pin's days from its upload on. Returns
// how many of them didn't have the video, and how many there were.
fn unpinned_lists(plan: Plan, slots: Size, budget: Size?) -> (Int, Int) {
  pin = plan.rules.pin else panic("these plans have a pin")
  var without = 0, total = 0
  for number in 1..=plan.worlds {
    world = worlds.invent(plan.shape, plan.seed, number)
    played = model.days(world, :reserved(slots), Rules { ..plan.rules, budget }, plan.behavior)
    for day, ended in played {
      if day == 0 or day > pin.last_day or day < world.videos[pin.video].uploaded_on { continue }
      without += ended.lists.count(list => list.all(video => video != pin.video))
      total += ended.lists.size
    }
  }

  (without, total)
}

test "the report owns up to every list that went without the pin, and to no other" (
  drawn: Little,
  choice: Size,
  last_day: FewOrNone,
  budget: Budget?,
  drops_weak: Bool,
  leaves_a_slot: Bool,
) {
  sized = drawn.at_most(4)
  pin = Pin { video: sized.video(choice), last_day }
  plan = Plan {
    ..sized.plan(),
    rules: Rules { ..sized.rules(), budget, drops_weak, pin },
    // A pin can only be crowded out if every slot is reserved, so this is that or just short of it.
    slots: if leaves_a_slot { sized.list_size - 1 } else { sized.list_size },
  }

  whole = study.run(plan)
  var fair = copy whole, notices = "", own_notice = ""
  for slots in 0..=sized.list_size {
    (without, total) = unpinned_lists(plan, slots, budget)
    if without == 0 { continue }
    notice = "With {slots.with_noun("reserved slot", "reserved slots")}, the pin had no room in"
      + " {without.with_commas()} of {total.with_noun("list", "lists")}.\n"
    notices.add("{notice}That row is left out of this advice.\n")
    if slots == plan.slots { own_notice = notice }
    fair.sweep.retain(outcome => outcome.policy != :reserved(slots))
    fair.compared.retain(outcome => outcome.policy != :reserved(slots))
  }

  // The rest of the advice is what it would be if those rows had never been run.
  expect not exploration(fair).contains("no room")
  expect last_paragraph(exploration(whole)) == notices + last_paragraph(exploration(fair))

  if own_notice.is_empty() {
    expect not pinned(whole, pin).contains("no room")
  } else {
    expect last_paragraph(pinned(whole, pin)) == own_notice
  }

  if whole.budgets.any(outcome => unpinned_lists(plan, plan.slots, outcome.budget).0 > 0) {
    expect last_paragraph(budgets(whole))
      == "Some lists had no room for the pin, so these budgets can't be compared.\n"
  } else if budget is not none {
    expect last_paragraph(budgets(whole)).starts_with("Of these budgets")
  }
}

// True if one of a world's best videos wasn't among the leaders after the plain model's launch.
fn has_lucky_video(plan: Plan, number: Int) -> Bool {
  world = worlds.invent(Shape { ..plan.shape, days: 0 }, plan.seed, number)
  tallies = model.days(world, :popularity, plan.rules, plan.behavior)[0].history.videos
  videos = List.filled_by(tallies.size, video => video)
  size = plan.rules.list_size
  videos.sorted_by(video => -tallies[video].clicks)[..size].sorted()
    != videos.sorted_by(video => -world.videos[video].appeal)[..size].sorted()
}

test "the section on luck is about just those worlds that had a lucky video" (drawn: Little) {
  // It takes a larger audience to have many clicks at the launch.
  plan = Little { ..drawn.at_most(4), viewers: drawn.viewers }.plan()
  whole = study.run(plan)
  kept =
    List.filled_by(plan.worlds, index => index).filter(index => has_lucky_video(plan, index + 1))
  var contested = copy whole
  for edit outcome in contested.compared {
    outcome.worlds = kept.map(index => outcome.worlds[index])
  }

  words = luck(whole)
  expect words.contains("clicks.\nWorlds with no lucky videos are left out.\n\n")
    == (kept.size < plan.worlds)
  expect rows_in(words) == rows_in(luck(contested))
  for row in rows_in(words)[1..] {
    expect row.ends_with(if kept.is_empty() { "|n/a|n/a|n/a" } else { " of {kept.size}" })
  }
}
