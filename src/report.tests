import ./discovery { Discovery }
import ./fixtures
import ./luck { Contest }
import ./rankers { Rules }
import ./simulation { Behavior }
import ./worlds { Shape }

expect summary([0.1, 0.3], :score) == "20.0 ±10.0"
expect summary([0.1, 0.3], :percent) == "20% ±10"
expect summary([0.25], :percent) == "25%"
expect summary([], :score) == "n/a"

// A trial with this satisfaction in each world.
fn trial_with(slots: Size, satisfaction: [F64]) -> Trial {
  measured = measures.of(fixtures.run_with(:popularity, 1, [(0.5, 0)]))
  Trial {
    policy: :reserved(slots),
    worlds: satisfaction.map(score => Measures {
      ..measured,
      satisfaction: score,
      newcomer_impressions: 100.0 * F64(slots),
    }),
  }
}

test "the advice names the best number of slots, and those that are too close to call" {
  sweep = [
    trial_with(0, [0.20, 0.30, 0.40]),
    trial_with(1, [0.31, 0.40, 0.51]),
    trial_with(2, [0.32, 0.37, 0.51]),
  ]
  expect advice(sweep) == """
    Apart from Thompson sampling, satisfaction was highest with 1 reserved slot.
    That gave the median upload a trial of 100 impressions.
    Slot counts that weren't clearly worse: 2.

    """
  expect not advice(sweep[..2]).contains("clearly")
}

// Every figure is different, so that one in the wrong column shows.
test "each figure appears under its own heading" {
  tally = fixtures.run_with(:popularity, 2, [(0.0, 0), (0.0, 1)]).history.videos[1]
  measured = Measures {
    satisfaction: 0.11,
    final_satisfaction: 0.12,
    taste_shift: 0.13,
    top_share: 0.14,
    gini: 0.15,
    never_shown: 0.16,
    newcomer_impressions: 17.0,
    discovery: Discovery {
      good: 5,
      missed: [Miss { video: 3, appeal: 0.6, tally }, Miss { video: 7, appeal: 0.7, tally }],
    },
    contest: Contest { lucky_clicks: 19, unlucky_clicks: 18, all_clicks: 100 },
  }

  plan = Plan {
    worlds: 1,
    seed: 5,
    shape: Shape { viewers: 30, catalog: 20, uploads: 3, days: 60 },
    rules: Rules { list_size: 4, newcomer_days: 7 },
    behavior: Behavior { position_bias: 1.0, drift: 0.0 },
    slots: 2,
  }

  trial = Trial { policy: :reserved(2), worlds: [measured] }
  expect text(Study { plan, compared: [trial], sweep: [trial] }) == """
    Recommendation feedback sandbox
    1 world from seed 5, 60 days, 30 viewers, lists of 4
    20 videos at the launch, then 3 uploads a day
    Figures are means over the worlds, ± one standard error.

    VIEWER SATISFACTION
    Satisfaction is a viewer's interest in the videos they look at, out of 100.
    Taste shift is how much of their interest has moved to other topics.

      Ranker            All days  Final quarter  Taste shift
      2 reserved slots      11.0           12.0          13%

    CONCENTRATION OF ATTENTION
    Gini is 0 if all videos get the same clicks, and near 1 if one gets them all.

      Ranker            Top 4's share of clicks   Gini  Videos never shown
      2 reserved slots                      14%  0.150                 16%

    GOOD VIDEOS NEVER DISCOVERED
    A good video was among the 4 most appealing online on the day of its upload.
    It's discovered at 8 clicks. Uploads in the final quarter aren't judged.

      Ranker            Never discovered  In all worlds
      2 reserved slots               40%         2 of 5

      Best ones missed  World  Video  Appeal  Day  Impressions  Clicks
      2 reserved slots      1     #8    70.0    1          800       0
      2 reserved slots      1     #4    60.0    1          800       0

    DOES EARLY LUCK OUTWEIGH QUALITY?
    Lucky videos were in the top 4 by clicks after the launch, but not by appeal.
    Unlucky ones were in the top 4 by appeal, but not by clicks. There are as many
    of each. These are their shares of the final quarter's clicks.

      Ranker            Lucky  Unlucky  Worlds where luck won
      2 reserved slots    19%      18%                 1 of 1

    HOW MUCH EXPLORATION DO NEW VIDEOS NEED?
    Trial is the median upload's impressions in its first 7 days.
    The slots that aren't reserved go to the best click rates.

      Ranker            Trial  Satisfaction  Final quarter  Never discovered
      2 reserved slots     17          11.0           12.0               40%

    Apart from Thompson sampling, satisfaction was highest with 2 reserved slots.
    That gave the median upload a trial of 17 impressions.
    One world can't show whether that's more than chance.

    """
}
