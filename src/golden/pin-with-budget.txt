Recommendation feedback sandbox
1 world from seed 4, 8 days, 20 viewers, lists of 3
3 videos at the launch, then 0 uploads a day
Position bias 1, drift 0.005
A video's budget is 30 turns in the reserved slots
Weak newcomers are dropped
Video #2 is pinned first through day 3
Figures are means over the worlds, ± one standard error.

VIEWER SATISFACTION
Satisfaction is a viewer's interest in the videos they look at, out of 100.
Taste shift is how much of their interest has moved to other topics.

  Ranker             All days  Final quarter  Taste shift
  Popularity              8.1            8.1           0%
  Thompson sampling       8.0            8.0           0%
  1 reserved slot         7.8            7.8           0%

CONCENTRATION OF ATTENTION
Gini is 0 if all videos get the same clicks, and near 1 if one gets them all.

  Ranker             Top 3's share of clicks   Gini  Videos never shown
  Popularity                            100%  0.267                  0%
  Thompson sampling                     100%  0.267                  0%
  1 reserved slot                       100%  0.118                  0%

GOOD VIDEOS NEVER DISCOVERED
A good video was among the 3 most appealing online on the day of its upload.
It's discovered at 5 clicks. Uploads in the final quarter aren't judged.

  Ranker             Never discovered  In all worlds
  Popularity                      33%         1 of 3
  Thompson sampling               33%         1 of 3
  1 reserved slot                 33%         1 of 3

  Best ones missed   World  Video  Appeal  Day  Impressions  Clicks
  Popularity             1     #3    18.7    0          180       2
  Thompson sampling      1     #3    18.7    0          180       1
  1 reserved slot        1     #3    18.7    0          180       4

DOES EARLY LUCK OUTWEIGH QUALITY?
Lucky videos were in the top 3 by clicks after the launch, but not by appeal.
Unlucky ones were in the top 3 by appeal, but not by clicks. There are as many
of each. These are their shares of the final quarter's clicks.
Worlds with no lucky videos are left out.

  Ranker             Lucky  Unlucky  Worlds where luck won
  Popularity           n/a      n/a                    n/a
  Thompson sampling    n/a      n/a                    n/a
  1 reserved slot      n/a      n/a                    n/a

DOES A PINNED VIDEO STAY ON TOP?
These are video #2's shares of the final quarter's lists and clicks.

  Ranker             Lists  Clicks
  Popularity          100%     33%
  Thompson sampling   100%     25%
  1 reserved slot     100%     75%

HOW MUCH EXPLORATION DO NEW VIDEOS NEED?
Trial is the median upload's impressions in its first 14 days.
The slots that aren't reserved go to the best click rates.

  Ranker             Trial  Satisfaction  Final quarter  Never discovered
  0 reserved slots     n/a           8.0            8.0               33%
  1 reserved slot      n/a           7.8            7.8               33%
  2 reserved slots     n/a           7.9            7.8               67%
  3 reserved slots     n/a           7.9            7.8               67%
  Thompson sampling    n/a           8.0            8.0               33%

Of these slot counts, satisfaction was highest with 0 reserved slots.
One world can't show whether that's more than chance.
Rankers with higher satisfaction still: Popularity, Thompson sampling.

HOW LARGE A BUDGET DO NEW VIDEOS NEED?
Each row has 1 reserved slot. Filled is the share that went to turns.

  Budget     Trial  Filled  Satisfaction  Final quarter  Never discovered
  3 turns      n/a      6%           7.9            8.0               33%
  10 turns     n/a     19%           7.9            7.8               33%
  30 turns     n/a     56%           7.8            7.8               33%
  90 turns     n/a    100%           7.8            7.6                0%
  300 turns    n/a    100%           7.8            7.6                0%
  No limit     n/a    100%           7.8            7.6                0%

Of these budgets, satisfaction was highest with 3 turns.
One world can't show whether that's more than chance.
