Recommendation feedback sandbox
2 worlds from seed 1, 4 days, 10 viewers, lists of 2
4 videos at the launch, then 0 uploads a day
Position bias 1, drift 0.005
A video's budget is 5 turns in the reserved slots
Figures are means over the worlds, ± one standard error.

VIEWER SATISFACTION
Satisfaction is a viewer's interest in the videos they look at, out of 100.
Taste shift is how much of their interest has moved to other topics.

  Ranker              All days  Final quarter  Taste shift
  Popularity         13.8 ±0.1      14.2 ±0.3        0% ±0
  Thompson sampling  13.4 ±1.8      14.1 ±2.3        0% ±0
  0 reserved slots   15.7 ±1.5      16.1 ±1.5        0% ±0

CONCENTRATION OF ATTENTION
Gini is 0 if all videos get the same clicks, and near 1 if one gets them all.

  Ranker             Top 2's share of clicks          Gini  Videos never shown
  Popularity                         100% ±0  0.694 ±0.056               0% ±0
  Thompson sampling                  100% ±0  0.625 ±0.075               0% ±0
  0 reserved slots                   100% ±0  0.681 ±0.014               0% ±0

GOOD VIDEOS NEVER DISCOVERED
A good video was among the 2 most appealing online on the day of its upload.
It's discovered at 3 clicks. Uploads in the final quarter aren't judged.

  Ranker             Never discovered  In all worlds
  Popularity                   50% ±0         2 of 4
  Thompson sampling            50% ±0         2 of 4
  0 reserved slots             50% ±0         2 of 4

  Best ones missed   World  Video  Appeal  Day  Impressions  Clicks
  Popularity             2     #3    24.0    0            5       0
  Popularity             1     #1    21.4    0           47       2
  Thompson sampling      2     #3    24.0    0           16       0
  Thompson sampling      1     #1    21.4    0           32       2
  0 reserved slots       2     #3    24.0    0           35       2
  0 reserved slots       1     #1    21.4    0           37       1

DOES EARLY LUCK OUTWEIGH QUALITY?
Lucky videos were in the top 2 by clicks after the launch, but not by appeal.
Unlucky ones were in the top 2 by appeal, but not by clicks. There are as many
of each. These are their shares of the final quarter's clicks.
Worlds with no lucky videos are left out.

  Ranker             Lucky  Unlucky  Worlds where luck won
  Popularity            0%       0%                 0 of 1
  Thompson sampling     0%       0%                 0 of 1
  0 reserved slots      0%      50%                 0 of 1

HOW MUCH EXPLORATION DO NEW VIDEOS NEED?
Trial is the median upload's impressions in its first 14 days.
The slots that aren't reserved go to the best click rates.

  Ranker             Trial  Satisfaction  Final quarter  Never discovered
  0 reserved slots     n/a     15.7 ±1.5      16.1 ±1.5            50% ±0
  1 reserved slot      n/a     14.7 ±1.1      15.4 ±0.9            50% ±0
  2 reserved slots     n/a     14.0 ±0.7      15.3 ±0.8            50% ±0
  Thompson sampling    n/a     13.4 ±1.8      14.1 ±2.3            50% ±0

Of these slot counts, satisfaction was highest with 0 reserved slots.
Slot counts that weren't clearly worse: 1, 2.

HOW LARGE A BUDGET DO NEW VIDEOS NEED?
Each row has 0 reserved slots. Filled is the share that went to turns.

  Budget    Trial  Filled  Satisfaction  Final quarter  Never discovered
  0 turns     n/a     n/a     15.7 ±1.5      16.1 ±1.5            50% ±0
  1 turn      n/a     n/a     15.7 ±1.5      16.1 ±1.5            50% ±0
  5 turns     n/a     n/a     15.7 ±1.5      16.1 ±1.5            50% ±0
  15 turns    n/a     n/a     15.7 ±1.5      16.1 ±1.5            50% ±0
  50 turns    n/a     n/a     15.7 ±1.5      16.1 ±1.5            50% ±0
  No limit    n/a     n/a     15.7 ±1.5      16.1 ±1.5            50% ±0

Of these budgets, satisfaction was highest with 0 turns.
Budgets that weren't clearly worse: 1 turn, 5 turns, 15 turns, 50 turns, no limit.
