Recommendation feedback sandbox
8 worlds from seed 21, 7 days, 400 viewers, lists of 10
10 videos at the launch, then 0 uploads a day
Position bias 0, drift 0
A video's budget is 100 turns in the reserved slots
Figures are means over the worlds, ± one standard error.

VIEWER SATISFACTION
Satisfaction is a viewer's interest in the videos they look at, out of 100.
Taste shift is how much of their interest has moved to other topics.

  Ranker             All days  Final quarter  Taste shift
  Popularity         9.0 ±0.5       9.0 ±0.5        0% ±0
  Thompson sampling  9.0 ±0.5       9.0 ±0.5        0% ±0
  2 reserved slots   9.0 ±0.5       9.0 ±0.5        0% ±0

CONCENTRATION OF ATTENTION
Gini is 0 if all videos get the same clicks, and near 1 if one gets them all.

  Ranker             Top 10's share of clicks          Gini  Videos never shown
  Popularity                          100% ±0  0.410 ±0.015               0% ±0
  Thompson sampling                   100% ±0  0.412 ±0.015               0% ±0
  2 reserved slots                    100% ±0  0.409 ±0.015               0% ±0

GOOD VIDEOS NEVER DISCOVERED
A good video was among the 10 most appealing online on the day of its upload.
It's discovered at 100 clicks. Uploads in the final quarter aren't judged.

  Ranker             Never discovered  In all worlds
  Popularity                   28% ±4       22 of 80
  Thompson sampling            26% ±4       21 of 80
  2 reserved slots             25% ±4       20 of 80

  Best ones missed   World  Video  Appeal  Day  Impressions  Clicks
  Popularity             5     #3     8.5    0        3,200      99
  Popularity             1     #8     7.8    0        3,200      94
  Popularity             1     #5     7.7    0        3,200      82
  Thompson sampling      5     #3     8.5    0        3,200      97
  Thompson sampling      2     #2     8.4    0        3,200      90
  Thompson sampling      1     #8     7.8    0        3,200      94
  2 reserved slots       1     #8     7.8    0        3,200      94
  2 reserved slots       1     #5     7.7    0        3,200      97
  2 reserved slots       6     #6     6.9    0        3,200      83

DOES EARLY LUCK OUTWEIGH QUALITY?
Lucky videos were in the top 10 by clicks after the launch, but not by appeal.
Unlucky ones were in the top 10 by appeal, but not by clicks. There are as many
of each. These are their shares of the final quarter's clicks.
Worlds with no lucky videos are left out.

  Ranker             Lucky  Unlucky  Worlds where luck won
  Popularity           n/a      n/a                    n/a
  Thompson sampling    n/a      n/a                    n/a
  2 reserved slots     n/a      n/a                    n/a

HOW MUCH EXPLORATION DO NEW VIDEOS NEED?
Trial is the median upload's impressions in its first 14 days.
The slots that aren't reserved go to the best click rates.

  Ranker             Trial  Satisfaction  Final quarter  Never discovered
  0 reserved slots     n/a      9.0 ±0.5       9.0 ±0.5            28% ±4
  1 reserved slot      n/a      9.0 ±0.5       9.0 ±0.5            25% ±4
  2 reserved slots     n/a      9.0 ±0.5       9.0 ±0.5            25% ±4
  3 reserved slots     n/a      9.0 ±0.5       9.0 ±0.5            25% ±4
  4 reserved slots     n/a      9.0 ±0.5       9.0 ±0.5            25% ±4
  5 reserved slots     n/a      9.0 ±0.5       9.0 ±0.5            26% ±4
  6 reserved slots     n/a      9.0 ±0.5       9.0 ±0.5            26% ±4
  7 reserved slots     n/a      9.0 ±0.5       9.0 ±0.5            25% ±4
  8 reserved slots     n/a      9.0 ±0.5       9.0 ±0.5            26% ±4
  9 reserved slots     n/a      9.0 ±0.5       9.0 ±0.5            26% ±4
  10 reserved slots    n/a      9.0 ±0.5       9.0 ±0.5            26% ±4
  Thompson sampling    n/a      9.0 ±0.5       9.0 ±0.5            26% ±4

Of these slot counts, satisfaction was highest with 0 reserved slots.
Slot counts that weren't clearly worse: 1, 2, 3, 4, 5, 6, 7, 8, 9, 10.

HOW LARGE A BUDGET DO NEW VIDEOS NEED?
Each row has 2 reserved slots. Filled is the share that went to turns.

  Budget       Trial   Filled  Satisfaction  Final quarter  Never discovered
  10 turns       n/a    2% ±0      9.0 ±0.5       9.0 ±0.5            26% ±4
  33 turns       n/a    6% ±0      9.0 ±0.5       9.0 ±0.5            26% ±4
  100 turns      n/a   18% ±0      9.0 ±0.5       9.0 ±0.5            25% ±4
  300 turns      n/a   54% ±0      9.0 ±0.5       9.0 ±0.5            24% ±4
  1,000 turns    n/a  100% ±0      9.0 ±0.5       9.0 ±0.5            22% ±4
  No limit       n/a  100% ±0      9.0 ±0.5       9.0 ±0.5            22% ±4

Of these budgets, satisfaction was highest with 10 turns.
Budgets that weren't clearly worse: 33 turns, 100 turns, 300 turns, 1,000 turns, no limit.
