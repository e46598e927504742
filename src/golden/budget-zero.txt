Recommendation feedback sandbox
2 worlds from seed 1, 6 days, 20 viewers, lists of 3
6 videos at the launch, then 1 upload a day
Position bias 1, drift 0.005
A video's budget is 0 turns in the reserved slots
Figures are means over the worlds, ± one standard error.

VIEWER SATISFACTION
Satisfaction is a viewer's interest in the videos they look at, out of 100.
Taste shift is how much of their interest has moved to other topics.

  Ranker              All days  Final quarter  Taste shift
  Popularity         13.0 ±3.9      14.8 ±2.5        1% ±0
  Thompson sampling  14.3 ±0.8      16.7 ±0.4        1% ±0
  1 reserved slot    16.8 ±0.2      19.6 ±1.2        1% ±0

CONCENTRATION OF ATTENTION
Gini is 0 if all videos get the same clicks, and near 1 if one gets them all.

  Ranker             Top 3's share of clicks          Gini  Videos never shown
  Popularity                         100% ±0  0.880 ±0.009              50% ±0
  Thompson sampling                   98% ±2  0.875 ±0.000               0% ±0
  1 reserved slot                     96% ±4  0.876 ±0.024               0% ±0

GOOD VIDEOS NEVER DISCOVERED
A good video was among the 3 most appealing online on the day of its upload.
It's discovered at 5 clicks. Uploads in the final quarter aren't judged.

  Ranker             Never discovered  In all worlds
  Popularity                  54% ±21         4 of 7
  Thompson sampling            71% ±4         5 of 7
  1 reserved slot              71% ±4         5 of 7

  Best ones missed   World  Video  Appeal  Day  Impressions  Clicks
  Popularity             1     #8    59.2    2            0       0
  Popularity             1     #5    31.9    0           12       0
  Popularity             1     #1    21.4    0          130       1
  Thompson sampling      1     #3    44.9    0           33       0
  Thompson sampling      1     #5    31.9    0           29       0
  Thompson sampling      2     #3    24.0    0           31       1
  1 reserved slot        1     #3    44.9    0           29       0
  1 reserved slot        1     #5    31.9    0           52       2
  1 reserved slot        2     #3    24.0    0           27       0

DOES EARLY LUCK OUTWEIGH QUALITY?
Lucky videos were in the top 3 by clicks after the launch, but not by appeal.
Unlucky ones were in the top 3 by appeal, but not by clicks. There are as many
of each. These are their shares of the final quarter's clicks.

  Ranker             Lucky  Unlucky  Worlds where luck won
  Popularity         0% ±0    0% ±0                 0 of 2
  Thompson sampling  4% ±4    0% ±0                 1 of 2
  1 reserved slot    0% ±0    4% ±4                 0 of 2

HOW MUCH EXPLORATION DO NEW VIDEOS NEED?
Trial is the median upload's impressions in its first 3 days.
The slots that aren't reserved go to the best click rates.

  Ranker             Trial  Satisfaction  Final quarter  Never discovered
  0 reserved slots   25 ±5     16.8 ±0.2      19.6 ±1.2            71% ±4
  1 reserved slot    25 ±5     16.8 ±0.2      19.6 ±1.2            71% ±4
  2 reserved slots   25 ±5     16.8 ±0.2      19.6 ±1.2            71% ±4
  3 reserved slots   25 ±5     16.8 ±0.2      19.6 ±1.2            71% ±4
  Thompson sampling  25 ±5     14.3 ±0.8      16.7 ±0.4            71% ±4

Of these slot counts, satisfaction was highest with 0 reserved slots.
That gave the median upload a trial of 25 impressions.
Slot counts that weren't clearly worse: 1, 2, 3.

HOW LARGE A BUDGET DO NEW VIDEOS NEED?
Each row has 1 reserved slot. Filled is the share that went to turns.

  Budget    Trial   Filled  Satisfaction  Final quarter  Never discovered
  0 turns   25 ±5    0% ±0     16.8 ±0.2      19.6 ±1.2            71% ±4
  No limit  26 ±3  100% ±0     16.6 ±0.8      19.3 ±1.2            42% ±8

Of these budgets, satisfaction was highest with 0 turns.
Budgets that weren't clearly worse: no limit.
