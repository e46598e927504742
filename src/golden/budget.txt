Recommendation feedback sandbox
4 worlds from seed 1, 16 days, 60 viewers, lists of 5
12 videos at the launch, then 2 uploads a day
Position bias 1, drift 0.005
A video's budget is 30 turns in the reserved slots
Figures are means over the worlds, ± one standard error.

VIEWER SATISFACTION
Satisfaction is a viewer's interest in the videos they look at, out of 100.
Taste shift is how much of their interest has moved to other topics.

  Ranker              All days  Final quarter  Taste shift
  Popularity         16.8 ±1.5      17.2 ±1.6        2% ±0
  Thompson sampling  17.0 ±1.8      18.9 ±1.5        2% ±0
  2 reserved slots   19.2 ±1.1      20.7 ±1.1        2% ±0

CONCENTRATION OF ATTENTION
Gini is 0 if all videos get the same clicks, and near 1 if one gets them all.

  Ranker             Top 5's share of clicks          Gini  Videos never shown
  Popularity                         100% ±0  0.944 ±0.008              73% ±0
  Thompson sampling                   81% ±4  0.865 ±0.016               0% ±0
  2 reserved slots                    92% ±2  0.915 ±0.007               0% ±0

GOOD VIDEOS NEVER DISCOVERED
A good video was among the 5 most appealing online on the day of its upload.
It's discovered at 15 clicks. Uploads in the final quarter aren't judged.

  Ranker             Never discovered  In all worlds
  Popularity                   62% ±7       22 of 35
  Thompson sampling            54% ±9       19 of 35
  2 reserved slots             64% ±5       22 of 35

  Best ones missed   World  Video  Appeal  Day  Impressions  Clicks
  Popularity             1    #14    73.0    1            0       0
  Popularity             3    #30    64.9    9            0       0
  Popularity             3    #19    59.8    4            0       0
  Thompson sampling      3    #19    59.8    4          216      14
  Thompson sampling      1    #26    53.4    7          177       8
  Thompson sampling      3     #1    45.9    0          197       8
  2 reserved slots       3    #30    64.9    9           30       0
  2 reserved slots       1    #26    53.4    7           30       0
  2 reserved slots       1     #3    44.9    0          218       6

DOES EARLY LUCK OUTWEIGH QUALITY?
Lucky videos were in the top 5 by clicks after the launch, but not by appeal.
Unlucky ones were in the top 5 by appeal, but not by clicks. There are as many
of each. These are their shares of the final quarter's clicks.
Worlds with no lucky videos are left out.

  Ranker             Lucky  Unlucky  Worlds where luck won
  Popularity         3% ±0    0% ±0                 3 of 3
  Thompson sampling  0% ±0    0% ±0                 0 of 3
  2 reserved slots   0% ±0    7% ±7                 0 of 3

HOW MUCH EXPLORATION DO NEW VIDEOS NEED?
Trial is the median upload's impressions in its first 4 days.
The slots that aren't reserved go to the best click rates.

  Ranker              Trial  Satisfaction  Final quarter  Never discovered
  0 reserved slots   15 ±15     19.6 ±1.7      20.7 ±1.7            66% ±4
  1 reserved slot    43 ±13     19.8 ±1.7      21.3 ±1.7            55% ±3
  2 reserved slots    38 ±5     19.2 ±1.1      20.7 ±1.1            64% ±5
  3 reserved slots    38 ±8     19.4 ±1.2      20.8 ±1.4            66% ±7
  4 reserved slots    38 ±8     19.1 ±1.2      20.8 ±1.2            66% ±7
  5 reserved slots    38 ±8     18.6 ±1.4      20.7 ±1.4            63% ±6
  Thompson sampling   36 ±4     17.0 ±1.8      18.9 ±1.5            54% ±9

Of these slot counts, satisfaction was highest with 1 reserved slot.
That gave the median upload a trial of 43 impressions.
Slot counts that weren't clearly worse: 0, 2, 3, 4, 5.

HOW LARGE A BUDGET DO NEW VIDEOS NEED?
Each row has 2 reserved slots. Filled is the share that went to turns.

  Budget      Trial   Filled  Satisfaction  Final quarter  Never discovered
  3 turns    39 ±14    7% ±0     19.9 ±1.8      21.4 ±1.9            66% ±8
  10 turns   29 ±12   23% ±0     20.1 ±1.6      21.2 ±1.5            60% ±7
  30 turns    38 ±5   64% ±0     19.2 ±1.1      20.7 ±1.1            64% ±5
  90 turns    64 ±1  100% ±0     18.6 ±1.3      20.3 ±1.3            69% ±3
  300 turns   64 ±1  100% ±0     18.6 ±1.3      20.3 ±1.3            69% ±3
  No limit    64 ±1  100% ±0     18.6 ±1.3      20.3 ±1.3            69% ±3

Of these budgets, satisfaction was highest with 10 turns.
Budgets that weren't clearly worse: 3 turns, 30 turns, 90 turns, 300 turns, no limit.
