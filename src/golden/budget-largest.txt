Recommendation feedback sandbox
2 worlds from seed 1, 6 days, 700 viewers, lists of 3
5 videos at the launch, then 1 upload a day
Position bias 1, drift 0.005
A video's budget is 1,000,000,000 turns in the reserved slots
Figures are means over the worlds, ± one standard error.

VIEWER SATISFACTION
Satisfaction is a viewer's interest in the videos they look at, out of 100.
Taste shift is how much of their interest has moved to other topics.

  Ranker              All days  Final quarter  Taste shift
  Popularity         15.6 ±1.6      15.7 ±1.6        1% ±0
  Thompson sampling  16.6 ±0.6      18.4 ±1.7        1% ±0
  1 reserved slot    16.3 ±0.5      18.0 ±1.4        1% ±0

CONCENTRATION OF ATTENTION
Gini is 0 if all videos get the same clicks, and near 1 if one gets them all.

  Ranker             Top 3's share of clicks          Gini  Videos never shown
  Popularity                          99% ±1  0.810 ±0.021              55% ±0
  Thompson sampling                   94% ±1  0.767 ±0.047               0% ±0
  1 reserved slot                     96% ±1  0.773 ±0.045               0% ±0

GOOD VIDEOS NEVER DISCOVERED
A good video was among the 3 most appealing online on the day of its upload.
It's discovered at 175 clicks. Uploads in the final quarter aren't judged.

  Ranker             Never discovered  In all worlds
  Popularity                   42% ±8         3 of 7
  Thompson sampling            29% ±4         2 of 7
  1 reserved slot             46% ±21         3 of 7

  Best ones missed   World  Video  Appeal  Day  Impressions  Clicks
  Popularity             1     #8    59.2    3            0       0
  Popularity             2     #3    24.0    0        4,625     172
  Popularity             1     #1    21.4    0        4,623     133
  Thompson sampling      2     #3    24.0    0        3,311     134
  Thompson sampling      1     #1    21.4    0        1,531      58
  1 reserved slot        2     #3    24.0    0        2,933     161
  1 reserved slot        1     #1    21.4    0          643      29
  1 reserved slot        2     #4    20.8    0        2,527     144

DOES EARLY LUCK OUTWEIGH QUALITY?
Lucky videos were in the top 3 by clicks after the launch, but not by appeal.
Unlucky ones were in the top 3 by appeal, but not by clicks. There are as many
of each. These are their shares of the final quarter's clicks.
Worlds with no lucky videos are left out.

  Ranker             Lucky  Unlucky  Worlds where luck won
  Popularity           n/a      n/a                    n/a
  Thompson sampling    n/a      n/a                    n/a
  1 reserved slot      n/a      n/a                    n/a

HOW MUCH EXPLORATION DO NEW VIDEOS NEED?
Trial is the median upload's impressions in its first 3 days.
The slots that aren't reserved go to the best click rates.

  Ranker               Trial  Satisfaction  Final quarter  Never discovered
  0 reserved slots    700 ±0     17.1 ±1.0      19.1 ±2.0            29% ±4
  1 reserved slot    698 ±31     16.3 ±0.5      18.0 ±1.4           46% ±21
  2 reserved slots   1281 ±3     14.3 ±0.2      15.6 ±0.5            58% ±8
  3 reserved slots   1896 ±5      6.8 ±2.1       6.3 ±1.9           88% ±13
  Thompson sampling  286 ±24     16.6 ±0.6      18.4 ±1.7            29% ±4

Of these slot counts, satisfaction was highest with 0 reserved slots.
That gave the median upload a trial of 700 impressions.
Slot counts that weren't clearly worse: 1, 2, 3.

HOW LARGE A BUDGET DO NEW VIDEOS NEED?
Each row has 1 reserved slot. Filled is the share that went to turns.

  Budget                  Trial   Filled  Satisfaction  Final quarter  Never discovered
  100,000,000 turns     698 ±31  100% ±0     16.3 ±0.5      18.0 ±1.4           46% ±21
  333,333,333 turns     698 ±31  100% ±0     16.3 ±0.5      18.0 ±1.4           46% ±21
  1,000,000,000 turns   698 ±31  100% ±0     16.3 ±0.5      18.0 ±1.4           46% ±21
  3,000,000,000 turns   698 ±31  100% ±0     16.3 ±0.5      18.0 ±1.4           46% ±21
  10,000,000,000 turns  698 ±31  100% ±0     16.3 ±0.5      18.0 ±1.4           46% ±21
  No limit              698 ±31  100% ±0     16.3 ±0.5      18.0 ±1.4           46% ±21

Of these budgets, satisfaction was highest with 100,000,000 turns.
Budgets that weren't clearly worse: 333,333,333 turns, 1,000,000,000 turns, 3,000,000,000 turns, 10,000,000,000 turns, no limit.
