Recommendation feedback sandbox
3 worlds from seed 2, 12 days, 80 viewers, lists of 4
8 videos at the launch, then 1 upload a day
Position bias 0.7, drift 0.005
A video's budget is 100 turns in the reserved slots
Weak newcomers are dropped
Figures are means over the worlds, ± one standard error.

VIEWER SATISFACTION
Satisfaction is a viewer's interest in the videos they look at, out of 100.
Taste shift is how much of their interest has moved to other topics.

  Ranker              All days  Final quarter  Taste shift
  Popularity         10.0 ±1.0      10.3 ±1.0        1% ±0
  Thompson sampling  13.3 ±0.9      15.0 ±2.0        1% ±0
  3 reserved slots   13.1 ±1.4      14.5 ±2.3        1% ±0

CONCENTRATION OF ATTENTION
Gini is 0 if all videos get the same clicks, and near 1 if one gets them all.

  Ranker             Top 4's share of clicks          Gini  Videos never shown
  Popularity                          99% ±0  0.877 ±0.012              60% ±0
  Thompson sampling                   83% ±2  0.773 ±0.016               0% ±0
  3 reserved slots                    85% ±2  0.777 ±0.008               0% ±0

GOOD VIDEOS NEVER DISCOVERED
A good video was among the 4 most appealing online on the day of its upload.
It's discovered at 20 clicks. Uploads in the final quarter aren't judged.

  Ranker             Never discovered  In all worlds
  Popularity                   70% ±6       17 of 24
  Thompson sampling           49% ±10       12 of 24
  3 reserved slots             62% ±3       15 of 24

  Best ones missed   World  Video  Appeal  Day  Impressions  Clicks
  Popularity             2    #12    58.5    4            0       0
  Popularity             2    #14    47.6    6            0       0
  Popularity             2    #16    42.4    8            0       0
  Thompson sampling      2    #16    42.4    8          109       9
  Thompson sampling      1    #16    32.4    8           94       5
  Thompson sampling      3    #13    30.6    5          186      10
  3 reserved slots       2    #16    42.4    8          100       3
  3 reserved slots       1    #11    42.3    3          116       5
  3 reserved slots       2    #11    36.2    3          240      19

DOES EARLY LUCK OUTWEIGH QUALITY?
Lucky videos were in the top 4 by clicks after the launch, but not by appeal.
Unlucky ones were in the top 4 by appeal, but not by clicks. There are as many
of each. These are their shares of the final quarter's clicks.
Worlds with no lucky videos are left out.

  Ranker              Lucky  Unlucky  Worlds where luck won
  Popularity         10% ±6    0% ±0                 2 of 2
  Thompson sampling   1% ±1    0% ±0                 1 of 2
  3 reserved slots    0% ±0    0% ±0                 0 of 2

HOW MUCH EXPLORATION DO NEW VIDEOS NEED?
Trial is the median upload's impressions in its first 5 days.
The slots that aren't reserved go to the best click rates.

  Ranker               Trial  Satisfaction  Final quarter  Never discovered
  0 reserved slots    80 ±46     14.2 ±0.7      16.0 ±1.3            57% ±7
  1 reserved slot    132 ±19     13.9 ±0.8      15.7 ±1.6            45% ±8
  2 reserved slots   139 ±23     13.8 ±1.0      15.8 ±1.7            58% ±2
  3 reserved slots   136 ±32     13.1 ±1.4      14.5 ±2.3            62% ±3
  4 reserved slots   127 ±20     13.8 ±0.9      15.6 ±1.6            41% ±6
  Thompson sampling  117 ±39     13.3 ±0.9      15.0 ±2.0           49% ±10

Of these slot counts, satisfaction was highest with 0 reserved slots.
That gave the median upload a trial of 80 impressions.
Slot counts that weren't clearly worse: 1, 2, 3, 4.

HOW LARGE A BUDGET DO NEW VIDEOS NEED?
Each row has 3 reserved slots. Filled is the share that went to turns.

  Budget         Trial  Filled  Satisfaction  Final quarter  Never discovered
  10 turns     107 ±26   6% ±0     13.4 ±1.3      15.1 ±2.2            53% ±7
  33 turns     134 ±50  19% ±1     13.3 ±1.2      15.4 ±2.0            41% ±6
  100 turns    136 ±32  51% ±2     13.1 ±1.4      14.5 ±2.3            62% ±3
  300 turns    177 ±37  88% ±5     13.3 ±0.9      15.5 ±1.8            54% ±6
  1,000 turns  181 ±41  91% ±6     13.3 ±0.9      15.3 ±1.7            54% ±6
  No limit     181 ±41  91% ±6     13.3 ±0.9      15.3 ±1.7            54% ±6

Of these budgets, satisfaction was highest with 10 turns.
Budgets that weren't clearly worse: 33 turns, 100 turns, 300 turns, 1,000 turns, no limit.
