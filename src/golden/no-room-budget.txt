Recommendation feedback sandbox
2 worlds from seed 3, 10 days, 30 viewers, lists of 4
15 videos at the launch, then 2 uploads a day
Position bias 1, drift 0.005
A video's budget is 20 turns in the reserved slots
Video #7 is pinned first through day 6
Figures are means over the worlds, ± one standard error.

VIEWER SATISFACTION
Satisfaction is a viewer's interest in the videos they look at, out of 100.
Taste shift is how much of their interest has moved to other topics.

  Ranker              All days  Final quarter  Taste shift
  Popularity         13.0 ±8.4      14.5 ±7.2        1% ±0
  Thompson sampling  11.7 ±5.1      12.5 ±2.1        1% ±0
  4 reserved slots   13.5 ±3.5      19.6 ±1.5        1% ±0

CONCENTRATION OF ATTENTION
Gini is 0 if all videos get the same clicks, and near 1 if one gets them all.

  Ranker             Top 4's share of clicks          Gini  Videos never shown
  Popularity                          99% ±1  0.934 ±0.001              57% ±0
  Thompson sampling                   76% ±8  0.820 ±0.058               0% ±0
  4 reserved slots                    86% ±3  0.874 ±0.011               0% ±0

GOOD VIDEOS NEVER DISCOVERED
A good video was among the 4 most appealing online on the day of its upload.
It's discovered at 8 clicks. Uploads in the final quarter aren't judged.

  Ranker             Never discovered  In all worlds
  Popularity                  64% ±24        9 of 13
  Thompson sampling            45% ±5        6 of 13
  4 reserved slots             68% ±8        9 of 13

  Best ones missed   World  Video  Appeal  Day  Impressions  Clicks
  Popularity             2    #29    69.6    7            0       0
  Popularity             1    #18    56.8    2            0       0
  Popularity             1     #9    56.3    0            4       0
  Thompson sampling      1     #9    56.3    0           26       0
  Thompson sampling      2    #11    41.7    0           23       0
  Thompson sampling      1     #1    36.4    0           21       0
  4 reserved slots       1    #12    59.6    0           21       1
  4 reserved slots       1    #18    56.8    2           50       2
  4 reserved slots       2    #11    41.7    0           22       1

DOES EARLY LUCK OUTWEIGH QUALITY?
Lucky videos were in the top 4 by clicks after the launch, but not by appeal.
Unlucky ones were in the top 4 by appeal, but not by clicks. There are as many
of each. These are their shares of the final quarter's clicks.

  Ranker              Lucky  Unlucky  Worlds where luck won
  Popularity         11% ±3    0% ±0                 2 of 2
  Thompson sampling   4% ±4    0% ±0                 1 of 2
  4 reserved slots    0% ±0  35% ±35                 0 of 2

DOES A PINNED VIDEO STAY ON TOP?
These are video #7's shares of the final quarter's lists and clicks.

  Ranker               Lists   Clicks
  Popularity         50% ±50  36% ±36
  Thompson sampling  36% ±36  17% ±17
  4 reserved slots   39% ±39    7% ±7

With 4 reserved slots, the pin had no room in 151 of 360 lists.

HOW MUCH EXPLORATION DO NEW VIDEOS NEED?
Trial is the median upload's impressions in its first 3 days.
The slots that aren't reserved go to the best click rates.

  Ranker             Trial  Satisfaction  Final quarter  Never discovered
  0 reserved slots    0 ±0     13.7 ±8.2      15.5 ±7.4           64% ±24
  1 reserved slot    14 ±0     14.3 ±6.2      18.4 ±2.7            61% ±1
  2 reserved slots   20 ±0     13.0 ±4.7      18.3 ±0.8            78% ±3
  3 reserved slots   20 ±0     13.5 ±4.2      18.9 ±0.3            78% ±3
  4 reserved slots   20 ±0     13.5 ±3.5      19.6 ±1.5            68% ±8
  Thompson sampling  12 ±0     11.7 ±5.1      12.5 ±2.1            45% ±5

With 4 reserved slots, the pin had no room in 151 of 360 lists.
That row is left out of this advice.
Of these slot counts, satisfaction was highest with 1 reserved slot.
That gave the median upload a trial of 14 impressions.
Slot counts that weren't clearly worse: 0, 2, 3.

HOW LARGE A BUDGET DO NEW VIDEOS NEED?
Each row has 4 reserved slots. Filled is the share that went to turns.

  Budget     Trial   Filled  Satisfaction  Final quarter  Never discovered
  2 turns     2 ±0    6% ±0     14.7 ±6.9      17.6 ±5.2           51% ±11
  6 turns     6 ±0   17% ±0     14.2 ±5.8      17.0 ±5.1           57% ±18
  20 turns   20 ±0   50% ±0     13.5 ±3.5      19.6 ±1.5            68% ±8
  60 turns   59 ±1  100% ±0      7.3 ±0.0       8.9 ±0.3            94% ±6
  200 turns  58 ±1  100% ±0      7.3 ±0.1       9.0 ±0.8            94% ±6
  No limit   58 ±1  100% ±0      7.3 ±0.1       9.0 ±0.8            94% ±6

Some lists had no room for the pin, so these budgets can't be compared.
