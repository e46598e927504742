Recommendation feedback sandbox
3 worlds from seed 1, 10 days, 30 viewers, lists of 4
15 videos at the launch, then 2 uploads a day
Position bias 4, drift 0.005
Video #7 is pinned first through day 10
Figures are means over the worlds, ± one standard error.

VIEWER SATISFACTION
Satisfaction is a viewer's interest in the videos they look at, out of 100.
Taste shift is how much of their interest has moved to other topics.

  Ranker             All days  Final quarter  Taste shift
  Popularity         3.3 ±0.5       3.3 ±0.5        0% ±0
  Thompson sampling  2.8 ±0.4       2.9 ±0.4        0% ±0
  1 reserved slot    3.4 ±0.4       3.5 ±0.3        0% ±0

CONCENTRATION OF ATTENTION
Gini is 0 if all videos get the same clicks, and near 1 if one gets them all.

  Ranker             Top 4's share of clicks          Gini  Videos never shown
  Popularity                         100% ±0  0.936 ±0.005              57% ±0
  Thompson sampling                  100% ±0  0.926 ±0.005               1% ±1
  1 reserved slot                    100% ±0  0.936 ±0.005               0% ±0

GOOD VIDEOS NEVER DISCOVERED
A good video was among the 4 most appealing online on the day of its upload.
It's discovered at 8 clicks. Uploads in the final quarter aren't judged.

  Ranker             Never discovered  In all worlds
  Popularity                  100% ±0       15 of 15
  Thompson sampling           100% ±0       15 of 15
  1 reserved slot             100% ±0       15 of 15

  Best ones missed   World  Video  Appeal  Day  Impressions  Clicks
  Popularity             1    #14    73.0    0          311       2
  Popularity             3    #19    59.8    2            0       0
  Popularity             1     #8    59.2    0            4       0
  Thompson sampling      1    #14    73.0    0           98       2
  Thompson sampling      3    #19    59.8    2           24       0
  Thompson sampling      1     #8    59.2    0           82       2
  1 reserved slot        1    #14    73.0    0          311       5
  1 reserved slot        3    #19    59.8    2            8       0
  1 reserved slot        1     #8    59.2    0            8       0

DOES EARLY LUCK OUTWEIGH QUALITY?
Lucky videos were in the top 4 by clicks after the launch, but not by appeal.
Unlucky ones were in the top 4 by appeal, but not by clicks. There are as many
of each. These are their shares of the final quarter's clicks.

  Ranker             Lucky  Unlucky  Worlds where luck won
  Popularity         0% ±0    0% ±0                 0 of 3
  Thompson sampling  0% ±0    8% ±8                 0 of 3
  1 reserved slot    0% ±0    0% ±0                 0 of 3

DOES A PINNED VIDEO STAY ON TOP?
These are video #7's shares of the final quarter's lists and clicks.

  Ranker               Lists   Clicks
  Popularity         100% ±0   64% ±7
  Thompson sampling  100% ±0  67% ±17
  1 reserved slot    100% ±0  61% ±11

HOW MUCH EXPLORATION DO NEW VIDEOS NEED?
Trial is the median upload's impressions in its first 3 days.
The slots that aren't reserved go to the best click rates.

  Ranker             Trial  Satisfaction  Final quarter  Never discovered
  0 reserved slots    0 ±0      3.4 ±0.4       3.5 ±0.3           100% ±0
  1 reserved slot    14 ±0      3.4 ±0.4       3.5 ±0.3           100% ±0
  2 reserved slots   28 ±1      3.3 ±0.4       3.4 ±0.4           100% ±0
  3 reserved slots   42 ±1      2.6 ±0.5       2.7 ±0.6           100% ±0
  4 reserved slots   58 ±1      8.4 ±1.1      10.0 ±1.2           100% ±0
  Thompson sampling  13 ±0      2.8 ±0.4       2.9 ±0.4           100% ±0

With 4 reserved slots, the pin had no room in 900 of 900 lists.
That row is left out of this advice.
Of these slot counts, satisfaction was highest with 1 reserved slot.
That gave the median upload a trial of 14 impressions.
Slot counts that weren't clearly worse: 0, 2, 3.
