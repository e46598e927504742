Recommendation feedback sandbox
3 worlds from seed 1, 12 days, 30 viewers, lists of 4
15 videos at the launch, then 2 uploads a day
Position bias 1, drift 0.005
Video #7 is pinned first through day 4
Figures are means over the worlds, ± one standard error.

VIEWER SATISFACTION
Satisfaction is a viewer's interest in the videos they look at, out of 100.
Taste shift is how much of their interest has moved to other topics.

  Ranker              All days  Final quarter  Taste shift
  Popularity         14.7 ±0.7      17.7 ±0.7        1% ±0
  Thompson sampling  12.1 ±2.4      15.0 ±2.9        1% ±0
  1 reserved slot    13.5 ±2.4      16.7 ±2.9        1% ±0

CONCENTRATION OF ATTENTION
Gini is 0 if all videos get the same clicks, and near 1 if one gets them all.

  Ranker             Top 4's share of clicks          Gini  Videos never shown
  Popularity                         100% ±0  0.941 ±0.003              62% ±0
  Thompson sampling                  68% ±10  0.817 ±0.047               0% ±0
  1 reserved slot                     84% ±5  0.892 ±0.024               0% ±0

GOOD VIDEOS NEVER DISCOVERED
A good video was among the 4 most appealing online on the day of its upload.
It's discovered at 8 clicks. Uploads in the final quarter aren't judged.

  Ranker             Never discovered  In all worlds
  Popularity                   56% ±3       10 of 18
  Thompson sampling           63% ±19       12 of 18
  1 reserved slot              61% ±3       11 of 18

  Best ones missed   World  Video  Appeal  Day  Impressions  Clicks
  Popularity             3    #30    64.9    8            0       0
  Popularity             3    #19    59.8    2            0       0
  Popularity             1     #8    59.2    0            4       0
  Thompson sampling      2     #1    56.0    0           66       2
  Thompson sampling      1    #26    53.4    6           32       4
  Thompson sampling      3     #1    45.9    0           59       3
  1 reserved slot        3    #30    64.9    8           12       1
  1 reserved slot        3    #19    59.8    2           14       0
  1 reserved slot        1     #8    59.2    0            4       0

DOES EARLY LUCK OUTWEIGH QUALITY?
Lucky videos were in the top 4 by clicks after the launch, but not by appeal.
Unlucky ones were in the top 4 by appeal, but not by clicks. There are as many
of each. These are their shares of the final quarter's clicks.

  Ranker               Lucky  Unlucky  Worlds where luck won
  Popularity         11% ±11    0% ±0                 1 of 3
  Thompson sampling    1% ±1   15% ±6                 0 of 3
  1 reserved slot      0% ±0    0% ±0                 0 of 3

DOES A PINNED VIDEO STAY ON TOP?
These are video #7's shares of the final quarter's lists and clicks.

  Ranker               Lists  Clicks
  Popularity         67% ±33   2% ±2
  Thompson sampling    0% ±0   0% ±0
  1 reserved slot      0% ±0   0% ±0

HOW MUCH EXPLORATION DO NEW VIDEOS NEED?
Trial is the median upload's impressions in its first 1 day.
The slots that aren't reserved go to the best click rates.

  Ranker             Trial  Satisfaction  Final quarter  Never discovered
  0 reserved slots    0 ±0     13.9 ±2.9      17.1 ±3.1            66% ±3
  1 reserved slot    15 ±0     13.5 ±2.4      16.7 ±2.9            61% ±3
  2 reserved slots   30 ±0     12.4 ±2.2      15.4 ±2.8            66% ±3
  3 reserved slots   30 ±0     12.4 ±2.2      15.4 ±2.8            66% ±3
  4 reserved slots   30 ±0     12.4 ±2.2      15.4 ±2.8            66% ±3
  Thompson sampling   5 ±2     12.1 ±2.4      15.0 ±2.9           63% ±19

Of these slot counts, satisfaction was highest with 0 reserved slots.
That gave the median upload a trial of 0 impressions.
Slot counts that weren't clearly worse: 1, 2, 3, 4.
Rankers with higher satisfaction still: Popularity.
