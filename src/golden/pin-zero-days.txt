Recommendation feedback sandbox
3 worlds from seed 1, 12 days, 30 viewers, lists of 4
15 videos at the launch, then 2 uploads a day
Position bias 1, drift 0.005
Video #7 is pinned first through day 0
Figures are means over the worlds, ± one standard error.

VIEWER SATISFACTION
Satisfaction is a viewer's interest in the videos they look at, out of 100.
Taste shift is how much of their interest has moved to other topics.

  Ranker              All days  Final quarter  Taste shift
  Popularity         16.0 ±1.9      16.2 ±2.0        1% ±0
  Thompson sampling  13.9 ±2.3      15.3 ±2.2        1% ±0
  1 reserved slot    15.6 ±3.5      15.3 ±4.0        1% ±0

CONCENTRATION OF ATTENTION
Gini is 0 if all videos get the same clicks, and near 1 if one gets them all.

  Ranker             Top 4's share of clicks          Gini  Videos never shown
  Popularity                         100% ±0  0.934 ±0.005              62% ±0
  Thompson sampling                   73% ±3  0.832 ±0.020               0% ±0
  1 reserved slot                     85% ±6  0.893 ±0.026               0% ±0

GOOD VIDEOS NEVER DISCOVERED
A good video was among the 4 most appealing online on the day of its upload.
It's discovered at 8 clicks. Uploads in the final quarter aren't judged.

  Ranker             Never discovered  In all worlds
  Popularity                   56% ±3       10 of 18
  Thompson sampling            60% ±6       11 of 18
  1 reserved slot              60% ±6       11 of 18

  Best ones missed   World  Video  Appeal  Day  Impressions  Clicks
  Popularity             3    #30    64.9    8            0       0
  Popularity             3    #19    59.8    2            0       0
  Popularity             1     #8    59.2    0            4       0
  Thompson sampling      1    #26    53.4    6           27       1
  Thompson sampling      3     #1    45.9    0           68       3
  Thompson sampling      1     #3    44.9    0           29       0
  1 reserved slot        3    #30    64.9    8           12       1
  1 reserved slot        3    #19    59.8    2           14       0
  1 reserved slot        1     #8    59.2    0            4       0

DOES EARLY LUCK OUTWEIGH QUALITY?
Lucky videos were in the top 4 by clicks after the launch, but not by appeal.
Unlucky ones were in the top 4 by appeal, but not by clicks. There are as many
of each. These are their shares of the final quarter's clicks.

  Ranker               Lucky  Unlucky  Worlds where luck won
  Popularity         13% ±10    0% ±0                 2 of 3
  Thompson sampling    1% ±1  15% ±15                 0 of 3
  1 reserved slot      0% ±0    0% ±0                 0 of 3

DOES A PINNED VIDEO STAY ON TOP?
These are video #7's shares of the final quarter's lists and clicks.

  Ranker             Lists  Clicks
  Popularity         0% ±0   0% ±0
  Thompson sampling  3% ±2   1% ±1
  1 reserved slot    0% ±0   0% ±0

HOW MUCH EXPLORATION DO NEW VIDEOS NEED?
Trial is the median upload's impressions in its first 1 day.
The slots that aren't reserved go to the best click rates.

  Ranker             Trial  Satisfaction  Final quarter  Never discovered
  0 reserved slots    0 ±0     17.4 ±3.4      19.7 ±2.9            45% ±8
  1 reserved slot    18 ±3     15.6 ±3.5      15.3 ±4.0            60% ±6
  2 reserved slots   30 ±0     14.2 ±2.6      14.5 ±3.1            60% ±6
  3 reserved slots   30 ±0     14.2 ±2.6      14.5 ±3.1            60% ±6
  4 reserved slots   30 ±0     14.2 ±2.6      14.5 ±3.1            60% ±6
  Thompson sampling   5 ±1     13.9 ±2.3      15.3 ±2.2            60% ±6

Of these slot counts, satisfaction was highest with 0 reserved slots.
That gave the median upload a trial of 0 impressions.
Slot counts that weren't clearly worse: 1, 2, 3, 4.
