Recommendation feedback sandbox
2 worlds from seed 15, 5 days, 25 viewers, lists of 3
6 videos at the launch, then 1 upload a day
Position bias 1, drift 0.005
Video #6 is pinned first through day 1,000
Figures are means over the worlds, ± one standard error.

VIEWER SATISFACTION
Satisfaction is a viewer's interest in the videos they look at, out of 100.
Taste shift is how much of their interest has moved to other topics.

  Ranker              All days  Final quarter  Taste shift
  Popularity          9.8 ±0.9       9.8 ±0.9        0% ±0
  Thompson sampling   8.7 ±1.6       9.2 ±1.2        0% ±0
  1 reserved slot    10.1 ±0.6      10.9 ±0.9        0% ±0

CONCENTRATION OF ATTENTION
Gini is 0 if all videos get the same clicks, and near 1 if one gets them all.

  Ranker             Top 3's share of clicks          Gini  Videos never shown
  Popularity                          98% ±2  0.820 ±0.060              45% ±0
  Thompson sampling                   88% ±4  0.737 ±0.019               0% ±0
  1 reserved slot                     95% ±1  0.798 ±0.060               0% ±0

GOOD VIDEOS NEVER DISCOVERED
A good video was among the 3 most appealing online on the day of its upload.
It's discovered at 7 clicks. Uploads in the final quarter aren't judged.

  Ranker             Never discovered  In all worlds
  Popularity                   73% ±7         6 of 8
  Thompson sampling           57% ±23         5 of 8
  1 reserved slot              73% ±7         6 of 8

  Best ones missed   World  Video  Appeal  Day  Impressions  Clicks
  Popularity             1     #5    31.5    0           11       1
  Popularity             2     #8    27.3    2            0       0
  Popularity             1     #4    24.7    0            7       0
  Thompson sampling      2     #8    27.3    2           22       1
  Thompson sampling      1     #4    24.7    0           28       2
  Thompson sampling      2     #9    21.6    3           28       2
  1 reserved slot        1     #5    31.5    0           11       1
  1 reserved slot        2     #8    27.3    2           25       0
  1 reserved slot        1     #4    24.7    0            7       0

DOES EARLY LUCK OUTWEIGH QUALITY?
Lucky videos were in the top 3 by clicks after the launch, but not by appeal.
Unlucky ones were in the top 3 by appeal, but not by clicks. There are as many
of each. These are their shares of the final quarter's clicks.

  Ranker               Lucky  Unlucky  Worlds where luck won
  Popularity         38% ±38    0% ±0                 1 of 2
  Thompson sampling  27% ±27    9% ±9                 1 of 2
  1 reserved slot    21% ±21    0% ±0                 1 of 2

DOES A PINNED VIDEO STAY ON TOP?
These are video #6's shares of the final quarter's lists and clicks.

  Ranker               Lists   Clicks
  Popularity         100% ±0  23% ±23
  Thompson sampling  100% ±0  27% ±27
  1 reserved slot    100% ±0  21% ±21

HOW MUCH EXPLORATION DO NEW VIDEOS NEED?
Trial is the median upload's impressions in its first 1 day.
The slots that aren't reserved go to the best click rates.

  Ranker             Trial  Satisfaction  Final quarter  Never discovered
  0 reserved slots    0 ±0     10.4 ±1.1      10.7 ±0.9           57% ±23
  1 reserved slot    25 ±0     10.1 ±0.6      10.9 ±0.9            73% ±7
  2 reserved slots   25 ±0     10.1 ±0.6      10.9 ±0.9            73% ±7
  3 reserved slots   25 ±0     10.1 ±0.6      10.9 ±0.9            73% ±7
  Thompson sampling   6 ±1      8.7 ±1.6       9.2 ±1.2           57% ±23

Of these slot counts, satisfaction was highest with 0 reserved slots.
That gave the median upload a trial of 0 impressions.
Slot counts that weren't clearly worse: 1, 2, 3.
